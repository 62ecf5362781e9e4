import ../rules/reels { Reel }

test "in any window and any roll, all that's ahead of the cook is drawn above the signs" (
  across: u8,
  down: u8,
) {
  (width, height) = (320.0 + 14.0 * F64(across), 280.0 + 8.0 * F64(down))
  roll = each(-1.0, 0.0, 1.0) * Reel.four.swell().steepness
  camera = Camera(width, height, 10.0, roll)
  sign = sign_spot(camera)
  (half_width, half_height) = (72.0 * sign.scale, 27.0 * sign.scale)
  expect sign.x + half_width <= width and sign.y + half_height <= height

  // Nothing ahead of him appears lower than the deck that's level with his feet.
  for centimeters in -550..=550 {
    level = camera.see(Point { x: F64(centimeters) / 100.0, z: 10.0 })
    if (level.x - sign.x).abs() <= half_width { expect level.y < sign.y - half_height }
  }
}
