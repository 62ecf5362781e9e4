// The camera follows the cook from behind. It stays level with the horizon, and the deck rolls.
import ../rules/space { Point }
import ./pen { Spot }

const distance = 11.0

// `zoom` is the pixels in a meter where the cook is, and `horizon` and `floor` are the heights on
// the canvas of the horizon and his feet.
pub data Camera { width: F64, height: F64, zoom: F64, horizon: F64, floor: F64, z: F64, roll: F64 }

pub fn Camera.new(width: F64, height: F64, z: F64, roll: F64) -> Camera {
  // An upright phone needs room below the cook for a thumb.
  (horizon, floor) = if height > width { (0.3, 0.66) } else { (0.22, 0.8) }
  zoom = min(width / 11.2, height / 7.4)
  Camera { width, height, zoom, horizon: horizon * height, floor: floor * height, z, roll }
}

// Anything farther astern than this is out of the picture.
pub fn Camera.nearest(self) -> F64 { @z - 6.5 }

// Where a point of the sea or the sky appears. The spot's scale is in pixels to the meter.
pub fn Camera.see_level(self, point: Point) -> Spot {
  nearness = distance / max(distance + point.z - @z, 1.0)
  scale = @zoom * nearness
  y = @horizon + (@floor - @horizon) * nearness - point.y * scale
  Spot { x: @width / 2.0 + point.x * scale, y, scale }
}

// Where a point of the ferry appears.
pub fn Camera.see(self, point: Point) -> Spot {
  (sin, cos) = (@roll.sin(), @roll.cos())
  rolled = Point { x: point.x * cos + point.y * sin, y: point.y * cos - point.x * sin, z: point.z }
  Spot { ..@see_level(rolled), angle: @roll }
}

// The same, for a drawing that's measured in centimeters.
pub fn Camera.place(self, point: Point) -> Spot {
  spot = @see(point)
  Spot { ..spot, scale: spot.scale / 100.0 }
}

test "the side that the soup leans to is the low side of the picture" {
  camera = Camera(1280.0, 740.0, 0.0, 0.1)
  expect camera.see(Point { x: 5.0 }).y > camera.see(Point { x: -5.0 }).y + 90.0
}
