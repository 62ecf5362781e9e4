// The wear on an old print, and the iris that opens and closes each reel.
import browser
import math { tau }

import ../rules/space { scatter }
import ./camera { Camera }
import ./pen { Pen, Spot, black }

// The wear changes this many ticks apart, which is a hand-cranked 15 frames a second.
const ticks_per_frame = 4

pub fn draw_wear(pen: Pen, camera: Camera, tick: Int) {
  frame = tick / ticks_per_frame
  (width, height) = (camera.width, camera.height)
  pen.faintly(0.03 + 0.025 * scatter(frame, 40), () => pen.wash("M0 0H{width}V{height}H0Z", black))

  // A scratch runs through several frames, and wanders as it goes.
  for scratch in 0..3 {
    x = width * scatter(frame / (5 + 3 * scratch), 41 + scratch) + 3.0 * scatter(frame, 44)
    pen.faintly(0.22, () => pen.line("M{x} 0V{height}", width: 1.0, tone: 50 * scratch))
  }

  for speck in 0..26 {
    (x, y) = (width * scatter(frame, 50 + speck).abs(), height * scatter(frame, 90 + speck).abs())
    size = 1.3 + scatter(frame, 130 + speck)
    pen.faintly(0.4, () => {
      pen.dot(x, y, size, 1.2, 100 * (speck % 2))
      if speck == 0 and frame % 7 == 0 { pen.line("M{x} {y}q14 4 8 16t9 14", width: 1.0) }
    })
  }
}

// `opening` runs from 0, for shut, to 1, which uncovers the whole picture.
pub fn draw_iris(pen: Pen, camera: Camera, center: Spot, opening: F64) {
  if opening >= 1.0 { return }
  pen.context.begin_path()
  pen.context.rect(0, 0, camera.width, camera.height)
  radius = opening * opening * camera.width.hypot(camera.height)
  pen.context.arc(center.x, center.y, radius, tau, 0, counterclockwise: true)
  pen.fill(black)
}
