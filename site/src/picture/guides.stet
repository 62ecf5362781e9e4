// What's drawn to help the player: chalk marks on the deck, and a cutaway of the pan.
import browser

import ../rules/aim { Aim }
import ../rules/crossing { Crossing }
import ../rules/flight { reach }
import ../rules/lookout { Sign, warning_ticks }
import ../rules/soup { panful }
import ../rules/space { Point }
import ./camera { Camera }
import ./pen { Pen, Spot, black, white }
import ./tint

// A line leads across the deck to each empty bowl, and brightens when the cook is level with it.
pub fn draw_chalk(pen: Pen, camera: Camera, crossing: Crossing) {
  hungry = crossing.hungry_guests()
  for body in crossing.bodies() {
    if not hungry.has(body.role) or body.at.z < camera.nearest() { continue }
    under_bowl = Point { ..body.bowl(), y: 0.0 }
    side = under_bowl.x.sign()
    ends =
      [under_bowl.x - side * reach, -side * 2.5].map(x => camera.see(Point { ..under_bowl, x }))
    is_level = flight.is_level(body, crossing.cook.at)
    pen.faintly(if is_level { 1.0 } else { 0.6 }, () => {
      width = ends[0].scale * if is_level { 0.06 } else { 0.035 }
      pen.polyline(ring(camera, under_bowl, reach), width, 100)
      if not is_level { pen.context.set_line_dash([width * 3.0, width * 4.0]) }
      pen.polyline(ends, width, 100)
    })
  }
}

fn ring(camera: Camera, center: Point, radius: F64) -> List<Spot> {
  List.filled_by(25, index => {
    angle = (15.0 * F64(index)).to_radians()
    camera.see(center + Point { x: angle.cos(), z: angle.sin() } * radius)
  })
}

// A black ring shows where a swerve would send the soup.
pub fn draw_aim(pen: Pen, camera: Camera, aim: Aim) {
  edge = ring(camera, aim.landing, aim.radius())
  if aim.feeds is not none { pen.polygon(edge, 100) }
  pen.polyline(edge, edge[0].scale * 0.06, black)
}

// Under "Ready…", a bar shrinks to nothing as "Swerve!" comes.
pub fn draw_sign(pen: Pen, camera: Camera, sign: Sign) {
  board = "M-70-25H70V25H-70Z"
  pen.at(sign_spot(camera), () => {
    match sign {
      :ready(ticks_left) => {
        half = 60.0 * F64(ticks_left) / F64(warning_ticks)
        pen.shape(board, white)
        pen.write("Ready…", 0.0, 2.0, 28, black)
        pen.wash("M{-half} 11H{half}V20H{-half}Z", black)
      }
      :swerve => {
        pen.shape(board, black)
        pen.write("Swerve!", 0.0, 10.0, 30, white)
      }
    }
  })
}

// The signs lie astern of the cook, however the deck rolls. A wide window has no room between his
// feet and the gauge, so there they go beside it.
pub fn sign_spot(camera: Camera) -> Spot {
  scale = min(max(camera.zoom / 100.0, 0.7), camera.height / 500.0)
  gauge = gauge_spot(camera)
  if camera.height > camera.width {
    return Spot { x: gauge.x, y: camera.floor + 40.0 * scale, scale }
  }

  Spot {
    x: gauge.x + 120.0 * gauge.scale + 70.0 * scale,
    y: gauge.y + 62.0 * gauge.scale - 26.0 * scale,
    scale,
  }
}

fn gauge_spot(camera: Camera) -> Spot {
  scale = (camera.height / 950.0).clamp(0.5, 1.2)
  Spot { x: camera.width / 2.0, y: camera.height - 76.0 * scale, scale }
}

// The pan seen from the side. The soup touches the rim here just when it's about to leave.
pub fn draw_gauge(pen: Pen, camera: Camera, crossing: Crossing) {
  pen.at(gauge_spot(camera), () => {
    pen.wash("M-110-62H110V62H-110Z", black)
    pen.at(Spot { y: 20.0, angle: crossing.roll() }, () => draw_cutaway(pen, crossing))
    pen.write("step to calm", 0.0, 49.0, 15, 72)
    for side in [-1.0, 1.0] {
      tone = if crossing.calming_side() == side { 100 } else { 24 }
      pen.wash("M{side * 62.0} 33V55L{side * 88.0} 44Z", tone)
    }
  })
}

// The origin is the middle of the pan's floor.
fn draw_cutaway(pen: Pen, crossing: Crossing) {
  (half, wall) = (84.0, 66.0)
  depth = 0.75 * wall * F64(crossing.soup.pan) / F64(panful)
  rise = (wall - depth) * crossing.surge()
  (left, right) = (min(0.0, rise - depth), min(0.0, -rise - depth))
  if crossing.soup.pan > 0 {
    tint.pool(pen, "M{-half} 0V{left}C-30 {-depth} 30 {-depth} {half} {right}V0Z")
  }

  pen.line("M{-half - 10.0} {-wall}h10V0H{half}V{-wall}h10", width: 4.0, tone: white)
}
