// The deck, its rails and its bunting.
import ../rules/reels { Reel, half_beam, prow }
import ../rules/space { Point, scatter, seconds }
import ./camera { Camera }
import ./pen { Pen, Spot, black, white }

const plank_width = 0.5
const rail_height = 0.95
const mast_height = 6.6
const mast_spacing = 10

pub fn draw_deck(pen: Pen, camera: Camera, reel: Reel) {
  edge = gunwale(camera, reel, -1.0) + gunwale(camera, reel, 1.0).reversed()
  outline = edge.map(point => camera.see(point))
  pen.polyline(outline, camera.zoom * 0.12, black)
  pen.polygon(outline, 72)
  pen.inside(outline, () => for plank in -11..11 { draw_plank(pen, camera, reel, plank) })
}

// A point at each meter of one edge of the deck, from the bottom of the picture to the prow.
fn gunwale(camera: Camera, reel: Reel, side: F64) -> List<Point> {
  first = camera.nearest().floor()
  count = (reel.length + prow - first).to_int_clamped(0, 999) + 1
  List.filled_by(count, index => {
    z = first + F64(index)
    Point { x: side * reel.half_width(z), z }
  })
}

fn draw_plank(pen: Pen, camera: Camera, reel: Reel, plank: Int) {
  (left, right) = (F64(plank) * plank_width, F64(plank + 1) * plank_width)
  (near, far) = (camera.nearest(), reel.length + prow)
  corners = [(left, near), (left, far), (right, far), (right, near)].map(
    ((x, z)) => camera.see(Point { x, z })
  )
  pen.polygon(corners, (73.0 + 4.0 * scatter(plank, 5)).to_int_clamped())
  pen.polyline(corners[..2], 1.0, 52)

  for joint in 0..16 {
    z = 4.0 * F64(joint) + 2.0 * scatter(plank, 6)
    if near < z < camera.z + 24.0 {
      pen.polyline([camera.see(Point { x: left, z }), camera.see(Point { x: right, z })], 1.0, 52)
    }
  }
}

pub fn draw_rigging(pen: Pen, camera: Camera, reel: Reel, tick: Int) {
  for side in [-1.0, 1.0] { draw_rail(pen, camera, gunwale(camera, reel, side)) }
  for mast in reverse 0..reel.length.to_int_clamped() / mast_spacing {
    z = F64(mast * mast_spacing) + 8.0
    if z > camera.nearest() { draw_bunting(pen, camera, z, seconds(tick)) }
  }
}

fn draw_rail(pen: Pen, camera: Camera, feet: [Point]) {
  for index in reverse 1..feet.size {
    (foot, nearer) = (feet[index], feet[index - 1])
    draw_spar(pen, camera, foot, Point { ..foot, y: rail_height }, 0.045)
    draw_spar(
      pen,
      camera,
      Point { ..foot, y: rail_height },
      Point { ..nearer, y: rail_height },
      0.08,
    )
  }
}

fn draw_spar(pen: Pen, camera: Camera, from: Point, to: Point, thickness: F64) {
  ends = [camera.see(from), camera.see(to)]
  pen.polyline(ends, ends[0].scale * (thickness + 0.04), 14)
  pen.polyline(ends, ends[0].scale * thickness, 92)
}

// Two masts with a lifebuoy on each, and a string of flags that hang straight down.
fn draw_bunting(pen: Pen, camera: Camera, z: F64, time: F64) {
  for x in [-half_beam, half_beam] {
    draw_spar(pen, camera, Point { x, z }, Point { x, y: mast_height, z }, 0.08)
    pen.at(camera.place(Point { x, y: 1.5, z }), () => {
      pen.limb("M-24 0A24 24 0 1 1 24 0A24 24 0 1 1-24 0", 13.0, white)
      pen.line("M0-29V-19M0 29V19M-29 0H-19M29 0H19", width: 7.0, tone: 25)
    })
  }

  string = List.filled_by(19, index => {
    across = F64(index) / 9.0 - 1.0
    camera.place(Point { x: across * half_beam, y: mast_height - 1.0 + across * across, z })
  })

  pen.polyline(string, string[0].scale * 2.0, black)
  for index in 1..18 {
    flutter = 0.16 * (time * 5.0 + F64(index) * 1.3 + z).sin()
    pen.at(Spot { ..string[index], angle: flutter }, () => draw_flag(pen, index))
  }
}

pub fn draw_flag(pen: Pen, index: Int) { pen.shape("M-17 0H17L0 42Z", [white, 22, 60][index % 3]) }
