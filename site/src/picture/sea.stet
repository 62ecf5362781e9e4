// The sky, the harbor ahead, and rows of waves like those of a toy theater.
import browser

import ../rules/reels { Reel }
import ../rules/space { Point, scatter, seconds }
import ./camera { Camera }
import ./pen { Pen, Spot }

const waterline = -2.0
const row_spacing = 4.0

pub const cloud = "M-90 0Q-104-24-72-28Q-68-54-36-46Q-16-76 18-52Q52-62 58-32Q98-34 90 0Z"
const hills = "M-620 0Q-480-46-340-26Q-220-70-80-34Q60-20 180-48Q330-66 440-22L560 0Z"

const town = "M-330 0V-18L-315-30L-300-18V-26H-270V-14H-250V-40L-241-74L-232-40V-20H-200L-185-34"
  + "L-170-20V-8H170V-22L188-36L206-22V-14H240V-28H272V-10H384L390-62H386L397-78L408-62H404L410 0Z"

// The sky darkens from one reel to the next.
pub fn draw(pen: Pen, camera: Camera, reel: Reel, tick: Int) {
  gloom = 13 * Int(reel)
  pen.shade(camera.width, 0.0, camera.horizon + 1.0, 66 - gloom, 93 - gloom / 2)
  draw_clouds(pen, camera, 94 - gloom, seconds(tick) * F64(1 + Int(reel)))
  draw_harbor(pen, camera, F64(tick) / F64(reel.docking_tick()))
  draw_gulls(pen, camera, seconds(tick))
  pen.shade(camera.width, camera.horizon, camera.height, 54, 20)
  draw_far_waves(pen, camera, seconds(tick))

  first_row = (camera.nearest() / row_spacing).floor().to_int_clamped()
  for row in reverse first_row..first_row + 16 {
    // The farthest rows fade in as the cook walks toward them.
    opacity = (52.0 + camera.z - F64(row) * row_spacing) / 20.0
    pen.faintly(opacity, () => draw_waves(pen, camera, reel, tick, row))
  }
}

fn draw_clouds(pen: Pen, camera: Camera, tone: Int, time: F64) {
  for index in 0..7 {
    x = (F64(index) / 7.0 + time * 0.002).floor_mod(1.0) * (camera.width + 300.0) - 150.0
    y = camera.horizon * (0.56 + 0.26 * scatter(index, 1))
    scale = camera.zoom * (0.008 + 0.003 * scatter(index, 2))
    pen.at(Spot { x, y, scale }, () => pen.wash(cloud, tone))
  }
}

// The harbor grows as the time runs out.
fn draw_harbor(pen: Pen, camera: Camera, progress: F64) {
  scale = camera.zoom * (0.006 + 0.012 * min(progress, 1.0))
  pen.at(Spot { x: camera.width / 2.0, y: camera.horizon + 1.0, scale }, () => {
    pen.faintly(0.3, () => pen.wash(hills, 10))
    pen.wash(town, 38)
  })
}

fn draw_gulls(pen: Pen, camera: Camera, time: F64) {
  for index in 0..4 {
    own_time = time + 17.0 * F64(index)
    x = camera.width * (0.5 + 0.42 * (own_time * 0.11).sin())
    y = camera.horizon * (0.55 + 0.25 * (own_time * 0.31).sin())
    tip = 6.0 * (own_time * 6.0).sin()
    pen.at(Spot { x, y, scale: camera.zoom / 110.0 }, () => {
      pen.line("M-18 {tip}Q-8-10 0 0Q8-10 18 {tip}", tone: 20)
    })
  }
}

fn draw_far_waves(pen: Pen, camera: Camera, time: F64) {
  pen.context.begin_path()
  for index in 0..150 {
    nearness = scatter(index, 7).abs()
    x = camera.width * (scatter(index, 8) + time * 0.008 * nearness).floor_mod(1.0)
    y = camera.horizon + 2.0 + nearness * nearness * (camera.floor - camera.horizon) * 0.32
    half = camera.zoom * (0.04 + 0.1 * nearness)
    pen.context.move_to(x - half, y)
    pen.context.quadratic_curve_to(x, y + half * nearness * 0.5, x + half, y)
  }

  pen.dip(1.3, 70)
  pen.context.stroke()
}

fn draw_waves(pen: Pen, camera: Camera, reel: Reel, tick: Int, row: Int) {
  z = F64(row) * row_spacing
  middle = camera.see_level(Point { y: waterline, z })
  width = 1.5 + 0.3 * scatter(row, 3)
  shift = width * (seconds(tick) * 0.35 + scatter(row, 4)).floor_mod(1.0)
  count = (camera.width / 2.0 / middle.scale / width).to_int_clamped() + 2
  depth = 4.0

  pen.at(middle, () => {
    pen.context.begin_path()
    pen.context.move_to(-F64(count) * width, depth)
    for crest in -count..=count {
      x = F64(crest) * width + shift
      y = -reel.swell().height(x, tick)
      pen.context.quadratic_curve_to(x - width * 0.6, y + 0.55, x, y)
    }

    haze = (z - camera.z).to_int_clamped(0, 60) * 2 / 5
    pen.dip(0.12, 80)
    pen.context.stroke()
    pen.context.line_to(F64(count) * width, depth)
    pen.fill(24 + haze + 5 * row.floor_mod(2))
  })
}

pub fn draw_rain(pen: Pen, camera: Camera, tick: Int) {
  pen.faintly(0.4, () => {
    for index in 0..60 {
      fallen = (scatter(index, 9) + seconds(tick) * 1.3).floor_mod(1.0)
      x = camera.width * (scatter(index, 10) - 0.15 * fallen).floor_mod(1.0)
      y = camera.height * fallen
      pen.polyline([Spot { x, y }, Spot { x: x - 7.0, y: y + 28.0 }], 1.0, 100)
    }
  })
}
