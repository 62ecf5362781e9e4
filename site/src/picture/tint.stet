// The soup, wherever it is. This file has the only color in the film.
import browser
import math { tau }

import ../rules/portrait { Blot }
import ../rules/soup { Drop, Stain, serving }
import ../rules/space { Point, scatter }
import ./camera { Camera }
import ./pen { Pen, Spot, black, white }

const tomato = "#e22b16"
const shadow = "#86130a"
const gleam = "#ff8a66"

// Fills an SVG path with soup.
pub fn pool(pen: Pen, path: Str) {
  edge = Path2D(path)
  pen.context.stroke_style = shadow
  pen.context.line_width = 3
  pen.context.stroke(edge)
  pen.context.fill_style = tomato
  pen.context.fill(edge)
}

// The mark that one drop leaves. `squash` flattens it, for a surface that's seen at a slant.
fn splat(pen: Pen, x: F64, y: F64, radius: F64, squash: F64, seed: Int) {
  size = radius * (1.0 + 0.3 * scatter(seed, 11))
  pen.context.begin_path()
  pen.context.ellipse(x, y, size, size * squash, 0, 0, tau)
  for lobe in 0..3 {
    (out, down) = (1.4 * size * scatter(seed, 20 + lobe), 1.4 * size * scatter(seed, 30 + lobe))
    pen.context.move_to(x + out, y + down * squash)
    pen.context.ellipse(x + out, y + down * squash, size * 0.36, size * 0.36 * squash, 0, 0, tau)
  }

  pen.context.fill_style = tomato
  pen.context.fill()
}

// Blots that touch are drawn as one pool, with one edge and a glint here and there.
pub fn puddles(pen: Pen, blots: [Blot]) {
  ovals = blots.map(blot => {
    arc = "a{blot.radius} {blot.radius * blot.squash} 0 0 1"
    "M{blot.x - blot.radius} {blot.y}{arc} {2.0 * blot.radius} 0{arc} {-2.0 * blot.radius} 0Z"
  })

  pool(pen, ovals.join(""))
  pen.context.stroke_style = gleam
  pen.context.line_width = 2.5
  for index in 4..blots.size by 59 {
    pen.context.stroke(Path2D("M{blots[index].x - 8.0} {blots[index].y}q7-3 16-1"))
  }
}

// The mark that one drop leaves on a person: a smear, with a dribble and a fleck. It keeps within
// 1.3 times `radius`, so that none of it hangs in the air.
pub fn dollop(pen: Pen, x: F64, y: F64, radius: F64, seed: Int) {
  (size, tilt, side) = (1.06 + 0.06 * scatter(seed, 11), 0.6 * scatter(seed, 12), scatter(seed, 13))
  pen.at(Spot { x, y, scale: radius }, () => {
    pen.context.begin_path()
    pen.context.ellipse(0, -0.25, size, 0.75 * size, tilt, 0, tau)
    pen.context.move_to(0.5 * side, 0.45)
    pen.context.ellipse(0.5 * side, 0.45, 0.3, 0.72, 0, 0, tau)
    pen.context.move_to(-0.75 * side.sign(), 0.75)
    pen.context.arc(-0.75 * side.sign(), 0.75, 0.22, 0, tau)
    pen.context.fill_style = tomato
    pen.context.fill()
  })
}

pub fn stains_underfoot(pen: Pen, camera: Camera, stains: [Stain]) {
  for index, stain in stains {
    if stain.surface is :person(_) or stain.at.z < camera.nearest() { continue }
    spot = camera.see(stain.at)
    splat(pen, spot.x, spot.y, 0.12 * spot.scale, 0.42, index)
  }
}

// A bowl whose rim is centered on the origin. One serving fills it, and a second is heaped on top.
pub fn bowl(pen: Pen, drops: Int) {
  pen.shape("M-32 0Q-30 22-11 26V30H11V26Q30 22 32 0Z", white)
  pen.oval(0.0, 0.0, 32.0, 10.0, 70)
  if drops == 0 { return }
  share = (F64(min(drops, serving)) / F64(serving)).sqrt()
  (across, down) = (28.0 * share, 7.5 * share)
  heap = down + 0.5 * F64(max(drops - serving, 0))
  pool(pen, "M{-across} 0A{across} {heap} 0 0 1 {across} 0A{across} {down} 0 0 1 {-across} 0Z")
}

// Drops that left the pan together are joined up into one tongue.
pub fn tongues(pen: Pen, camera: Camera, flying: [Drop]) {
  for number in Set.of(flying.map(drop => drop.tongue)) {
    points = flying.filter(drop => drop.tongue == number).map(drop => drop.at)
    on_deck = points.map(point => camera.see(Point { ..point, y: 0.0 }))
    pen.faintly(0.18, () => pen.polyline(on_deck, 0.12 * on_deck[0].scale, black))
    ribbon(pen, points.map(point => camera.see(point)))
  }
}

// A stream of soup that's fat at its first spot, and breaks into beads toward its last.
pub fn ribbon(pen: Pen, spots: [Spot]) {
  for (color, edge) in [(shadow, 0.035), (tomato, 0.0)] {
    pen.context.stroke_style = color
    for index, spot in spots {
      behind = spots.size - index
      width = 0.06 + 0.007 * F64(behind) * (1.0 + 0.35 * (F64(behind) * 1.1).sin())
      streak(pen, spot, if behind > 5 { spots[index + 1] } else { spot }, width + edge)
      if behind % 3 == 0 {
        stray = beside(spot, 0.22 * scatter(behind, 12), 0.26 * scatter(behind, 13))
        streak(pen, stray, stray, 0.06 + edge)
      }
    }
  }

  pen.context.stroke_style = gleam
  for index in 0..spots.size - 8 by 3 {
    streak(pen, beside(spots[index], 0.0, -0.03), beside(spots[index + 1], 0.0, -0.03), 0.03)
  }
}

fn beside(spot: Spot, right: F64, down: F64) -> Spot {
  Spot { ..spot, x: spot.x + right * spot.scale, y: spot.y + down * spot.scale }
}

fn streak(pen: Pen, from: Spot, to: Spot, width: F64) {
  // A line of no length isn't drawn, so a bead is given a little.
  pen.follow([from, beside(to, 0.002, 0.0)])
  pen.context.line_width = width * from.scale
  pen.context.stroke()
}
