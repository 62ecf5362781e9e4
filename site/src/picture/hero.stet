// The cook, and the pan that he holds over his head, in centimeters from his feet.
import math { tau }

import ../rules/cook { Cook }
import ../rules/crossing { Crossing }
import ../rules/slosh { rim }
import ../rules/soup { panful }
import ./figure { Mood }
import ./pen { Pen, Spot, white }
import ./sightline { Eclipse }
import ./tint
import ./wardrobe

const pan_mouth: List<Spot> = List.filled_by(24, index => {
  angle = tau * F64(index) / 24.0
  Spot { x: 57.0 * angle.cos(), y: 17.0 * angle.sin() }
})

// He and the pan turn see-through, so as not to hide what's behind them.
pub fn draw(pen: Pen, crossing: Crossing, eclipse: Eclipse = Eclipse {}) {
  pen.like_glass(eclipse.figure, glass => draw_figure(glass, crossing))
  surge = crossing.surge()
  pen.at(Spot { y: -208.0, angle: 0.06 * surge }, () => {
    pen.like_glass(eclipse.pan, glass => draw_pan(glass, crossing.soup.pan, surge))
  })

  if crossing.cook.bump is not none { draw_stars(pen, crossing.tick) }
}

fn draw_figure(pen: Pen, crossing: Crossing) {
  (cook, face) = (crossing.cook, mood(crossing))
  costume = if face is none { wardrobe.cooks_back } else { wardrobe.costume(:cook) }
  hurry = min(1.0, cook.velocity.x.hypot(cook.velocity.z))
  figure.draw_legs(pen, costume, hurry * (F64(crossing.tick) * 0.36).sin())

  pen.at(lean(cook), () => {
    for side in [-1.0, 1.0] {
      figure.draw_arm(pen, costume, side, side * 69.0 - 5.0 * cook.velocity.x, -194.0)
    }

    figure.draw_body(pen, costume, face, cook.velocity.x.clamp(-1.0, 1.0))
    if face is not none { figure.draw_marks(pen, [wardrobe.cooks_mustache]) }
  })
}

// He leans into a run from the hips, while the pan stays over his feet.
pub fn lean(cook: Cook) -> Spot {
  Spot { x: -2.0 * cook.velocity.x, angle: 0.04 * cook.velocity.x }
}

// He turns his back on us to walk toward the bow.
fn mood(crossing: Crossing) -> Mood? {
  if crossing.cook.bump is not none { return :appalled }
  if not crossing.soup.flying.is_empty() { return :hungry }
  if crossing.cook.velocity.z > 1.0 { return none }
  if crossing.stage == :at_the_bow { :content } else { :calm }
}

// The origin is the middle of the rim. `surge` is -1 or 1 when the wave is about to top it.
pub fn draw_pan(pen: Pen, drops: Int, surge: F64) {
  pen.line("M-58 8H-74V17H-56M58 8H74V17H56", width: 5.0)
  pen.shape("M-60 0L-56 24Q0 50 56 24L60 0Z", 34)
  pen.line("M-46 17L-45 25M-36 20V28", width: 3.5, tone: 75)
  pen.oval(0.0, 0.0, 60.0, 19.0, 80)
  pen.inside(pan_mouth, () => {
    pen.dot(0.0, 0.0, 60.0, 19.0, 22)
    depth = 26.0 * F64(panful - drops) / F64(panful)
    if drops > 0 {
      pen.at(Spot { x: 9.0 * surge, y: depth, angle: -0.14 * surge }, () => {
        tint.pool(pen, "M-60 0A60 18 0 0 1 60 0V40H-60Z")
      })
    }
  })

  if surge.abs() > 0.25 {
    (side, crest) = (surge.sign(), -44.0 * (surge.abs() - 0.25))
    rise = "M{side * 8.0} 12Q{side * 36.0} 4 {side * 50.0} {crest}"
    tint.pool(
      pen,
      "{rise}Q{side * 66.0} {crest - 4.0} {side * 56.0} 3Q{side * 42.0} 15 {side * 8.0} 16",
    )
  }
}

fn draw_stars(pen: Pen, tick: Int) {
  for star in 0..3 {
    angle = F64(tick) * 0.15 + tau * F64(star) / 3.0
    pen.at(Spot { x: 44.0 * angle.cos(), y: -150.0 + 9.0 * angle.sin(), angle }, () => {
      pen.shape("M0-11L3-4L11-3L5 2L7 10L0 6L-7 10L-5 2L-11-3L-3-4Z", white)
    })
  }
}
