// How the drops on the photograph's deck and sea run together. Lengths here are its pixels.
import math { pi }

import ./space { scatter }

// The stain with this number, and its place.
pub data Drip { number: Int, x: F64, y: F64 }

// The stretch of planks or water that drips have to keep within.
pub data Bounds { left: F64, right: F64, back: F64, front: F64 }

// A drip joins a puddle that began within this distance of it.
const pull = 36.0

// A puddle of n drips reaches this far to each side, times the square root of n.
const spread = 5.8

// A puddle is seen at a slant, and its edge wanders in and out by this share of its depth.
const squash = 0.21
const wander = 0.25

// Soup spreads thinner on water, where each drip covers this many pixels.
const slick_area = 42.0

// Turning by this angle, as a sunflower's seeds do, leaves no gaps.
const golden_angle = 2.399963

// Gives each drip its place in a puddle.
pub fn run_together(drips: [Drip], planks: Bounds) -> List<Drip> {
  claim result.size == drips.size

  var puddles = List<List<Drip>>()
  for done, drip in drips {
    invariant puddles.sum(puddle => puddle.size) == done

    match puddles.find_where(puddle => drip.joins(puddle[0])) {
      some(index) => puddles[index].push(drip)
      none => puddles.push([drip])
    }
  }

  puddles.flat_map(puddle => {
    half_length = spread * F64(puddle.size).sqrt()
    spread_out(puddle, planks, half_length, squash * half_length)
  })
}

// Gives each drip its place in one slick, since two could cover each other. Once the slick is
// nearly as long as the water, it only grows deeper, and it never outgrows the water.
pub fn drift_together(drips: [Drip], water: Bounds) -> List<Drip> {
  claim result.size == drips.size

  if drips.is_empty() { return [] }
  count = F64(drips.size)
  half_length = min(spread * count.sqrt(), 0.49 * (water.right - water.left))
  most_depth = 0.49 * (water.front - water.back) / (1.0 + wander)
  spread_out(drips, water, half_length, min(slick_area * count / (pi * half_length), most_depth))
}

fn Drip.joins(self, first: Drip) -> Bool { (@x - first.x).hypot(@y - first.y) < pull }

// The drips spiral out from their middle, which moves over if the puddle would leave its bounds.
fn spread_out(puddle: [Drip], bounds: Bounds, half_length: F64, half_depth: F64) -> List<Drip> {
  count = F64(puddle.size)
  deepest = (1.0 + wander) * half_depth
  (mean_x, mean_y) = (puddle.sum(drip => drip.x) / count, puddle.sum(drip => drip.y) / count)
  x = mean_x.clamp(bounds.left + half_length, bounds.right - half_length)
  y = mean_y.clamp(bounds.back + deepest, bounds.front - deepest)
  List.filled_by(puddle.size, rank => {
    (angle, out) = (golden_angle * F64(rank), ((F64(rank) + 0.5) / count).sqrt())
    depth = half_depth * out * angle.sin() * bulge(angle, puddle[0].number)
    Drip { ..puddle[rank], x: x + half_length * out * angle.cos(), y: y + depth }
  })
}

// Each `seed` gives a puddle its own bays. They die away toward its ends, which would turn square.
fn bulge(angle: F64, seed: Int) -> F64 {
  1.0 + wander * angle.sin().abs() * (5.0 * angle + 3.0 * scatter(seed, 1)).sin()
}
