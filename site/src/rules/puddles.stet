// How the drops on the photograph's deck run together. Lengths here are the photograph's pixels.
import ./space { scatter }

// The stain with this number, and its place.
pub data Drip { number: Int, x: F64, y: F64, is_to_port: Bool = false }

pub data Floor { left: F64, right: F64, back: F64, front: F64 }

// A drip joins a puddle that began within this distance of it, on its own side of the deck.
const pull = 36.0

// A puddle of n drips reaches this far to each side, times the square root of n.
const spread = 5.8

// A puddle is seen at a slant, and its edge wanders in and out by this share of its depth.
const squash = 0.21
const wander = 0.25

// Turning by this angle, as a sunflower's seeds do, leaves no gaps.
const golden_angle = 2.399963

// Gives each drip its place in a puddle.
pub fn run_together(drips: [Drip], floor: Floor) -> List<Drip> {
  var puddles = List<List<Drip>>()
  for drip in drips {
    match puddles.find_where(puddle => drip.joins(puddle[0])) {
      some(index) => puddles[index].push(drip)
      none => puddles.push([drip])
    }
  }

  puddles.flat_map(puddle => spread_out(puddle, floor))
}

fn Drip.joins(self, first: Drip) -> Bool {
  @is_to_port == first.is_to_port and (@x - first.x).hypot(@y - first.y) < pull
}

// The drips spiral out from their middle, which moves over if the puddle would leave the floor.
fn spread_out(puddle: [Drip], floor: Floor) -> List<Drip> {
  count = F64(puddle.size)
  half_length = spread * count.sqrt()
  half_depth = (1.0 + wander) * squash * half_length
  (mean_x, mean_y) = (puddle.sum(drip => drip.x) / count, puddle.sum(drip => drip.y) / count)
  x = mean_x.clamp(floor.left + half_length, floor.right - half_length)
  y = mean_y.clamp(floor.back + half_depth, floor.front - half_depth)
  List.filled_by(puddle.size, rank => {
    (angle, out) = (golden_angle * F64(rank), spread * (F64(rank) + 0.5).sqrt())
    depth = squash * out * angle.sin() * bulge(angle, puddle[0].number)
    Drip { ..puddle[rank], x: x + out * angle.cos(), y: y + depth }
  })
}

// Each `seed` gives a puddle its own bays. They die away toward its ends, which would turn square.
fn bulge(angle: F64, seed: Int) -> F64 {
  1.0 + wander * angle.sin().abs() * (5.0 * angle + 3.0 * scatter(seed, 1)).sin()
}
