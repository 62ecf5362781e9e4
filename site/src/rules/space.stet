// Places and times on the ferry. Lengths are in meters, and the rules move in whole ticks.

pub const ticks_per_second = 60
pub const tick_seconds = 1.0 / F64(ticks_per_second)

// x runs to starboard from the center line, y up from the deck, and z forward from the stern.
pub data Point { x: F64 = 0.0, y: F64 = 0.0, z: F64 = 0.0 }
pub Point is vector

// The point that's `share` of the way from this one to `other`.
pub fn Point.toward(self, other: Point, share: F64) -> Point { self + (other - self) * share }

// The distance along the deck, whatever the two heights are.
pub fn Point.distance_to(self, other: Point) -> F64 {
  (across, along) = (other.x - @x, other.z - @z)
  (across * across + along * along).sqrt()
}

pub fn seconds(ticks: Int) -> F64 { F64(ticks) * tick_seconds }

// A number from -1 to 1 that looks random, but is always the same for the same arguments.
pub fn scatter(index: Int, salt: Int) -> F64 {
  ((F64(index) * 12.9898 + F64(salt) * 78.233).sin() * 43758.5453).floor_mod(2.0) - 1.0
}
