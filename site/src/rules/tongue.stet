// A tongue of soup. It leaves the pan a drop each tick, and every drop follows the first.
import ./party { bowl_height }
import ./soup { Drop }
import ./space { Point }

pub const gravity = 9.8
pub const pan_height = 2.0
pub const pan_radius = 0.6

// Each drop is lobbed a little higher than the one before, which draws the tongue out.
const first_flight_seconds = 0.88
const lag_seconds = 0.012

const most_drops = 25

// How much farther soup flies downhill, in meters for each radian of roll.
const downhill_carry = 3.0

// `target` is where it comes down to the height of a bowl.
pub data Tongue { number: Int, side: F64, target: Point, size: Int, thrown: Int = 0 }

// The tongue that leaves when a wave breaks at `speed`. A faster wave throws more soup, and
// farther.
pub fn Tongue.of_wave(number: Int, from: Point, speed: F64, roll: F64) -> Tongue {
  side = speed.sign()
  range = side * (1.5 + 0.7 * speed.abs()) + roll * downhill_carry
  size = (2.0 + 16.0 * speed * speed).to_int_clamped(2, most_drops)
  Tongue { number, side, target: Point { x: from.x + range, y: bowl_height, z: from.z }, size }
}

// A collision knocks a few drops straight up, and they come down on whoever is there.
pub fn Tongue.of_jolt(number: Int, at: Point) -> Tongue {
  Tongue { number, side: 0.0, target: Point { ..at, y: bowl_height }, size: 5 }
}

// The next drop, as it leaves a pan that's above `cook`.
pub fn Tongue.next_drop(self, cook: Point) -> Drop {
  lip = cook + Point { x: @side * pan_radius, y: pan_height }
  along = F64(@thrown)
  waver = Point {
    x: 0.07 * (along * 0.5).sin() - @side * along * 0.006,
    z: 0.06 * (along * 0.4).sin(),
  }

  flight_seconds = first_flight_seconds + along * lag_seconds
  lift = Point { y: gravity * flight_seconds / 2.0 }
  Drop { at: lip, velocity: (@target + waver - lip) / flight_seconds + lift, tongue: @number }
}
