// A tongue of soup. It leaves the pan a drop each tick, and every drop follows the first.
import ./party { bowl_height }
import ./soup { Drop }
import ./space { Point, seconds }

pub const gravity = 9.8
pub const pan_height = 2.0
pub const pan_radius = 0.6

const most_drops = 25

// How much farther soup flies downhill, in meters for each radian of roll.
const downhill_carry = 3.0

// `start` is the tick at which it begins, and `target` is where it comes down to a bowl's height.
pub data Tongue { start: Int, side: F64, target: Point, size: Int, thrown: Int = 0 }

// The tongue that leaves when a wave breaks at `speed`. A faster wave throws more soup, and
// farther.
pub fn Tongue.of_wave(start: Int, from: Point, speed: F64, roll: F64) -> Tongue {
  side = speed.sign()
  range = side * (1.5 + 0.7 * speed.abs()) + roll * downhill_carry
  size = (2.0 + 16.0 * speed * speed).to_int_clamped(2, most_drops)
  Tongue { start, side, target: Point { x: from.x + range, y: bowl_height, z: from.z }, size }
}

// A collision knocks a few drops straight up, and they come down on whoever is there.
pub fn Tongue.of_jolt(start: Int, at: Point) -> Tongue {
  Tongue { start, side: 0.0, target: Point { ..at, y: bowl_height }, size: 5 }
}

pub fn Tongue.is_jolt(self) -> Bool { @side == 0.0 }

// Where one of its drops comes down. The tongue wavers, and its tail falls a little short.
pub fn Tongue.landing(self, drop: Int) -> Point {
  along = F64(drop)
  @target
    + Point { x: 0.07 * (along * 0.5).sin() - @side * along * 0.006, z: 0.06 * (along * 0.4).sin() }
}

// Each drop is lobbed a little higher than the one before, which draws the tongue out.
fn flight_ticks(drop: Int) -> Int { 53 + drop * 3 / 4 }

// A drop already moves in the tick that it leaves.
pub fn Tongue.landing_tick(self, drop: Int) -> Int { @start + drop + flight_ticks(drop) - 1 }

// The next drop, as it leaves a pan that's above `cook`.
pub fn Tongue.next_drop(self, cook: Point) -> Drop {
  lip = cook + Point { x: @side * pan_radius, y: pan_height }
  time = seconds(flight_ticks(@thrown))
  lift = Point { y: gravity * time / 2.0 }
  velocity = (@landing(@thrown) - lip) / time + lift
  Drop { at: lip, velocity, tongue: @start, is_jolted: @is_jolt() }
}
