// The wave in the pan. It swings from side to side like a pendulum, and breaks if it tops the rim.
import math { tau }

import ./soup { panful }

// The wave goes over and back in this many ticks, which is also one bar of the waltz.
pub const swing_ticks = 84

const turn_per_tick = tau / F64(swing_ticks)
const friction = 0.986

// While a tongue is leaving, it carries most of the wave's motion away with it.
const pouring_friction = 0.8

// How high the soup stands against the low rim, for each radian of roll.
const lean_per_radian = 4.0

// A wave that's slower than this only laps at the rim.
const breaking_speed = 0.25

// A step changes the wave's speed by 1, so it only helps to chase a wave that's over half as fast.
const worth_chasing = 0.6

// Both are positive toward starboard. One step from standing changes `speed` by 1, and a quarter of
// a swing later that has become a `height` of nearly 1.
pub data Slosh { height: F64 = 0.0, speed: F64 = 0.0 }

// How high a wave has to be to leave a pan that holds this many drops.
pub fn rim(drops: Int) -> F64 {
  claim if 0 <= drops <= panful { 1.0 < result < 3.0 }

  1.35 + F64(panful - drops) * 0.0045
}

pub proof fn an_emptier_pan_needs_a_higher_wave(fewer: Int, more: Int) {
  require 0 <= fewer < more <= panful
  claim rim(fewer) > rim(more)
}

// Moves the wave on by a tick. `push` is how much speed the pan gained, which the soup lags behind.
pub fn Slosh.swing(edit self, push: F64, roll: F64, is_pouring: Bool) {
  @speed -= push + turn_per_tick * (@height - roll * lean_per_radian)
  @speed *= if is_pouring { pouring_friction } else { friction }
  @height += turn_per_tick * @speed
}

// If the wave is running over the rim, this stops it there, and returns the speed that it had.
pub fn Slosh.break_over(edit self, rim_height: F64) -> F64? {
  claim if result is not none { (old @height).abs() > rim_height }
  claim if result is none { identical(self, old self) }
  claim if result is some(speed) and rim_height > 0.0 {
    (speed > 0.0 and @height == rim_height) or (speed < 0.0 and @height == -rim_height)
  }

  if not (@height.abs() > rim_height and @speed * @height.sign() > breaking_speed) { return none }
  @height = rim_height.copysign(@height)
  replace(edit @speed, 0.0)
}

// Which way a step would calm the wave just now: -1 for port, 1 for starboard, or 0 for neither.
// A step ends in a stop, which undoes its good unless the wave has crossed the middle of its swing.
pub fn Slosh.calming_side(self, roll: F64) -> F64 {
  is_climbing = (@height - roll * lean_per_radian) * @speed >= 0.0
  if is_climbing and @speed.abs() > worth_chasing { @speed.sign() } else { 0.0 }
}
