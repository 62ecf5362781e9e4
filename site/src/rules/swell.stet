// The sea. One wave shape both rolls the ferry and is drawn, so what you see is what the soup
// feels.
import math { tau }

import ./space { seconds }

const wavelength = 46.0

// `steepness` is the wave's greatest slope, and `period` is in seconds.
pub data Swell { steepness: F64, period: F64 }

fn Swell.phase(self, tick: Int) -> F64 { tau * seconds(tick) / @period }

// The height of the water, `x` meters to starboard.
pub fn Swell.height(self, x: F64, tick: Int) -> F64 {
  -@steepness * wavelength / tau * (@phase(tick) - tau * x / wavelength).cos()
}

// How far the deck leans, in radians. It's positive when the starboard side is low.
pub fn Swell.roll(self, tick: Int) -> F64 { @steepness * @phase(tick).sin() }

// How far something loose has slid downhill, from -1 at port to 1 at starboard.
pub fn Swell.drift(self, tick: Int) -> F64 { -@phase(tick).cos() }

test "the deck lies along the water under it" (tick: u16) {
  swell = Swell { steepness: 0.1, period: 6.0 }
  fall_to_starboard = (swell.height(-0.01, tick) - swell.height(0.01, tick)) / 0.02
  expect swell.roll(tick).is_near(fall_to_starboard, 0.00001)
}
