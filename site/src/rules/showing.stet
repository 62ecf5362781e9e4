// A crossing as the page plays it. Frames come at any rate, and this turns them into whole ticks.
import ./cook { Steering }
import ./crossing { Crossing }
import ./reels { Reel }
import ./space { tick_seconds }
import ./tapes

// A longer gap between frames is a stall, and the film doesn't try to make it up.
const longest_frame = 0.25

pub type Showing {
  pub readonly crossing: Crossing,
  // The head waiter's steering, if it's he who has the pan.
  tape: List<Steering>? = none,
  spare_seconds: F64 = 0.0,
}

pub fn Showing.for_player(reel: Reel) -> Showing { Showing { crossing: Crossing(reel) } }

pub fn Showing.by_head_waiter(reel: Reel) -> Showing {
  Showing { crossing: Crossing(reel), tape: tapes.performance(reel) }
}

pub fn Showing.advance(edit self, seconds: F64, steering: Steering) {
  // Rounding to the nearest tick keeps a screen that runs at the tick rate from stuttering.
  @spare_seconds += seconds.clamp(0.0, longest_frame)
  while @spare_seconds > tick_seconds / 2.0 {
    @spare_seconds -= tick_seconds
    @step(steering)
  }
}

fn Showing.step(edit self, steering: Steering) {
  taped = @tape.map(tape => tape.get(@crossing.tick) else Steering {})
  @crossing.step(taped else steering)
}

pub fn Showing.is_taped(self) -> Bool { @tape is not none }
