// The race against the head waiter. Times are kept as they're shown, in whole tenths of a second.
import ./crossing { Crossing }
import ./space { ticks_per_second }
import ./tapes
import ./verdict
import ./wedding { Wedding }

pub type Tenths = Int where it >= 0

const ticks_per_tenth = ticks_per_second / 10

// A cook who throws the couple their soup, and never reaches them, can have three stars and no
// time.
pub fn time(crossing: Crossing) -> Tenths? {
  claim (result is not none) == (verdict.stars(crossing) == 3 and crossing.stage == :at_the_bow)
  claim if result is some(tenths) {
    crossing.arrival is some(tick) and 6 * tenths <= tick < 6 * (tenths + 1)
  }

  if verdict.stars(crossing) < 3 { return none }
  (try crossing.arrival) / ticks_per_tenth
}

pub fn head_waiters_time(wedding: Wedding) -> Tenths {
  time(head_waiters_crossing(wedding)) else panic("the head waiter always earns three stars")
}

fn head_waiters_crossing(wedding: Wedding) -> Crossing {
  var crossing = Crossing(wedding)
  for steering in tapes.performance(wedding) { crossing.step(steering) }
  crossing.played_out()
}
