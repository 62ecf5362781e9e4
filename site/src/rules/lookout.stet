// Sees a swerve coming, by holding the steering on a copy of the crossing. A forecast is costly, so
// the copy is kept from one tick to the next, and each moment is only looked at once.
import ./aim
import ./cook { Steering }
import ./crossing { Crossing }

pub const warning_ticks = 18

pub type Sign = ready(ticks_left: Int) | swerve

// `ahead` is the crossing as it will be in `lead` ticks. No earlier moment calls for a swerve.
pub type Lookout { pub readonly steering: Steering, ahead: Crossing, lead: Int, is_cued: Bool }
  claim 0 <= @lead <= warning_ticks

pub fn Lookout.new(take crossing: Crossing, steering: Steering) -> Lookout {
  claim result.is_watching(crossing)

  is_cued = aim.calls_for_a_swerve(crossing, steering)
  Lookout { steering, ahead: crossing, lead: 0, is_cued }
}

// Call this after each tick, with the steering that the tick had.
pub fn Lookout.step(edit self, crossing: Crossing, steering: Steering) {
  proved require any earlier: Crossing {
    @is_watching(earlier) and identical(stepped(earlier, steering), some(crossing))
  }

  claim @is_watching(crossing) and @steering == steering

  // While the steering is kept, "Ready…" counts down a tick at a time, and ends in "Swerve!".
  claim if (old self).sign() is some(:ready(ticks)) and steering == old @steering {
    if ticks == 1 {
      @sign() == :swerve
    } else {
      @sign() is some(:ready(left)) and left == ticks - 1
    }
  }

  if steering == @steering and @lead > 0 {
    prove every earlier: Crossing {
      if identical(stepped(earlier, steering), some(crossing)) {
        identical(held(crossing, steering, @lead - 1), held(earlier, steering, @lead))
      }
    } by {
      a_tick_later(earlier, crossing, steering, @lead)
    }

    @lead -= 1
  } else {
    self = Lookout(crossing, steering)
  }

  spec so_far = self
  while not @is_cued and @lead < warning_ticks {
    invariant @is_watching(crossing)
    invariant if so_far.is_cued { @is_cued and @lead == so_far.lead }

    spec was = @ahead
    @ahead.step(@steering)
    prove identical(stepped(was, @steering), some(@ahead))
    @lead += 1
    @is_cued = aim.calls_for_a_swerve(@ahead, @steering)
  }
}

pub fn Lookout.sign(self) -> Sign? {
  claim if result is some(:ready(ticks)) { 1 <= ticks <= 18 }

  if not @is_cued { return none }
  if @lead == 0 { :swerve } else { :ready(@lead) }
}

// What the lookout has seen is this crossing's future, and isn't out of date.
pub spec fn Lookout.is_watching(self, crossing: Crossing) -> Bool {
  identical(held(crossing, @steering, @lead), some(@ahead))
    and @is_cued == aim.calls_for_a_swerve(@ahead, @steering)
}

spec fn held(crossing: Crossing, steering: Steering, ticks: Int) -> Crossing? {
  if ticks <= 0 { crossing } else { stepped(try held(crossing, steering, ticks - 1), steering) }
}

// To a proof, this is none if the step would panic.
pub fn stepped(take crossing: Crossing, steering: Steering) -> Crossing? {
  crossing.step(steering)
  crossing
}

proof fn a_tick_later(earlier: Crossing, later: Crossing, steering: Steering, ticks: Int) {
  require ticks > 0
  claim if identical(stepped(earlier, steering), some(later)) {
    identical(held(later, steering, ticks - 1), held(earlier, steering, ticks))
  }

  if ticks > 1 { a_tick_later(earlier, later, steering, ticks - 1) }
}
