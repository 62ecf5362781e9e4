// A crossing as the page plays it. Frames come at any rate, and this turns them into whole ticks.
import ./aim { Aim }
import ./cards { Cards, Dues }
import ./cast { Role }
import ./cook { Steering }
import ./crossing { Crossing }
import ./happenings { Happening }
import ./lookout { Lookout, Sign }
import ./race
import ./script
import ./slosh { swing_ticks }
import ./soup { follows }
import ./space { tick_seconds }
import ./tapes
import ./wedding { Wedding }

// A longer gap between frames is a stall, and the film doesn't try to make it up.
const longest_frame = 0.25

// The film runs on for this long once a crossing is over and its thanks and apologies are read.
const lingering_ticks = 120
const iris_ticks = 50

// The reminder to go back can't wait its turn, so it's shown apart from the cards.
const reminder_ticks = 150

pub type Showing {
  pub readonly crossing: Crossing,
  // The head waiter's steering, if it's he who has the pan.
  tape: List<Steering>? = none,
  cards: Cards = Cards(),
  pub readonly dues: Dues = Dues {},
  reminder_ticks_left: Int = 0,
  spare_seconds: F64 = 0.0,
  ticks_since_over: Int = 0,
  lookout: Lookout,
}
  claim if @ticks_since_over > 0 { @crossing.is_over() and @cards.owes_nothing() }
  claim @lookout.is_watching(@crossing)
  claim every guest in @crossing.party.guests() {
    if @crossing.soup.has_fed(guest) { @cards.fed.has(guest) }
  }

pub fn Showing.for_player(wedding: Wedding) -> Showing {
  Showing { crossing: Crossing(wedding), lookout: Lookout(Crossing(wedding), Steering {}) }
}

pub fn Showing.by_head_waiter(wedding: Wedding) -> Showing {
  Showing { ..Showing.for_player(wedding), tape: tapes.performance(wedding) }
}

pub fn Showing.advance(edit self, seconds: F64, steering: Steering) -> List<Happening> {
  var seen = List<Happening>()

  // Rounding to the nearest tick keeps a screen that runs at the tick rate from stuttering.
  @spare_seconds += seconds.clamp(0.0, longest_frame)
  while @spare_seconds > tick_seconds / 2.0 {
    @spare_seconds -= tick_seconds
    seen += @step(steering)
  }

  seen
}

fn Showing.step(edit self, steering: Steering) -> List<Happening> {
  claim follows(@crossing.soup, old @crossing.soup)

  // No drop ever splashes without a title card on the screen, and an apology being owed.
  claim if @crossing.soup.stains.size > old @crossing.soup.stains.size {
    @card() is not none and @cards.owes_an_apology()
  }

  // Each splash and serving is reported, for a closing card that has to speak for them.
  claim if @crossing.soup.stains.size > old @crossing.soup.stains.size {
    result.any(it => it is :splashed(_))
  }

  claim every guest: Role {
    if @cards.fed.has(guest) { (old @cards).fed.has(guest) or result.has(:fed(guest)) }
  }

  // Once the steering has ended, nothing changes how or where it ended.
  claim if old @crossing.stage != :under_way {
    @crossing.stage == old @crossing.stage
      and @crossing.arrival == old @crossing.arrival
      and identical(@crossing.cook.at, old @crossing.cook.at)
  }

  claim if (old @crossing).stage is :docked | :cut_short {
    @crossing.soup.pan == old @crossing.soup.pan
  }

  // The reminder goes up at once, with at least a second and a half to run, and only the end of the
  // steering cuts it short.
  claim if @crossing.stage != :under_way {
    @reminder() is none
  } else if result.has(:left_guests_hungry) {
    @reminder() is not none and @reminder_ticks_left >= 90
  } else {
    @reminder_ticks_left == max(old @reminder_ticks_left - 1, 0)
  }

  taped = @tape.map(tape => tape.get(@crossing.tick) else Steering {})
  held = taped else steering
  spec earlier = @crossing
  seen = happenings.during_step(edit @crossing, held)
  prove if @crossing.soup.stains.size > old @crossing.soup.stains.size {
    seen.has(:splashed(@crossing.soup.stains[old @crossing.soup.stains.size].surface))
  }

  prove identical(lookout.stepped(earlier, held), some(@crossing))
  @cards.step(seen, @crossing.tick)
  @reminder_ticks_left = max(@reminder_ticks_left - 1, 0)
  if seen.has(:left_guests_hungry) { @reminder_ticks_left = reminder_ticks }
  if @crossing.stage != :under_way { @reminder_ticks_left = 0 }
  @lookout.step(@crossing, held)
  is_over = @crossing.is_over() and @cards.owes_nothing()
  @ticks_since_over = if is_over { @ticks_since_over + 1 } else { 0 }
  seen
}

// Ends the crossing for a photograph that won't wait. The last drops still land, and a cook who has
// reached the couple still serves them, but none of that is shown. What the title cards had left to
// say goes into `dues`.
pub fn Showing.cut_short(edit self) {
  claim @crossing.is_over() and @crossing.wedding == old @crossing.wedding
  claim follows(@crossing.soup, old @crossing.soup)

  // The cook is taken nowhere, and if he had reached the couple, that moment stands.
  claim identical(@crossing.cook.at, old @crossing.cook.at)
  claim @crossing.arrival == old @crossing.arrival

  // If he hadn't, he pours them nothing and has no time.
  claim if old @crossing.stage != :at_the_bow {
    @crossing.soup.pan == old @crossing.soup.pan and race.time(@crossing) is none
  }

  // No card is seen from here on, so only the closing card can give the thanks that are still due,
  // or apologise for what's still to land.
  claim every guest in @crossing.party.guests() {
    if @crossing.soup.bowl(guest) >= 20 {
      (old @cards).has_thanked(guest, old @crossing.tick) or @dues.thanks.has(guest)
    }
  }

  claim if @crossing.soup.stains.size > old @crossing.soup.stains.size { @dues.apology is not none }
  claim if (old @cards).has_a_splash_to_excuse() { @dues.apology is not none }

  (as_last_seen, last_tick) = (@cards, @crossing.tick)
  var unseen = List<Happening>()
  @crossing.cut_short()
  @lookout = Lookout(@crossing, Steering {})
  spec stopped = @crossing
  while not @crossing.is_over() {
    invariant @crossing.stage == stopped.stage and @crossing.arrival == stopped.arrival
    invariant identical(@crossing.cook.at, stopped.cook.at)
    invariant follows(@crossing.soup, stopped.soup)
    invariant if stopped.stage != :at_the_bow { @crossing.soup.pan == stopped.soup.pan }
    invariant if @crossing.soup.stains.size > stopped.soup.stains.size {
      unseen.any(it => it is :splashed(_))
    }

    invariant every guest: Role {
      if @cards.fed.has(guest) { as_last_seen.fed.has(guest) or unseen.has(:fed(guest)) }
    }

    unseen += @step(Steering {})
  }

  @dues = as_last_seen.dues(last_tick, unseen)
}

// How many beats of the waltz have begun.
pub fn Showing.beats(self) -> Int { @crossing.tick.ceil_div(swing_ticks / 3) }

pub fn Showing.has_ended(self) -> Bool {
  // The photograph waits for the last drop, and the last apology.
  claim if result { @crossing.is_over() and not @cards.owes_an_apology() }

  // It also waits until every guest who has a serving has had their thanks read.
  claim every guest in @crossing.party.guests() {
    if result and @crossing.soup.bowl(guest) >= 20 { @cards.fed[..@cards.thanked].has(guest) }
  }

  @ticks_since_over >= lingering_ticks
}

// How far the iris is open, from 0 to 1. A reel begins with it open just enough to show the cook.
pub fn Showing.iris(self) -> F64 {
  ticks = min(@crossing.tick + 22, lingering_ticks - @ticks_since_over)
  F64(ticks.clamp(0, iris_ticks)) / F64(iris_ticks)
}

pub fn Showing.card(self) -> Text? { @cards.words(@crossing.tick) }

pub fn Showing.reminder(self) -> Text? {
  claim (result is not none) == (@reminder_ticks_left > 0)

  if @reminder_ticks_left > 0 { script.line(:left_guests_hungry, 0) } else { none }
}

pub fn Showing.aim(self) -> Aim? { aim.forecast(@crossing, @lookout.steering) }

pub fn Showing.sign(self) -> Sign? {
  claim if result == :swerve { aim.calls_for_a_swerve(@crossing, @lookout.steering) }

  @lookout.sign()
}

pub fn Showing.is_taped(self) -> Bool { @tape is not none }
