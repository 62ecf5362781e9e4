// The search that records the head waiter's tapes. It tries keys on copies of the real crossing.
import ./aim
import ./cast { Role }
import ./crossing { Crossing }
import ./helpers { after, steered }
import ./lookout { warning_ticks }
import ./party { Body }
import ./tapes
import ./verdict
import ./wedding { Wedding }

// A player can't be asked to hold a key for fewer ticks than this.
const quickest_tap = 10

data Rehearsal { crossing: Crossing, tape: Text = "" }

fn Rehearsal.then(self, key: Str, ticks: Int) -> Rehearsal {
  if ticks <= 0 { return self }
  crossing = steered(@crossing, tapes.unwind("{key}{ticks}"))
  Rehearsal { crossing, tape: "{@tape}{key}{ticks} " }
}

fn Rehearsal.spilled(self) -> Int { @crossing.soup.stains.size + @crossing.soup.flying.size }

fn ticks_to_walk(meters: F64) -> Int { (meters.abs() * 25.0).to_int_clamped(0, 9999) }

// Steps across to `x`, waits for a gap in the traffic, and walks up to `z` without spilling.
fn Rehearsal.walk_to(self, x: F64, z: F64, least_wait: Int) -> Rehearsal? {
  from = @crossing.cook.at
  step = ticks_to_walk(x - from.x)
  if 0 < step < quickest_tap { return none }

  aside = @then(if x < from.x { "L" } else { "R" }, step)
  for wait in least_wait..least_wait + 60 by 15 {
    there = aside.then("W", wait).then("U", ticks_to_walk(z - from.z)).then("W", 20)
    if there.spilled() == @spilled() and there.crossing.cook.at.z > z - 0.3 { return there }
  }

  none
}

// Whether this run has the whole countdown of "Ready…", and ends in a tenth of a second of
// "Swerve!".
fn Rehearsal.is_cued(self, key: Str, ticks: Int) -> Bool {
  var trial = copy @crossing, cues = List<Bool>()
  for steering in tapes.unwind("{key}{ticks}") {
    trial.step(steering)
    cues.push(aim.calls_for_a_swerve(trial, steering))
  }

  not cues[..warning_ticks].has(true) and not cues[ticks - 6..].has(false)
}

fn Rehearsal.swerve_at(self, guest: Role, side: F64) -> Rehearsal? {
  (toward, away) = if side > 0.0 { ("R", "L") } else { ("L", "R") }
  for wind_up in [0, 18, 34] {
    for dash in [34, 42, 26, 50] {
      wound = @then(away, wind_up)
      done = wound.then(toward, dash).then(away, 28).then("W", 85)
      is_tidy = done.spilled() == @spilled() and @crossing.soup.pan - done.crossing.soup.pan <= 25
      if done.crossing.soup.has_fed(guest) and is_tidy and wound.is_cued(toward, dash) {
        return done
      }
    }
  }

  none
}

// Tries each lane of the deck at later and later times, until `finish` works from there.
fn Rehearsal.approach(self, z: F64, finish: fn(Rehearsal) -> Rehearsal?) -> Rehearsal? {
  for wait in 0..1200 by 60 {
    for x in [@crossing.cook.at.x, 0.0, -0.8, 0.8, -1.6, 1.6] {
      there = @walk_to(x, z, wait) else continue
      if finish(there) is some(done) { return done }
    }
  }

  none
}

// The last throw's slosh may have to settle before he can change lanes.
fn Rehearsal.serve(self, guest: Body) -> Rehearsal? {
  for pause in 0..300 by 60 {
    served =
      @then("W", pause).approach(guest.at.z, there => there.swerve_at(guest.role, guest.at.x))
    if served is not none { return served }
  }

  none
}

pub fn record(wedding: Wedding) -> Text? {
  var rehearsal = Rehearsal { crossing: Crossing(wedding) }
  for body in wedding.party().bodies(0).filter(body => body.role.part == :guest) {
    rehearsal = try rehearsal.serve(body)
  }

  (try rehearsal.approach(wedding.setting().length + 0.25, there => some(there))).tape.trim()
}

test "the search still finds a way to win the first reel" {
  expect verdict.stars(after(:one, "{record(:reel(:one)) else ""} W60")) == 3
}
