import ./helpers { after, party_of, to_and_fro, wild_steering }
import ./reels { Reel }
import ./tapes

// `landings` has the place where each drop of the swerve's tongue was last seen in the air.
data Outcome { soup: Soup, landings: List<Point> }

// A player holds a swerve for a while after the soup starts to leave, and then lets go.
fn swerve(take crossing: Crossing, running: Steering, aim: Aim, held_ticks: Int) -> Outcome {
  back = Steering { ..running, helm: if running.helm == :port { Helm.starboard } else { :port } }
  while crossing.tick < aim.throw.start { crossing.step(back) }

  var landings = List<Point>()
  loop {
    flying = crossing.soup.flying.filter(drop => drop.tongue == aim.throw.start)
    if flying.is_empty() { return Outcome { soup: crossing.soup, landings } }
    crossing.step(if crossing.tick < aim.throw.start + held_ticks { back } else { Steering {} })

    // A drop is known by its speed across the deck, which never changes.
    for drop in flying {
      is_up = crossing.soup.flying.any(other => other.velocity.x == drop.velocity.x)
      if not is_up { landings.push(drop.at) }
    }
  }
}

fn middle(points: [Point]) -> Point {
  Point { x: points.sum(it => it.x), z: points.sum(it => it.z) } / F64(points.size)
}

// Swerves at each cue that these keys bring, on a copy, and returns the guests that it was for.
fn take_every_cue(reel: Reel, keys: [Steering]) -> Set<Role> {
  var crossing = Crossing(:reel(reel)), promised = Set<Role>()
  for steering in keys {
    crossing.step(steering)
    aim = forecast(crossing, steering) else continue
    guest = aim.feeds else continue
    expect crossing.soup.bowl(guest) < 20
    for held_ticks in [0, 6, 12, 18, 24, 60] {
      expect swerve(crossing, steering, aim, held_ticks).soup.bowl(guest) >= 20
    }

    promised.add(guest)
  }

  promised
}

test "along each tape, every guest gets a cue, and a swerve on any cue feeds them" {
  reel = Reel.all[each(0..4)]
  expect take_every_cue(reel, tapes.performance(:reel(reel))).size == party_of(reel).guests().size
}

test "however wild the steering, a swerve on the cue feeds the guest" {
  reel = Reel.all[each(0..4)]
  var promises = 0
  for seed in 0..12 {
    promises += take_every_cue(reel, wild_steering(seed, 1500)).size
  }

  expect promises >= 4
}

test "however wild the steering, no throw that would feed a guest is given up as hopeless" {
  set_time_limit(3m)
  reel = Reel.all[each(0..4)]
  var cues = 0
  for seed in 0..40 {
    var crossing = Crossing(:reel(reel))
    for steering in wild_steering(seed, 2500) {
      crossing.step(steering)
      feeds = forecast(crossing, steering)?.feeds is not none
      expect calls_for_a_swerve(crossing, steering) == feeds
      if feeds { cues += 1 }
    }
  }

  expect cues >= 100
}

// Keeps this steering until the tongues that have begun are down, and counts what the guest then
// has from them and from before.
fn share_of(take crossing: Crossing, steering: Steering, guest: Role) -> Int {
  var drops = crossing.soup.bowl(guest)
  now = crossing.tick
  loop {
    flying = crossing.soup.flying.filter(drop => drop.tongue <= now)
    if flying.is_empty() { return drops }
    crossing.step(steering)
    (bodies, reel, tick) = (crossing.bodies(), crossing.setting, crossing.tick)
    drops += flying.count(drop => flight.fate(drop, bodies, reel, tick, 0) == :caught(guest))
  }
}

// Plays a swerve, to see whether it throws the way that the cook is running and feeds the guest.
fn a_swerve_works(take crossing: Crossing, running: Steering, guest: Role) -> Bool {
  back = Steering { helm: if running.helm == :port { Helm.starboard } else { :port } }
  for _ in 0..28 {
    crossing.step(back)
    if crossing.cook.tongue?.thrown != 0 { continue }
    return crossing.cook.tongue?.side == running.helm.sign
      and [back, Steering {}].all(next => share_of(crossing, next, guest) >= 20)
  }

  false
}

test "with soup in the air, a swerve that's needed gets its cue, and one that isn't gets none" {
  set_time_limit(3m)
  reel = Reel.all[each(0..4)]
  guest = party_of(reel).guests()[0]
  var needed = 0, needless = 0
  for seed in 0..24 {
    var crossing = Crossing(:reel(reel))
    for steering in to_and_fro(seed) {
      crossing.step(steering)
      if crossing.soup.has_fed(guest) { break }
      if crossing.soup.flying.is_empty() { continue }

      is_cued = calls_for_a_swerve(crossing, steering)
      expect is_cued == (forecast(crossing, steering)?.feeds == guest)
      if not a_swerve_works(crossing, steering, guest) {
        expect not is_cued
      } else if [steering, Steering {}].any(next => share_of(crossing, next, guest) >= 20) {
        expect not is_cued
        needless += 1
      } else if not is_under_soup(crossing) {
        expect is_cued
        needed += 1
      }
    }
  }

  expect needed >= 20 and needless >= 20
}

// The pan may or may not stop soup that's about to come down to its height this near.
fn is_under_soup(crossing: Crossing) -> Bool {
  crossing.soup.flying.any(drop => flight.touchdown(drop, 2.0).distance_to(crossing.cook.at) < 0.9)
}

test "however wild the steering, a held swerve that nobody blocks comes down in the ring" {
  var crossing = Crossing(:reel(Reel.all[each(0..4)])), misses = 0, after_other_soup = 0
  for steering in wild_steering(each(0..3), 1200) {
    crossing.step(steering)
    if crossing.tick % 3 != 0 { continue }
    aim = forecast(crossing, steering) else continue
    landings = swerve(crossing, steering, aim, 28).landings
    if landings.any(point => point.y > 0.15) { continue }
    misses += 1
    if not crossing.soup.flying.is_empty() { after_other_soup += 1 }
    expect middle(landings).distance_to(aim.landing) < 0.1
    for point in landings { expect point.distance_to(aim.landing) < aim.radius() <= 0.5 }
  }

  expect misses >= 20 and after_other_soup >= 10
}

test "a held swerve that's only partly caught comes down around the ring" {
  reel = Reel.all[each(0..4)]
  var tastes = 0
  for seed in 0..12 {
    var crossing = Crossing(:reel(reel))
    for steering in wild_steering(seed, 1500) {
      crossing.step(steering)
      aim = forecast(crossing, steering) else continue
      outcome = swerve(crossing, steering, aim, 28)

      // If more drops stopped at a height than were caught, someone was in the way.
      caught = outcome.soup.in_bowls() - crossing.soup.in_bowls()
      if outcome.landings.count(point => point.y > 0.15) != caught { continue }
      if caught == 0 or caught == outcome.landings.size { continue }
      tastes += 1
      expect middle(outcome.landings).distance_to(aim.landing) < 0.1

      // The drops that the bowl misses fly on, so the two parts straddle the ring.
      for point in outcome.landings { expect point.distance_to(aim.landing) < aim.radius() + 0.25 }
    }
  }

  expect tastes >= 10
}

test "the stains of a miss surround the ring, on deck or at sea, however soon you let go" {
  (run, surface) = each(("R30", soup.Surface.deck), ("R100", soup.Surface.sea))
  (crossing, running) = (after(:one, run), Steering { helm: :starboard })
  aim = forecast(crossing, running) else panic("expected a ring")
  stains = swerve(crossing, running, aim, each(0, 12, 28, 60)).soup.stains
  expect stains.size >= 10 and stains.all(stain => stain.surface == surface)
  expect middle(stains.map(stain => stain.at)).distance_to(aim.landing) < 0.15
}

test "a serving is caught over the ring" {
  (crossing, running) = (after(:one, "U100 W20 R{each(26, 34)}"), Steering { helm: :starboard })
  aim = forecast(crossing, running) else panic("expected a ring")
  outcome = swerve(crossing, running, aim, each(0, 28))
  expect outcome.soup.bowl(:vicar) == 25
  expect middle(outcome.landings).distance_to(aim.landing) < 0.1
}

test "a held swerve is forecast to fill each bowl just as the crossing would, though it runs over" {
  var full_bowls = 0
  for seed in 0..24 {
    var crossing = after(:one, "U100 W20 R34 L28 W200 D100")
    for steering in to_and_fro(seed) {
      crossing.step(steering)
      tried = begin_swerve(crossing, steering) else continue
      (held, landed) = (tried.held(), once_thrown(tried.begun, tried.steering).soup_once_landed())
      expect Role.all.all(role => held.bowl(role) == landed.bowl(role))
      if held.bowl_without_the_throw(:vicar) < 40 == held.bowl(:vicar) { full_bowls += 1 }
    }
  }

  expect full_bowls >= 20
}

test "at each moment of each tape, a swerve throws the tongue that was forecast" {
  reel = Reel.all[each(0..4)]
  var crossing = Crossing(:reel(reel))
  for steering in tapes.performance(:reel(reel)) {
    crossing.step(steering)
    aim = forecast(crossing, steering) else continue
    var trial = copy crossing
    while trial.tick < aim.throw.start { trial.step(swerved(steering)) }
    expect trial.cook.tongue == aim.throw
  }
}

test "there's no cue if holding the swerve would drag the tongue across the accordionist" {
  (crossing, running) = (after(:one, "U245 L22"), Steering { helm: :port })
  aim = forecast(crossing, running) else panic("expected a ring")
  expect swerve(crossing, running, aim, 0).soup.bowl(:grandmother) >= 20
  expect swerve(crossing, running, aim, 28).soup.bowl(:grandmother) == 16
  expect aim.feeds is none
}

test "there's no second cue for a cook who has just swerved, and would run under his own soup" {
  (crossing, running) = (after(:one, "U100 W20 R34 L12"), Steering { helm: :port })
  aim = forecast(crossing, running) else panic("expected a ring")
  expect swerve(crossing, running, aim, 0).soup.bowl(:vicar) == aim.throw.size
  expect swerve(crossing, running, aim, 60).soup.bowl(:vicar) == 0
  expect aim.feeds is none
}

test "there's nothing to aim while the cook isn't running across the deck" {
  expect forecast(Crossing(:reel(:one)), Steering { pace: :ahead }) is none
}
