import ./cast { Role }
import ./helpers { after, during, party_of, to_the_end, watch, wild_steering }
import ./reels { Reel }
import ./showing { Showing }
import ./tapes
import ./verdict { Account }

// The sign after each tick of these keys.
fn signs(reel: Reel, keys: [Steering]) -> List<Sign?> { during(:reel(reel), keys, it => it.sign()) }

fn sign_after(keys: Str) -> Sign? { try signs(:one, tapes.unwind("U100 W20 {keys}")).last() }

test sign_after {
  "R1"     => none
  "R2"     => none
  "R3"     => :ready(18)
  "R10"    => :ready(11)
  "R20"    => :ready(1)
  "R21"    => :swerve
  "R10 W1" => none
}

fn account_after(keys: Str) -> Account { verdict.account(after(:one, keys).soup) }

test "a run at the vicar gets both signs and the ring, while a wind-up's spill is in the air" {
  keys = "U100 W20 L30 R56"
  shown = signs(:one, tapes.unwind(keys))
  expect shown[150..].any(sign => sign is some(:ready(_))) and shown[205] == :swerve

  crossing = after(:one, keys)
  ring = aim.forecast(crossing, Steering { helm: :starboard }) else panic("expected a ring")
  expect crossing.soup.flying.size == 25 and ring.feeds == :vicar
  expect crossing.bodies()
    .any(it => it.role == :vicar and it.bowl().distance_to(ring.landing) < 0.85)
  expect after(:one, "{keys} L28 W150").soup.has_fed(:vicar)
  expect account_after("{keys} L28 W150")
    == Account { in_bowls: 25, in_pan: 310, on_people: 0, on_deck: 25, at_sea: 0 }
}

test "a second run at the vicar gets no sign, while the throw that will feed him is in the air" {
  keys = "U100 W20 R34 L28 R40"
  shown = signs(:one, tapes.unwind(keys))
  expect shown[182..] == List.filled(40, none)
  expect account_after("{keys} W150")
    == Account { in_bowls: 25, in_pan: 335, on_people: 0, on_deck: 0, at_sea: 0 }
}

// If he kept still, the pan would be in that soup's way, and the vicar would seem to need more.
test "a cook who runs after a throw that will feed the vicar gets no sign" {
  keys = "U100 W20 R30 L18 R54"
  shown = signs(:one, tapes.unwind(keys))
  expect shown[150..] == List.filled(18 + 54, none)
  expect account_after("{keys} W150")
    == Account { in_bowls: 25, in_pan: 335, on_people: 0, on_deck: 0, at_sea: 0 }
}

test "each of the head waiter's throws is counted down for the 18 ticks before its first cue" {
  var countdowns = 0
  for reel in Reel.all {
    var showing = Showing.by_head_waiter(:reel(reel)), shown = List<Sign?>(), cued = Set<Role>()
    for (sign, feeds) in watch(edit showing, to_the_end(), it => (it.sign(), it.aim()?.feeds)) {
      if feeds is some(guest) and not cued.has(guest) {
        expect sign == :swerve
        for ticks in 1..=18 { expect shown[shown.size - ticks] == :ready(ticks) }
        cued.add(guest)
        countdowns += 1
      }

      shown.push(sign)
    }
  }

  expect countdowns == 26
}

// The rule as it's worded, with nothing remembered and every throw followed.
fn plain_sign(take crossing: Crossing, steering: Steering) -> Sign? {
  for ticks in 0..=18 {
    if aim.forecast(crossing, steering)?.feeds is not none {
      return if ticks == 0 { :swerve } else { :ready(ticks) }
    }

    crossing.step(steering)
  }

  none
}

// Returns the number of ticks at which "Ready…" showed.
fn compare_with_plain(reel: Reel, keys: [Steering]) -> Int {
  var crossing = Crossing(:reel(reel))
  shown = signs(reel, keys)
  for tick, steering in keys {
    crossing.step(steering)
    expect shown[tick] == plain_sign(crossing, steering)
  }

  shown.count(sign => sign is some(:ready(_)))
}

test "at every tick, the sign is the one that keeping the steering calls for" {
  set_time_limit(3m)
  reel = Reel.all[each(0..4)]
  expect compare_with_plain(reel, tapes.performance(:reel(reel)))
    >= 18 * party_of(reel).guests().size

  var warnings = 0
  for seed in 0..12 {
    warnings += compare_with_plain(reel, wild_steering(seed, 600))
  }

  expect warnings >= 18
}
