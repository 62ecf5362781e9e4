// Crossings that the rules' tests share.
import random

import ./cast { Role }
import ./cook { Helm, Pace, Steering }
import ./crossing { Crossing }
import ./party { Party }
import ./portrait { Blot }
import ./reels { Reel }
import ./script
import ./showing { Showing }
import ./soup { Stain }
import ./tapes
import ./wedding { Wedding }

pub const all_charters: List<Wedding> = List.filled_by(400, index => Wedding.charter(index + 1))
pub const all_weddings: List<Wedding> = Reel.all.map(reel => Wedding.reel(reel)) + all_charters

pub fn party_of(reel: Reel) -> Party { Wedding.reel(reel).party() }

// This feeds three of the first reel's guests without a stain, and stops on the captain's line.
pub const to_the_captain =
  "U100 W20 R34 L28 W85 U149 W20 L42 R28 W100 U201 W20 R34 L28 W85 U150 W20"

// This feeds him too, and stops short of the couple.
pub const feed_all = "{to_the_captain} L34 R28"

// The crossing that these keys lead to, from this one.
pub fn steered(take crossing: Crossing, keys: [Steering]) -> Crossing {
  for steering in keys { crossing.step(steering) }
  crossing
}

// The same, for the words of a tape from the start of a reel.
pub fn after(reel: Reel, words: Str) -> Crossing {
  steered(Crossing(:reel(reel)), tapes.unwind(words))
}

// Plays a tick for each of these keys, and returns what `look` saw after each. As on the page, no
// key is played once the film has ended.
pub fn watch<T: Owned>(edit showing: Showing, keys: [Steering], look: fn(Showing) -> T) -> List<T> {
  var seen = List<T>()
  for steering in keys {
    if showing.has_ended() { break }
    _ = showing.advance(1.0 / 60.0, steering)
    seen.push(look(showing))
  }

  seen
}

// The same, for a player's own showing from its start.
pub fn during<T: Owned>(wedding: Wedding, keys: [Steering], look: fn(Showing) -> T) -> List<T> {
  var showing = Showing.for_player(wedding)
  watch(edit showing, keys, look)
}

// These keys, and then a wait that outlasts any film.
pub fn to_the_end(keys: [Steering] = []) -> List<Steering> { keys + tapes.unwind("W16000") }

// The steering for each tick of a lurch toward the bow, with new keys at least once a second.
pub fn wild_steering(seed: Int, ticks: Int) -> List<Steering> {
  var rng = random.new(seed), keys = List<Steering>()
  while keys.size < ticks {
    steering = Steering { helm: Helm.all[rng.below(3)], pace: Pace.all[min(rng.below(7) / 2, 2)] }
    keys.grow_by(rng.between(10, 60), steering)
  }

  keys
}

// Stops on the first guest's line, and runs to and fro along it.
pub fn to_and_fro(seed: Int) -> List<Steering> {
  var rng = random.new(seed), keys = tapes.unwind("U100 W20")
  for run in seed..seed + 6 {
    keys += tapes.unwind("{if run % 2 == 0 { "L" } else { "R" }}{rng.between(10, 64)}")
  }

  keys
}

// The photograph's blot for each of these stains, which has to be listed under the stain's surface.
pub fn all_blots(wedding: Wedding, stains: [Stain]) -> List<Blot> {
  blots = portrait.blots(wedding, stains)
  expect blots.on_people.all(it => stains[it.number].surface is :person(_))
  expect blots.on_deck.all(it => stains[it.number].surface == :deck)
  expect blots.at_sea.all(it => stains[it.number].surface == :sea)

  all = (blots.on_people + blots.on_deck + blots.at_sea).sorted_by(it => it.number)
  expect all.map(it => it.number) == List.filled_by(stains.size, number => number)
  all
}

pub fn is_an_apology(card: Text?) -> Bool {
  words = (card else "").lower_ascii()
  ["apolog", "sorry", "regret", "pardon", "forgive", "excuse"].any(word => words.contains(word))
}

// Two cards have regrets about something other than a miss.
pub fn apologises_for_a_miss(card: Text?) -> Bool {
  is_an_apology(card) and not ["on love", "has arrived"].any(words => card?.contains(words) == true)
}

// A title card, and the ticks for which it stayed up.
pub data Run { words: Text, ticks: Int }

// Groups what was on the screen at each tick into the cards that a viewer saw.
pub fn runs(screens: [Text?]) -> List<Run> {
  var seen = List<Run>()
  for tick, screen in screens {
    words = screen else continue
    if tick == 0 or screens[tick - 1] != screen { seen.push(Run { words, ticks: 0 }) }
    seen[seen.size - 1].ticks += 1
  }

  seen
}

// Each of these guests has to be thanked once, in this order, for a second and a half.
pub fn expect_thanks(seen: [Run], guests: [Role]) {
  all_thanks = Role.all.map(role => script.line(:fed(role), 0))
  thanks = seen.filter(run => all_thanks.has(run.words))
  expect thanks.map(run => run.words) == guests.map(guest => script.line(:fed(guest), 0))
  expect thanks.all(run => run.ticks >= 90)
}
