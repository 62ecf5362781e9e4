import random

import ./cast { Role }
import ./helpers { apologises_for_a_miss, expect_thanks, is_an_apology, party_of, runs }

test "one spill gets one apology, and the next gets another" {
  var cards = Cards()
  for tick in 0..40 { cards.react(:splashed(:deck), tick) }
  expect cards.words(209) == "The management apologises to the deck."
  expect cards.words(210) is none
  cards.react(:splashed(:deck), 300)
  expect cards.words(300) == "We regret that the floor had not ordered."
}

test "a served guest matters more than the drops that fell short" {
  var cards = Cards()
  cards.react(:splashed(:deck), 0)
  cards.react(:fed(:captain), 10)
  cards.react(:splashed(:deck), 20)
  expect cards.words(20) == "The captain dines. Nobody asks who is steering."
}

test "every kind of miss gets a card that apologises, however often it happens" {
  role = Role.all[each(0..Role.all.size)]
  misses: List<Happening> = [
    :splashed(:deck),
    :splashed(:sea),
    :splashed(:person(role)),
    :bumped(role),
    :half_fed,
  ]
  for miss in misses {
    var cards = Cards()
    for tick in 0..2100 by 300 {
      cards.react(miss, tick)
      expect is_an_apology(cards.words(tick))
    }
  }
}

test "a person's apology comes before the deck's, and stays until it's been read" {
  var cards = Cards()
  cards.react(:splashed(:deck), 0)
  cards.react(:splashed(:person(:bride)), 1)
  cards.react(:splashed(:sea), 100)
  expect cards.words(100) == "We are so very sorry. It was white."
  cards.react(:splashed(:sea), 101)
  expect cards.words(101) == "Our apologies. The sea was salty enough."
}

test "a miss replaces the opening card at once, but waits for the advice about a low pan" {
  var cards = Cards()
  cards.react(:began(:reel(:one)), 1)
  cards.react(:splashed(:sea), 2)
  expect cards.words(2) == "We apologise to the herring."
  cards.react(:pan_is_low, 10)
  cards.react(:splashed(:sea), 219)
  expect cards.words(219)?.starts_with("The pan runs low!") == true
}

// What happens at each tick of a crossing in which every guest is fed and everything else happens
// too, in any order and up to `longest_gap` ticks apart. It ends with a quiet minute.
fn busy_crossing(seed: Int, longest_gap: Int) -> List<List<Happening>> {
  var rng = random.new(seed), ticks: List<List<Happening>> = [[:began(:reel(:four))]]
  var events: List<Happening> = [:pan_is_low, :pan_is_short, :ended(:at_the_bow)]
  for guest in party_of(:four).guests() {
    others: List<Happening> = [
      :splashed(:deck),
      :splashed(:person(guest)),
      :bumped(guest),
      :half_fed,
      :left_guests_hungry,
    ]
    events += [:fed(guest), others[rng.below(others.size)]]
  }

  rng.shuffle(edit events)
  for event in events {
    ticks.grow_by(rng.below(longest_gap + 1), [])
    ticks[ticks.size - 1].push(event)
  }

  ticks.grow_by(3600, [])
  ticks
}

fn screens_during(ticks: [List<Happening>]) -> List<Text?> {
  var cards = Cards(), screens = List<Text?>()
  for tick, seen in ticks {
    cards.step(seen, tick)
    screens.push(cards.words(tick))
  }

  screens
}

test "whatever else happens, each guest is thanked once, in turn, with time to read it" (
  seed: u16,
) {
  ticks = busy_crossing(seed, each(2, 60, 240))
  fed = ticks.flat_map(seen => seen.filter_map(it => if it is :fed(guest) {
    some(guest)
  } else {
    none
  }))

  expect fed.size == 9
  expect_thanks(runs(screens_during(ticks)), fed)
}

test "whatever else happens, an apology has been read within ten seconds of a miss" (seed: u16) {
  ticks = busy_crossing(seed, each(2, 60, 240))
  var missed_at: Int? = none, reading = 0
  for tick, screen in screens_during(ticks) {
    if missed_at is none and ticks[tick].any(it => it is :splashed(_)) { missed_at = tick }
    reading = if apologises_for_a_miss(screen) { reading + 1 } else { 0 }
    if reading >= 90 { missed_at = none }
    expect tick - (missed_at else tick) < 600
  }
}

test "a weightier card waits for a guest's thanks to be read, and then has its whole time" {
  news: Happening = each(:pan_is_low, :pan_is_short, :ended(:docked))
  var ticks = List.filled(600, List<Happening>())
  ticks[0] = [:fed(:vicar)]
  ticks[1] = [news]
  expect runs(screens_during(ticks)).map(run => (run.words, run.ticks))
    == [(script.line(:fed(:vicar), 0), 100), (script.line(news, 0), 210)]
}

test "the reminder to go back makes no difference to the cards" (seed: u16) {
  ticks = busy_crossing(seed, 60)
  without = ticks.map(seen => seen.filter(it => it != :left_guests_hungry))
  expect screens_during(ticks) == screens_during(without)
}

test "a warning that had to wait isn't shown once the cook has reached the couple" {
  var ticks = List.filled(600, List<Happening>())
  ticks[0] = [:fed(:vicar), :pan_is_low]
  ticks[99] = [:ended(:at_the_bow)]
  expect runs(screens_during(ticks))[1..].map(run => run.words)
    == ["The happy couple! Hold still for the photograph."]
}

expect Set.of(party_of(:four).guests().map(guest => script.line(:fed(guest), 0))).size == 9

// What the closing card says if the film stops after these ticks, and `unseen` then happens.
fn dues_after(ticks: [List<Happening>], unseen: [Happening] = []) -> List<Text> {
  var cards = Cards()
  for tick, seen in ticks { cards.step(seen, tick) }
  cards.dues(ticks.size - 1, unseen).lines()
}

// This happens, and then nothing does for so many ticks.
fn moment(take seen: List<Happening>, then: Int = 0) -> List<List<Happening>> {
  [seen] + List.filled(then, List<Happening>())
}

test "the closing card thanks each guest in the order of serving, and then apologises once" {
  before = moment([:fed(:vicar), :splashed(:deck), :fed(:aunt)], then: 50)
  expect dues_after(before, [:splashed(:person(:dog)), :fed(:captain), :splashed(:person(:cake))])
    == [Role.vicar, :aunt, :captain].map(guest => script.line(:fed(guest), 0))
      + ["Sorry. The dog is now a red setter."]
}

test "the closing card repeats a card until it has had a second and a half, and never after" {
  about: Happening =
    each(:fed(:vicar), :splashed(:deck), :splashed(:sea), :bumped(:bench), :half_fed)
  for ticks in 0..300 {
    expect dues_after(moment([about], then: ticks))
      == if ticks < 90 { [script.line(about, 0)] } else { [] }
  }
}

test "an apology that thanks take down is still due only if it hadn't had a second and a half" {
  (ticks, is_due) = each((88, true), (89, false), (95, false))
  lines = dues_after(moment([:splashed(:sea)], then: ticks) + moment([:fed(:vicar)], then: 95))
  expect lines.size == (if is_due { 1 } else { 0 }) and lines.all(line => is_an_apology(line))
}

test "an apology that's taken down once said, but before it's read, goes up again and isn't due" {
  cut_off = moment([:splashed(:person(:bride))], then: 94) + moment([:fed(:vicar)], then: 95)
  expect dues_after(cut_off).is_empty()

  // From here the two cards owe different apologies.
  later = cut_off + moment([:splashed(:deck)])
  expect dues_after(later) == ["We regret that the floor had not ordered."]
  expect screens_during(later + moment([], then: 10)).last()
    == some(some("We are so very sorry. It was white."))
}

test "a miss that lands unseen gets its own apology, and not one that has had its time" {
  before = moment([:splashed(:person(:bride))], then: each(90, 99, 200))
  expect dues_after(before, [:splashed(:deck)]) == ["We regret that the floor had not ordered."]
  expect dues_after(before, [:half_fed]) == [script.line(:half_fed, 0)]
  expect dues_after(before, [:pan_is_low, :ended(:docked)]).is_empty()
}

test "wherever a busy crossing stops, each guest is thanked once and in turn, on one card or the other" (
  seed: u16,
  share: u8,
) {
  ticks = busy_crossing(seed, each(2, 60, 240))
  stop = 1 + (ticks.size - 3000) * share / 255
  fed = ticks.flat_map(seen => seen.filter(it => it is :fed(_))).map(it => script.line(it, 0))

  // A card that's on the screen at 91 ticks has been there for the 90 between them.
  read = runs(screens_during(ticks[..stop])).filter(run => run.ticks > 90).map(run => run.words)
  owed = dues_after(ticks[..stop], ticks[stop..].flat_map(seen => seen))
  expect (read + owed).filter(words => fed.has(words)) == fed
}
