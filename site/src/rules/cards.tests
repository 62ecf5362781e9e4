import ./cast { Role }
import ./helpers { is_an_apology }

test "one spill gets one apology, and the next gets another" {
  var cards = Cards()
  for tick in 0..40 { cards.react(:splashed(:deck), tick) }
  expect cards.words(209) == "The management apologises to the deck."
  expect cards.words(210) is none
  cards.react(:splashed(:deck), 300)
  expect cards.words(300) == "We regret that the floor had not ordered."
}

test "a served guest matters more than the drops that fell short" {
  var cards = Cards()
  cards.react(:splashed(:deck), 0)
  cards.react(:fed(:captain), 10)
  cards.react(:splashed(:deck), 20)
  expect cards.words(20) == "The captain dines. Nobody asks who is steering."
}

test "every kind of miss gets a card that apologises, however often it happens" {
  role = Role.all[each(0..Role.all.size)]
  misses: List<Happening> = [
    :splashed(:deck),
    :splashed(:sea),
    :splashed(:person(role)),
    :bumped(role),
    :half_fed,
  ]
  for miss in misses {
    var cards = Cards()
    for tick in 0..2100 by 300 {
      cards.react(miss, tick)
      expect is_an_apology(cards.words(tick))
    }
  }
}

test "a person's apology comes before the deck's, and stays until it's been read" {
  var cards = Cards()
  cards.react(:splashed(:deck), 0)
  cards.react(:splashed(:person(:bride)), 1)
  cards.react(:splashed(:sea), 100)
  expect cards.words(100) == "We are so very sorry. It was white."
  cards.react(:splashed(:sea), 101)
  expect cards.words(101) == "Our apologies. The sea was salty enough."
}

test "a miss replaces the opening card at once, but waits for the advice about a low pan" {
  var cards = Cards()
  cards.react(:began(:one), 1)
  cards.react(:splashed(:sea), 2)
  expect cards.words(2) == "We apologise to the herring."
  cards.react(:pan_is_low, 10)
  cards.react(:splashed(:sea), 219)
  expect cards.words(219)?.starts_with("The pan runs low!") == true
}
