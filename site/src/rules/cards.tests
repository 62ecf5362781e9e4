test "one spill gets one apology, and the next gets another" {
  var cards = Cards()
  for tick in 0..40 { cards.react(:splashed(:deck), tick) }
  expect cards.words(209) == "The management apologises to the deck."
  expect cards.words(210) is none
  cards.react(:splashed(:deck), 300)
  expect cards.words(300) == "We regret that the floor had not ordered."
}

test "a served guest matters more than the drops that fell short" {
  var cards = Cards()
  cards.react(:splashed(:deck), 0)
  cards.react(:fed(:captain), 10)
  cards.react(:splashed(:deck), 20)
  expect cards.words(20) == "The captain dines. Nobody asks who is steering."
}
