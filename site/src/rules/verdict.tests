import ./helpers { after, feed_all }

test "just under three servings spilled keeps the third star, and just over loses it" {
  (last_run, spilled, expected) = each((28, 58, 3), (33, 61, 2))
  three_misses = "W300 R30 L30 W300 R30 L30 W300 R{last_run} L30"
  crossing = after(:one, "{feed_all} W100 U40 {three_misses} W100 U300")
  expect crossing.is_over() and crossing.soup.stains.size == spilled
  expect stars(crossing) == expected
}

test "a spotless crossing that never reaches the couple has just the first star" {
  crossing = after(:one, feed_all + " W10800")
  expect crossing.is_over() and crossing.soup.stains.is_empty()
  expect Star.all.filter(star => has_earned(crossing, star)) == [:everyone_fed]
}
