import test_tabs { css, wait }

import ./helpers { photograph_now, play, start }

with test_tabs

test "a swerve with two thumbs feeds the vicar, though the second lands before the first lifts" {
  set_time_limit(2m)
  (tab, deck, does_the_first_stay) = (start(), css(".deck"), each(false, true))
  play(tab, "U102 W18")
  tab.finger_down(deck, 450.0, 300.0)
  tab.finger_move(deck, 510.0, 300.0)
  play(tab, "W36")
  tab.finger_down(deck, 200.0, 300.0, finger: 2)
  if not does_the_first_stay { tab.finger_up() }
  tab.finger_move(deck, 140.0, 300.0, finger: 2)
  play(tab, "W30")
  tab.finger_up(finger: 2)
  if does_the_first_stay { tab.finger_up() }
  play(tab, "W150")
  expect photograph_now(tab) == ["1.25", "16.75", "0.00", "0.00", "0.00"]
}
