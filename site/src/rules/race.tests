import ./cook { Steering }
import ./helpers { after, all_charters, feed_all, steered }
import ./reels { Reel }

test "the head waiter's times in the reels" {
  (reel, tick, tenths) = each(
    (Reel.one, 1444, 240),
    (Reel.two, 2154, 359),
    (Reel.three, 2581, 430),
    (Reel.four, 3474, 579),
  )
  expect head_waiters_crossing(:reel(reel)).arrival == tick
  expect head_waiters_time(:reel(reel)) == tenths
}

test "the head waiter has a time in every charter, which is under half of the limit" {
  set_time_limit(3m)
  for wedding in all_charters {
    expect head_waiters_time(wedding) < 300 * wedding.setting().minutes
  }
}

fn time_with_ending(ending: Str) -> Tenths? {
  time(after(:one, "{feed_all} {ending}").played_out())
}

test time_with_ending {
  "W385 U156" => 290
  "W83 U156"  => 240
  "W30 U156"  => 231
  "W30"       => none
}

expect after(:one, "{feed_all} W83 U156").arrival == 1444 - 2

test "a charter that's left alone has no star and no time" {
  crossing = Crossing(:charter(39)).played_out()
  expect verdict.stars(crossing) == 0 and time(crossing) is none
}

test "a crossing with one star has no time, however quick" {
  crossing = after(:one, "W120 U600 W20 L34 R28 W30 U200").played_out()
  expect crossing.arrival == 985 and verdict.stars(crossing) == 1 and time(crossing) is none
}

test "a cook who throws the couple their soup, and never reaches them, has three stars and no time" {
  var crossing = after(:one, "{feed_all} W100 U124")
  for step_aside in [30, 90] {
    lob = tapes.unwind("R{step_aside} W300 R18 L42")
      + List.filled(20, Steering { helm: :starboard, pace: :ahead })
      + tapes.unwind("W200 D20")
    crossing = steered(crossing, lob)
  }

  docked = crossing.played_out()
  expect docked.stage == :docked and verdict.stars(docked) == 3 and time(docked) is none

  crossing.cut_short()
  expect crossing.is_over() and verdict.stars(crossing) == 3 and time(crossing) is none
}
