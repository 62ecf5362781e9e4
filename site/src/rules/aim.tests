import ./reels { Reel }
import ./tapes

test "at each moment of each tape, a swerve does what the ring on the deck promised" {
  reel = Reel.all[each(0..4)]
  var crossing = Crossing(reel), promised = Set<Role>()
  for steering in tapes.performance(reel) {
    crossing.step(steering)
    aim = forecast(crossing, steering) else continue
    var trial = copy crossing
    while trial.tick < aim.throw.start { trial.step(swerved(steering)) }
    expect trial.cook.tongue == aim.throw

    guest = aim.feeds else continue
    for _ in 0..120 { trial.step(Steering {}) }
    expect trial.soup.has_fed(guest)
    promised.add(guest)
  }

  expect promised.size == reel.guests().size
}

test "there's nothing to aim while the cook isn't running across the deck" {
  expect forecast(Crossing(:one), Steering { pace: :ahead }) is none
}
