import ./helpers { after, feed_all, steered, to_the_captain, wild_steering }
import ./tapes
import ./reels { Reel }

fn reports(take crossing: Crossing, keys: [Steering]) -> List<Happening> {
  var seen = List<Happening>()
  for steering in keys { seen += during_step(edit crossing, steering) }
  seen
}

test "a clean crossing reports each guest once, and has nothing to apologise for" {
  seen = reports(Crossing(:reel(:one)), tapes.performance(:reel(:one)))
    .filter(it => not (it is :threw | :sloshed))
  expect seen == [
    :began(:reel(:one)), :fed(:vicar), :fed(:grandmother), :fed(:aunt), :fed(:captain),
    :ended(:at_the_bow),
  ]
}

test "walking past everyone brings a reminder" {
  expect reports(Crossing(:reel(:one)), tapes.unwind("U1200")).has(:left_guests_hungry)
}

test "emptying the pan brings one warning when it's low, and one when the couple's share goes" {
  seen = reports(Crossing(:reel(:one)), tapes.unwind("L40 R40 ".repeat(40)))
  expect seen.filter(it => it is :pan_is_low | :pan_is_short) == [:pan_is_low, :pan_is_short]
}

test "the couple's share is mourned just as the pan drops under two servings" {
  var crossing = Crossing(:reel(:one)), pans = List<Int>()
  for steering in tapes.unwind("L40 R40 ".repeat(40)) {
    if during_step(edit crossing, steering).has(:pan_is_short) { pans.push(crossing.soup.pan) }
  }

  expect pans == [39]
}

test "a taste that spills nothing is still reported, and leaves the guest hungry" {
  keys = "U100 R20 W20 R30 L30 W120"
  crossing = after(:one, keys)
  expect 0 < crossing.soup.bowl(:vicar) < 20 and crossing.soup.stains.is_empty()
  expect crossing.hungry_guests().has(:vicar)
  expect reports(Crossing(:reel(:one)), tapes.unwind(keys)).count(it => it == :half_fed) == 1
}

test "a cook who serves the captain and hurries on isn't told to go back" {
  seen = reports(Crossing(:reel(:one)), tapes.unwind("{feed_all} U200"))
  expect seen.has(:fed(:captain)) and not seen.has(:left_guests_hungry)
}

test "whatever the last throw, the reminder comes just when somebody ends up hungry" {
  var outcomes = Set<Bool>()
  on_his_line = after(:one, to_the_captain)
  for run in 0..60 by 3 {
    for pause in 0..100 by 20 {
      keys = tapes.unwind("L{run} R28 W{pause} U300")
      (seen, crossing) = (reports(on_his_line, keys), steered(on_his_line, keys))
      expect seen.has(:left_guests_hungry) == (crossing.soup.bowl(:captain) < 20)
      outcomes.add(seen.has(:left_guests_hungry))
    }
  }

  expect outcomes.size == 2
}

test "whatever the bride has caught, the couple are mourned just when the pan can't serve both" {
  var catches = Set<Int>()
  for walk in 690..=725 by 5 {
    var crossing = after(:one, "W100 U{walk} R60 W300 L34"), pans = List<Int>()
    for _ in 0..16 { crossing.step(Steering { helm: :starboard, pace: :ahead }) }
    for steering in tapes.unwind("W100 D60 " + "L40 R40 ".repeat(40)) {
      if during_step(edit crossing, steering).has(:pan_is_short) { pans.push(crossing.soup.pan) }
    }

    caught = min(crossing.soup.bowl(:bride), 20)
    expect pans == [39 - caught]
    catches.add(caught)
  }

  expect catches.has(0) and catches.has(20)
}

test "a cook who stands in the cousins' way is bumped twice, and both are reported" {
  expect reports(Crossing(:reel(:one)), tapes.unwind("U320 W300"))
      .count(it => it == :bumped(:cousins))
    == 2
}

test "however wild the steering, soup is only knocked out by a bump that's reported" {
  var crossing = Crossing(:reel(Reel.all[each(0..4)])), jolts = 0
  for seed in 0..30 {
    crossing = Crossing(crossing.wedding)
    for steering in wild_steering(seed, 1500) {
      seen = during_step(edit crossing, steering)
      if seen.has(:threw) and crossing.cook.tongue?.side == 0.0 {
        expect seen.any(it => it is :bumped(_))
        jolts += 1
      }
    }
  }

  expect jolts >= 20
}
