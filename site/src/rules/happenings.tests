import ./tapes

fn watch(take crossing: Crossing, keys: [Steering]) -> List<Happening> {
  var seen = List<Happening>()
  for steering in keys { seen += during_step(edit crossing, steering) }
  seen
}

test "a clean crossing reports each guest once, and has nothing to apologise for" {
  seen = watch(Crossing(:one), tapes.performance(:one)).filter(it => not (it is :threw | :sloshed))
  expect seen == [
    :began(:one), :fed(:vicar), :fed(:grandmother), :fed(:aunt), :fed(:captain),
    :ended(:at_the_bow),
  ]
}

test "walking past everyone brings a reminder" {
  expect watch(Crossing(:one), tapes.unwind("U1200")).has(:left_guests_hungry)
}

test "emptying the pan brings one warning when it's low, and one when the couple's share goes" {
  seen = watch(Crossing(:one), tapes.unwind("L40 R40 ".repeat(40)))
  expect seen.filter(it => it is :pan_is_low | :pan_is_short) == [:pan_is_low, :pan_is_short]
}
