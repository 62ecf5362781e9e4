fn swung(take slosh: Slosh, ticks: Int, roll: F64 = 0.0) -> Slosh {
  for _ in 0..ticks { slosh.swing(0.0, roll, false) }
  slosh
}

fn size(slosh: Slosh) -> F64 { slosh.height.hypot(slosh.speed) }

test "a wave crosses the pan in half a bar, and is back in a whole one, smaller" {
  start = Slosh { height: 1.0 }
  expect -0.8 < swung(start, 42).height < -0.7
  expect 0.5 < swung(start, 84).height < 0.6
}

test "soup settles against the low side" {
  expect swung(Slosh {}, 2000, roll: 0.1).height.is_near(0.4, 0.001)
}

test "a step on the beat calms a wave, and a step against it makes it worse" {
  var slosh = swung(Slosh { height: 1.3 }, each(0..84))
  side = slosh.calming_side(0.0)
  if side == 0.0 { return }
  var calmed = copy slosh, stirred = copy slosh
  calmed.swing(side, 0.0, false)
  stirred.swing(-side, 0.0, false)
  expect size(calmed) < size(slosh) < size(stirred)
}

test "the beat to calm a wave comes as it crosses the middle" {
  expect swung(Slosh { height: 1.3 }, 21).calming_side(0.0) == 0.0
  expect swung(Slosh { height: 1.3 }, 22).calming_side(0.0) == -1.0
  expect swung(Slosh { height: 1.3 }, 42).calming_side(0.0) == 0.0
  expect swung(Slosh { height: 1.3 }, 65).calming_side(0.0) == 1.0
}

test "the same wave leaves a full pan, and stays in one that's half empty" {
  var slosh = Slosh { height: -1.5, speed: -1.0 }
  expect slosh.break_over(rim(180)) is none
  expect slosh.break_over(rim(360)) == -1.0
}

test "a wave that's falling back doesn't break" {
  var slosh = Slosh { height: 1.5, speed: -1.0 }
  expect slosh.break_over(rim(360)) is none
}
