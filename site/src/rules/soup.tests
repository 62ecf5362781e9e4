const drop = Drop { at: Point {}, velocity: Point {}, tongue: 0 }

test "an empty pan throws nothing" {
  var soup = Soup()
  for _ in 0..400 { soup.throw(drop) }
  expect soup.pan == 0 and soup.flying.size == 360
}

test "twenty drops feed a guest, and the forty-first runs over" {
  var soup = Soup()
  for caught in 1..=41 {
    soup.throw(drop)
    soup.settle(0, :caught(:vicar))
    expect soup.has_fed(:vicar) == (caught >= 20)
  }

  expect soup.bowl(:vicar) == 40 and soup.in_bowls() == 40
  expect soup.stains.map(stain => stain.surface) == [:person(:vicar)]
}

test "pouring stops at one serving" {
  var soup = Soup()
  for _ in 0..30 { soup.pour(:bride) }
  expect soup.bowl(:bride) == 20 and soup.pan == 340
}
