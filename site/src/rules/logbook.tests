test "the lowest charter without three stars is offered, and the first when all have them" {
  var records = Records()
  expect (records.charter_to_offer(), records.charters_won()) == (1, 0)
  records.award(:reel(:one), 3, 240)
  for (number, stars) in [(1, 3), (2, 3), (3, 2), (4, 3)] {
    records.award(:charter(number), stars, none)
  }

  expect (records.charter_to_offer(), records.charters_won()) == (3, 3)
  for number in 1..400 { records.award(:charter(number), 3, none) }
  expect (records.charter_to_offer(), records.charters_won()) == (400, 399)
  records.award(:charter(400), 3, none)
  expect (records.charter_to_offer(), records.charters_won()) == (1, 400)
}

const few: List<Wedding> = [:reel(:one), :reel(:four), :charter(1), :charter(4), :charter(400)]

test "after any crossings and reloads, each wedding has its own most stars and least time" (
  results: List<(u8, Stars, Tenths?)>,
) {
  var records = Records()
  for (which, stars, time) in results {
    records.award(few[which % 5], stars, time)
    records = json.decode<Records>(json.encode(records))
  }

  for index, wedding in few {
    own = results.filter(it => Int(it.0 % 5) == index)
    expect records.stars(wedding) == (own.map(it => it.1).max() else 0)
    expect records.time(wedding) == own.filter_map(it => it.2).min()
  }
}

test "records are read and written under the names that they always had" {
  saved = `{"best":{"one":3,"39":1},"times":{"one":231},"is_muted":true}`
  records = json.decode<Records>(saved)
  expect (records.stars(:reel(:one)), records.stars(:charter(39))) == (3, 1)
  expect records.time(:reel(:one)) == 231 and json.encode(records) == saved
}
