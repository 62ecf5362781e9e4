const planks = Bounds { left: 0.0, right: 1000.0, back: 0.0, front: 90.0 }

fn heap(count: Int, x: F64, y: F64, first: Int = 0) -> List<Drip> {
  List.filled_by(count, index => Drip { number: first + index, x, y })
}

fn span(values: [F64]) -> F64 { values.sorted()[values.size - 1] - values.sorted()[0] }

test "a clean deck has no puddle" { expect run_together([], planks).is_empty() }

test "a puddle grows with the soup in it" {
  widths = [5, 25, 100, 360].map(count => {
    span(run_together(heap(count, 500.0, 45.0), planks).map(drip => drip.x))
  })

  for index in 1..widths.size { expect widths[index] > 1.5 * widths[index - 1] }
}

test "spills that are far apart keep their own drips, and their own places" {
  drips = run_together(heap(20, 100.0, 20.0) + heap(25, 400.0, 70.0, first: 20), planks)
  expect drips.map(drip => drip.number).sorted() == List.filled_by(45, number => number)
  for drip in drips {
    (x, y) = if drip.number < 20 { (100.0, 20.0) } else { (400.0, 70.0) }
    expect (drip.x - x).abs() < 40.0 and (drip.y - y).abs() < 8.0
  }
}

test "the whole pan in any corner stays on the planks" {
  for drip in run_together(heap(360, each(-5.0, 1005.0), each(-5.0, 95.0)), planks) {
    expect 0.0 <= drip.x <= 1000.0 and 0.0 <= drip.y <= 90.0
  }
}
