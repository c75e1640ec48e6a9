fn WorstCase.is_within(self, factor: F64, expected: F64) -> Bool {
  @exceeds(expected / factor) and not @exceeds(expected * factor)
}

test "one error's worst case is its size" (seed: u64) {
  expect of_error(-3.0, seed).is_within(1.0 + 1e-14, 3.0) and not of_error(0.0, seed).exceeds(0.0)
}

test "the worst case of many errors is nearly always within a factor of 2 of their sizes' sum" {
  errors = each(2, 10, 300)
  var rng = random.new(1), near = 0
  for _ in 0..1000 {
    var total = zero, expected = 0.0
    for _ in 0..errors {
      error = rng.normal()
      total = total.plus(of_error(error, error.bits()))
      expected += error.abs()
    }

    expect total.is_within(4.0, expected)
    if total.is_within(2.0, expected) { near += 1 }
  }

  expect near >= 970
}

test "an error cancels with itself, and doesn't grow as it's turned" {
  (c, s) = (F64(0.1).cos(), F64(0.1).sin())
  var x = of_error(1.0, 7), y = zero
  for _ in 0..1000 {
    (x, y) = (x.scaled(c).plus(y.scaled(-s)), x.scaled(s).plus(y.scaled(c)))
  }

  expect x.is_within(1.0 + 1e-9, F64(100).cos()) and not x.plus(x.scaled(-1.0)).exceeds(0.0)
}
