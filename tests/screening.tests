import measured { Screened, line, repeats, screened_repeats }

const good: List<F64> = [43.97, 43.91, 43.99, 43.95]

fn gives(screened: Screened, left_out: F64?, text: Str) -> Bool {
  screened.left_out == left_out and "{screened.reading}" == text
}

test "a mistyped repeat is left out" {
  t = screened_repeats("t", good + [44.97])
  expect gives(t, 44.97, "43.955 ± 0.017") and t.reading.degrees_of_freedom() == 3.0
  expect "{t.reading.interval()}" == "43.955 ± 0.054 (95%, k = 3.18)"
}

test "the reading is that of the kept repeats, and clashes with that of them all" {
  t = screened_repeats("t", good + [44.97]).reading
  expect "{t.minus(repeats("t", good))}" == "0 ± 0"
  expect t.minus(repeats("t", good + [44.97])) fails :name_clash("t")
}

test "plain repeats and lines aren't screened" {
  expect "{repeats("t", good + [44.97])}" == "44.16 ± 0.20"
  expect line("t", [1.0, 2.0, 5.0, 4.0, 3.0], good + [44.97]).y_at(3).value.is_near(44.158, 1e-9)
}

test "a repeat just past the limit is left out, and one just inside it is kept" {
  expect gives(screened_repeats("t", good + [44.19]), 44.19, "43.955 ± 0.017")
  expect gives(screened_repeats("t", good + [44.17]), none, "43.998 ± 0.045")
}

test "a low stray is left out, near zero or far from it" {
  values = [12.1, 12.3, 1.22, 12.2, 12.4, 12.2]
  expect gives(screened_repeats("x", values), 1.22, "12.240 ± 0.051")

  far = screened_repeats("x", values.map(value => value + 1_800_000_000.0))
  expect gives(far, 1_800_000_001.22, "1800000012.240 ± 0.051")
}

test "a second stray stays in" {
  x = screened_repeats("x", [10.1, 9.9, 10.0, 10.2, 9.8, 13.0, 50.0])
  expect gives(x, 50.0, "10.50 ± 0.50")
}

test "one of three may be left out" {
  x = screened_repeats("x", [10.0, 10.1, 20.0])
  expect gives(x, 20.0, "10.050 ± 0.050") and x.reading.degrees_of_freedom() == 1.0
}

test "nothing is left out if the rest are all equal" {
  expect gives(screened_repeats("x", [5.0, 5.0, 5.0, 5.01]), none, "5.0025 ± 0.0025")
  expect gives(screened_repeats("x", [5.0, 5.0, 5.0]), none, "5 ± 0")
  expect gives(screened_repeats("x", [1.0, 100.0]), none, "51 ± 50")
  expect screened_repeats("x", [500.0, 0.0, -0.0, 0.0]).left_out is none
}

test "nor is a net weight, if the rest differ only by rounding" {
  weights = [65.1 - 60.1, 57.1 - 52.1, 55.3 - 50.3, 55.21 - 50.2]
  order = [each(0..4), each(0..4), each(0..4), each(0..4)]
  if Set.of(order).size < 4 { return }

  expect gives(screened_repeats("w", order.map(i => weights[i])), none, "5.0025 ± 0.0025")
  expect gives(screened_repeats("w", order.map(i => -weights[i])), none, "-5.0025 ± 0.0025")
}

test "the rest count as all equal up to 1e-11 of their size, and no further" {
  expect gives(screened_repeats("x", [5.0, 5.0, 5.00000000004, 5.01]), none, "5.0025 ± 0.0025")

  x = screened_repeats("x", [5.0, 5.0, 5.00000000006, 5.01])
  expect gives(x, 5.01, "5.000000000020 ± 0.000000000020")
}

test "on a coarse display, a good repeat that's one step from most of the others is left out" {
  x = screened_repeats("x", List.filled(20, 5.0) + [5.01, 5.01])
  expect gives(x, 5.01, "5.00048 ± 0.00048")
}

test "a huge stray doesn't make the rest count as all equal" {
  expect gives(screened_repeats("t", good + [9.9e37]), 9.9e37, "43.955 ± 0.017")
}

test "the limit keeps rising beyond the coverage that an interval may have" {
  others = List.filled(500, 9.0) + List.filled(500, 11.0)
  expect gives(screened_repeats("x", others + [14.0]), none, "10.004 ± 0.032")

  x = screened_repeats("x", others + [14.2])
  expect gives(x, 14.2, "10.000 ± 0.032") and x.reading.degrees_of_freedom() == 999.0
  expect x.reading.interval(100.0 - 5.0 / 1001.0) fails :coverage_out_of_range
}

test "screened repeats fail as plain ones do" {
  expect screened_repeats("t", []) fails :too_few_repeats
  expect screened_repeats("t", [each(43.97, F64.nan())]) fails :too_few_repeats

  bad = each(F64.nan(), F64.infinity(), -F64.infinity())
  expect screened_repeats("t", good + [bad]) fails :not_finite
}
