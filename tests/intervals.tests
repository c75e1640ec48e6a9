import measured { Digits, exact, reading }

test "an interval is k uncertainties wide on each side" {
  total = reading("a", 10.0, 0.3, 4).plus(reading("b", 5.0, 0.4, 9))
  interval = total.interval()
  expect "{interval}" == "15.0 ± 1.1 (95%, k = 2.16)"
  expect interval.half_width == interval.k * 0.5 and interval.coverage == 95.0
  expect interval.low == 15.0 - interval.half_width and interval.high == 15.0 + interval.half_width
  expect "{total.times(1e-100).interval()}" == "(1.50 ± 0.11)e-99 (95%, k = 2.16)"
}

test "k is Student's t at the result's degrees of freedom" {
  (freedom, coverage, k) =
    each((1.5, 95.0, 6.016663), (1e9, 95.0, 1.959964), (1.0, 50.0, 1.0), (1.0, 99.99, 6366.198))

  expect reading("x", 0.0, 1.0, freedom).interval(coverage).k.is_near(k, 1e-6 * k)
}

test "the coverage prints in its shortest form, and k with two decimals" {
  x = reading("x", 0.0, 0.02)
  expect "{x.interval(95.45)}" == "0.000 ± 0.040 (95.45%, k = 2.00)"
  expect "{x.interval(50)}" == "0.000 ± 0.013 (50%, k = 0.67)"
  expect "{x.interval(99.9)}" == "0.000 ± 0.066 (99.9%, k = 3.29)"
  expect "{reading("x", 0.0, 0.02, 1).interval(99.99)}" == "0 ± 130 (99.99%, k = 6366.20)"
}

test "an interval with no width prints its value in full" {
  expect "{exact(3.125).interval()}" == "3.125 ± 0.000 (95%, k = 1.96)"
}

test "an interval's numbers print as a reading's would" (
  value: F64,
  uncertainty: F64,
  digits: Digits,
) {
  x = reading("x", value, uncertainty.abs(), 2) catch :not_finite { return }

  // An overflow is tested below.
  if value.abs() + 4.303 * x.uncertainty > F64.max_value() { return }

  interval = x.interval()
  shown = reading("wide", value, interval.half_width).rounded(digits)
  expect interval.rounded(digits) == shown
  k = if uncertainty == 0.0 { "1.96" } else { "4.30" }
  expect interval.format(digits).starts_with("{shown} (95%, k = {k})")
}

test "an interval has its result's warnings" {
  square = reading("x", 0.1, 0.04, 5).pow(2)
  expect "{square.interval()}" == "0.010 ± 0.021 (95%, k = 2.57) (too curved to trust)"
  expect square.plus(1e15).interval().format(1)
    == "1000000000000000.00 ± 0.02 (95%, k = 2.57) (too curved to trust) (digits lost to rounding)"

  // The rounding here is more than the uncertainty, though less than the half-width.
  expect "{reading("f", 1e15, 0.05).interval()}".ends_with("1.96) (digits lost to rounding)")
}

test "a coverage that's out of range is refused" {
  x = reading("x", 1.0, 0.1)
  outside = each(0.95, 100.0, -95.0, F64(50).nextafter(0.0), F64(99.99).nextafter(100.0))
  expect x.interval(outside) fails :coverage_out_of_range
  expect x.interval(each(F64.nan(), F64.infinity())) fails :not_finite
}

test "an interval fails if its half-width or either end overflows" {
  expect reading("x", 0.0, 1e308).interval() fails :out_of_range
  expect reading("x", each(1.7e308, -1.7e308), 1e307).interval() fails :out_of_range
  expect reading("x", 0.0, 1e308).interval(50).high.is_near(6.7449e307, 1e303)
}
