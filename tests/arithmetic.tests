import measured { exact, mean, reading, readings, sum }
import ./helpers { is_close }

test "independent errors add in quadrature" {
  a = reading("a", 10.0, 3.0)
  b = reading("b", 2.0, 4.0)
  expect a.plus(b).value == 12.0 and a.plus(b).uncertainty == 5.0
  expect a.minus(b).value == 8.0 and a.minus(b).uncertainty == 5.0
  expect a.minus(b).sensitivity("b") == -1.0
}

test "products and quotients add relative errors in quadrature" {
  a = reading("a", 10.0, 0.3)
  b = reading("b", -2.0, 0.08)
  expect a.times(b).value == -20.0 and is_close(a.times(b).uncertainty, 1.0)
  expect a.divided_by(b).value == -5.0 and is_close(a.divided_by(b).uncertainty, 0.25)
  expect a.times(b).sensitivity("a") == -2.0 and a.times(b).sensitivity("b") == 10.0
  expect a.divided_by(b).sensitivity("a") == -0.5 and a.divided_by(b).sensitivity("b") == -2.5
}

test "a reading that enters twice shares its error" {
  a = reading("a", 10.0, 0.5)
  b = reading("b", 2.0, 0.25)
  expect a.plus(a).uncertainty == 1.0
  expect a.times(a).uncertainty == 10.0
  expect a.divided_by(a).value == 1.0 and a.divided_by(a).uncertainty == 0.0
  expect a.plus(b).minus(a).uncertainty == 0.25
  expect a.plus(a.negated()).uncertainty == 0.0
}

test "a reading minus itself is exactly zero" (name: Text, value: F64, uncertainty: F64) {
  if value.is_finite() and uncertainty.is_finite() {
    x = reading(name, value, uncertainty.abs())
    expect x.minus(x).value == 0.0 and x.minus(x).uncertainty == 0.0
  } else {
    expect reading(name, value, uncertainty) fails :not_finite
  }
}

test "a plain number is exact" {
  a = reading("a", 10.0, 0.5)
  expect a.times(2).value == 20.0 and a.times(2).uncertainty == 1.0
  expect a.plus(0.5).value == 10.5 and a.plus(0.5).uncertainty == 0.5
  expect a.plus(F64.nan()) fails :not_finite
}

test "a name is one source, wherever it was read" {
  a = reading("a", 1.0, 0.1)
  expect a.minus(reading("a", 1.0, 0.1)).uncertainty == 0.0
  expect a.minus(reading("a", 1.5, 0.1)) fails :name_clash("a")
  expect a.minus(a).plus(reading("a", 1.0, 0.2)) fails :name_clash("a")
}

test "dividing by zero fails" {
  expect exact(1.0).divided_by(reading("a", 0.0, 0.1)) fails :division_by_zero
  expect exact(0.0).divided_by(0) fails :division_by_zero
}

test "very large and very small uncertainties survive" {
  scale = each(1e-300, 1e300)
  total = reading("a", 0.0, 3.0 * scale).plus(reading("b", 0.0, 4.0 * scale))
  expect is_close(total.uncertainty, 5.0 * scale)
}

test "a quotient's slope may be out of range if its sensitivities aren't" {
  huge = reading("a", 1.0, 0.01).times(1e200)
  expect is_close(exact(1.0).divided_by(huge).uncertainty, 1e-202)
}

test "what doesn't fit in a float fails" {
  expect reading("a", 1e308, 1.0).times(10) fails :out_of_range
  expect reading("a", 1.0, 1e308).times(10) fails :out_of_range
  expect reading("a", 0.0, 0.0).times(1e200).times(1e200) fails :out_of_range
  expect exact(1.0).divided_by(reading("a", 1e200, 1e198)) fails :out_of_range
}

test "a source whose influence fades away is no failure" {
  var level = reading("first", 1.0, 0.1)
  for _ in 0..400 { level = level.times(0.1).plus(reading("feed", 0.9, 0.09)) }
  expect level.sensitivity("first") == 0.0 and is_close(level.uncertainty, 0.1)
}

test "a sensitivity that underflows fails just if its source still matters" {
  // After one more step of 1e-200, this source moves the result by 1e-100.
  faint = reading("faint", 0.0, 1e300).times(1e-200)
  expect faint.times(1e-200) fails :out_of_range
  expect exact(1e-200).times(faint) fails :out_of_range
  expect faint.plus(reading("b", 0.0, 1e115)).times(1e-200) fails :out_of_range
  expect is_close(faint.plus(reading("b", 0.0, 1e117)).times(1e-200).uncertainty, 1e-83)
  expect reading("a", 0.0, 1.0).times(1e-200).times(1e-110).uncertainty == 1e-200 * 1e-110
}

test "a sum takes in every item" {
  count = each(0..10)
  total = sum(readings("mass", List.filled_by(count, i => F64(1 << i)), 0.5))
  expect total.value == F64((1 << count) - 1)
  expect is_close(total.uncertainty, 0.5 * F64(count).sqrt())
  for i in 0..count { expect total.sensitivity("mass[{i}]") == 1.0 }
}

test "averaging shrinks the noise, but not a shared offset" {
  offset = reading("offset", 0.0, 0.04)
  noisy = readings("mass", List.filled(100, 7.0), 0.3)
  expect mean(noisy).value == 7.0 and is_close(mean(noisy).uncertainty, 0.03)
  expect is_close(mean(noisy.map(mass => mass.plus(offset))).uncertainty, 0.05)
}

test "the mean of 2,500 readings is fifty times as certain" {
  expect "{mean(readings("x", List.filled(2500, 7.0), 0.5))}" == "7.000 ± 0.010"
}

test "a mean weighs every item equally, however many there are" {
  set_time_limit(120s)
  count = each(1, 2, 3, 257, 1001, 4099, 70_001)
  average = mean(readings("x", List.filled_by(count, i => F64(i + 1)), 0.5))
  expect average.value == F64(count + 1) / 2.0
  expect average.uncertainty.is_near(0.5 / F64(count).sqrt(), 1e-9)

  parts = average.breakdown()
  expect parts.size == count and parts.all(part => is_close(part.sensitivity, 1.0 / F64(count)))
}

test "an empty list has no mean" { expect mean([]) fails :empty }

test "a measurement with a faded source still cancels itself" {
  level = reading("faded", 0.0, 1e10).times(1e-300).plus(reading("b", 1.0, 0.1)).times(1e-10)
  expect level.minus(level).value == 0.0 and level.minus(level).uncertainty == 0.0
}

test "errors that each fit in a float may not fit together" {
  expect reading("a", 0.0, 1.5e308).plus(reading("b", 0.0, 1.5e308)) fails :out_of_range
}

test "a small sensitivity of a large value isn't lost on the way" {
  large = reading("a", 0.0, 1.0).times(1e-250).plus(1e100)
  expect is_close(large.pow(2).uncertainty, 2e-150)
  expect is_close(exact(1e300).divided_by(large).uncertainty, 1e-150)
}
