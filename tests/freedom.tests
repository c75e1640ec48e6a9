import measured { reading }

test "a reading's degrees of freedom are any finite number from 1 up" {
  count = each(1.0, 1.5, 49.0, F64.max_value())
  expect reading("a", 10.0, 0.3, count).breakdown()[0].degrees_of_freedom == count
}

test "other degrees of freedom are refused" {
  too_few = each(0.5, F64(1).nextafter(0.0), 0.0, -3.0)
  expect reading("a", 10.0, 0.3, too_few) fails :too_few_degrees_of_freedom
  expect reading("a", 10.0, 0.3, each(F64.nan(), F64.infinity())) fails :not_finite
}

test "a breakdown gives each source's degrees of freedom" {
  total = reading("a", 10.0, 0.3, degrees_of_freedom: 4).plus(reading("b", 5.0, 0.4))
  [b, a] = total.breakdown() else panic("expected two sources")
  expect a.degrees_of_freedom == 4.0 and b.degrees_of_freedom is none
}

test "readings that differ only in their degrees of freedom clash" {
  a = reading("a", 10.0, 0.3, 4)
  other = each(reading("a", 10.0, 0.3, 5), reading("a", 10.0, 0.3))
  expect a.minus(other) fails :name_clash("a")
  expect other.correlation(a) fails :name_clash("a")
  expect "{a.minus(reading("a", 10.0, 0.3, 4))}" == "0 ± 0"
}
