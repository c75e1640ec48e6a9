import measured { Problem, exact, reading, readings }

test "a reading depends on itself alone" {
  length = reading("length", 2.5, 0.1)
  expect length.value == 2.5 and length.uncertainty == 0.1
  expect length.sensitivity("length") == 1.0
  expect length.sensitivity(each("", "len", "width")) is none
}

test "an exact number has no uncertainty" {
  expect exact(3.0).value == 3.0 and exact(3.0).uncertainty == 0.0
}

test "a bad number is refused" {
  bad = each(F64.nan(), F64.infinity(), -F64.infinity())
  expect reading("x", bad, 0.1) fails :not_finite
  expect reading("x", 1.0, bad) fails :not_finite
  expect exact(bad) fails :not_finite
  expect reading("x", 1.0, -0.1) fails :negative_uncertainty
}

test "an uncertainty of negative zero is plain zero" {
  expect reading("x", 1.0, -0.0).uncertainty.bits() == 0
}

test "a series numbers its readings, and refuses a bad one" {
  [first, second] = readings("mass", [1.5, 2.5], 0.1) else panic("expected two readings")
  expect "{first.minus(reading("mass[0]", 1.5, 0.1))}" == "0 ± 0"
  expect "{second.minus(reading("mass[1]", 2.5, 0.1))}" == "0 ± 0"
  expect readings("mass", [1.5, F64.nan()], 0.1) fails :not_finite
}

test "a problem names what caused it" {
  expect "{Problem.name_clash("mass")}" == `two different readings are both named "mass"`
  expect "{Problem.outside_domain("ln")}" == "ln isn't defined at this value"
}
