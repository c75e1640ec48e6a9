import measured { exact, reading, readings, sum }
import ./helpers { is_close }

test "sources are ranked by contribution, and not by their own uncertainty" {
  a = reading("a", 1.0, 3.0)
  b = reading("b", 1.0, 1.0)
  [first, second] = a.minus(b.times(4)).breakdown() else panic("expected two sources")
  expect first.name == "b" and first.sensitivity == -4.0 and first.uncertainty == 4.0
  expect second.name == "a" and second.sensitivity == 1.0 and second.uncertainty == 3.0
  expect is_close(first.share, 0.64) and is_close(second.share, 0.36)
}

test "a source appears once, however often it's used" {
  a = reading("a", 2.0, 0.1)
  b = reading("b", 3.0, 0.1)
  expect a.times(b).plus(a).times(a).plus(b).breakdown().map(part => part.name) == ["a", "b"]
}

test "ties in a breakdown are in order of name" {
  total = reading("c", 1.0, 0.1).plus(reading("a", 1.0, 0.1)).minus(reading("b", 1.0, 0.1))
  expect total.breakdown().map(part => part.name) == ["a", "b", "c"]
}

test "a source that cancels is listed with no share" {
  a = reading("a", 2.0, 0.1)
  [only] = a.minus(a).breakdown() else panic("expected one source")
  expect only.name == "a" and only.uncertainty == 0.0 and only.share == 0.0
  expect exact(1.0).breakdown().is_empty()
}

test "results are correlated through the sources that they share" {
  a = reading("a", 1.0, 3.0)
  b = reading("b", 1.0, 4.0)
  expect a.correlation(b) == 0.0
  expect a.correlation(a.times(2)) == 1.0 and a.correlation(a.negated()) == -1.0
  expect a.plus(b).correlation(a) is some(r) and is_close(r, 0.6)
  expect a.plus(b).correlation(a.minus(b)) is some(r) and is_close(r, -0.28)
  expect is_close(a.plus(b).covariance(a.minus(b)), -7.0)
  expect b.covariance(b) == 16.0
}

test "rounding never takes a correlation past 1 or -1" {
  // Some of these totals' squared shares add up to a little more than 1.
  total = sum(readings("x", List.filled(each(1..30), 1.0), 0.1))
  expect total.correlation(total) is some(r) and 1.0 - 1e-14 < r <= 1.0
  expect total.correlation(total.negated()) is some(r) and -1.0 <= r < -1.0 + 1e-14
}

test "what has no uncertainty has no correlation" {
  a = reading("a", 1.0, 0.1)
  expect a.correlation(exact(2.0)) is none and a.minus(a).correlation(a) is none
  expect a.covariance(exact(2.0)) == 0.0
}

test "correlation works at any scale, and covariance fails if it's too large" {
  tiny = reading("tiny", 0.0, 1e-300)
  huge = reading("huge", 0.0, 1e300)
  expect tiny.correlation(tiny) == 1.0 and huge.correlation(huge) == 1.0
  expect huge.covariance(huge) fails :out_of_range
}

test "two different readings with one name can't be correlated" {
  expect reading("a", 1.0, 0.1).correlation(reading("a", 2.0, 0.1)) fails :name_clash("a")
}

test "a name clash is found even if a result has no uncertainty" {
  a = reading("a", 1.0, 0.1)
  other = reading("a", 2.0, 0.1)
  left = each(a, a.minus(a), reading("a", 1.0, 0.0))
  right = each(other, other.minus(other), reading("a", 2.0, 0.0))
  expect left.correlation(right) fails :name_clash("a")
  expect left.covariance(right) fails :name_clash("a")
}

// These are from example H.2 of the Guide to the Expression of Uncertainty in Measurement, with
// the inputs taken as independent, as in its table H.5.
test "resistance, reactance and impedance match the published example" {
  volts = reading("V", 4.9990, 0.003209)
  amperes = reading("I", 0.019661, 0.000009471)
  phase = reading("phase", 1.04446, 0.0007521)
  impedance = volts.divided_by(amperes)
  resistance = impedance.times(phase.cos())
  reactance = impedance.times(phase.sin())

  expect resistance.value.is_near(127.732, 0.001) and resistance.uncertainty.is_near(0.195, 0.001)
  expect reactance.value.is_near(219.847, 0.001) and reactance.uncertainty.is_near(0.201, 0.001)
  expect impedance.value.is_near(254.260, 0.001) and impedance.uncertainty.is_near(0.204, 0.001)
  expect resistance.correlation(reactance) is some(r) and r.is_near(0.056, 0.001)
  expect resistance.correlation(impedance) is some(r) and r.is_near(0.527, 0.001)
  expect reactance.correlation(impedance) is some(r) and r.is_near(0.878, 0.001)
}
