// A curve has to keep its size however long the calculation, and whatever came before it.
import measured { Measurement, exact, reading }
import random
import ./calculations { turned_and_stepped }

test "a curve that's added up after a thousand turns is flagged" {
  step = reading("tilt", 0.0001, 0.0001).cos()
  x = turned_and_stepped(step, 1000, 10_000)
  expect "{x}" == "5503834.39762 ± 0.00010 (too curved to trust)"
  expect x.linearity_error() is some(error) and error.is_near(0.000082, 0.0000005)
  expect turned_and_stepped(step, 300, 10_000).is_too_curved()
}

test "a straight step that's added up in the same way isn't" {
  x = turned_and_stepped(reading("step", 1.0, 0.00000001), 1000, 10_000)
  expect "{x}" == "5503834.39766 ± 0.00010" and x.linearity_error() == 0.0
}

// A measurement whose only real curve is so many times that of one step.
type Counted { measurement: Measurement, steps: F64 }

fn Counted.times(self, factor: F64) -> Counted {
  Counted { measurement: @measurement.times(factor), steps: @steps * factor }
}

fn Counted.plus(self, other: Counted, weight: F64 = 1.0) -> Counted {
  Counted {
    measurement: @measurement.plus(other.measurement.times(weight)),
    steps: @steps + other.steps * weight,
  }
}

// Each of these adds no curve, but makes a bound on the rounding grow.
type Detour = turn | multiple_angles | tripled_and_undone | squared_and_undone | scaled_and_undone

fn Detour.next(self, x: Counted, y: Counted) -> (Counted, Counted) {
  (c, s, m) = (F64(0.1).cos(), F64(0.1).sin(), x.measurement)
  match self {
    :turn => (x.times(c).plus(y, -s), x.times(s).plus(y, c))
    :multiple_angles => (x.times(2.0 * c).plus(y, -1.0), x)
    :tripled_and_undone => (x.times(3.0).plus(x, -1.0).plus(x, -1.0), y)
    :squared_and_undone => (Counted { ..x, measurement: m.times(m).divided_by(m) }, y)
    :scaled_and_undone => {
      gain = reading("gain", 1.7, 1e-13)
      (Counted { ..x, measurement: m.times(gain).divided_by(gain) }, y)
    }
  }
}

test "faint curves add up to their true size, after a long detour or in the middle of one" {
  set_time_limit(120s)
  (detour, is_mixed) = (each(Detour.all), each(false, true))
  var rng = random.new(Int(detour))
  for _ in 0..6 {
    (size, offset) = (F64(10).pow(-3.0 - 3.0 * rng.float()), F64(10).pow(3.0 + 6.0 * rng.float()))
    step = Counted { measurement: reading("tilt", size, size).cos(), steps: 1.0 }
    one_curve = step.measurement.linearity_error() else panic("a cosine has a value")

    start = reading("start", offset, 1000.0 * size * size * rng.float())
    var x = Counted { measurement: start, steps: 0.0 }.plus(step)
    var y = Counted { measurement: exact(0.0), steps: 0.0 }
    for _ in 0..1000 { (x, y) = detour.next(x, y) }
    for _ in 0..1000 {
      if is_mixed { (x, y) = detour.next(x, y) }

      // Each pair of steps takes the curve a little further the way that it was going.
      weight = if x.steps < 0.0 { -1.0 } else { 1.0 }
      x = x.plus(step, 3.0 * weight).plus(step, -2.0 * weight)
    }

    expected = x.steps.abs() * one_curve
    expect x.measurement.linearity_error() is some(error)
      and error.is_near(expected, 0.02 * expected)
  }
}
