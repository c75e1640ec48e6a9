// A curve has to keep its size however small it is beside the value, however long the calculation,
// and whatever came before it. The expected sizes come from calculus, as plain floats can't show
// them. trials.tests, which needs the trials' own errors, compares larger curves with plain floats.
import measured { Measurement, exact, reading }
import random
import ./operations { Function, Operation }

test "the linearity error of a square is near its true size" {
  // The excess is the squared error, whose root mean square is sqrt(3) times the variance.
  y = reading("x", 5.0, 2.0).pow(2)
  expect y.linearity_error() is some(error) and error.is_near(4.0 * F64(3).sqrt(), 0.4)
  expect y.is_too_curved(0.3) and not y.is_too_curved(0.4)
}

test "a product of two readings is judged alike whatever their names" {
  // The excess is the product of the two errors, whose root mean square is 1.
  for i in 0..500 {
    y = reading("a{i}", 1.0, 1.0).times(reading("b{i}", 1.0, 1.0))
    expect y.linearity_error() is some(error) and 0.5 < error < 1.5
  }
}

const sizes: List<F64> = [1e-4, 1e-6, 1e-7, 1e-8, 1e-9, 1e-12, 1e-30, 1e-100]

// Returns a formula that's all curve: its value and its uncertainty are 0.
fn square(size: F64) -> Measurement { reading("x", 0.0, size).pow(2) }

fn error_of(m: Measurement) -> F64 { m.linearity_error() else panic("a trial has no value") }

fn is_multiple(m: Measurement, curve: Measurement, factor: F64, tolerance: F64 = 1e-5) -> Bool {
  expected = factor.abs() * error_of(curve)
  expected > 0.0 and error_of(m).is_near(expected, tolerance * expected)
}

fn slope_of(m: Measurement) -> F64 { m.sensitivity("probe") else panic("the probe is a source") }

test "a function passes a faint curve on, in proportion to its slope" {
  f = each(Function.all)
  curve = square(each(sizes))
  for tenth in [1, 4, 7, 9] {
    x = f.low + (f.high - f.low) * F64(tenth) / 10.0
    slope = slope_of(f.apply(reading("probe", x, 0.1)))
    expect is_multiple(f.apply(curve.plus(x)), curve, slope)
  }
}

test "an operation passes a faint curve on from either side, in proportion to its slope" {
  operation = each(Operation.all)
  curve = square(each(sizes))
  (curved, probe, other) = (curve.plus(1.3), reading("probe", 1.3, 0.1), exact(0.6))
  expect is_multiple(operation.apply(curved, other), curve, slope_of(operation.apply(probe, other)))
  expect is_multiple(operation.apply(other, curved), curve, slope_of(operation.apply(other, probe)))
}

test "a flat point's own curve is half its second derivative" {
  size = each(sizes)

  // Floats just show these curves, so they're read from the outcomes, which have few digits.
  tolerance = if 1e-7 <= size <= 1e-6 { 0.02 } else { 1e-5 }
  x = reading("x", 0.0, size)
  expect is_multiple(x.cos(), square(size), 0.5, tolerance)
  expect is_multiple(x.cosh(), square(size), 0.5, tolerance)
  expect is_multiple(x.hypot(4), square(size), 0.125, tolerance)
  expect is_multiple(exact(4.0).hypot(x), square(size), 0.125, tolerance)
}

type Decade = Int where -100 <= it <= 100

test "adding a number of any size changes no curve" (digits: i16, offset: Decade, scale: Decade) {
  curved = reading("x", 1.0, 0.5).exp().times(F64.from_decimal(1, scale))
  moved = curved.plus(F64.from_decimal(digits, offset))
  expect is_multiple(moved, curved, 1.0) and moved.is_too_curved()
  expect not moved.minus(curved).is_too_curved()
}

test "a long run of linear steps doesn't hide the curve that follows" {
  var total = reading("start", 1e9, 0.001)
  for _ in 0..10_000 { total = total.plus(0.1) }
  expect is_multiple(total.plus(square(1e-9)), square(1e-9), 1.0)
}

// A measurement whose only real curve is so many times that of one step.
type Counted { measurement: Measurement, steps: F64 }

fn Counted.times(self, factor: F64) -> Counted {
  Counted { measurement: @measurement.times(factor), steps: @steps * factor }
}

fn Counted.plus(self, other: Counted, weight: F64 = 1.0) -> Counted {
  Counted {
    measurement: @measurement.plus(other.measurement.times(weight)),
    steps: @steps + other.steps * weight,
  }
}

// Each of these adds no curve, but makes a bound on the rounding grow.
type Detour = turn | multiple_angles | tripled_and_undone | squared_and_undone | scaled_and_undone

fn Detour.next(self, x: Counted, y: Counted) -> (Counted, Counted) {
  (c, s, m) = (F64(0.1).cos(), F64(0.1).sin(), x.measurement)
  match self {
    :turn => (x.times(c).plus(y, -s), x.times(s).plus(y, c))
    :multiple_angles => (x.times(2.0 * c).plus(y, -1.0), x)
    :tripled_and_undone => (x.times(3.0).plus(x, -1.0).plus(x, -1.0), y)
    :squared_and_undone => (Counted { ..x, measurement: m.times(m).divided_by(m) }, y)
    :scaled_and_undone => {
      gain = reading("gain", 1.7, 1e-13)
      (Counted { ..x, measurement: m.times(gain).divided_by(gain) }, y)
    }
  }
}

test "faint curves add up to their true size, after a long detour or in the middle of one" {
  set_time_limit(120s)
  (detour, is_mixed) = (each(Detour.all), each(false, true))
  var rng = random.new(Int(detour))
  for _ in 0..6 {
    (size, offset) = (F64(10).pow(-3.0 - 3.0 * rng.float()), F64(10).pow(3.0 + 6.0 * rng.float()))
    step = Counted { measurement: reading("tilt", size, size).cos(), steps: 1.0 }
    one_curve = step.measurement.linearity_error() else panic("a cosine has a value")

    start = reading("start", offset, 1000.0 * size * size * rng.float())
    var x = Counted { measurement: start, steps: 0.0 }.plus(step)
    var y = Counted { measurement: exact(0.0), steps: 0.0 }
    for _ in 0..1000 { (x, y) = detour.next(x, y) }
    for _ in 0..1000 {
      if is_mixed { (x, y) = detour.next(x, y) }

      // Each pair of steps takes the curve a little further the way that it was going.
      weight = if x.steps < 0.0 { -1.0 } else { 1.0 }
      x = x.plus(step, 3.0 * weight).plus(step, -2.0 * weight)
    }

    expected = x.steps.abs() * one_curve
    expect x.measurement.linearity_error() is some(error)
      and error.is_near(expected, 0.02 * expected)
  }
}
