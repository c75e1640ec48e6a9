// A curve has to keep its size however small it is beside the value, since it's the uncertainty
// that it's judged against. The expected sizes come from calculus, as plain floats can't show them.
import measured { Measurement, exact, reading }
import ./operations { Function, Operation }

const sizes: List<F64> = [1e-4, 1e-6, 1e-7, 1e-8, 1e-9, 1e-12, 1e-30, 1e-100]

// Returns a formula that's all curve: its value and its uncertainty are 0.
fn square(size: F64) -> Measurement { reading("x", 0.0, size).pow(2) }

fn error_of(m: Measurement) -> F64 { m.linearity_error() else panic("a trial has no value") }

fn is_multiple(m: Measurement, curve: Measurement, factor: F64, tolerance: F64 = 1e-5) -> Bool {
  expected = factor.abs() * error_of(curve)
  expected > 0.0 and error_of(m).is_near(expected, tolerance * expected)
}

fn slope_of(m: Measurement) -> F64 { m.sensitivity("probe") else panic("the probe is a source") }

test "a function passes a faint curve on, in proportion to its slope" {
  f = each(Function.all)
  curve = square(each(sizes))
  for tenth in [1, 4, 7, 9] {
    x = f.low + (f.high - f.low) * F64(tenth) / 10.0
    slope = slope_of(f.apply(reading("probe", x, 0.1)))
    expect is_multiple(f.apply(curve.plus(x)), curve, slope)
  }
}

test "so does an operation, from either side" {
  operation = each(Operation.all)
  curve = square(each(sizes))
  (curved, probe, other) = (curve.plus(1.3), reading("probe", 1.3, 0.1), exact(0.6))
  expect is_multiple(operation.apply(curved, other), curve, slope_of(operation.apply(probe, other)))
  expect is_multiple(operation.apply(other, curved), curve, slope_of(operation.apply(other, probe)))
}

test "a flat point's own curve is half its second derivative" {
  size = each(sizes)

  // Floats just show these curves, so they're read from the outcomes, which have few digits.
  tolerance = if 1e-7 <= size <= 1e-6 { 0.02 } else { 1e-5 }
  x = reading("x", 0.0, size)
  expect is_multiple(x.cos(), square(size), 0.5, tolerance)
  expect is_multiple(x.cosh(), square(size), 0.5, tolerance)
  expect is_multiple(x.hypot(4), square(size), 0.125, tolerance)
  expect is_multiple(exact(4.0).hypot(x), square(size), 0.125, tolerance)
}

type Decade = Int where -100 <= it <= 100

test "adding a number of any size changes no curve" (digits: i16, offset: Decade, scale: Decade) {
  curved = reading("x", 1.0, 0.5).exp().times(F64.from_decimal(1, scale))
  moved = curved.plus(F64.from_decimal(digits, offset))
  expect is_multiple(moved, curved, 1.0) and moved.is_too_curved()
  expect not moved.minus(curved).is_too_curved()
}

test "a long run of linear steps doesn't hide the curve that follows" {
  var total = reading("start", 1e9, 0.001)
  for _ in 0..10_000 { total = total.plus(0.1) }
  expect is_multiple(total.plus(square(1e-9)), square(1e-9), 1.0)
}
