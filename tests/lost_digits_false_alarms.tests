// A warning of lost digits that came with ordinary readings would be ignored, so these must never
// get one.
import measured { Measurement, exact, line, mean, reading, readings, repeats }
import random
import ./calculations { mean_width, turned }
import ./operations { Function, Operation }

test "a point that's turned a thousand times keeps its digits" {
  point = (reading("x", 1.0, 0.01), reading("y", 0.0, 0.01))
  (x, y) = turned(point, F64(0.1).cos(), F64(0.1).sin(), 1000)
  expect "{x}" == "0.862 ± 0.010" and "{y}" == "-0.506 ± 0.010"
}

type Recurrence = running_total | interest | doubled_and_undone | equal_steps | there_and_back

fn Recurrence.next(self, current: Measurement, previous: Measurement) -> Measurement {
  match self {
    :running_total => current.plus(0.1)
    :interest => current.times(1.001)
    :doubled_and_undone => current.times(3).minus(current).minus(current)
    :equal_steps => current.times(2).minus(previous)
    :there_and_back => current.exp().ln().pow(2).sqrt()
  }
}

test "a reading of nine digits keeps them through thousands of steps" {
  recurrence = each(Recurrence.all)
  var previous = exact(0.0), current = reading("x", 1.3, 1e-9)
  for _ in 0..3000 {
    (previous, current) = (current, recurrence.next(current, previous))
    expect not current.has_lost_digits()
  }
}

test "rounding that goes both ways isn't added up as if it went one way" {
  var time = reading("start", 1.7e9, 0.0001)
  for _ in 0..5000 { time = time.plus(0.25) }
  expect not time.has_lost_digits()
}

test "a mean of many readings keeps its digits" {
  values = List.filled_by(2000, i => 9.81 + 1e-9 * F64(i % 7))
  expect not mean(readings("g", values, 1e-9)).has_lost_digits()
}

test "every function keeps the digits of a reading that has twelve" {
  f = each(Function.all)
  for tenth in [1, 3, 4, 7, 9] {
    x = f.low + (f.high - f.low) * F64(tenth) / 10.0
    expect not f.apply(reading("x", x, 1e-12)).has_lost_digits()
  }
}

test "every operation keeps the digits of readings that have twelve, large or small" {
  operation = each(Operation.all)
  for size in [1e-100, 1.0, 1e100] {
    (x, y) = (reading("x", 1.3 * size, 1e-12 * size), reading("y", 0.6 * size, 1e-12 * size))
    other = if operation is :pow { exact(1.5) } else { y }
    expect not operation.apply(x, other).has_lost_digits()
  }
}

test "an Int that fits in a float has no rounding of its own" {
  // An exponent's rounding would count 230 times over here.
  expect not reading("x", 1e100, 1e85).pow(3).has_lost_digits()
}

test "an exact number at the edge of a domain, or at a jump, loses no digits" {
  (zero, one, x) = (exact(0.0), exact(1.0), reading("x", -2.0, 1e-6))
  zeros = [zero, zero.negated(), x.times(0), zero.divided_by(x), zero.sin(), x.minus(x)]
  edges = [one.asin(), one.acos(), one.acosh(), x.pow(3.0), x.pow(2.0)]
  for m in edges + zeros.flat_map(y => [y.atan2(x), y.sqrt(), y.cbrt(), y.pow(0.01)]) {
    expect not m.plus(x).has_lost_digits()
  }
}

test "a slope that overflows loses no digits" {
  expect not reading("x", 1e154, 1e150).pow(2.0).has_lost_digits()
}

test "the mean width of a few pulses keeps its digits, as does that of many near zero" {
  expect "{mean_width(10, 1.8e9)}" == "0.09999990 ± 0.00000045"
  expect "{mean_width(10_000, 0.0)}" == "0.100000000 ± 0.000000014"
}

test "a timestamp that ends one period and starts the next takes its rounding with it" {
  ticks = readings("tick", List.filled_by(1001, i => 1.8e9 + 0.1 * F64(i)), 1e-6)
  period = mean(List.filled_by(1000, i => ticks[i + 1].minus(ticks[i])))
  expect "{period}" == "0.1000000000 ± 0.0000000014"
}

test "ordinary points keep their digits, as do timestamps in seconds or milliseconds" {
  (start, step) = each((0.0, 0.1), (1.8e9, 0.1), (1.8e12, 1000.0))
  var rng = random.new(1)
  times = List.filled_by(each(5, 1000), i => start + step * F64(i))
  volts = List.filled_by(times.size, i => 0.5 * F64(i) + 0.001 * rng.normal())

  for (xs, ys) in [(times, volts), (volts, times)] {
    fitted = line("a", xs, ys)
    results = [fitted.slope(), fitted.y_at(xs[2]), fitted.x_at(ys[2]), fitted.y_at(0)]
    expect results.all(m => not m.has_lost_digits())
  }
}

test "repeated timestamps keep their digits" {
  x = repeats("x", List.filled_by(1000, i => 1.8e9 + 0.001 * F64(i % 7)))
  expect "{x}" == "1800000000.002997 ± 0.000063"
}
