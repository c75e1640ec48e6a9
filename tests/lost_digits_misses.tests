// Wherever rounding has moved a value by more than its uncertainty, it has to print with a warning.
// The true values come from whole numbers of any length, from calculus or from the same data near
// zero, and never from floats that would round in the same way.
import big { Integer }
import math { pi }
import measured { Measurement, exact, line, mean, reading, readings, repeats, sum }
import random
import ./helpers { clock, far, warns_at, warns_of }
import ./operations { Function, Operation }

// A measurement, with its formula's true value in units of 2^-800.
type Checked { measurement: Measurement, truth: Integer }

const places = 800

fn unit() -> Integer { Integer.from_int(1).shl(places) }

fn quotient(a: Integer, b: Integer) -> Integer {
  a.div_rounded(b, :half_even) else panic("a divisor is zero")
}

// Passes in the number digits * 10^exponent, as a reading if it has a name.
fn Checked.new(digits: Int, exponent: Int, name: Str = "") -> Checked {
  value = F64.from_decimal(digits, exponent)
  scaled = unit().mul_int(digits)
  power = Integer.from_int(10).pow(exponent.abs())
  Checked {
    measurement: if name.is_empty() { exact(value) } else { reading(name, value, 0.0) },
    truth: if exponent < 0 { quotient(scaled, power) } else { scaled.mul(power) },
  }
}

type Step = plus | minus | times | divided_by | hypot

fn Checked.then(self, step: Step, other: Checked) -> Checked {
  (m, n, a, b) = (@measurement, other.measurement, @truth, other.truth)
  (measurement, truth) = match step {
    :plus => (m.plus(n), a.add(b))
    :minus => (m.minus(n), a.sub(b))
    :times => (m.times(n), quotient(a.mul(b), unit()))
    :divided_by => (m.divided_by(n), quotient(a.shl(places), b))
    :hypot => (m.hypot(n), a.mul(a).add(b.mul(b)).magnitude.sqrt().to_integer())
  }

  Checked { measurement, truth }
}

// Returns how far rounding has moved the value.
fn Checked.error(self) -> F64 {
  (fraction, exponent) = @measurement.value.frexp()
  mantissa = Integer.from_float(fraction.ldexp(53)) else panic("a value is finite")
  moved = mantissa.shl(places + exponent - 53).sub(@truth)
  moved.divide_to_float(unit()) else panic("an error is finite")
}

fn Checked.is_honest(self) -> Bool { warns_of(@measurement, @error()) }

fn check_drawn_formula(seed: u64) {
  var rng = random.new(seed), results = List<Checked>()
  for i in 0..5 {
    // Some of these have more digits than a float holds, and some are close to each other.
    digits = Int.pow(10, rng.between(0, 18)) + rng.between(-999, 999)
    results.push(Checked(digits, rng.between(-18, 0), if i < 3 { "x{i}" } else { "" }))
  }

  for _ in 0..40 {
    (a, b) = (results[rng.below(results.size)], results[rng.below(results.size)])
    step = Step.all[rng.below(Step.all.size)]
    if step is :divided_by and b.measurement.value == 0.0 { continue }

    // If the divisor is truly 0, to within the last few places, no uncertainty is large enough.
    if step is :divided_by and b.truth.magnitude.bit_length() < places / 2 {
      expect warns_of(a.measurement.divided_by(b.measurement), 1e300)
      continue
    }

    result = a.then(step, b) catch :no_slope(_) { continue }

    // The true values have too few places for sizes beyond these.
    size = result.measurement.value.abs()
    if size > 1e40 or 0.0 < size < 1e-40 { continue }

    expect result.error().abs() < 1e-100 or result.is_honest()
    results.push(result)
  }
}

// A long search will find a miss, about once in 75,000 seeds, of the kinds that README.md lists.
test "a drawn formula warns of whatever rounding has done to it" (seed: u64) {
  check_drawn_formula(seed)
}

test "the drawn formulas that once missed a pole and a flat point warn of their rounding" {
  check_drawn_formula(each(1_877_954_171_711_206_467, 7_509_555_635_040_482_686))
}

test "a long calculation warns of rounding that keeps going one way" {
  (start, step, digits, exponent) = each(
    (1_000_000_000, Step.plus, 1, -1),
    (1_000_000_000, Step.minus, 3, -1),
    (1_000_000_000_000_000, Step.plus, 5, -2),
    (1, Step.times, 1_000_000_000_000_000_090, -18),
    (1, Step.divided_by, 1_000_000_000_000_001_000, -18),
    (1_000_000_000, Step.hypot, 1, 1),
    (1_000_000_000, Step.hypot, 18, 0),
  )

  operand = Checked(digits, exponent)
  var total = Checked(start, 0, "start")
  for _ in 0..2000 { total = total.then(step, operand) }
  expect total.is_honest()
}

test "the difference of two long calculations warns of their rounding" {
  (up, down) = (Checked(1, -1), Checked(2, -1))
  var a = Checked(1_000_000_000, 0, "a"), b = Checked(1_000_000_000, 0, "b")
  for _ in 0..2000 { (a, b) = (a.then(:plus, up), b.then(:plus, down)) }
  expect a.then(:minus, b).is_honest()
}

test "rounding grows with a result that's used twice" {
  var total = Checked(1, -1, "x")
  for _ in 0..60 { total = total.then(:plus, total) }
  expect total.is_honest()
}

// Returns a number that has been rounded to the nearest 0.0625 on the way.
fn coarse(x: F64) -> Measurement { exact(x).plus(clock).minus(clock) }

test "every function passes its operand's rounding on" {
  f = each(Function.all)
  for hundredth in 10..=90 {
    x = f.low + (f.high - f.low) * F64(hundredth) / 100.0
    y = f.apply(coarse(x))
    expect warns_of(y, y.value - f.plain(x))
  }
}

test "every operation passes its operands' rounding on, from either side" {
  operation = each(Operation.all)
  for x in [0.03, 0.1, 0.99, 1.03, 7.4] {
    (left, right) = (operation.apply(coarse(x), exact(0.6)), exact(0.6))
    expect warns_of(left, left.value - operation.plain(x, 0.6))
    if operation.apply(right, coarse(x)) returns y {
      expect warns_of(y, y.value - operation.plain(0.6, x))
    }
  }
}

test "rounding that lands on a flat point or a corner isn't forgotten" {
  (f, x) = each(
    (Function.cos, 0.03),
    (Function.cosh, -0.03),
    (Function.abs, -0.03),
    (Function.sqrt, 0.03),
    (Function.cbrt, 0.03),
    (Function.asin, 0.97),
    (Function.acos, -0.97),
    (Function.acosh, 1.03),
  )

  y = f.apply(coarse(x))
  expect warns_of(y, y.value - f.plain(x))
  expect warns_of(coarse(0.03).pow(2), 0.0009) and warns_of(coarse(0.03).times(coarse(0.02)), 6e-4)
}

test "rounding that has moved a number off a flat point isn't forgotten" {
  // The sum is nearly half a gap too large, so a gap less would give nearly the same square.
  zero = exact(0.0313).plus(clock).minus(clock).minus(0.0313)
  expect warns_of(zero.pow(2), zero.value * zero.value)
}

test "rounding that has moved a number away from a pole may have moved the result any distance" {
  gap = coarse(0.04).minus(0.039999999)  // This comes to 0.0225, and should be 1e-9.
  expect warns_of(exact(1.0).divided_by(gap), 1e9)
  expect warns_of(gap.pow(-2), 1e18)
  expect warns_of(gap.plus(pi / 2.0).tan(), 1e9)
}

test "a function's own rounding counts" {
  // Each of these comes to 0, and its series gives the true value.
  x = exact(1e-9)
  expect warns_of(x.cos().minus(1), 5e-19)
  expect warns_of(x.cosh().minus(x.cos()), 1e-18)
  expect warns_of(x.sinh().minus(x.sin()), 1e-27 / 3.0)
  expect warns_of(x.tan().minus(x), 1e-27 / 3.0)
  expect warns_of(x.pow(2).exp().ln(), 1e-18)
}

test "two readings that are the same float may have been different numbers" {
  a = reading("a", 429_228_004_229_873.03, 0.0)
  expect warns_of(a.minus(reading("b", 429_228_004_229_872.97, 0.0)), 0.06)
  expect warns_of(a.minus(clock), 0.03) and warns_of(a.minus(429_228_004_229_873.0), 0.03)
}

test "readings that are the same float may be one number, whose rounding doesn't average out" {
  series = readings("f", List.filled(400, 429_228_004_229_873.03), 0.0)
  expect warns_of(mean(series.map(f => f.minus(clock))), 0.03)
}

test "a plain number's rounding counts, and so does that of a large Int" {
  zero = exact(0.0)
  expect warns_of(zero.plus(429_228_004_229_873.03).minus(429_228_004_229_873.0), 0.03)
  expect warns_of(zero.plus((1 << 53) + 1).minus(1 << 53), 1.0)
}

test "results that only rounding has made equal don't cancel exactly" {
  x = reading("x", 0.0, 0.0)
  expect warns_of(x.plus(0.03).plus(clock).minus(x.plus(0.01).plus(clock)), 0.02)
}

test "rounding that has overflowed isn't forgotten where there's no slope" {
  zero = exact(1e300).plus(1e250).minus(1e300).times(1e100)  // This should be 1e350.
  expect warns_of(zero.sqrt(), 1e175) and warns_of(zero.abs().times(1e-300), 1e50)
}

test "a value that has underflowed isn't forgotten when it's scaled back up" {
  expect warns_of(exact(1e-200).times(1e-130).times(1e300), 1e-30)
  expect warns_of(exact(-800.0).exp().times(1e300), 3.6e-48)
  expect warns_of(exact(7e-324).times(1e300), 2e-24)
}

// Says whether the result, less an offset, is as near the truth as it says, or else has the
// warning. The truth comes from the same data near zero, where floats hold all but the last of
// their digits.
fn is_honest(m: Measurement, offset: F64, truth: F64) -> Bool {
  error = m.value - offset - truth
  error.abs() <= 1e-9 or warns_of(m, error)
}

test "drawn repeats warn of whatever rounding has done to their mean" {
  var rng = random.new(1)
  for _ in 0..2000 {
    (center, width) = (rng.float(), F64(10).powi(rng.between(-3, 1)))
    near = List.filled_by(rng.between(2, 40), _ => center + width * rng.float())
    expect is_honest(repeats("x", near.map(x => x + F64(far))), F64(far), repeats("x", near).value)
  }
}

test "drawn lines warn of their rounding, whichever of their numbers are far from zero" {
  (x_offset, y_offset) = each((far, 0), (0, far), (far, -far))
  var rng = random.new(1)
  for _ in 0..1000 {
    // Steps that are nearly whole gaps round in step with x, which tilts the line with no scatter.
    step = 0.125 * F64(rng.between(1, 9)) + 0.03 * (rng.float() - 0.5)
    (start, slope, noise) = (rng.float(), F64(rng.between(1, 4)), F64(10).powi(rng.between(-6, 0)))
    xs = List.filled_by(rng.between(3, 9), i => start + step * F64(i))
    ys = xs.map(x => slope * x + noise * rng.normal())

    truth = line("a", xs, ys)
    rounded = line("a", xs.map(x => x + F64(x_offset)), ys.map(y => y + F64(y_offset)))
    expect is_honest(rounded.slope(), 0.0, truth.slope().value)
    for at in [1, -50] {
      y = rounded.y_at(at + x_offset)
      x = rounded.x_at(at + y_offset)
      expect is_honest(y, F64(y_offset), truth.y_at(at).value)
      expect is_honest(x, F64(x_offset), truth.x_at(at).value)
    }
  }
}

// Each way for a rounding that can't be known to get into a formula. Many of them don't average out
// if they're in step with its signs. If they aren't sources', their total is only estimated, so the
// warning has to come when it's twice the uncertainty.
table Entry | margin: F64 {
  reading   | 1.01
  repeats   | 1.01
  line_ys   | 1.01
  line_xs   | 2.0
  slope     | 2.0
  plain     | 2.0
  function  | 2.0
}

// Returns a whole number plus a fraction, which has been rounded to the nearest 0.125 on its way
// in.
fn Entry.rounded(self, whole: Int, fraction: F64) -> Measurement {
  (name, x, steps) = ("x{whole}", F64(far + whole) + fraction, [-8.0, 0.0, 8.0])
  entered = match self {
    :reading => reading(name, x, 0.0)
    :repeats => repeats(name, [x, x])
    :line_ys => line(name, steps, [x, x, x]).y_at(0)
    :line_xs => line(name, steps.map(step => x + step), steps).x_at(0)
    :slope => {
      ys = [-fraction, 0.0, fraction].map(y => y + F64(far))
      line(name, [-1.0, 0.0, 1.0], ys).slope().plus(far + whole)
    }
    :plain => exact(x)
    :function => exact((2.0 * x * fraction).sqrt()).hypot(far + whole)
  }

  entered.minus(far)
}

test "roundings that are in step with drawn weights get the warning, however they came in" {
  (entry, count) = (each(Entry.all), each(3, 30, 300, 2000))
  var rng = random.new(count), error = 0.0
  total = sum(List.filled_by(count, i => {
    // Each number is rounded by 0.05, in the direction that lowers the total.
    weight = rng.normal()
    error += 0.05 * weight.abs()
    entry.rounded(i, if weight > 0.0 { 0.05 } else { 0.075 }).times(weight)
  }))

  expect warns_at(total, error / entry.margin) and not warns_at(total, 10.0 * error)
  expect not warns_at(total.minus(total), 1e-30)
  expect not warns_at(total.times(3).minus(total).minus(total.times(2)), 1e-6)
}
