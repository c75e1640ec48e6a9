// A formula that doesn't curve must never be flagged, whatever rounding does to its trials.
import measured { Measurement, exact, mean, reading, readings }
import random
import ./operations { Function, Operation }

// A number of up to five digits, at a scale from 1e-9 to 1e9.
type Scale = Int where -9 <= it <= 9
type Number { digits: i16, scale: Scale }

fn Number.float(self, stretch: Int) -> F64 { F64.from_decimal(@digits, @scale * stretch) }

type LinearStep =
  | read(Number, Number)
  | plus(u8, u8)
  | minus(u8, u8)
  | offset(u8, Number)
  | scale(u8, Number)
  | third(u8)

type LinearSteps = List<LinearStep> where it.size <= 20

fn pick(results: [Measurement], choice: u8) -> Measurement { results[Int(choice) % results.size] }

// Takes a step, whose numbers have their exponents multiplied by `stretch`.
fn LinearStep.apply(self, results: [Measurement], stretch: Int) -> Measurement {
  match self {
    :read(value, uncertainty) =>
      reading("x{results.size}", value.float(stretch), uncertainty.float(stretch).abs())
    :plus(a, b) => pick(results, a).plus(pick(results, b))
    :minus(a, b) => pick(results, a).minus(pick(results, b))
    :offset(a, number) => pick(results, a).plus(number.float(stretch))
    :scale(a, number) => pick(results, a).times(number.float(stretch))
    :third(a) => pick(results, a).divided_by(3)
  }
}

test "a linear formula is never flagged" (steps: LinearSteps) {
  var results: List<Measurement> = [reading("first", 0.1, 0.3)]
  for step in steps {
    result = step.apply(results, 1)
    expect result.linearity_error() == 0.0 and not result.is_too_curved()
    results.push(result)
  }
}

test "a linear formula isn't flagged at scales from 1e-297 to 1e297" (steps: LinearSteps) {
  var results: List<Measurement> = [reading("first", 0.1, 0.3)]
  for step in steps {
    result = step.apply(results, 33) catch :out_of_range { continue }

    // The rule's one exception is for readings that could take a result past the largest float.
    reach = result.value.abs() + 2.5 * result.breakdown().sum(part => part.uncertainty)
    if reach > F64.max_value() { continue }

    expect result.linearity_error() == 0.0 and not result.is_too_curved()
    results.push(result)
  }
}

// Two formulas for the same thing differ by a constant, however sharply their steps curve. So for
// ordinary readings, their difference must never be flagged.
type Identity = square_of_sum | polar | log_of_power | log_of_product | double_angle | offset

fn Identity.sides(self, x: Measurement, y: Measurement) -> (Measurement, Measurement) {
  match self {
    :square_of_sum => (x.plus(y).pow(2).minus(y.pow(2)), x.pow(2).plus(x.times(y).times(2)))
    :polar => (x.hypot(y).times(y.atan2(x).cos()), x)
    :log_of_power => (y.pow(x).ln(), x.times(y.ln()))
    :log_of_product => (y.times(x.exp()).ln().minus(y.ln()), x)
    :double_angle => (x.times(2).sin(), x.sin().times(x.cos()).times(2))
    :offset => (x.pow(2).plus(273.15).minus(273.15), x.times(x))
  }
}

test "the difference of two equal formulas isn't flagged" {
  identity = each(Identity.all)
  for value in [0.0, 0.001, -0.3, 1.0, 1.57, 15.0] {
    for x_error in [0.1, 0.01, 0.001] {
      for y_error in [0.1, 0.01, 0.001] {
        (left, right) = identity.sides(reading("x", value, x_error), reading("y", 3.3, y_error))
        expect not left.minus(right).is_too_curved()
      }
    }
  }
}

test "rounding that's been dropped doesn't come back as a curve, however fine the reading" {
  var rng = random.new(1)
  for _ in 0..4000 {
    value = F64(10).pow(-3.0 + 4.5 * rng.float())
    x = reading("x", value, value * F64(10).pow(-1.0 - 15.0 * rng.float()))
    same = x.exp().ln()
    expect not same.times(3).minus(same).minus(same.times(2)).is_too_curved()
  }
}

test "dropped rounding doesn't come back as a curve when two functions come to the same floats" {
  x = reading("x", each(24.0, 26.0, 28.0), 0.5)
  expect not x.tanh().minus(x.sinh().divided_by(x.cosh())).is_too_curved()
}

test "dropped rounding doesn't come back as a curve when it adds up over many readings" {
  ks = readings("k", List.filled(10_000, each(6.53, 1.7)), 0.01)
  expect mean(ks.map(k => k.times(4.81).divided_by(k.times(7.35)))).linearity_error() == 0.0
}

test "sharp steps that undo each other aren't flagged" {
  x = reading("x", 0.7, 2.0)
  expect x.exp().is_too_curved() and not x.exp().ln().is_too_curved()
}

test "rounding in an identity isn't taken for a curve" {
  value = each(0.001, 0.3, 0.7, 2.0, 41.0)
  for step in 0..300 {
    x = reading("x", value, 0.1 * F64.pow(0.9, F64(step)))
    y = reading("y", 3.3, 0.1)
    expect not x.sin().pow(2).plus(x.cos().pow(2)).is_too_curved()
    expect not x.times(y).divided_by(y).minus(x).is_too_curved()
    expect not x.exp().ln().minus(x).is_too_curved()
  }
}

test "a flagged measurement minus itself isn't flagged" {
  x = reading("x", 0.1, 0.1)
  for y in [x.sqrt(), x.abs()] { expect y.minus(y).linearity_error() == 0.0 }
}

test "a formula of exact numbers is never flagged" {
  numbers = [0.0, -0.0, 5e-324, 0.3, -0.3, 1.0, -1.0, 2.0, -2.0, 1e300, -1e300]
  for x in numbers {
    for f in Function.all {
      if f.apply(exact(x)) returns y { expect y.linearity_error() == 0.0 }
    }

    for y in numbers {
      for operation in Operation.all {
        if operation.apply(exact(x), exact(y)) returns z { expect z.linearity_error() == 0.0 }
      }
    }
  }
}

test "an angle from a negative zero stays on its side of the jump" {
  angle = exact(0.0).negated().atan2(reading("x", -1.0, 0.01))
  expect angle.value < 0.0 and not angle.is_too_curved()
}

test "rounding that's magnified past the largest float isn't taken for a curve" {
  x = reading("x", 0.0, 1e290)
  zero = x.plus(1e300).minus(x).minus(1e300)
  expect "{zero.times(1e30)}" == "0 ± 0"
}

test "an error as small as a float's rounding isn't taken for a curve" {
  f = each(Function.all)
  for x in [-0.9999, -0.3, 0.3, 0.9999, 1.0001, 1.57, 3.14, 40.0] {
    if not f.plain(x).is_finite() { continue }
    for part in [1e-17, 1e-16, 1e-15, 1e-14] {
      expect f.apply(reading("x", x, part * x.abs())).linearity_error() == 0.0
    }
  }
}

test "the coarse rounding of the smallest floats isn't taken for a curve" {
  x = reading("x", 1e-320, 1e-321)
  line = x.times(0.3).plus(x.divided_by(7)).minus(x.times(0.1))
  expect line.linearity_error() == 0.0 and line.times(1e300).linearity_error() == 0.0
}

test "errors that have canceled leave nothing for a later step to curve" {
  (a, b) = (reading("a", 0.5, 0.1), reading("b", 0.25, 0.7))
  zero = a.plus(b).minus(b).minus(a)
  for y in [zero.pow(2), zero.abs(), zero.sqrt()] { expect "{y}" == "0 ± 0" }
}

test "a curve that's offset and then taken away leaves no flag" {
  area = reading("a", 1.3, 0.1).times(reading("b", 0.7, 0.1))
  expect not area.plus(273.15).minus(273.15).minus(area).is_too_curved()
}

test "a point that goes to polar form and back hasn't curved" {
  (x, y) = (reading("x", 0.0, 0.1), reading("y", 3.3, 0.1))
  expect not x.hypot(y).times(y.atan2(x).cos()).minus(x).is_too_curved()
}
