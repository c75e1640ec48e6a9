// Two formulas for the same thing differ by a constant, however sharply their steps curve. So for
// ordinary readings, their difference must never be flagged.
import measured { Measurement, mean, reading, readings }
import random

type Identity = square_of_sum | polar | log_of_power | log_of_product | double_angle | offset

fn Identity.sides(self, x: Measurement, y: Measurement) -> (Measurement, Measurement) {
  match self {
    :square_of_sum => (x.plus(y).pow(2).minus(y.pow(2)), x.pow(2).plus(x.times(y).times(2)))
    :polar => (x.hypot(y).times(y.atan2(x).cos()), x)
    :log_of_power => (y.pow(x).ln(), x.times(y.ln()))
    :log_of_product => (y.times(x.exp()).ln().minus(y.ln()), x)
    :double_angle => (x.times(2).sin(), x.sin().times(x.cos()).times(2))
    :offset => (x.pow(2).plus(273.15).minus(273.15), x.times(x))
  }
}

test "the difference of two equal formulas isn't flagged" {
  identity = each(Identity.all)
  for value in [0.0, 0.001, -0.3, 1.0, 1.57, 15.0] {
    for x_error in [0.1, 0.01, 0.001] {
      for y_error in [0.1, 0.01, 0.001] {
        (left, right) = identity.sides(reading("x", value, x_error), reading("y", 3.3, y_error))
        expect not left.minus(right).is_too_curved()
      }
    }
  }
}

test "rounding that's been dropped doesn't come back as a curve, however fine the reading" {
  var rng = random.new(1)
  for _ in 0..4000 {
    value = F64(10).pow(-3.0 + 4.5 * rng.float())
    x = reading("x", value, value * F64(10).pow(-1.0 - 15.0 * rng.float()))
    same = x.exp().ln()
    expect not same.times(3).minus(same).minus(same.times(2)).is_too_curved()
  }
}

test "nor does it when two functions come to the same floats" {
  x = reading("x", each(24.0, 26.0, 28.0), 0.5)
  expect not x.tanh().minus(x.sinh().divided_by(x.cosh())).is_too_curved()
}

test "nor does it when it adds up over many readings" {
  ks = readings("k", List.filled(10_000, each(6.53, 1.7)), 0.01)
  expect mean(ks.map(k => k.times(4.81).divided_by(k.times(7.35)))).linearity_error() == 0.0
}
