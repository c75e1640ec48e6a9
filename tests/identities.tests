// Two formulas for the same thing differ by a constant, however sharply their steps curve. So for
// ordinary readings, their difference must never be flagged.
import measured { Measurement, reading }

type Identity = square_of_sum | polar | log_of_power | log_of_product | double_angle | offset

fn Identity.sides(self, x: Measurement, y: Measurement) -> (Measurement, Measurement) {
  match self {
    :square_of_sum => (x.plus(y).pow(2).minus(y.pow(2)), x.pow(2).plus(x.times(y).times(2)))
    :polar => (x.hypot(y).times(y.atan2(x).cos()), x)
    :log_of_power => (y.pow(x).ln(), x.times(y.ln()))
    :log_of_product => (y.times(x.exp()).ln().minus(y.ln()), x)
    :double_angle => (x.times(2).sin(), x.sin().times(x.cos()).times(2))
    :offset => (x.pow(2).plus(273.15).minus(273.15), x.times(x))
  }
}

test "the difference of two equal formulas isn't flagged" {
  identity = each(Identity.all)
  for value in [0.0, 0.001, -0.3, 1.0, 1.57, 15.0] {
    for x_error in [0.1, 0.01, 0.001] {
      for y_error in [0.1, 0.01, 0.001] {
        (left, right) = identity.sides(reading("x", value, x_error), reading("y", 3.3, y_error))
        expect not left.minus(right).is_too_curved()
      }
    }
  }
}
