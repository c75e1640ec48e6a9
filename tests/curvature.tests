import measured { exact, mean, reading, readings }
import sim
import tasks
import ./calculations { turned }
import ./helpers { clock }
import ./operations { Function, Operation }

test "a gentle curve passes, and a sharp one is flagged" {
  gentle = reading("x", 1.0, 0.1)
  sharp = reading("x", 1.0, 0.35)
  for x in [gentle, sharp] {
    for y in [x.times(x), x.exp(), x.ln(), exact(1.0).divided_by(x), x.sin()] {
      expect y.is_too_curved() == (x.uncertainty > 0.1)
    }
  }
}

test "the linearity error of a square is near its true size" {
  // The excess is the squared error, whose root mean square is sqrt(3) times the variance.
  y = reading("x", 5.0, 2.0).pow(2)
  expect y.linearity_error() is some(error) and error.is_near(4.0 * F64(3).sqrt(), 0.4)
  expect y.is_too_curved(0.3) and not y.is_too_curved(0.4)
}

test "the flag goes up at a fifth of the uncertainty" {
  // This formula's uncertainty is 1, and its linearity error is in proportion to the weight.
  curve = reading("x", 0.0, 1.0).pow(2)
  size = curve.linearity_error() else panic("a square has a value in every trial")
  line = reading("y", 0.0, 1.0)
  expect not line.plus(curve.times(0.1999 / size)).is_too_curved()
  expect line.plus(curve.times(0.2001 / size)).is_too_curved()
  expect line.plus(curve.times(1e-6)).is_too_curved(0.0) and not line.is_too_curved(0.0)
}

test "a flat point is flagged, though its uncertainty is zero" {
  x = reading("x", 0.0, 0.01)
  for y in [x.cos(), x.times(x), x.pow(3), x.times(x).sqrt(), x.times(reading("y", 0.0, 0.01))] {
    expect y.uncertainty == 0.0 and y.is_too_curved()
  }
}

test "a product of two readings is judged alike whatever their names" {
  // The excess is the product of the two errors, whose root mean square is 1.
  for i in 0..500 {
    y = reading("a{i}", 1.0, 1.0).times(reading("b{i}", 1.0, 1.0))
    expect y.linearity_error() is some(error) and 0.5 < error < 1.5
  }
}

test "a nearby corner, pole, jump or edge is flagged" {
  x = reading("x", 0.1, 0.1)
  expect x.abs().is_too_curved()
  expect exact(1.0).divided_by(x).is_too_curved()
  expect x.atan2(-100).is_too_curved()
  expect x.sqrt().is_too_curved() and x.sqrt().linearity_error() is none
  expect x.sqrt().pow(0).is_too_curved()
}

test "gentle steps that add up to a sharp curve are flagged" {
  x = reading("x", 1.0, 0.01)
  var power = x
  for _ in 0..50 { power = power.times(x) }
  expect power.is_too_curved()
}

test "a curve that's left when the slopes cancel is flagged" {
  x = reading("x", 0.0, 0.01)
  expect not x.exp().is_too_curved() and x.exp().minus(x).is_too_curved()
}

test "many small errors that add up to a sharp curve are flagged" {
  expect mean(readings("x", List.filled(400, 0.05), 1.0)).pow(2).is_too_curved()
  expect not mean(readings("x", List.filled(400, 5.0), 1.0)).pow(2).is_too_curved()
}

test "sharp steps that undo each other aren't flagged" {
  x = reading("x", 0.7, 2.0)
  expect x.exp().is_too_curved() and not x.exp().ln().is_too_curved()
}

test "rounding in an identity isn't taken for a curve" {
  value = each(0.001, 0.3, 0.7, 2.0, 41.0)
  for step in 0..300 {
    x = reading("x", value, 0.1 * F64.pow(0.9, F64(step)))
    y = reading("y", 3.3, 0.1)
    expect not x.sin().pow(2).plus(x.cos().pow(2)).is_too_curved()
    expect not x.times(y).divided_by(y).minus(x).is_too_curved()
    expect not x.exp().ln().minus(x).is_too_curved()
  }
}

test "a long calculation's rounding neither raises a flag nor hides one" {
  // This recurrence goes up in equal steps, but a bound on its rounding would grow exponentially.
  x = reading("x", 0.1, 0.1)
  var previous = exact(0.0), current = x
  for _ in 1..1000 {
    next = current.times(2).minus(previous)
    previous = current
    current = next
  }

  expect not current.minus(x.times(1000)).is_too_curved()
  expect current.pow(2).is_too_curved()
}

test "a point that's turned a thousand times by one uncertain angle is flagged" {
  angle = reading("angle", 0.1, 0.001)
  (x, _) = turned((exact(1.0), exact(0.0)), angle.cos(), angle.sin(), 1000)
  expect "{x}" == "0.86 ± 0.51 (too curved to trust)"
}

test "a flagged measurement minus itself isn't flagged" {
  x = reading("x", 0.1, 0.1)
  for y in [x.sqrt(), x.abs()] { expect y.minus(y).linearity_error() == 0.0 }
}

test "a flag lasts while the curve matters" {
  curved = reading("x", 0.0, 0.1).cos()
  expect curved.times(3).plus(reading("small", 1.0, 0.001)).is_too_curved()
  expect not curved.plus(reading("large", 1.0, 1.0)).is_too_curved()
}

test "a formula that plausible readings would overflow is flagged" {
  expect reading("x", 0.0, 1e308).plus(1).is_too_curved()
  expect reading("x", 700.0, 10.0).exp().linearity_error() is none
}

test "a formula of exact numbers is never flagged" {
  numbers = [0.0, -0.0, 5e-324, 0.3, -0.3, 1.0, -1.0, 2.0, -2.0, 1e300, -1e300]
  for x in numbers {
    for f in Function.all {
      if f.apply(exact(x)) returns y { expect y.linearity_error() == 0.0 }
    }

    for y in numbers {
      for operation in Operation.all {
        if operation.apply(exact(x), exact(y)) returns z { expect z.linearity_error() == 0.0 }
      }
    }
  }
}

test "an angle from a negative zero stays on its side of the jump" {
  angle = exact(0.0).negated().atan2(reading("x", -1.0, 0.01))
  expect angle.value < 0.0 and not angle.is_too_curved()
}

test "rounding that's magnified past the largest float isn't taken for a curve" {
  x = reading("x", 0.0, 1e290)
  zero = x.plus(1e300).minus(x).minus(1e300)
  expect "{zero.times(1e30)}" == "0 ± 0"
}

test "an error as small as a float's rounding isn't taken for a curve" {
  f = each(Function.all)
  for x in [-0.9999, -0.3, 0.3, 0.9999, 1.0001, 1.57, 3.14, 40.0] {
    if not f.plain(x).is_finite() { continue }
    for part in [1e-17, 1e-16, 1e-15, 1e-14] {
      expect f.apply(reading("x", x, part * x.abs())).linearity_error() == 0.0
    }
  }
}

test "nor is the coarse rounding of the smallest floats" {
  x = reading("x", 1e-320, 1e-321)
  line = x.times(0.3).plus(x.divided_by(7)).minus(x.times(0.1))
  expect line.linearity_error() == 0.0 and line.times(1e300).linearity_error() == 0.0
}

test "errors that have canceled leave nothing for a later step to curve" {
  (a, b) = (reading("a", 0.5, 0.1), reading("b", 0.25, 0.7))
  zero = a.plus(b).minus(b).minus(a)
  for y in [zero.pow(2), zero.abs(), zero.sqrt()] { expect "{y}" == "0 ± 0" }
}

test "a tolerance that's negative or not finite is the caller's mistake" {
  sim.allow_panics(1)
  tolerance = each(-0.1, F64.infinity(), F64.nan())
  expect tasks.isolated(() => exact(1.0).is_too_curved(tolerance)) fails tasks.StopReport { .. }
}

test "a sharp curve stays flagged on top of a large number" {
  // An optical clock's frequency, with a shift that goes as the square of a magnetic field.
  shift = reading("field", 0.3, 0.4).pow(2)
  frequency = shift.plus(F64(clock))
  expect shift.is_too_curved()
  expect frequency.is_too_curved() and frequency.minus(F64(clock)).is_too_curved()
}

test "a sharp curve is flagged when it's added up in small steps" {
  step = reading("x", 0.0, 0.001).pow(2)
  var total = reading("start", 1e9, 0.001)
  for _ in 0..10_000 { total = total.plus(step) }
  expect total.is_too_curved()
}

test "a flat point is flagged, though floats can't show the curve" {
  expect reading("tilt", 0.0, 1e-8).cos().is_too_curved()
  expect reading("offset", 0.0, 1.0).hypot(1.5e8).is_too_curved()
}

test "a curve that's offset and then taken away leaves no flag" {
  area = reading("a", 1.3, 0.1).times(reading("b", 0.7, 0.1))
  expect not area.plus(273.15).minus(273.15).minus(area).is_too_curved()
}

test "a point that goes to polar form and back hasn't curved" {
  (x, y) = (reading("x", 0.0, 0.1), reading("y", 3.3, 0.1))
  expect not x.hypot(y).times(y.atan2(x).cos()).minus(x).is_too_curved()
}
