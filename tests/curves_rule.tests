// Worked examples of when a formula is flagged as too curved.
import measured { exact, line, mean, reading, readings }
import sim
import tasks
import ./calculations { turned, turned_and_stepped }
import ./helpers { clock }

test "a gentle curve passes, and a sharp one is flagged" {
  gentle = reading("x", 1.0, 0.1)
  sharp = reading("x", 1.0, 0.35)
  for x in [gentle, sharp] {
    for y in [x.times(x), x.exp(), x.ln(), exact(1.0).divided_by(x), x.sin()] {
      expect y.is_too_curved() == (x.uncertainty > 0.1)
    }
  }
}

test "the flag goes up at a fifth of the uncertainty" {
  // This formula's uncertainty is 1, and its linearity error is in proportion to the weight.
  curve = reading("x", 0.0, 1.0).pow(2)
  size = curve.linearity_error() else panic("a square has a value in every trial")
  straight = reading("y", 0.0, 1.0)
  expect not straight.plus(curve.times(0.1999 / size)).is_too_curved()
  expect straight.plus(curve.times(0.2001 / size)).is_too_curved()
  expect straight.plus(curve.times(1e-6)).is_too_curved(0.0) and not straight.is_too_curved(0.0)
}

test "a flat point is flagged, though its uncertainty is zero" {
  x = reading("x", 0.0, 0.01)
  for y in [x.cos(), x.times(x), x.pow(3), x.times(x).sqrt(), x.times(reading("y", 0.0, 0.01))] {
    expect y.uncertainty == 0.0 and y.is_too_curved()
  }
}

test "a nearby corner, pole, jump or edge is flagged" {
  x = reading("x", 0.1, 0.1)
  expect x.abs().is_too_curved()
  expect exact(1.0).divided_by(x).is_too_curved()
  expect x.atan2(-100).is_too_curved()
  expect x.sqrt().is_too_curved() and x.sqrt().linearity_error() is none
  expect x.sqrt().pow(0).is_too_curved()
}

test "with several sources, whether a jump at 2 uncertainties is flagged depends on their names" {
  (first, second, is_flagged) = each(("a", "b", true), ("y1", "y2", false))
  y = reading(first, 10.028, 0.01).minus(reading(second, 10.0, 0.01))
  expect y.atan2(-100.0).is_too_curved() == is_flagged
}

test "gentle steps that add up to a sharp curve are flagged" {
  x = reading("x", 1.0, 0.01)
  var power = x
  for _ in 0..50 { power = power.times(x) }
  expect power.is_too_curved()
}

test "a curve that's left when the slopes cancel is flagged" {
  x = reading("x", 0.0, 0.01)
  expect not x.exp().is_too_curved() and x.exp().minus(x).is_too_curved()
}

test "many small errors that add up to a sharp curve are flagged" {
  expect mean(readings("x", List.filled(400, 0.05), 1.0)).pow(2).is_too_curved()
  expect not mean(readings("x", List.filled(400, 5.0), 1.0)).pow(2).is_too_curved()
}

test "a long calculation's rounding neither raises a flag nor hides one" {
  // This recurrence goes up in equal steps, but a bound on its rounding would grow exponentially.
  x = reading("x", 0.1, 0.1)
  var previous = exact(0.0), current = x
  for _ in 1..1000 {
    next = current.times(2).minus(previous)
    previous = current
    current = next
  }

  expect not current.minus(x.times(1000)).is_too_curved()
  expect current.pow(2).is_too_curved()
}

test "a point that's turned a thousand times by one uncertain angle is flagged" {
  angle = reading("angle", 0.1, 0.001)
  (x, _) = turned((exact(1.0), exact(0.0)), angle.cos(), angle.sin(), 1000)
  expect "{x}" == "0.86 ± 0.51 (too curved to trust)"
}

test "a flag lasts while the curve matters" {
  curved = reading("x", 0.0, 0.1).cos()
  expect curved.times(3).plus(reading("small", 1.0, 0.001)).is_too_curved()
  expect not curved.plus(reading("large", 1.0, 1.0)).is_too_curved()
}

test "a formula that plausible readings would overflow is flagged" {
  expect reading("x", 0.0, 1e308).plus(1).is_too_curved()
  expect reading("x", 700.0, 10.0).exp().linearity_error() is none
}

test "a tolerance that's negative or not finite is the caller's mistake" {
  sim.allow_panics(1)
  tolerance = each(-0.1, F64.infinity(), F64.nan())
  expect tasks.isolated(() => exact(1.0).is_too_curved(tolerance)) fails tasks.StopReport { .. }
}

test "a sharp curve stays flagged on top of a large number" {
  // An optical clock's frequency, with a shift that goes as the square of a magnetic field.
  shift = reading("field", 0.3, 0.4).pow(2)
  frequency = shift.plus(F64(clock))
  expect shift.is_too_curved()
  expect frequency.is_too_curved() and frequency.minus(F64(clock)).is_too_curved()
}

test "a sharp curve is flagged when it's added up in small steps" {
  step = reading("x", 0.0, 0.001).pow(2)
  var total = reading("start", 1e9, 0.001)
  for _ in 0..10_000 { total = total.plus(step) }
  expect total.is_too_curved()
}

test "a flat point is flagged, though floats can't show the curve" {
  expect reading("tilt", 0.0, 1e-8).cos().is_too_curved()
  expect reading("offset", 0.0, 1.0).hypot(1.5e8).is_too_curved()
}

test "a curve that's added up after a thousand turns is flagged" {
  step = reading("tilt", 0.0001, 0.0001).cos()
  x = turned_and_stepped(step, 1000, 10_000)
  expect "{x}" == "5503834.39762 ± 0.00010 (too curved to trust)"
  expect x.linearity_error() is some(error) and error.is_near(0.000082, 0.0000005)
  expect turned_and_stepped(step, 300, 10_000).is_too_curved()
}

test "a straight step that's added up after a thousand turns isn't flagged" {
  x = turned_and_stepped(reading("step", 1.0, 0.00000001), 1000, 10_000)
  expect "{x}" == "5503834.39766 ± 0.00010" and x.linearity_error() == 0.0
}

test "the x of a line that may be flat is too curved" {
  expect line("a", [1.0, 2.0, 3.0], [1.0, 3.0, 1.5]).x_at(4).is_too_curved()
}
