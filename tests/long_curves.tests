// A curve has to keep its size however long the calculation, and whatever came before it.
import measured { Measurement, exact, reading }

// Turns the point (step + 6371000, 0) so many times, and then adds the step to its x 10,000 times.
fn turned_and_stepped(step: Measurement, turns: Size) -> Measurement {
  (c, s) = (F64(0.1).cos(), F64(0.1).sin())
  var x = step.plus(6_371_000), y = exact(0.0)
  for _ in 0..turns {
    (x, y) = (x.times(c).minus(y.times(s)), x.times(s).plus(y.times(c)))
  }

  for _ in 0..10_000 { x = x.plus(step) }
  x
}

test "a curve that's added up after a thousand turns is flagged" {
  step = reading("tilt", 0.0001, 0.0001).cos()
  x = turned_and_stepped(step, 1000)
  expect "{x}" == "5503834.39762 ± 0.00010 (too curved to trust)"
  expect x.linearity_error() is some(error) and error.is_near(0.000082, 0.0000005)
  expect turned_and_stepped(step, 300).is_too_curved()
}

test "a straight step that's added up in the same way isn't" {
  x = turned_and_stepped(reading("step", 1.0, 0.00000001), 1000)
  expect "{x}" == "5503834.39766 ± 0.00010" and x.linearity_error() == 0.0
}
