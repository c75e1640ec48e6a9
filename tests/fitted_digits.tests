// The warning of lost digits, for repeats and lines. The true answers come from the same data near
// zero, where floats hold all their digits.
import measured { Measurement, line, reading, repeats }
import random
import ./helpers { far, warns_of }

// Says whether the result, less an offset, is as near the truth as it says, or else has the
// warning. The truth is itself a float, so the least errors don't count.
fn is_honest(m: Measurement, offset: F64, truth: F64) -> Bool {
  error = m.value - offset - truth
  error.abs() <= 1e-9 or warns_of(m, error)
}

test "drawn repeats warn of whatever rounding has done to their mean" {
  var rng = random.new(1)
  for _ in 0..2000 {
    (center, width) = (rng.float(), F64(10).powi(rng.between(-3, 1)))
    near = List.filled_by(rng.between(2, 40), _ => center + width * rng.float())
    expect is_honest(repeats("x", near.map(x => x + F64(far))), F64(far), repeats("x", near).value)
  }
}

test "so do drawn lines, whichever of their numbers are far from zero" {
  (x_offset, y_offset) = each((far, 0), (0, far), (far, -far))
  var rng = random.new(1)
  for _ in 0..1000 {
    // Steps that are nearly whole gaps round in step with x, which tilts the line with no scatter.
    step = 0.125 * F64(rng.between(1, 9)) + 0.03 * (rng.float() - 0.5)
    (start, slope, noise) = (rng.float(), F64(rng.between(1, 4)), F64(10).powi(rng.between(-6, 0)))
    xs = List.filled_by(rng.between(3, 9), i => start + step * F64(i))
    ys = xs.map(x => slope * x + noise * rng.normal())

    truth = line("a", xs, ys)
    rounded = line("a", xs.map(x => x + F64(x_offset)), ys.map(y => y + F64(y_offset)))
    expect is_honest(rounded.slope(), 0.0, truth.slope().value)
    for at in [1, -50] {
      y = rounded.y_at(at + x_offset)
      x = rounded.x_at(at + y_offset)
      expect is_honest(y, F64(y_offset), truth.y_at(at).value)
      expect is_honest(x, F64(x_offset), truth.x_at(at).value)
    }
  }
}

test "xs that have all been rounded one way move a line, and leave its slope alone" {
  // The xs are each 0.03 more than their floats, so the y here should be 999.97.
  xs = [0.03, 1000.03, 2000.03].map(x => x + F64(far))
  fitted = line("a", xs, [0.001, 999.998, 2000.001])
  expect "{fitted.y_at(far + 1000)}" == "1000.0000 ± 0.0014 (digits lost to rounding)"
}

test "the slope of xs that may truly be equal could be anything" {
  slope = line("a", [0.0, 0.0, 0.125].map(x => x + F64(far)), [1.0, 1.001, 2.0]).slope()
  fine = reading("fine", 0.0, 1e-30)
  expect slope.plus(reading("coarse", 0.0, 1e300)).has_lost_digits()
  expect not slope.minus(slope).plus(fine).has_lost_digits()
}

test "a scatter that's only rounding has lost digits" {
  expect line("a", [1.0, 2.0, 3.0], [0.1, 0.2, 0.3]).y_at(2).has_lost_digits()
  expect "{line("a", [2.0, 4.0, 6.0], [0.206, 0.403, 0.600]).slope()}"
    == "0.098500000000000000 ± 0.000000000000000012 (digits lost to rounding)"
}

test "ordinary points keep their digits, as do timestamps in seconds or milliseconds" {
  (start, step) = each((0.0, 0.1), (1.8e9, 0.1), (1.8e12, 1000.0))
  var rng = random.new(1)
  times = List.filled_by(each(5, 1000), i => start + step * F64(i))
  volts = List.filled_by(times.size, i => 0.5 * F64(i) + 0.001 * rng.normal())

  for (xs, ys) in [(times, volts), (volts, times)] {
    fitted = line("a", xs, ys)
    results = [fitted.slope(), fitted.y_at(xs[2]), fitted.x_at(ys[2]), fitted.y_at(0)]
    expect results.all(m => not m.has_lost_digits())
  }
}
