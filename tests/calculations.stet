// Long calculations that several tests share. This isn't a .tests file, so that slow/longest.stet
// can import it too.
import measured { Measurement, Operand, exact, mean, readings }

// Returns the mean width of pulses that last 0.1 s and come once a second.
pub fn mean_width(count: Size, origin: F64, start: Str = "start", end: Str = "end") -> Measurement {
  starts = readings(start, List.filled_by(count, i => origin + F64(i)), 1e-6)
  ends = readings(end, List.filled_by(count, i => origin + 0.1 + F64(i)), 1e-6)
  mean(List.filled_by(count, i => ends[i].minus(starts[i])))
}

// Turns a point about the origin so many times, by the angle that has this cosine and sine.
pub fn turned(
  point: (Measurement, Measurement),
  cos: any Operand,
  sin: any Operand,
  turns: Size,
) -> (Measurement, Measurement) {
  var x = point.0, y = point.1
  for _ in 0..turns {
    (x, y) = (x.times(cos).minus(y.times(sin)), x.times(sin).plus(y.times(cos)))
  }

  (x, y)
}

// Turns the point (step + 6371000, 0) by 0.1 so many times, and then adds the step to its x so many
// times.
pub fn turned_and_stepped(step: Measurement, turns: Size, steps: Size) -> Measurement {
  var x = turned((step.plus(6_371_000), exact(0.0)), F64(0.1).cos(), F64(0.1).sin(), turns).0
  for _ in 0..steps { x = x.plus(step) }
  x
}
