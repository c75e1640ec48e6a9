// Checks that both warnings still come in a very long calculation, and only where they should.
import measured { Measurement, exact, mean, reading, readings }

fn check(m: Measurement, expected: Str) {
  Console.print("{m}")
  if "{m}" != expected { panic("that should be {expected}") }
}

// Returns the mean width of 100,000 pulses that last 0.1 s and come once a second.
fn mean_width(origin: F64) -> Measurement {
  count = 100_000
  starts = readings("start", List.filled_by(count, i => origin + F64(i)), 1e-6)
  ends = readings("end", List.filled_by(count, i => origin + 0.1 + F64(i)), 1e-6)
  mean(List.filled_by(count, i => ends[i].minus(starts[i])))
}

// Turns a point 200,000 times, and then adds the step to its x a million times.
fn turned_and_stepped(step: Measurement) -> Measurement {
  (c, s) = (F64(0.1).cos(), F64(0.1).sin())
  var x = step.plus(6_371_000), y = exact(0.0)
  for _ in 0..200_000 {
    (x, y) = (x.times(c).minus(y.times(s)), x.times(s).plus(y.times(c)))
  }

  for _ in 0..1_000_000 { x = x.plus(step) }
  x
}

fn main() {
  check(mean_width(1.8e9), "0.0999999046 ± 0.0000000045 (digits lost to rounding)")
  check(mean_width(0.0), "0.1000000000 ± 0.0000000045")

  curved = reading("tilt", 0.0001, 0.0001).cos()
  check(turned_and_stepped(curved), "6180896.037 ± 0.010 (too curved to trust)")
  check(turned_and_stepped(reading("step", 1.0, 1e-8)), "6180896.042 ± 0.010")
}
