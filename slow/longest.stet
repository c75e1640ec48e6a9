// Checks that both warnings still come in a very long calculation, and only where they should.
import measured { Measurement, reading }
import ../tests/calculations { mean_width, turned_and_stepped }

fn check(m: Measurement, expected: Str) {
  Console.print("{m}")
  if "{m}" != expected { panic("that should be {expected}") }
}

fn main() {
  check(mean_width(100_000, 1.8e9), "0.0999999046 ± 0.0000000045 (digits lost to rounding)")
  check(mean_width(100_000, 0.0), "0.1000000000 ± 0.0000000045")

  (curved, straight) = (reading("tilt", 0.0001, 0.0001).cos(), reading("step", 1.0, 1e-8))
  (turns, steps) = (200_000, 1_000_000)
  check(turned_and_stepped(curved, turns, steps), "6180896.037 ± 0.010 (too curved to trust)")
  check(turned_and_stepped(straight, turns, steps), "6180896.042 ± 0.010")
}
