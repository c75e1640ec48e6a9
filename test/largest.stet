// Checks that 100,000 repeats, plain or screened, and a line through 100,000 points, each take
// under a second.
import measured { Problem, line, repeats, screened_repeats }

const count = 100_000

fn check(what: Str, expected: Str, work: fn() -> Text fails Problem) {
  start = Clock.monotonic()
  actual = work()
  elapsed = Clock.monotonic() - start
  Console.print("{what}: {actual} in {elapsed}")
  if actual != expected { panic("{what} should give {expected}") }
  if elapsed >= 1s { panic("{what} took too long") }
}

// Screens the repeats, with the first one replaced by a stray.
fn screen(values: [F64], stray: F64) -> Text fails Problem {
  x = screened_repeats("x", [stray] + values[1..])
  if x.left_out == stray { "{x.reading}" } else { "{x.reading}, with the stray" }
}

fn main() {
  // Each four of these add up to 0, and have no trend.
  noise = List.filled_by(count, i => if i % 4 is 0 | 3 { 0.5 } else { -0.5 })
  times = List.filled_by(count, i => 1.8e9 + F64(i))
  ticks = noise.map(error => 1.8e9 + error)
  drift = List.filled_by(count, i => F64(i) / 4.0 + noise[i])

  check(
    "repeats",
    "1800000000.0000 ± 0.0031 (95%, k = 1.96)",
    () => "{repeats("t", ticks).interval()}",
  )
  check("a line", "12500.0000 ± 0.0016", () => "{line("clock", times, drift).y_at(1_800_050_000)}")

  // The limit is 5.026 deviations, and a deviation is 0.5.
  check(
    "a near stray",
    "1800000000.0000 ± 0.0016, with the stray",
    () => screen(ticks, 1.8e9 + 2.51),
  )
  check("a far stray", "1800000000.0000 ± 0.0016", () => screen(ticks, 1.8e9 + 2.52))

  // The sums are exact, so they're longest when the numbers span the whole range of floats.
  wide = List.filled_by(count, i => noise[i].ldexp(i / 4 % 2001 - 1000))
  check("wide repeats", "0", () => "{repeats("x", wide).value}")
  check("a wide line", "1 ± 0", () => "{line("x", wide, wide).slope()}")
  check("a wide stray", "{repeats("x", wide[1..])}", () => screen(wide, 1e308))
}
