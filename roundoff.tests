// Floats near 1 are this far apart.
const gap = F64.epsilon()

// The last guess has only the rounding that's known.
fn known(step: Step, a: F64, b: F64, value: F64) -> F64 {
  of_step(step, a, b, value).guesses[count - 1]
}

test "what arithmetic loses is known, with its sign, whichever operand is larger" {
  (large, small) = (each(1.0, -1.0), each(gap, -gap) / 8.0)
  expect known(:sum, large, small, large) == small and known(:sum, small, large, large) == small
  expect known(:difference, large, small, large) == -small
  expect known(:difference, small, large, -large) == small

  expect known(:product, large * (1.0 + gap), 1.0 - gap, large) == -large * gap * gap
  expect known(:quotient, 1.0, 3.0 * large, large / 3.0) == large * gap / 12.0
}
