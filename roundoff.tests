import ./operators { Operator }

// Floats near 1 are this far apart.
const gap = F64.epsilon()

fn known(operator: Operator, a: F64, b: F64) -> F64 { of_step(Step(operator, a, b)).known() }

test "what arithmetic loses is known, with its sign, whichever operand is larger" {
  (large, small) = (each(1.0, -1.0), each(gap, -gap) / 8.0)
  expect known(:plus, large, small) == small and known(:plus, small, large) == small
  expect known(:minus, large, small) == -small and known(:minus, small, large) == small

  expect known(:times, large * (1.0 + gap), 1.0 - gap) == -large * gap * gap
  expect known(:divided_by, 1.0, 3.0 * large) == large * gap / 12.0
}
