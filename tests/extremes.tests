// At the ends of the float range a call may fail, but it mustn't panic or give a wrong value.
import measured { Measurement, exact, reading }
import ./operations { Function, Operation }

const values: List<F64> = [0.0, 5e-324, -1e-200, 1.0, -2.0, 1e154, -1e308, F64.max_value()]
const uncertainties: List<F64> = [0.0, 1e-300, 1.0, 1e308]

fn extremes(name: Str) -> List<Measurement> {
  values.flat_map(value => uncertainties.map(uncertainty => reading(name, value, uncertainty)))
}

// Says whether the result has this value, and whether all that can be read from it makes sense.
fn is_sound(m: Measurement, value: F64) -> Bool {
  shares = m.breakdown().sum(part => part.share)
  m.value == value
    and (m.uncertainty < F64.smallest_normal() or shares.is_near(1.0, 1e-12))
    and m.format().trim_suffix(" (digits lost to rounding)").ends_with("trust)")
      == m.is_too_curved()
    and m.format().ends_with(" (digits lost to rounding)") == m.has_lost_digits()
}

test "a function of an extreme reading is sound, or fails" {
  f = each(Function.all)
  for x in extremes("x") {
    if f.apply(x) returns y { expect is_sound(y, f.plain(x.value)) }
  }
}

test "an operation on extreme readings is sound, or fails" {
  operation = each(Operation.all)
  for a in extremes("a") {
    for b in extremes("b") + [a] {
      if operation.apply(a, b) returns y { expect is_sound(y, operation.plain(a.value, b.value)) }
    }
  }
}

// Returns the log10 of the sizes of an operation's slopes, for positive operands. Logarithms stay
// in range, whatever the slopes do.
fn log_slopes(operation: Operation, a: F64, b: F64) -> (F64, F64) {
  (log_a, log_b, log_distance) = (a.log10(), b.log10(), a.hypot(b).log10())
  match operation {
    :plus | :minus => (0.0, 0.0)
    :times => (log_b, log_a)
    :divided_by => (-log_b, log_a - 2.0 * log_b)
    :pow => (log_b + (b - 1.0) * log_a, b * log_a + a.ln().abs().log10())
    :hypot => (log_a - log_distance, log_b - log_distance)
    :atan2 => (log_b - 2.0 * log_distance, log_a - 2.0 * log_distance)
  }
}

// Returns a value whose one source has this sensitivity, and moves it by so much.
fn moved(value: F64, sensitivity: F64, uncertainty: F64) -> Measurement {
  reading("x", 0.0, uncertainty / sensitivity).times(sensitivity).plus(value)
}

const sizes: List<F64> = [1e-290, 1e-200, 1e-120, 1e-40, 0.5, 2.0, 1e40, 1e120, 1e200, 1e290]

test "a result has the right uncertainty if it and its sensitivity fit in a float" {
  operation = each(Operation.all)
  is_left = each(true, false)
  (a, b) = (each(sizes), each(sizes))
  if not 1e-300 < operation.plain(a, b).abs() < 1e300 { return }

  value = if is_left { a } else { b }
  slope = if is_left { log_slopes(operation, a, b).0 } else { log_slopes(operation, a, b).1 }
  for sensitivity in sizes {
    for uncertainty in sizes.filter(size => size <= value) {
      expected = slope + uncertainty.log10()
      needed = [expected, slope + sensitivity.log10(), uncertainty.log10() - sensitivity.log10()]
      if needed.any(log => log.abs() > 300.0) { continue }

      x = moved(value, sensitivity, uncertainty)
      y = if is_left { operation.apply(x, exact(b)) } else { operation.apply(exact(a), x) }
      expect y.uncertainty.log10().is_near(expected, 1e-9)
    }
  }
}
