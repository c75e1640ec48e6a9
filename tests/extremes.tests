// At the ends of the float range a call may fail, but it mustn't panic or give a wrong value.
import measured { Measurement, reading }
import ./operations { Function, Operation }

const values: List<F64> = [0.0, 5e-324, -1e-200, 1.0, -2.0, 1e154, -1e308, F64.max_value()]
const uncertainties: List<F64> = [0.0, 1e-300, 1.0, 1e308]

fn extremes(name: Str) -> List<Measurement> {
  values.flat_map(value => uncertainties.map(uncertainty => reading(name, value, uncertainty)))
}

// Says whether the result has this value, and whether all that can be read from it makes sense.
fn is_sound(m: Measurement, value: F64) -> Bool {
  shares = m.breakdown().sum(part => part.share)
  m.value == value
    and (m.uncertainty < F64.smallest_normal() or shares.is_near(1.0, 1e-12))
    and m.format().ends_with("trust)") == m.is_too_curved()
}

test "a function of an extreme reading is sound, or fails" {
  f = each(Function.all)
  for x in extremes("x") {
    if f.apply(x) returns y { expect is_sound(y, f.plain(x.value)) }
  }
}

test "an operation on extreme readings is sound, or fails" {
  operation = each(Operation.all)
  for a in extremes("a") {
    for b in extremes("b") + [a] {
      if operation.apply(a, b) returns y { expect is_sound(y, operation.plain(a.value, b.value)) }
    }
  }
}
