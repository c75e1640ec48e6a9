// No source may be lost. These use the values at which a shortcut would be tempting, since the
// result there doesn't depend on one of the operands.
import measured { Measurement, exact, mean, reading, sum }
import ./operations { Function, Operation }

fn names(m: Measurement) -> List<Text> { m.breakdown().map(part => part.name).sorted() }

// Returns a number that has a source, though nothing moves it.
fn canceled(name: Str, value: F64) -> Measurement {
  m = reading(name, 5.0, 0.1)
  m.minus(m).plus(value)
}

test "an operation on 0 or 1 keeps the sources of both operands" {
  operation = each(Operation.all)
  (x, y) = each((0.0, 2.0), (1.0, 2.0), (2.0, 1.0), (2.0, 0.0), (1.0, 1.0))
  a = each(reading("a", x, 0.1), reading("a", x, 0.0), canceled("a", x))
  b = each(reading("b", y, 0.1), reading("b", y, 0.0), canceled("b", y))

  if operation is :divided_by and y == 0.0 {
    expect operation.apply(a, b) fails :division_by_zero
  } else {
    expect names(operation.apply(a, b)) == ["a", "b"]
    expect names(operation.apply(exact(x), b)) == ["b"]
    expect names(operation.apply(a, exact(y))) == ["a"]
  }
}

test "a function keeps a source that doesn't move it" {
  f = each(Function.all)
  x = if f is :atanh { 0.0 } else { 1.0 }
  expect names(f.apply(canceled("a", x))) == ["a"]
}

test "a sum and a mean keep the sources of items that are zero" {
  items = [canceled("c", 0.0), reading("a", 0.0, 0.0), exact(0.0), reading("b", 0.0, 0.1)]
  expect names(sum(items)) == ["a", "b", "c"] and names(mean(items)) == ["a", "b", "c"]
}

test "no operation takes two different readings for one" {
  a = reading("m", 2.0, 0.1).plus(reading("a", 1.0, 0.1))
  b = each(reading("m", 3.0, 0.1), reading("m", 2.0, 0.2)).plus(reading("z", 1.0, 0.1))
  expect each(Operation.all).apply(a, b) fails :name_clash("m")
  expect sum([a, exact(1.0), b]) fails :name_clash("m")
}

test "readings that differ only in a fraction or a sign are different" {
  expect reading("a", 1.1, 0.1).minus(reading("a", each(1.2, -1.1), 0.1)) fails :name_clash("a")
}

test "readings clash if they differ in any one bit of either number" (
  value: F64,
  uncertainty: F64,
) {
  a = reading("a", value, uncertainty.abs()) catch :not_finite { return }
  for bit in 0..64 {
    flipped = [a.value, a.uncertainty].map(x => F64.from_bits(x.bits() ^ (u64(1) << bit)))
    for (x, error) in [(flipped[0], a.uncertainty), (a.value, flipped[1])] {
      if reading("a", x, error) returns b and (x, error) != (a.value, a.uncertainty) {
        expect a.correlation(b) fails :name_clash("a")
      }
    }
  }
}
