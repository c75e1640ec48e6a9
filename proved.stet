// Laws that span several calls. This file is only here for its proofs, and users can't import it.
import ./measured { Line, Measurement, Operand }

pub fn minus_itself(m: Measurement) -> Measurement {
  claim succeeds and result.value == 0.0 and result.uncertainty == 0.0
  claim succeeds and not result.has_lost_digits()

  m.minus(m)
}

// Treating two different readings as one would cancel errors that are independent.
pub proof fn different_readings_are_never_merged(a: Measurement, b: Measurement) {
  require a.clashes_with(b)

  claim a.plus(b) fails _ and a.minus(b) fails _ and a.times(b) fails _ and a.divided_by(b) fails _
  claim a.pow(b) fails _ and a.hypot(b) fails _ and a.atan2(b) fails _
}

// Any difference in their numbers tells two readings apart, in whatever results they've become.
pub proof fn readings_that_differ_clash(
  a: Measurement,
  b: Measurement,
  name: Str,
  in_a: (F64, F64),
  in_b: (F64, F64),
) {
  require a.has_reading(name, in_a.0, in_a.1), b.has_reading(name, in_b.0, in_b.1)
  require in_a != in_b

  claim a.clashes_with(b)
}

// So does any difference in their degrees of freedom.
pub proof fn degrees_of_freedom_that_differ_clash(
  a: Measurement,
  b: Measurement,
  name: Str,
  in_a: F64?,
  in_b: F64?,
) {
  require a.has_source_with(name, in_a), b.has_source_with(name, in_b)
  require in_a != in_b

  claim a.clashes_with(b)
}

// A generic function's claims are proved only for the types that it's called with, so these call
// every operation with every kind of operand.
pub fn with_each_operand(a: Measurement, b: Measurement, x: F64, n: Int) -> List<Measurement> {
  each_operation(a, b) + each_operation(a, x) + each_operation(a, n)
}

fn each_operation(a: Measurement, b: any Operand) -> List<Measurement> {
  [a.plus(b), a.minus(b), a.times(b), a.divided_by(b), a.pow(b), a.hypot(b), a.atan2(b)]
}

pub fn read_with_each_operand(line: Line, m: Measurement, x: F64, n: Int) -> List<Measurement> {
  [line.y_at(m), line.y_at(x), line.y_at(n), line.x_at(m), line.x_at(x), line.x_at(n)]
}
