// Laws that span several calls. This file is only here for its proofs, and users can't import it.
import ./measured { Measurement }

pub fn minus_itself(m: Measurement) -> Measurement {
  claim succeeds and result.value == 0.0 and result.uncertainty == 0.0

  m.minus(m)
}

// Treating two different readings as one would cancel errors that are independent.
pub proof fn different_readings_are_never_merged(a: Measurement, b: Measurement) {
  require a.clashes_with(b)

  claim a.plus(b) fails _ and a.minus(b) fails _ and a.times(b) fails _ and a.divided_by(b) fails _
  claim a.pow(b) fails _ and a.hypot(b) fails _ and a.atan2(b) fails _
}
