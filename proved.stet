// Laws that span several calls. This file is only here for its proofs, and users can't import it.
import ./measured { Measurement }

pub fn minus_itself(m: Measurement) -> Measurement {
  claim succeeds and result.value == 0.0 and result.uncertainty == 0.0

  m.minus(m)
}
