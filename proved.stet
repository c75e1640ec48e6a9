// Laws that span several calls. This file is only here for its proofs, and users can't import it.
import ./measured { Measurement }

spec fn has_sources_of(combined: Measurement, a: Measurement, b: Measurement) -> Bool {
  every name: Text {
    combined.has_source(name) == (a.has_source(name) or b.has_source(name))
  }
}

pub fn arithmetic_keeps_sources(a: Measurement, b: Measurement) -> [Measurement; 4] {
  claim if succeeds {
    every combined in result { has_sources_of(combined, a, b) }
  }

  [a.plus(b), a.minus(b), a.times(b), a.divided_by(b)]
}

pub fn minus_itself(m: Measurement) -> Measurement {
  claim succeeds and result.value == 0.0 and result.uncertainty == 0.0

  m.minus(m)
}
