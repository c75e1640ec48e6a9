// Addition, subtraction, multiplication and division.

part of measured

// What arithmetic accepts: a measurement, or a plain number, which counts as exact.
pub trait Operand { measurement(self) -> Measurement fails Problem uses nothing }

pub Measurement is Operand {
  fn measurement(self) -> Measurement {
    claim succeeds and identical(result, self)

    self
  }
}

pub F64 is Operand {
  fn measurement(self) -> Measurement {
    claim if succeeds { result.value == self and result.is_exact() }

    exact(self)
  }
}

pub Int is Operand {
  fn measurement(self) -> Measurement {
    claim if succeeds { result.value == F64(self) and result.is_exact() }

    number = exact(F64(self))
    fits = -(1 << 53) <= self <= 1 << 53
    if fits { Measurement { ..number, roundoff: roundoff.zero } } else { number }
  }
}

pub fn Measurement.plus(self, other: any Operand) -> Measurement fails Problem {
  claim if succeeds { result.value == @value + other.measurement().value }
  claim if succeeds { result.joins_sources(self, other.measurement()) }

  combine(:plus, self, other.measurement())
}

pub fn Measurement.minus(self, other: any Operand) -> Measurement fails Problem {
  claim if succeeds { result.value == @value - other.measurement().value }
  claim if succeeds { result.joins_sources(self, other.measurement()) }

  subtrahend = other.measurement()
  if @equals_but_for_rounding(subtrahend) { return @canceled(subtrahend) }
  combine(:minus, self, subtrahend)
}

// Says whether the two are the same in all but their roundoff and their trials' slack.
fn Measurement.equals_but_for_rounding(self, other: Measurement) -> Bool {
  @value == other.value
    and @uncertainty == other.uncertainty
    and @terms == other.terms
    and @trials.equals_but_for_slack(other.trials)
}

// Returns this minus one that's equal but for rounding. That's zero even if a sensitivity is too
// small to compute with, and in a trial where this has no value.
fn Measurement.canceled(self, same: Measurement) -> Measurement {
  terms = @terms.map(term => Term { source: term.source, sensitivity: 0.0 })
  Measurement {
    value: 0.0,
    uncertainty: 0.0,
    terms,
    trials: trials.unmoved,
    roundoff: roundoff.difference(@roundoff, same.roundoff),
  }
}

pub fn Measurement.times(self, other: any Operand) -> Measurement fails Problem {
  claim if succeeds { result.value == @value * other.measurement().value }
  claim if succeeds { result.joins_sources(self, other.measurement()) }

  combine(:times, self, other.measurement())
}

pub fn Measurement.divided_by(self, other: any Operand) -> Measurement fails Problem {
  claim if other.measurement() returns m { (fails :division_by_zero) == (m.value == 0.0) }
  claim if succeeds { result.value == @value / other.measurement().value }
  claim if succeeds { result.joins_sources(self, other.measurement()) }

  divisor = other.measurement()
  if divisor.value == 0.0 { fail :division_by_zero }

  combine(:divided_by, self, divisor)
}

pub fn Measurement.negated(self) -> Measurement fails Problem {
  claim if succeeds { result.value == -@value }
  claim if succeeds { result.has_sources_of(self) }

  @times(-1)
}

// Adds up a list. For many sources this is far faster than calling `plus` in a loop, which copies
// the running total's sources each time.
pub fn sum(items: [Measurement]) -> Measurement fails Problem {
  claim if succeeds {
    every name: Text {
      result.has_source(name) == any item in items { item.has_source(name) }
    }
  }

  claim if succeeds {
    every item in items { result.keeps_readings_of(item) }
  }

  decreases items.size

  if items.size <= 1 { return items.first() else exact(0.0) }
  half = items.size / 2
  sum(items[..half]).plus(sum(items[half..]))
}

pub fn mean(items: [Measurement]) -> Measurement fails Problem {
  claim if items.is_empty() { fails :empty }
  claim if succeeds { result.value == sum(items).value / F64(items.size) }
  claim if succeeds {
    every name: Text {
      result.has_source(name) == any item in items { item.has_source(name) }
    }
  }

  claim if succeeds {
    every item in items { result.keeps_readings_of(item) }
  }

  if items.is_empty() { fail :empty }
  sum(items).divided_by(items.size)
}
