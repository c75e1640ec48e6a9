// The elementary functions, and where each is defined. Angles are in radians. Their values and
// slopes are in operators.stet.

part of measured

pub fn Measurement.sqrt(self) -> Measurement fails Problem {
  claim (fails :outside_domain("sqrt")) == (@value < 0.0)
  claim if succeeds { result.value == @value.sqrt() }
  claim if succeeds { result.has_sources_of(self) }

  if @value < 0.0 { fail :outside_domain("sqrt") }
  @apply(:sqrt)
}

pub fn Measurement.cbrt(self) -> Measurement fails Problem {
  claim if succeeds { result.value == @value.cbrt() }
  claim if succeeds { result.has_sources_of(self) }

  @apply(:cbrt)
}

pub fn Measurement.abs(self) -> Measurement fails Problem {
  claim if succeeds { result.value == @value.abs() }
  claim if succeeds { result.has_sources_of(self) }

  @apply(:abs)
}

pub fn Measurement.exp(self) -> Measurement fails Problem {
  claim if succeeds { result.value == @value.exp() }
  claim if succeeds { result.has_sources_of(self) }

  @apply(:exp)
}

pub fn Measurement.ln(self) -> Measurement fails Problem {
  claim (fails :outside_domain("ln")) == (@value <= 0.0)
  claim if succeeds { result.value == @value.ln() }
  claim if succeeds { result.has_sources_of(self) }

  if @value <= 0.0 { fail :outside_domain("ln") }
  @apply(:ln)
}

pub fn Measurement.log2(self) -> Measurement fails Problem {
  claim (fails :outside_domain("log2")) == (@value <= 0.0)
  claim if succeeds { result.value == @value.log2() }
  claim if succeeds { result.has_sources_of(self) }

  if @value <= 0.0 { fail :outside_domain("log2") }
  @apply(:log2)
}

pub fn Measurement.log10(self) -> Measurement fails Problem {
  claim (fails :outside_domain("log10")) == (@value <= 0.0)
  claim if succeeds { result.value == @value.log10() }
  claim if succeeds { result.has_sources_of(self) }

  if @value <= 0.0 { fail :outside_domain("log10") }
  @apply(:log10)
}

pub fn Measurement.sin(self) -> Measurement fails Problem {
  claim if succeeds { result.value == @value.sin_full_range() }
  claim if succeeds { result.has_sources_of(self) }

  @apply(:sin)
}

pub fn Measurement.cos(self) -> Measurement fails Problem {
  claim if succeeds { result.value == @value.cos_full_range() }
  claim if succeeds { result.has_sources_of(self) }

  @apply(:cos)
}

pub fn Measurement.tan(self) -> Measurement fails Problem {
  claim if succeeds { result.value == @value.tan() }
  claim if succeeds { result.has_sources_of(self) }

  @apply(:tan)
}

pub fn Measurement.asin(self) -> Measurement fails Problem {
  claim (fails :outside_domain("asin")) == not (-1.0 <= @value <= 1.0)
  claim if succeeds { result.value == @value.asin() }
  claim if succeeds { result.has_sources_of(self) }

  if @value.abs() > 1.0 { fail :outside_domain("asin") }
  @apply(:asin)
}

pub fn Measurement.acos(self) -> Measurement fails Problem {
  claim (fails :outside_domain("acos")) == not (-1.0 <= @value <= 1.0)
  claim if succeeds { result.value == @value.acos() }
  claim if succeeds { result.has_sources_of(self) }

  if @value.abs() > 1.0 { fail :outside_domain("acos") }
  @apply(:acos)
}

pub fn Measurement.atan(self) -> Measurement fails Problem {
  claim if succeeds { result.value == @value.atan() }
  claim if succeeds { result.has_sources_of(self) }

  @apply(:atan)
}

pub fn Measurement.sinh(self) -> Measurement fails Problem {
  claim if succeeds { result.value == @value.sinh() }
  claim if succeeds { result.has_sources_of(self) }

  @apply(:sinh)
}

pub fn Measurement.cosh(self) -> Measurement fails Problem {
  claim if succeeds { result.value == @value.cosh() }
  claim if succeeds { result.has_sources_of(self) }

  @apply(:cosh)
}

pub fn Measurement.tanh(self) -> Measurement fails Problem {
  claim if succeeds { result.value == @value.tanh() }
  claim if succeeds { result.has_sources_of(self) }

  @apply(:tanh)
}

pub fn Measurement.asinh(self) -> Measurement fails Problem {
  claim if succeeds { result.value == @value.asinh() }
  claim if succeeds { result.has_sources_of(self) }

  @apply(:asinh)
}

pub fn Measurement.acosh(self) -> Measurement fails Problem {
  claim (fails :outside_domain("acosh")) == (@value < 1.0)
  claim if succeeds { result.value == @value.acosh() }
  claim if succeeds { result.has_sources_of(self) }

  if @value < 1.0 { fail :outside_domain("acosh") }
  @apply(:acosh)
}

pub fn Measurement.atanh(self) -> Measurement fails Problem {
  claim (fails :outside_domain("atanh")) == not (-1.0 < @value < 1.0)
  claim if succeeds { result.value == @value.atanh() }
  claim if succeeds { result.has_sources_of(self) }

  if @value.abs() >= 1.0 { fail :outside_domain("atanh") }
  @apply(:atanh)
}

// Raises this to a power. A negative base needs an exponent that's whole and exact.
pub fn Measurement.pow(self, power: any Operand) -> Measurement fails Problem {
  claim if power.measurement() returns p {
    (fails :division_by_zero) == (@value == 0.0 and p.value < 0.0)
      and (fails :outside_domain("pow")) == (@value < 0.0 and p.value != p.value.trunc())
  }

  claim if succeeds { result.value == @value.pow(power.measurement().value) }
  claim if succeeds { result.joins_sources(self, power.measurement()) }

  exponent = power.measurement()
  if @value == 0.0 and exponent.value < 0.0 { fail :division_by_zero }
  if @value < 0.0 and exponent.value != exponent.value.trunc() { fail :outside_domain("pow") }

  combine(:pow, self, exponent)
}

// Returns the distance of the point (self, other) from the origin.
pub fn Measurement.hypot(self, other: any Operand) -> Measurement fails Problem {
  claim if succeeds { result.value == @value.hypot(other.measurement().value) }
  claim if succeeds { result.joins_sources(self, other.measurement()) }

  combine(:hypot, self, other.measurement())
}

// Returns the angle of the point (other, self), from -pi to pi. The origin has none.
pub fn Measurement.atan2(self, other: any Operand) -> Measurement fails Problem {
  claim if succeeds { result.value == @value.atan2(other.measurement().value) }
  claim if succeeds { result.joins_sources(self, other.measurement()) }

  x = other.measurement()
  distance = @value.hypot(x.value)
  if distance == 0.0 { fail :outside_domain("atan2") }
  if not distance.is_finite() { fail :out_of_range }

  combine(:atan2, self, x)
}

// Every step has two operands, so a function of one is given this as its right. It has no sources,
// no rounding and no trial in which it moves, so it adds nothing to the result.
const no_operand = Measurement {
  value: 0.0,
  uncertainty: 0.0,
  terms: [],
  trials: trials.unmoved,
  roundoff: roundoff.zero,
}

fn Measurement.apply(self, function: Operator) -> Measurement fails Problem {
  combine(function, self, no_operand)
}
