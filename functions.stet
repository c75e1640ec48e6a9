// The elementary functions. Angles are in radians.

part of measured

pub fn Measurement.sqrt(self) -> Measurement fails Problem {
  claim (fails :outside_domain("sqrt")) == (@value < 0.0)
  claim if succeeds { result.value == @value.sqrt() }
  claim if succeeds { result.has_sources_of(self) }

  if @value < 0.0 { fail :outside_domain("sqrt") }
  @apply("sqrt", x => x.sqrt(), one_over(2.0 * @value.sqrt()))
}

pub fn Measurement.cbrt(self) -> Measurement fails Problem {
  claim if succeeds { result.value == @value.cbrt() }
  claim if succeeds { result.has_sources_of(self) }

  @apply("cbrt", x => x.cbrt(), one_over(3.0 * @value.cbrt().powi(2)))
}

pub fn Measurement.abs(self) -> Measurement fails Problem {
  claim if succeeds { result.value == @value.abs() }
  claim if succeeds { result.has_sources_of(self) }

  @apply("abs", x => x.abs(), if @value == 0.0 { no_slope } else { Slope { rise: @value.sign() } })
}

pub fn Measurement.exp(self) -> Measurement fails Problem {
  claim if succeeds { result.value == @value.exp() }
  claim if succeeds { result.has_sources_of(self) }

  @apply("exp", x => x.exp(), Slope { rise: @value.exp() })
}

pub fn Measurement.ln(self) -> Measurement fails Problem {
  claim (fails :outside_domain("ln")) == (@value <= 0.0)
  claim if succeeds { result.value == @value.ln() }
  claim if succeeds { result.has_sources_of(self) }

  if @value <= 0.0 { fail :outside_domain("ln") }
  @apply("ln", x => x.ln(), one_over(@value))
}

pub fn Measurement.log2(self) -> Measurement fails Problem {
  claim (fails :outside_domain("log2")) == (@value <= 0.0)
  claim if succeeds { result.value == @value.log2() }
  claim if succeeds { result.has_sources_of(self) }

  if @value <= 0.0 { fail :outside_domain("log2") }
  @apply("log2", x => x.log2(), Slope { rise: 1.0 / F64(2).ln(), run: @value })
}

pub fn Measurement.log10(self) -> Measurement fails Problem {
  claim (fails :outside_domain("log10")) == (@value <= 0.0)
  claim if succeeds { result.value == @value.log10() }
  claim if succeeds { result.has_sources_of(self) }

  if @value <= 0.0 { fail :outside_domain("log10") }
  @apply("log10", x => x.log10(), Slope { rise: 1.0 / F64(10).ln(), run: @value })
}

pub fn Measurement.sin(self) -> Measurement fails Problem {
  claim if succeeds { result.value == @value.sin_full_range() }
  claim if succeeds { result.has_sources_of(self) }

  @apply("sin", x => x.sin_full_range(), Slope { rise: @value.cos_full_range() })
}

pub fn Measurement.cos(self) -> Measurement fails Problem {
  claim if succeeds { result.value == @value.cos_full_range() }
  claim if succeeds { result.has_sources_of(self) }

  @apply("cos", x => x.cos_full_range(), Slope { rise: -@value.sin_full_range() })
}

pub fn Measurement.tan(self) -> Measurement fails Problem {
  claim if succeeds { result.value == @value.tan() }
  claim if succeeds { result.has_sources_of(self) }

  @apply("tan", x => x.tan(), one_over_square(@value.cos_full_range()))
}

pub fn Measurement.asin(self) -> Measurement fails Problem {
  claim (fails :outside_domain("asin")) == not (-1.0 <= @value <= 1.0)
  claim if succeeds { result.value == @value.asin() }
  claim if succeeds { result.has_sources_of(self) }

  if @value.abs() > 1.0 { fail :outside_domain("asin") }
  @apply("asin", x => x.asin(), one_over(one_minus_square(@value).sqrt()))
}

pub fn Measurement.acos(self) -> Measurement fails Problem {
  claim (fails :outside_domain("acos")) == not (-1.0 <= @value <= 1.0)
  claim if succeeds { result.value == @value.acos() }
  claim if succeeds { result.has_sources_of(self) }

  if @value.abs() > 1.0 { fail :outside_domain("acos") }
  @apply("acos", x => x.acos(), one_over(-one_minus_square(@value).sqrt()))
}

pub fn Measurement.atan(self) -> Measurement fails Problem {
  claim if succeeds { result.value == @value.atan() }
  claim if succeeds { result.has_sources_of(self) }

  @apply("atan", x => x.atan(), one_over_square(@value.hypot(1.0)))
}

pub fn Measurement.sinh(self) -> Measurement fails Problem {
  claim if succeeds { result.value == @value.sinh() }
  claim if succeeds { result.has_sources_of(self) }

  @apply("sinh", x => x.sinh(), Slope { rise: @value.cosh() })
}

pub fn Measurement.cosh(self) -> Measurement fails Problem {
  claim if succeeds { result.value == @value.cosh() }
  claim if succeeds { result.has_sources_of(self) }

  @apply("cosh", x => x.cosh(), Slope { rise: @value.sinh() })
}

pub fn Measurement.tanh(self) -> Measurement fails Problem {
  claim if succeeds { result.value == @value.tanh() }
  claim if succeeds { result.has_sources_of(self) }

  @apply("tanh", x => x.tanh(), one_over_square(@value.cosh()))
}

pub fn Measurement.asinh(self) -> Measurement fails Problem {
  claim if succeeds { result.value == @value.asinh() }
  claim if succeeds { result.has_sources_of(self) }

  @apply("asinh", x => x.asinh(), one_over(@value.hypot(1.0)))
}

pub fn Measurement.acosh(self) -> Measurement fails Problem {
  claim (fails :outside_domain("acosh")) == (@value < 1.0)
  claim if succeeds { result.value == @value.acosh() }
  claim if succeeds { result.has_sources_of(self) }

  if @value < 1.0 { fail :outside_domain("acosh") }
  @apply("acosh", x => x.acosh(), one_over((@value - 1.0).sqrt() * (@value + 1.0).sqrt()))
}

pub fn Measurement.atanh(self) -> Measurement fails Problem {
  claim (fails :outside_domain("atanh")) == not (-1.0 < @value < 1.0)
  claim if succeeds { result.value == @value.atanh() }
  claim if succeeds { result.has_sources_of(self) }

  if @value.abs() >= 1.0 { fail :outside_domain("atanh") }
  @apply("atanh", x => x.atanh(), one_over(one_minus_square(@value)))
}

// Raises this to a power. A negative base needs an exponent that's whole and exact.
pub fn Measurement.pow(self, power: any Operand) -> Measurement fails Problem {
  claim if power.measurement() returns p {
    (fails :division_by_zero) == (@value == 0.0 and p.value < 0.0)
      and (fails :outside_domain("pow")) == (@value < 0.0 and p.value != p.value.trunc())
  }

  claim if succeeds { result.value == @value.pow(power.measurement().value) }
  claim if succeeds { result.joins_sources(self, power.measurement()) }

  exponent = power.measurement()
  if @value == 0.0 and exponent.value < 0.0 { fail :division_by_zero }
  if @value < 0.0 and exponent.value != exponent.value.trunc() { fail :outside_domain("pow") }

  by_base = slope_by_base(@value, exponent.value)
  by_exponent = slope_by_exponent(@value, exponent.value)
  @check_slope("pow", by_base)
  exponent.check_slope("pow", by_exponent)
  combine(self, exponent, (a, b) => a.pow(b), by_base, by_exponent)
}

fn slope_by_base(base: F64, exponent: F64) -> Slope {
  if exponent == 0.0 { return Slope { rise: 0.0 } }
  if base == 0.0 and exponent < 1.0 { return no_slope }

  // Of the power and the one below it, either may be out of range when the other isn't.
  power = base.pow(exponent)
  rise = exponent * power
  is_too_small = power.abs() < F64.smallest_normal() and base.abs() < 1.0
  is_too_large = not rise.is_finite() and base.abs() > 1.0
  if is_too_small or is_too_large { return Slope { rise: exponent * base.pow(exponent - 1.0) } }

  Slope { rise, run: base }
}

fn slope_by_exponent(base: F64, exponent: F64) -> Slope {
  if base > 0.0 { return Slope { rise: base.pow(exponent) * base.ln() } }
  if base == 0.0 and exponent > 0.0 { Slope { rise: 0.0 } } else { no_slope }
}

// Returns the distance of the point (self, other) from the origin.
pub fn Measurement.hypot(self, other: any Operand) -> Measurement fails Problem {
  claim if succeeds { result.value == @value.hypot(other.measurement().value) }
  claim if succeeds { result.joins_sources(self, other.measurement()) }

  y = other.measurement()
  distance = @value.hypot(y.value)
  by_x = if distance == 0.0 { no_slope } else { Slope { rise: @value / distance } }
  by_y = if distance == 0.0 { no_slope } else { Slope { rise: y.value / distance } }
  @check_slope("hypot", by_x)
  y.check_slope("hypot", by_y)
  combine(self, y, (a, b) => a.hypot(b), by_x, by_y)
}

// Returns the angle of the point (other, self), from -pi to pi. The origin has none.
pub fn Measurement.atan2(self, other: any Operand) -> Measurement fails Problem {
  claim if succeeds { result.value == @value.atan2(other.measurement().value) }
  claim if succeeds { result.joins_sources(self, other.measurement()) }

  x = other.measurement()
  distance = @value.hypot(x.value)
  if distance == 0.0 { fail :outside_domain("atan2") }
  if not distance.is_finite() { fail :out_of_range }

  by_y = Slope { rise: x.value / distance, run: distance }
  by_x = Slope { rise: -@value / distance, run: distance }
  combine(self, x, (a, b) => a.atan2(b), by_y, by_x)
}

// Returns `f` of a measurement, given its slope at the value.
fn Measurement.apply(self, name: Str, f: pure fn(F64) -> F64, slope: Slope) -> Measurement
    fails Problem {
  @check_slope(name, slope)
  combine(self, exact(0.0), (x, _) => f(x), slope, Slope { rise: 0.0 })
}

// Fails if the named function has no derivative, unless nothing moves this operand anyway.
fn Measurement.check_slope(self, name: Str, slope: Slope) fails Problem {
  if slope.run == 0.0 and @terms.any(term => term.sensitivity != 0.0) { fail :no_slope(name) }
}

const no_slope = Slope { rise: 1.0, run: 0.0 }

fn one_over(x: F64) -> Slope { Slope { rise: 1.0, run: x } }

fn one_over_square(x: F64) -> Slope { Slope { rise: 1.0 / x, run: x } }

// The factors keep their digits near 1, where 1 - x * x would lose them.
fn one_minus_square(x: F64) -> F64 { (1.0 - x) * (1.0 + x) }
