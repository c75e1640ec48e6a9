// The elementary functions. Angles are in radians.

part of measured

pub fn Measurement.sqrt(self) -> Measurement fails Problem {
  claim (fails :outside_domain("sqrt")) == (@value < 0.0)
  claim if succeeds { result.value == @value.sqrt() }
  claim if succeeds { result.has_sources_of(self) }

  if @value < 0.0 { fail :outside_domain("sqrt") }
  @apply("sqrt", x => x.sqrt(), x => one_over(2.0 * x.sqrt()))
}

pub fn Measurement.cbrt(self) -> Measurement fails Problem {
  claim if succeeds { result.value == @value.cbrt() }
  claim if succeeds { result.has_sources_of(self) }

  @apply("cbrt", x => x.cbrt(), x => one_over(3.0 * x.cbrt().powi(2)))
}

pub fn Measurement.abs(self) -> Measurement fails Problem {
  claim if succeeds { result.value == @value.abs() }
  claim if succeeds { result.has_sources_of(self) }

  @apply("abs", x => x.abs(), x => if x == 0.0 { no_slope } else { Slope { rise: x.sign() } })
}

pub fn Measurement.exp(self) -> Measurement fails Problem {
  claim if succeeds { result.value == @value.exp() }
  claim if succeeds { result.has_sources_of(self) }

  @apply("exp", x => x.exp(), x => Slope { rise: x.exp() })
}

pub fn Measurement.ln(self) -> Measurement fails Problem {
  claim (fails :outside_domain("ln")) == (@value <= 0.0)
  claim if succeeds { result.value == @value.ln() }
  claim if succeeds { result.has_sources_of(self) }

  if @value <= 0.0 { fail :outside_domain("ln") }
  @apply("ln", x => x.ln(), x => one_over(x))
}

pub fn Measurement.log2(self) -> Measurement fails Problem {
  claim (fails :outside_domain("log2")) == (@value <= 0.0)
  claim if succeeds { result.value == @value.log2() }
  claim if succeeds { result.has_sources_of(self) }

  if @value <= 0.0 { fail :outside_domain("log2") }
  @apply("log2", x => x.log2(), x => Slope { rise: 1.0 / F64(2).ln(), run: x })
}

pub fn Measurement.log10(self) -> Measurement fails Problem {
  claim (fails :outside_domain("log10")) == (@value <= 0.0)
  claim if succeeds { result.value == @value.log10() }
  claim if succeeds { result.has_sources_of(self) }

  if @value <= 0.0 { fail :outside_domain("log10") }
  @apply("log10", x => x.log10(), x => Slope { rise: 1.0 / F64(10).ln(), run: x })
}

pub fn Measurement.sin(self) -> Measurement fails Problem {
  claim if succeeds { result.value == @value.sin_full_range() }
  claim if succeeds { result.has_sources_of(self) }

  @apply("sin", x => x.sin_full_range(), x => Slope { rise: x.cos_full_range() })
}

pub fn Measurement.cos(self) -> Measurement fails Problem {
  claim if succeeds { result.value == @value.cos_full_range() }
  claim if succeeds { result.has_sources_of(self) }

  @apply("cos", x => x.cos_full_range(), x => Slope { rise: -x.sin_full_range() })
}

pub fn Measurement.tan(self) -> Measurement fails Problem {
  claim if succeeds { result.value == @value.tan() }
  claim if succeeds { result.has_sources_of(self) }

  @apply("tan", x => x.tan(), x => one_over_square(x.cos_full_range()))
}

pub fn Measurement.asin(self) -> Measurement fails Problem {
  claim (fails :outside_domain("asin")) == not (-1.0 <= @value <= 1.0)
  claim if succeeds { result.value == @value.asin() }
  claim if succeeds { result.has_sources_of(self) }

  if @value.abs() > 1.0 { fail :outside_domain("asin") }
  @apply("asin", x => x.asin(), x => one_over(one_minus_square(x).sqrt()))
}

pub fn Measurement.acos(self) -> Measurement fails Problem {
  claim (fails :outside_domain("acos")) == not (-1.0 <= @value <= 1.0)
  claim if succeeds { result.value == @value.acos() }
  claim if succeeds { result.has_sources_of(self) }

  if @value.abs() > 1.0 { fail :outside_domain("acos") }
  @apply("acos", x => x.acos(), x => one_over(-one_minus_square(x).sqrt()))
}

pub fn Measurement.atan(self) -> Measurement fails Problem {
  claim if succeeds { result.value == @value.atan() }
  claim if succeeds { result.has_sources_of(self) }

  @apply("atan", x => x.atan(), x => one_over_square(x.hypot(1.0)))
}

pub fn Measurement.sinh(self) -> Measurement fails Problem {
  claim if succeeds { result.value == @value.sinh() }
  claim if succeeds { result.has_sources_of(self) }

  @apply("sinh", x => x.sinh(), x => Slope { rise: x.cosh() })
}

pub fn Measurement.cosh(self) -> Measurement fails Problem {
  claim if succeeds { result.value == @value.cosh() }
  claim if succeeds { result.has_sources_of(self) }

  @apply("cosh", x => x.cosh(), x => Slope { rise: x.sinh() })
}

pub fn Measurement.tanh(self) -> Measurement fails Problem {
  claim if succeeds { result.value == @value.tanh() }
  claim if succeeds { result.has_sources_of(self) }

  @apply("tanh", x => x.tanh(), x => one_over_square(x.cosh()))
}

pub fn Measurement.asinh(self) -> Measurement fails Problem {
  claim if succeeds { result.value == @value.asinh() }
  claim if succeeds { result.has_sources_of(self) }

  @apply("asinh", x => x.asinh(), x => one_over(x.hypot(1.0)))
}

pub fn Measurement.acosh(self) -> Measurement fails Problem {
  claim (fails :outside_domain("acosh")) == (@value < 1.0)
  claim if succeeds { result.value == @value.acosh() }
  claim if succeeds { result.has_sources_of(self) }

  if @value < 1.0 { fail :outside_domain("acosh") }
  @apply("acosh", x => x.acosh(), x => one_over((x - 1.0).sqrt() * (x + 1.0).sqrt()))
}

pub fn Measurement.atanh(self) -> Measurement fails Problem {
  claim (fails :outside_domain("atanh")) == not (-1.0 < @value < 1.0)
  claim if succeeds { result.value == @value.atanh() }
  claim if succeeds { result.has_sources_of(self) }

  if @value.abs() >= 1.0 { fail :outside_domain("atanh") }
  @apply("atanh", x => x.atanh(), x => one_over(one_minus_square(x)))
}

// Raises this to a power. A negative base needs an exponent that's whole and exact.
pub fn Measurement.pow(self, power: any Operand) -> Measurement fails Problem {
  claim if power.measurement() returns p {
    (fails :division_by_zero) == (@value == 0.0 and p.value < 0.0)
      and (fails :outside_domain("pow")) == (@value < 0.0 and p.value != p.value.trunc())
  }

  claim if succeeds { result.value == @value.pow(power.measurement().value) }
  claim if succeeds { result.joins_sources(self, power.measurement()) }

  exponent = power.measurement()
  if @value == 0.0 and exponent.value < 0.0 { fail :division_by_zero }
  if @value < 0.0 and exponent.value != exponent.value.trunc() { fail :outside_domain("pow") }

  @check_slope("pow", slope_by_base(@value, exponent.value))
  exponent.check_slope("pow", slope_by_exponent(@value, exponent.value))
  combine(:function("pow"), self, exponent, (a, b) => a.pow(b), slope_by_base, slope_by_exponent)
}

fn slope_by_base(base: F64, exponent: F64) -> Slope {
  if exponent == 0.0 { return flat }
  if base == 0.0 and exponent < 1.0 { return no_slope }

  // Of the power and the one below it, either may be out of range when the other isn't.
  power = base.pow(exponent)
  rise = exponent * power
  is_too_small = power.abs() < F64.smallest_normal() and base.abs() < 1.0
  is_too_large = not rise.is_finite() and base.abs() > 1.0
  if is_too_small or is_too_large { return Slope { rise: exponent * base.pow(exponent - 1.0) } }

  Slope { rise, run: base }
}

fn slope_by_exponent(base: F64, exponent: F64) -> Slope {
  if base > 0.0 { return Slope { rise: base.pow(exponent) * base.ln() } }
  if base == 0.0 and exponent > 0.0 { flat } else { no_slope }
}

// Returns the distance of the point (self, other) from the origin.
pub fn Measurement.hypot(self, other: any Operand) -> Measurement fails Problem {
  claim if succeeds { result.value == @value.hypot(other.measurement().value) }
  claim if succeeds { result.joins_sources(self, other.measurement()) }

  y = other.measurement()
  @check_slope("hypot", distance_slope(@value, y.value))
  y.check_slope("hypot", distance_slope(y.value, @value))
  combine(
    :function("hypot"),
    self,
    y,
    (a, b) => a.hypot(b),
    distance_slope,
    (a, b) => distance_slope(b, a),
  )
}

// The slope of hypot(x, y) by x.
fn distance_slope(x: F64, y: F64) -> Slope {
  distance = x.hypot(y)
  if distance == 0.0 { no_slope } else { Slope { rise: x / distance } }
}

// Returns the angle of the point (other, self), from -pi to pi. The origin has none.
pub fn Measurement.atan2(self, other: any Operand) -> Measurement fails Problem {
  claim if succeeds { result.value == @value.atan2(other.measurement().value) }
  claim if succeeds { result.joins_sources(self, other.measurement()) }

  x = other.measurement()
  distance = @value.hypot(x.value)
  if distance == 0.0 { fail :outside_domain("atan2") }
  if not distance.is_finite() { fail :out_of_range }

  combine(
    :function("atan2"),
    self,
    x,
    (a, b) => a.atan2(b),
    angle_slope,
    (a, b) => angle_slope(b, -a),
  )
}

// The slope of atan2(y, x) by y. Its slope by x is the same, a quarter of a turn further on.
fn angle_slope(y: F64, x: F64) -> Slope {
  distance = y.hypot(x)
  Slope { rise: x / distance, run: distance }
}

// Returns `f` of a measurement, given its slope at any point.
fn Measurement.apply(
  self,
  name: Str,
  f: pure fn(F64) -> F64,
  slope: pure fn(F64) -> Slope,
) -> Measurement fails Problem {
  @check_slope(name, slope(@value))
  combine(:function(name), self, exact(0.0), (x, _) => f(x), (x, _) => slope(x), (_, _) => flat)
}

// Fails if the named function has no derivative, unless nothing moves this operand anyway.
fn Measurement.check_slope(self, name: Str, slope: Slope) fails Problem {
  if slope.run == 0.0 and @terms.any(term => term.sensitivity != 0.0) { fail :no_slope(name) }
}

// The factors keep their digits near 1, where 1 - x * x would lose them.
fn one_minus_square(x: F64) -> F64 { (1.0 - x) * (1.0 + x) }
