// The range that covers a result's true value with a chosen probability.

part of measured

pub type Interval {
  pub readonly value: F64,
  pub readonly low: F64,
  pub readonly high: F64,
  pub readonly half_width: F64,
  // The coverage factor, which is the half-width in standard uncertainties.
  pub readonly k: F64,
  pub readonly coverage: F64,  // In percent.
  // These two are the warnings of the result that it came from.
  pub readonly is_too_curved: Bool,
  pub readonly has_lost_digits: Bool,
}
  claim @value.is_finite() and @half_width.is_finite() and @low.is_finite() and @high.is_finite()
  claim @low == @value - @half_width and @high == @value + @half_width

// Returns the interval that has this coverage, from 50 to 99.99 percent. Its k is Student's t at
// the result's degrees of freedom.
pub fn Measurement.interval(self, coverage: F64 = 95.0) -> Interval fails Problem {
  claim (fails :not_finite) == not coverage.is_finite()
  claim (fails :coverage_out_of_range) == (coverage.is_finite() and not 50.0 <= coverage <= 99.99)
  claim if succeeds { result.value == @value and result.coverage == coverage }
  claim if succeeds { result.half_width == result.k * @uncertainty }
  claim if succeeds {
    result.is_too_curved == @is_too_curved() and result.has_lost_digits == @has_lost_digits()
  }

  if not coverage.is_finite() { fail :not_finite }
  if not 50.0 <= coverage <= 99.99 { fail :coverage_out_of_range }

  k = student.coverage_factor(coverage / 100.0, @degrees_of_freedom())
  half_width = k * @uncertainty
  (low, high) = (@value - half_width, @value + half_width)
  if not (half_width.is_finite() and low.is_finite() and high.is_finite()) { fail :out_of_range }

  Interval {
    value: @value,
    low,
    high,
    half_width,
    k,
    coverage,
    is_too_curved: @is_too_curved(),
    has_lost_digits: @has_lost_digits(),
  }
}

// Returns the printed value and half-width separately. The half-width is in `uncertainty`.
pub fn Interval.rounded(self, digits: Digits = 2) -> Rounded {
  claim result.shows(@value, @half_width, digits)
  claim printing.decimals_in(result.value) == printing.decimals_in(result.uncertainty)

  printing.round(@value, @half_width, digits)
}

// Prints as "43.96 ± 0.10 (95%, k = 4.30)", with so many significant digits of half-width, and then
// the result's warnings.
pub fn Interval.format(self, digits: Digits = 2) -> Text {
  claim @prints_as(result, digits)

  "{@rounded(digits)}{@label()}{warnings(@is_too_curved, @has_lost_digits)}"
}

fn Interval.label(self) -> Text { " ({@coverage}%, k = {@k.to_fixed(2)})" }

pub Interval is Shown {
  fn text(self) -> Text {
    claim @prints_as(result, 2)

    @format()
  }
}

// Says whether the text is the two rounded numbers and the label, with each warning just if it
// applies.
pub spec fn Interval.prints_as(self, text: Str, digits: Digits) -> Bool {
  text == with_warnings(numbers_of(@rounded(digits)) + @label(), @is_too_curved, @has_lost_digits)
}
