// Where a result's uncertainty comes from, how much of it two results share, and whether the linear
// approximation and the floats behind it can be trusted.

part of measured

// What one reading adds to a result's uncertainty.
pub data Contribution {
  name: Text,
  // How far the result moves for each unit that the reading moves.
  sensitivity: F64,
  // The uncertainty that the result would have if this were its only source.
  uncertainty: F64,
  // This source's part of the result's variance, from 0 to 1. It's 0 if there's no variance.
  share: F64,
  // The reading's own degrees of freedom, or none if they're unlimited.
  degrees_of_freedom: F64? = none,
}

// Lists each reading that this was worked out from, once, with the largest contribution first.
// Ties are in order of name. A reading whose error has canceled out is listed too.
pub fn Measurement.breakdown(self) -> List<Contribution> {
  claim every name: Text {
    result.count(item => item.name == name) == if @has_source(name) { 1 } else { 0 }
  }

  claim every i in 1..result.size { result[i - 1].uncertainty >= result[i].uncertainty }
  claim every i in 1..result.size {
    if result[i - 1].uncertainty == result[i].uncertainty { result[i - 1].name < result[i].name }
  }

  claim every item in result { 0.0 <= item.uncertainty <= @uncertainty }
  claim every item in result { 0.0 <= item.share <= 1.0 }
  claim every item in result { item.sensitivity.is_finite() }
  claim every item in result { @sensitivity(item.name) == item.sensitivity }
  claim every item in result { @has_source_with(item.name, item.degrees_of_freedom) }

  contributions = @terms.map(term => Contribution {
    name: term.source.name,
    sensitivity: term.sensitivity,
    uncertainty: term.shift().abs(),
    share: if @uncertainty == 0.0 { 0.0 } else { (term.shift() / @uncertainty).powi(2) },
    degrees_of_freedom: term.source.degrees_of_freedom,
  })

  contributions.sorted_by(contribution => -contribution.uncertainty)
}

// Returns how well the uncertainty itself is known, as u⁴ / Σ (uᵢ⁴ / νᵢ) over the sources.
// "NAME level" and "NAME slope" count as one if they have the same limited degrees of freedom,
// since a line's two come from one scatter. It's none if the degrees of freedom are unlimited.
pub fn Measurement.degrees_of_freedom(self) -> F64? {
  claim if result is some(count) { count.is_finite() and count >= 1.0 }

  // There are never fewer than the fewest among the sources that contribute.
  claim if result is some(count) { freedom.has_source_within(@terms, count) }

  freedom.of_terms(@terms)
}

// Returns how closely two results' errors move together, from -1 to 1. It's none if either has no
// uncertainty.
pub fn Measurement.correlation(self, other: Measurement) -> F64? fails Problem {
  claim if @clashes_with(other) { fails :name_clash(_) } else { succeeds }
  claim if succeeds {
    (result is none) == (@uncertainty == 0.0 or other.uncertainty == 0.0)
  }

  claim if succeeds and result is some(r) { -1.0 <= r <= 1.0 }

  pairs = pair_sources(self, other)
  if @uncertainty == 0.0 or other.uncertainty == 0.0 { return none }

  // Each shift is divided first, so that the products can't overflow or vanish.
  var total = 0.0
  for pair in pairs {
    invariant not total.is_nan()

    error = pair.source.uncertainty
    prove (pair.left * error).abs() <= @uncertainty
    prove (pair.right * error).abs() <= other.uncertainty
    prove (pair.left * error / @uncertainty).abs() <= 1.0
    prove (pair.right * error / other.uncertainty).abs() <= 1.0
    prove ((pair.left * error / @uncertainty) * (pair.right * error / other.uncertainty)).abs()
      <= 1.0
    total += (pair.left * error / @uncertainty) * (pair.right * error / other.uncertainty)
  }

  // Only rounding can take it out of this range.
  total.clamp(-1.0, 1.0)
}

// Returns the expected product of two results' errors.
pub fn Measurement.covariance(self, other: Measurement) -> F64 fails Problem {
  claim (fails :name_clash(_)) == @clashes_with(other)
  claim if succeeds { result.is_finite() }

  correlation = @correlation(other) else return 0.0
  covariance = correlation * @uncertainty * other.uncertainty
  if not covariance.is_finite() { fail :out_of_range }
  covariance
}

// Estimates how far the formula typically strays from its linear approximation, in the result's own
// unit, as the readings vary by their uncertainties. It's none if plausible readings would leave
// the formula with no value, as in the sqrt of 0.1 ± 0.1.
pub fn Measurement.linearity_error(self) -> F64? {
  claim if result is some(error) { error.is_finite() }

  @trials.typical_excess()
}

// Says whether the formula curves too sharply for its uncertainty to be trusted, which is when the
// linearity error is more than `tolerance` times the uncertainty.
pub fn Measurement.is_too_curved(self, tolerance: F64 = 0.2) -> Bool {
  require tolerance >= 0.0 and tolerance.is_finite()

  error = @linearity_error() else return true
  error > tolerance * @uncertainty
}

// Says whether float rounding may have moved the value by more than its uncertainty. That covers
// the numbers that were passed in, and every step since. It's false if there's no uncertainty.
pub fn Measurement.has_lost_digits(self) -> Bool {
  claim if @uncertainty == 0.0 { not result }

  @uncertainty > 0.0 and @roundoff.may_exceed(@terms, @uncertainty)
}
