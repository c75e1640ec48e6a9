// A result's degrees of freedom, by the Welch-Satterthwaite formula. Throughout, none means that
// they're unlimited.

import ./sources { Term, line_name }

// Says whether a source that contributes has limited degrees of freedom, and no more than these.
pub spec fn has_source_within(terms: [Term], count: F64) -> Bool {
  any term in terms {
    term.sensitivity != 0.0
      and term.source.uncertainty != 0.0
      and term.source.degrees_of_freedom is some(own)
      and own <= count
  }
}

// Returns u⁴ / Σ (uᵢ⁴ / νᵢ), or none if no limited source contributes or that overflows.
pub fn of_terms(terms: [Term]) -> F64? {
  claim if result is some(count) { count.is_finite() and count >= 1.0 }
  claim if result is some(count) { has_source_within(terms, count) }

  fewest = try fewest_contributing(terms)
  parts = variances(terms)
  total = parts.sum(part => part.variance)

  // Working in units of the fewest gives a lone source exactly its own, as 1 / (1 / 49) wouldn't.
  weight = parts.sum(part => {
    if part.degrees_of_freedom is some(own) {
      (part.variance / total).powi(2) * (fewest / own)
    } else {
      0.0
    }
  })

  count = fewest / weight
  if not count.is_finite() { return none }

  // Only rounding can take it below the fewest.
  max(count, fewest)
}

fn contributes(term: Term) -> Bool { term.sensitivity != 0.0 and term.source.uncertainty != 0.0 }

fn fewest_contributing(terms: [Term]) -> F64? {
  var fewest: F64? = none
  for term in terms {
    if contributes(term) and term.source.degrees_of_freedom is some(own) {
      fewest = min(own, fewest else own)
    }
  }

  fewest
}

type Part { variance: F64, degrees_of_freedom: F64? }

// Returns the contributing sources' variances, in a unit that puts the largest near 1. "NAME level"
// and "NAME slope" make one part if they have the same limited degrees of freedom.
fn variances(terms: [Term]) -> List<Part> {
  contributing = terms.filter(contributes)
  largest = contributing.map(term => split_shift(term).1).max() else return []

  var parts = List<Part>(), lines = Map<(Text, u64), Part>()
  for term in contributing {
    (fraction, exponent) = split_shift(term)
    variance = fraction.ldexp(exponent - largest).powi(2)
    degrees_of_freedom = term.source.degrees_of_freedom
    if line_name(term.source.name) is some(name) and degrees_of_freedom is some(own) {
      line: (Text, u64) = (name, own.bits())
      lines.get_or_insert(line, Part { variance: 0.0, degrees_of_freedom }).variance += variance
    } else {
      parts.push(Part { variance, degrees_of_freedom })
    }
  }

  parts + lines.values()
}

// Returns a term's shift as a fraction and a power of two. That keeps its digits however small it
// is, so doubling a result never changes its degrees of freedom.
fn split_shift(term: Term) -> (F64, Int) {
  (sensitivity, sensitivity_exponent) = term.sensitivity.frexp()
  (uncertainty, uncertainty_exponent) = term.source.uncertainty.frexp()
  (sensitivity * uncertainty, sensitivity_exponent + uncertainty_exponent)
}
