// A reading that's worked out from repeats of it.

part of measured

// Returns one reading, whose value is the repeats' mean. Its uncertainty is their sample standard
// deviation over √n, with n - 1 degrees of freedom. Equal repeats have no uncertainty, so add the
// instrument's resolution as a reading of its own.
pub fn repeats(name: Str, values: [F64]) -> Measurement fails Problem {
  claim (fails :too_few_repeats) == (values.size < 2)
  claim if values.any(value => not value.is_finite()) { fails }
  claim if succeeds { result.has_source_with(name, F64(values.size - 1)) }
  claim if succeeds {
    every other: Text { result.has_source(other) == (other == name) }
  }

  if values.size < 2 { fail :too_few_repeats }
  if values.any(value => not value.is_finite()) { fail :not_finite }

  summary = statistics.summarize(values) else fail :out_of_range
  source = Source {
    name,
    value: summary.mean.value,
    uncertainty: summary.uncertainty,
    degrees_of_freedom: F64(values.size - 1),
  }

  of_source(source, roundoff.most_in(values), known_rounding: summary.mean.remainder)
}

// The reading that some repeats give, and the stray that was left out of it, if there was one.
pub data Screened { reading: Measurement, left_out: F64? }

// Returns what `repeats` does, after leaving out the one that's furthest from the mean if it fails
// Grubbs's test. The test is made once, and leaves out nothing if the others count as all equal.
pub fn screened_repeats(name: Str, values: [F64]) -> Screened fails Problem {
  claim (fails :too_few_repeats) == (values.size < 2)
  claim (fails :not_finite) == (values.size >= 2 and values.any(value => not value.is_finite()))
  claim if succeeds and result.left_out is none { identical(result.reading, repeats(name, values)) }
  claim if succeeds and result.left_out is some(stray) {
    any at in 0..values.size {
      identical(values[at], stray)
        and repeats(name, values[..at] + values[at + 1..]) succeeds
        and identical(result.reading, repeats(name, values[..at] + values[at + 1..]))
    }
  }

  // Screening never takes a repeat from between two others, or leaves a set that counts as all
  // equal.
  claim if succeeds and result.left_out is some(stray) { statistics.is_at_an_end(values, stray) }

  claim if succeeds and result.left_out is some(stray) {
    any at in 0..values.size {
      values[at] == stray and grubbs.has_scatter(values[..at] + values[at + 1..])
    }
  }

  claim if succeeds and values.size == 2 { result.left_out is none }

  unscreened = repeats(name, values)  // This comes first, to refuse whatever plain repeats do.
  at = grubbs.find_stray(values) else return Screened { reading: unscreened, left_out: none }
  Screened { reading: repeats(name, values[..at] + values[at + 1..]), left_out: values[at] }
}
