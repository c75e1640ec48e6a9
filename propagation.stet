// The chain rule, which every operation goes through.

part of measured

// Returns the operator's result for two measurements.
//
// This is `inline`, as is what it calls for each trial and guess, so that every operation gets its
// own copy of those loops with its slopes folded in. A sum takes about a third longer otherwise.
inline fn combine(operator: Operator, left: Measurement, right: Measurement) -> Measurement
    fails Problem {
  claim if succeeds {
    identical(result.value, operator.value(left.value, right.value))
  }

  claim if succeeds { result.joins_sources(left, right) }
  claim if succeeds { not left.clashes_with(right) }

  step = Step(operator, left.value, right.value)
  left.check_slope(operator, step.left_slope)
  right.check_slope(operator, step.right_slope)
  if not step.value.is_finite() { fail :out_of_range }

  terms = pair_sources(left, right)
    .map(pair => Term { source: pair.source, sensitivity: net_sensitivity(step, pair) })

  uncertainty = sources.combined_uncertainty(terms) else fail :out_of_range
  if left.underflows(step.left_slope, uncertainty) { fail :out_of_range }
  if right.underflows(step.right_slope, uncertainty) { fail :out_of_range }

  Measurement {
    value: step.value,
    uncertainty,
    terms,
    trials: trials.after(step, left.trials, right.trials, is_certain: uncertainty == 0.0),
    roundoff: roundoff.after(step, left.roundoff, right.roundoff),
  }
}

// Fails if the operator has no derivative, unless nothing moves this operand anyway.
fn Measurement.check_slope(self, operator: Operator, slope: Slope) fails Problem {
  if slope.run == 0.0 and @terms.any(term => term.sensitivity != 0.0) {
    fail :no_slope(operator.name)
  }
}

// Adds up what a source does through each operand. If the two cancel to within a few roundings,
// what's left is taken for a trace of those. The six in (k a) / (k b) leave at most 6.7e-16.
fn net_sensitivity(step: Step, pair: Pair) -> F64 {
  (by_left, by_right) = (step.left_slope.carry(pair.left), step.right_slope.carry(pair.right))
  net = by_left + by_right
  if net.abs() < 1e-15 * max(by_left.abs(), by_right.abs()) { 0.0 } else { net }
}

fn pair_sources(left: Measurement, right: Measurement) -> List<Pair> fails Problem {
  sources.pair_up(left.terms, right.terms) catch clash { fail :name_clash(clash.name) }
}

// Says whether the slope makes a sensitivity too small for an F64, though its source still matters
// to a result with this uncertainty. Carrying on would understate the uncertainty.
fn Measurement.underflows(self, slope: Slope, uncertainty: F64) -> Bool {
  noticeable = max(uncertainty * F64.epsilon(), F64.smallest_normal())
  @terms.any(term => {
    slope.carry(term.sensitivity).abs() < F64.smallest_normal()
      and slope.carry(term.shift()).abs() > noticeable
  })
}
