// The chain rule, which every operation goes through.

part of measured

// Returns `f` of two measurements, given its slope by each operand at any point.
fn combine(
  step: Step,
  left: Measurement,
  right: Measurement,
  f: pure fn(F64, F64) -> F64,
  by_left: pure fn(F64, F64) -> Slope,
  by_right: pure fn(F64, F64) -> Slope,
) -> Measurement fails Problem {
  claim if succeeds { identical(result.value, f(left.value, right.value)) }
  claim if succeeds { result.joins_sources(left, right) }
  claim if succeeds { not left.clashes_with(right) }

  left_slope = by_left(left.value, right.value)
  right_slope = by_right(left.value, right.value)
  var combined = propagate(f(left.value, right.value), left, right, left_slope, right_slope)
  (combined.trials, combined.slack) = run_trials(step, combined, left, right, f, by_left, by_right)
  combined.roundoff = carry_roundoff(step, combined.value, left, right, f, left_slope, right_slope)
  combined
}

// Works out a result's sensitivities and uncertainty, and leaves its trials and roundoff to the
// caller.
fn propagate(
  value: F64,
  left: Measurement,
  right: Measurement,
  left_slope: Slope,
  right_slope: Slope,
) -> Measurement fails Problem {
  claim if succeeds { result.joins_sources(left, right) }
  claim if succeeds { not left.clashes_with(right) }

  if not value.is_finite() { fail :out_of_range }

  pairs = pair_sources(left, right)
  terms = pairs.map(pair => Term {
    source: pair.source,
    sensitivity: net_sensitivity(left_slope.carry(pair.left), right_slope.carry(pair.right)),
  })

  uncertainty = sources.combined_uncertainty(terms) else fail :out_of_range
  if left.underflows(left_slope, uncertainty) or right.underflows(right_slope, uncertainty) {
    fail :out_of_range
  }

  Measurement { value, uncertainty, terms, trials: trials.unmoved, roundoff: roundoff.zero }
}

// Adds up what a source does through each operand. If the two cancel to within a few roundings,
// what's left is taken for a trace of those. The six in (k a) / (k b) leave at most 6.7e-16.
fn net_sensitivity(by_left: F64, by_right: F64) -> F64 {
  net = by_left + by_right
  if net.abs() < 1e-15 * max(by_left.abs(), by_right.abs()) { 0.0 } else { net }
}

// Applies `f` in each of the operands' trials, and compares that with what `combined` predicts.
// Returns the result's trials and its slack.
fn run_trials(
  step: Step,
  combined: Measurement,
  left: Measurement,
  right: Measurement,
  f: pure fn(F64, F64) -> F64,
  by_left: pure fn(F64, F64) -> Slope,
  by_right: pure fn(F64, F64) -> Slope,
) -> (Trials, WorstCase) {
  left_slope = by_left(left.value, right.value)
  right_slope = by_right(left.value, right.value)

  // A trial stays undefined unless it gets to the end of the loop.
  var tried: Trials = [trials.undefined; trials.count], most_error = 0.0
  for i, edit trial in tried {
    a = left.trials[i]
    b = right.trials[i]
    if a == trials.undefined or b == trials.undefined { continue }

    x = a.outcome(left.value)
    y = b.outcome(right.value)
    shift = left_slope.carry(a.shift) + right_slope.carry(b.shift)
    if not shift.is_finite() { continue }

    dropped = (left_slope.carry(a.dropped), right_slope.carry(b.dropped))
    carried = Trial {
      shift,
      excess: finite_or_zero(left_slope.carry(a.excess) + right_slope.carry(b.excess)),
      doubt: finite_or_zero(left_slope.carry(a.doubt).abs() + right_slope.carry(b.doubt).abs()),
      dropped: finite_or_zero(dropped.0 + dropped.1),
    }

    from_left = estimate(a, left.value, left_slope, () => by_left(x, y))
    from_right = estimate(b, right.value, right_slope, () => by_right(x, y))
    (compared, error) = carried.compared_with(f(x, y), combined.value, from_left.plus(from_right))
    trial = compared

    // What's been dropped is rounded too, which is all that's left of it if it cancels.
    most_error = max(most_error, error + 16.0 * F64.epsilon() * (dropped.0.abs() + dropped.1.abs()))

    // Where the sensitivities have all canceled, any shift that's left is only rounding.
    if combined.uncertainty == 0.0 { trial.shift = 0.0 }
  }

  // The step's own is added last, so that it isn't rounded away if its operands' slack cancels.
  own = trials.slack_of_step(tried, most_error, step.seed(left.value, right.value, combined.value))
  slack = left_slope.carry_all(left.slack).plus(right_slope.carry_all(right.slack)).plus(own)
  trials.restore_curves(edit tried, slack)
  (tried, slack)
}

// Estimates what one operand does to a trial, taking its slope to change evenly on the way.
fn estimate(operand: Trial, value: F64, slope: Slope, end_slope: pure fn() -> Slope) -> Estimate {
  change = operand.change()
  straight = slope.carry(change)
  bend = if change == 0.0 { 0.0 } else { (end_slope().carry(change) - straight) / 2.0 }
  Estimate {
    bend,
    bend_size: bend.abs(),
    movement: finite_or_zero(straight.abs() + bend.abs()),
    noise: slope.carry(trials.rounding_error(value, operand.outcome(value))).abs(),
  }
}

// Returns what the operands' rounding does to a result with this value, plus the step's own.
fn carry_roundoff(
  step: Step,
  value: F64,
  left: Measurement,
  right: Measurement,
  f: pure fn(F64, F64) -> F64,
  left_slope: Slope,
  right_slope: Slope,
) -> Roundoff {
  // The difference of two results of `f` may be off by this much.
  noise = 4.0 * roundoff.half_unit(value).abs()

  var total = roundoff.of_step(step, left.value, right.value, value)
  for i, edit guess in total.guesses {
    (a, b) = (left.roundoff.guesses[i], right.roundoff.guesses[i])
    straight = left_slope.carry(a) + right_slope.carry(b)

    // The slopes mislead if `f` bends within the rounding, as when a number that was rounded to 0
    // is squared. So `f` is tried too, and the slopes carry just what's too fine to move its
    // operands.
    (x, y) = (trials.moved(left.value, a), trials.moved(right.value, b))
    too_fine = left_slope.carry(a - (x - left.value)) + right_slope.carry(b - (y - right.value))
    tried = f(x, y) - value + finite_or_zero(too_fine)

    guess += if tried.is_finite() and not tried.is_near(straight, noise) { tried } else { straight }

    is_bounded = a.is_finite() and b.is_finite() and guess.is_finite()
    if not is_bounded or step.passes_pole(left.value, right.value, x, y) { guess = F64.infinity() }
  }

  from_left = left_slope.carry_all(left.roundoff.worst)
  from_right = right_slope.carry_all(right.roundoff.worst)
  total.worst = total.worst.plus(from_left.plus(from_right))
  total
}

fn pair_sources(left: Measurement, right: Measurement) -> List<Pair> fails Problem {
  sources.pair_up(left.terms, right.terms) catch clash { fail :name_clash(clash.name) }
}

// Says whether the slope makes a sensitivity too small for an F64, though its source still matters
// to a result with this uncertainty. Carrying on would understate the uncertainty.
fn Measurement.underflows(self, slope: Slope, uncertainty: F64) -> Bool {
  noticeable = max(uncertainty * F64.epsilon(), F64.smallest_normal())
  @terms.any(term => {
    slope.carry(term.sensitivity).abs() < F64.smallest_normal()
      and slope.carry(term.shift()).abs() > noticeable
  })
}
