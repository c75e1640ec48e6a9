// The chain rule, which every operation goes through.

part of measured

// Returns the operator's result for two measurements.
fn combine(operator: Operator, left: Measurement, right: Measurement) -> Measurement fails Problem {
  claim if succeeds {
    identical(result.value, operator.value(left.value, right.value))
  }

  claim if succeeds { result.joins_sources(left, right) }
  claim if succeeds { not left.clashes_with(right) }

  step = Step(operator, left.value, right.value)
  left.check_slope(operator, step.left_slope)
  right.check_slope(operator, step.right_slope)
  if not step.value.is_finite() { fail :out_of_range }

  terms = pair_sources(left, right)
    .map(pair => Term { source: pair.source, sensitivity: net_sensitivity(step, pair) })

  uncertainty = sources.combined_uncertainty(terms) else fail :out_of_range
  if left.underflows(step.left_slope, uncertainty) { fail :out_of_range }
  if right.underflows(step.right_slope, uncertainty) { fail :out_of_range }

  (tried, slack) = run_trials(step, left, right, uncertainty)
  Measurement {
    value: step.value,
    uncertainty,
    terms,
    trials: tried,
    slack,
    roundoff: carry_roundoff(step, left.roundoff, right.roundoff),
  }
}

// Fails if the operator has no derivative, unless nothing moves this operand anyway.
fn Measurement.check_slope(self, operator: Operator, slope: Slope) fails Problem {
  if slope.run == 0.0 and @terms.any(term => term.sensitivity != 0.0) {
    fail :no_slope(operator.name)
  }
}

// Adds up what a source does through each operand. If the two cancel to within a few roundings,
// what's left is taken for a trace of those. The six in (k a) / (k b) leave at most 6.7e-16.
fn net_sensitivity(step: Step, pair: Pair) -> F64 {
  (by_left, by_right) = (step.left_slope.carry(pair.left), step.right_slope.carry(pair.right))
  net = by_left + by_right
  if net.abs() < 1e-15 * max(by_left.abs(), by_right.abs()) { 0.0 } else { net }
}

// Takes the step in each of the operands' trials, and compares that with what its slopes predict.
// Returns the result's trials and its slack.
fn run_trials(
  step: Step,
  left: Measurement,
  right: Measurement,
  uncertainty: F64,
) -> (Trials, WorstCase) {
  (operator, left_slope, right_slope) = (step.operator, step.left_slope, step.right_slope)

  // A trial stays undefined unless it gets to the end of the loop.
  var tried: Trials = [trials.undefined; trials.count], most_error = 0.0
  for i, edit trial in tried {
    a = left.trials[i]
    b = right.trials[i]
    if a == trials.undefined or b == trials.undefined { continue }

    x = a.outcome(left.value)
    y = b.outcome(right.value)
    shift = step.carry(a.shift, b.shift)
    if not shift.is_finite() { continue }

    dropped = (left_slope.carry(a.dropped), right_slope.carry(b.dropped))
    carried = Trial {
      shift,
      excess: finite_or_zero(step.carry(a.excess, b.excess)),
      doubt: finite_or_zero(left_slope.carry(a.doubt).abs() + right_slope.carry(b.doubt).abs()),
      dropped: finite_or_zero(dropped.0 + dropped.1),
    }

    from_left = estimate(a, left.value, left_slope, () => operator.left_slope(x, y))
    from_right = estimate(b, right.value, right_slope, () => operator.right_slope(x, y))
    (compared, error) =
      carried.compared_with(operator.value(x, y), step.value, from_left.plus(from_right))
    trial = compared

    // What's been dropped is rounded too, which is all that's left of it if it cancels.
    most_error = max(most_error, error + 16.0 * F64.epsilon() * (dropped.0.abs() + dropped.1.abs()))

    // Where the sensitivities have all canceled, any shift that's left is only rounding.
    if uncertainty == 0.0 { trial.shift = 0.0 }
  }

  // The step's own is added last, so that it isn't rounded away if its operands' slack cancels.
  own = trials.slack_of_step(tried, most_error, step.seed())
  slack = step.carry_worst(left.slack, right.slack).plus(own)
  trials.restore_curves(edit tried, slack)
  (tried, slack)
}

// Estimates what one operand does to a trial, taking its slope to change evenly on the way.
fn estimate(operand: Trial, value: F64, slope: Slope, end_slope: pure fn() -> Slope) -> Estimate {
  change = operand.change()
  straight = slope.carry(change)
  bend = if change == 0.0 { 0.0 } else { (end_slope().carry(change) - straight) / 2.0 }
  Estimate {
    bend,
    bend_size: bend.abs(),
    movement: finite_or_zero(straight.abs() + bend.abs()),
    noise: slope.carry(trials.rounding_error(value, operand.outcome(value))).abs(),
  }
}

// Returns what the operands' rounding does to a step's result, plus the step's own.
fn carry_roundoff(step: Step, left: Roundoff, right: Roundoff) -> Roundoff {
  // The difference of two results of the operator may be off by this much.
  noise = 4.0 * roundoff.half_unit(step.value).abs()

  var total = roundoff.of_step(step)
  for i, edit guess in total.guesses {
    (a, b) = (left.guesses[i], right.guesses[i])
    straight = step.carry(a, b)

    // The slopes mislead if the operator bends within the rounding, as when a number that was
    // rounded to 0 is squared. So it's tried too, and the slopes carry just what's too fine to move
    // its operands.
    (x, y) = (trials.moved(step.left, a), trials.moved(step.right, b))
    too_fine = step.carry(a - (x - step.left), b - (y - step.right))
    tried = step.operator.value(x, y) - step.value + finite_or_zero(too_fine)

    guess += if tried.is_finite() and not tried.is_near(straight, noise) { tried } else { straight }

    is_bounded = a.is_finite() and b.is_finite() and guess.is_finite()
    if not is_bounded or step.operator.passes_pole(step.left, step.right, x, y) {
      guess = F64.infinity()
    }
  }

  total.worst = total.worst.plus(step.carry_worst(left.worst, right.worst))
  total
}

fn pair_sources(left: Measurement, right: Measurement) -> List<Pair> fails Problem {
  sources.pair_up(left.terms, right.terms) catch clash { fail :name_clash(clash.name) }
}

// Says whether the slope makes a sensitivity too small for an F64, though its source still matters
// to a result with this uncertainty. Carrying on would understate the uncertainty.
fn Measurement.underflows(self, slope: Slope, uncertainty: F64) -> Bool {
  noticeable = max(uncertainty * F64.epsilon(), F64.smallest_normal())
  @terms.any(term => {
    slope.carry(term.sensitivity).abs() < F64.smallest_normal()
      and slope.carry(term.shift()).abs() > noticeable
  })
}
