// Every formula is also worked out in a fixed number of trials, in which each source is off by a
// plausible error. How far those results are from the linear prediction shows how much the formula
// curves. Unlike a test of each operation's second derivative, this judges the formula as a whole,
// and notices corners and the edges of domains. Its cost doesn't grow with the number of sources.
//
// A trial's distance from the prediction is its excess. Floats round, so some of that is no curve
// at all, and must raise no flag. Yet a real curve may be fainter than one step's rounding, and add
// up over many steps. Four quantities tell the two apart:
// - The noise is how far rounding can move one step's outcome. A bend that's within it is worked
//   out from the slopes, since the outcome can't show it.
// - The doubt is how much of a trial's excess may be rounding, over all the steps so far. It's a
//   bound with no sign, so it's quick to grow, and has to be capped.
// - An excess that's within the doubt is dropped. It no longer counts, but is still carried along.
// - The slack is the most that all the steps' rounding can add up to in a trial. It has signs, so
//   it cancels where the rounding does, and needs no cap. What was dropped is put back once it has
//   outgrown the slack, and so must have been a curve.

import fnv
import random
import splitmix
import ./floats { finite_or_zero, moved }
import ./slopes { Slope }
import ./steps { Step }
import ./worst_case { WorstCase }

const count = 64

// In one trial, a formula comes to its value plus the shift and the excess.
type Trial {
  // What the sensitivities predict.
  shift: F64 = 0.0,
  // What they miss. It's infinite if the formula has no value in this trial.
  excess: F64 = 0.0,
  // How much of the excess may only be rounding.
  doubt: F64 = 0.0,
  // What has been left out of the excess so far, because rounding could explain it.
  dropped: F64 = 0.0,
} where not shift.is_nan(), not excess.is_nan(), not doubt.is_nan(), dropped.is_finite()

const undefined = Trial { excess: F64.infinity() }

fn Trial.change(self) -> F64 { @shift + @excess }

fn Trial.outcome(self, value: F64) -> F64 { moved(value, @change()) }

pub type Trials { all: [Trial; count], slack: WorstCase = worst_case.zero }

pub const unmoved = Trials { all: [Trial {}; count] }

pub fn Trials.equals_but_for_slack(self, other: Trials) -> Bool { @all == other.all }

// Returns the root mean square of the excesses, or none if the formula has no value in some trial.
pub fn Trials.typical_excess(self) -> F64? {
  var typical = 0.0
  for trial in @all { typical = typical.hypot(trial.excess / F64(count).sqrt()) }
  if typical.is_finite() { typical } else { none }
}

// Errors that are spread evenly over the normal distribution, from -2.4 to 2.4.
const standard_errors = List.filled_by(count, i => normal_quantile((F64(i) + 0.5) / F64(count)))

fn normal_quantile(probability: F64) -> F64 {
  var low = -8.0, high = 8.0
  for _ in 0..60 {
    middle = (low + high) / 2.0
    if (-middle / F64(2).sqrt()).erfc() / 2.0 < probability { low = middle } else { high = middle }
  }

  low
}

// Every source has the same standard errors, in an order that its name sets. So different sources
// move independently, and a program gives the same answers on every run.
pub fn of_source(name: Str, uncertainty: F64) -> Trials {
  var trials = unmoved
  for i, error in standard_errors { trials.all[i] = Trial { shift: error * uncertainty } }
  var rng = random.new(fnv.hash_64(name))
  rng.shuffle(edit trials.all)
  trials
}

// Takes the step in each of the operands' trials, and compares that with what its slopes predict.
// `is_certain` says that the result has no uncertainty.
pub inline fn after(step: Step, left: Trials, right: Trials, is_certain: Bool) -> Trials {
  var all = [undefined; count], most_added_slack = 0.0
  for i, edit trial in all {
    (a, b) = (left.all[i], right.all[i])
    carried = carry(step, a, b) else continue

    // What's been dropped is rounded too, which is all that's left of it if it cancels.
    var added_slack = few_roundings * step.carry_sizes(a.dropped, b.dropped)
    if find_excess(step, a, b, carried) is some(finding) {
      trial = carried.settled(finding)
      added_slack += finding.added_slack
    }

    most_added_slack = max(most_added_slack, added_slack)

    // Where the sensitivities have all canceled, any shift that's left is only rounding.
    if is_certain { trial.shift = 0.0 }
  }

  // The step's own is added last, so that it isn't rounded away if its operands' slack cancels.
  own = slack_of_step(all, most_added_slack, step.seed())
  slack = step.carry_worst(left.slack, right.slack).plus(own)
  restore_curves(edit all, slack)
  Trials { all, slack }
}

// Takes the operands' trials through the step's slopes alone. It's none if either has no value, or
// if the prediction overflows.
inline fn carry(step: Step, a: Trial, b: Trial) -> Trial? {
  if a == undefined or b == undefined { return none }

  shift = step.carry(a.shift, b.shift)
  if not shift.is_finite() { return none }

  Trial {
    shift,
    excess: finite_or_zero(step.carry(a.excess, b.excess)),
    doubt: finite_or_zero(step.carry_sizes(a.doubt, b.doubt)),
    dropped: finite_or_zero(step.carry(a.dropped, b.dropped)),
  }
}

// A trial's excess after a step, and how much rounding the step may have put into it.
type Finding { excess: F64, added_doubt: F64, doubt_cap: F64, added_slack: F64 }

// A slight bend is estimated to within this part of the movement.
const estimate_precision = 1e-6

// Doubt is capped at this part of the movement, or at one step's noise if that's more. It would
// otherwise grow exponentially in a long calculation, and hide real curves.
const most_doubt = 1e-9

// Works out the excess both from the step's outcome and from its slopes, and takes the finer of the
// two. It's none if the step has no value in this trial.
inline fn find_excess(step: Step, a: Trial, b: Trial, carried: Trial) -> Finding? {
  (x, y) = (a.outcome(step.left), b.outcome(step.right))
  outcome = step.operator.value(x, y)
  observed = outcome - step.value - carried.shift
  if not observed.is_finite() { return none }

  from_left = Estimate(a, step.left, step.left_slope, () => step.operator.left_slope(x, y))
  from_right = Estimate(b, step.right, step.right_slope, () => step.operator.right_slope(x, y))
  estimate = from_left.plus(from_right)
  estimated = finite_or_zero(carried.excess + estimate.bend)

  noise = finite_or_zero(estimate.operand_noise + rounding_error(step.value, outcome))
  doubt_cap = max(noise, most_doubt * estimate.movement)
  is_slight = estimate.bend.abs() <= noise and estimated.is_near(observed, noise)
  if not is_slight {
    return Finding { excess: observed, added_doubt: noise, doubt_cap, added_slack: noise }
  }

  // A linear step adds no doubt but the rounding of the excess that it carries.
  var added_doubt = if estimated == 0.0 { 0.0 } else { rounding_error(estimated) }
  if estimate.bend != 0.0 {
    added_doubt += min(noise, estimate_precision * estimate.movement)
  }

  // However slight a bend is, its estimate isn't off by much more than its own size.
  added_slack = min(added_doubt, 4.0 * estimate.bend_size + rounding_error(estimate.movement))
  Finding { excess: estimated, added_doubt, doubt_cap, added_slack }
}

// What a step's slopes say about one of its trials. That's rough if the step bends sharply, but
// unlike the difference of two outcomes, it isn't rounded away by a large value.
type Estimate {
  // The excess that the step adds to its operands'. It's exactly 0 for a linear one.
  bend: F64,
  // The size of that, before one operand's part cancels the other's.
  bend_size: F64,
  // How far the operands move the outcome, before any of that cancels.
  movement: F64,
  // The part of the noise that comes from rounding the operands.
  operand_noise: F64,
}

// Estimates what one operand does to a trial, taking its slope to change evenly on the way.
inline fn Estimate.new(
  operand: Trial,
  value: F64,
  slope: Slope,
  end_slope: pure fn() -> Slope,
) -> Estimate {
  change = operand.change()
  straight = slope.carry(change)
  bend = if change == 0.0 { 0.0 } else { (end_slope().carry(change) - straight) / 2.0 }
  Estimate {
    bend,
    bend_size: bend.abs(),
    movement: finite_or_zero(straight.abs() + bend.abs()),
    operand_noise: slope.carry(rounding_error(value, operand.outcome(value))).abs(),
  }
}

fn Estimate.plus(self, other: Estimate) -> Estimate {
  Estimate {
    bend: @bend + other.bend,
    bend_size: @bend_size + other.bend_size,
    movement: @movement + other.movement,
    operand_noise: @operand_noise + other.operand_noise,
  }
}

// Gives a carried trial the excess that was found, or drops that if it may be no curve.
inline fn Trial.settled(self, finding: Finding) -> Trial {
  excess = finding.excess
  doubt = finite_or_zero(min(@doubt + finding.added_doubt, finding.doubt_cap))

  // Rounding has to be dropped at the step that makes it. After a later step has canceled the
  // uncertainty, as in ln(exp(x)) - x, it would look like a sharp curve.
  is_rounding = excess.abs() <= doubt

  // In sin² + cos², a faint curve may have been dropped from one term and kept in the other. So an
  // excess that cancels most of what was dropped goes with it.
  cancels_dropped = (excess + @dropped).abs() < @dropped.abs() / 2.0

  if is_rounding or cancels_dropped {
    Trial { shift: @shift, doubt, dropped: finite_or_zero(@dropped + excess) }
  } else {
    Trial { ..self, excess, doubt }
  }
}

// Returns the slack that a step adds to these trials. The same step rounds in the same way if it
// comes to the same trials.
fn slack_of_step(trials: [Trial; count], size: F64, step_seed: u64) -> WorstCase {
  if size == 0.0 { return worst_case.zero }

  var seed = step_seed
  for trial in trials {
    seed = splitmix.mix(seed ^ trial.shift.bits()) ^ (trial.excess + trial.dropped).bits()
  }

  worst_case.of_error(size, seed)
}

// Puts back what has been dropped from a trial, once it's more than the slack could explain. The
// doubt alone would let every one of any number of steps drop a small curve. The slack is only
// sampled, and may come out too small, so what was dropped has to pass it by that margin.
fn restore_curves(edit trials: [Trial; count], slack: WorstCase) {
  for edit trial in trials {
    if trial.dropped != 0.0 and not slack.exceeds(trial.dropped.abs() / worst_case.margin) {
      trial = Trial { ..trial, excess: trial.excess + trial.dropped, dropped: 0.0 }
    }
  }
}

// A generous bound on the rounding in a few operations, as a part of their numbers' size.
const few_roundings = 16.0 * F64.epsilon()

// Floats get no closer together below the smallest normal one, so nor does their rounding shrink.
const least_rounding = few_roundings * F64.smallest_normal()

// Returns the bound for numbers of these sizes. The floor comes last, since processors are slow to
// work out a product that small.
fn rounding_error(a: F64, b: F64 = 0.0) -> F64 {
  max(few_roundings * max(a.abs(), b.abs()), least_rounding)
}
