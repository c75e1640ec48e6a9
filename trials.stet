// Every formula is also worked out in a fixed number of trials, in which each source is off by a
// plausible error. How far those results are from the linear prediction shows how much the formula
// curves. Unlike a test of each operation's second derivative, this judges the formula as a whole,
// and notices corners and the edges of domains. Its cost doesn't grow with the number of sources.

import fnv
import random
import splitmix
import ./floats { finite_or_zero, moved }
import ./slopes { Slope }
import ./steps { Step }
import ./worst_case { WorstCase }

const count = 64

// In one trial, a formula comes to its value plus the shift and the excess.
type Trial {
  // What the sensitivities predict.
  shift: F64 = 0.0,
  // What they miss. It's infinite if the formula has no value in this trial.
  excess: F64 = 0.0,
  // How much of the excess may only be rounding.
  doubt: F64 = 0.0,
  // What has been left out of the excess so far, because rounding could explain it. It's put
  // back if it outgrows the measurement's slack.
  dropped: F64 = 0.0,
} where not shift.is_nan(), not excess.is_nan(), not doubt.is_nan(), dropped.is_finite()

pub type Trials {
  all: [Trial; count],
  // The most rounding that there can be in a trial.
  slack: WorstCase = worst_case.zero,
}

pub const unmoved = Trials { all: [Trial {}; count] }

pub fn Trials.equals_but_for_slack(self, other: Trials) -> Bool { @all == other.all }

const undefined = Trial { excess: F64.infinity() }

// Errors that are spread evenly over the normal distribution, from -2.4 to 2.4.
const standard_errors = List.filled_by(count, i => normal_quantile((F64(i) + 0.5) / F64(count)))

fn normal_quantile(probability: F64) -> F64 {
  var low = -8.0, high = 8.0
  for _ in 0..60 {
    middle = (low + high) / 2.0
    if (-middle / F64(2).sqrt()).erfc() / 2.0 < probability { low = middle } else { high = middle }
  }

  low
}

// Every source has the same standard errors, in an order that its name sets. So different sources
// move independently, and a program gives the same answers on every run.
pub fn of_source(name: Str, uncertainty: F64) -> Trials {
  var trials = unmoved
  for i, error in standard_errors { trials.all[i] = Trial { shift: error * uncertainty } }
  var rng = random.new(fnv.hash_64(name))
  rng.shuffle(edit trials.all)
  trials
}

fn Trial.change(self) -> F64 { @shift + @excess }

fn Trial.outcome(self, value: F64) -> F64 { moved(value, @change()) }

// Takes the step in each of the operands' trials, and compares that with what its slopes predict.
// `is_certain` says that the result has no uncertainty.
pub fn after(step: Step, left: Trials, right: Trials, is_certain: Bool) -> Trials {
  (operator, left_slope, right_slope) = (step.operator, step.left_slope, step.right_slope)

  // A trial stays undefined unless it gets to the end of the loop.
  var tried = [undefined; count], most_error = 0.0
  for i, edit trial in tried {
    a = left.all[i]
    b = right.all[i]
    if a == undefined or b == undefined { continue }

    x = a.outcome(step.left)
    y = b.outcome(step.right)
    shift = step.carry(a.shift, b.shift)
    if not shift.is_finite() { continue }

    dropped = (left_slope.carry(a.dropped), right_slope.carry(b.dropped))
    carried = Trial {
      shift,
      excess: finite_or_zero(step.carry(a.excess, b.excess)),
      doubt: finite_or_zero(left_slope.carry(a.doubt).abs() + right_slope.carry(b.doubt).abs()),
      dropped: finite_or_zero(dropped.0 + dropped.1),
    }

    from_left = estimate(a, step.left, left_slope, () => operator.left_slope(x, y))
    from_right = estimate(b, step.right, right_slope, () => operator.right_slope(x, y))
    (compared, error) =
      carried.compared_with(operator.value(x, y), step.value, from_left.plus(from_right))
    trial = compared

    // What's been dropped is rounded too, which is all that's left of it if it cancels.
    most_error = max(most_error, error + 16.0 * F64.epsilon() * (dropped.0.abs() + dropped.1.abs()))

    // Where the sensitivities have all canceled, any shift that's left is only rounding.
    if is_certain { trial.shift = 0.0 }
  }

  // The step's own is added last, so that it isn't rounded away if its operands' slack cancels.
  own = slack_of_step(tried, most_error, step.seed())
  slack = step.carry_worst(left.slack, right.slack).plus(own)
  restore_curves(edit tried, slack)
  Trials { all: tried, slack }
}

// Estimates what one operand does to a trial, taking its slope to change evenly on the way.
fn estimate(operand: Trial, value: F64, slope: Slope, end_slope: pure fn() -> Slope) -> Estimate {
  change = operand.change()
  straight = slope.carry(change)
  bend = if change == 0.0 { 0.0 } else { (end_slope().carry(change) - straight) / 2.0 }
  Estimate {
    bend,
    bend_size: bend.abs(),
    movement: finite_or_zero(straight.abs() + bend.abs()),
    noise: slope.carry(rounding_error(value, operand.outcome(value))).abs(),
  }
}

// What an operation's slopes say about one of its trials. That's rough if the operation bends
// sharply, but unlike the difference of two outcomes, it isn't rounded away by a large value.
type Estimate {
  // The excess that the operation adds to its operands'. It's exactly 0 for a linear one.
  bend: F64,
  // The size of that, before one operand's part cancels the other's.
  bend_size: F64,
  // How far the operands move the outcome, before any of that cancels.
  movement: F64,
  // How far their rounding may move it.
  noise: F64,
}

fn Estimate.plus(self, other: Estimate) -> Estimate {
  Estimate {
    bend: @bend + other.bend,
    bend_size: @bend_size + other.bend_size,
    movement: @movement + other.movement,
    noise: @noise + other.noise,
  }
}

// A slight bend is estimated to within this part of the movement.
const estimate_precision = 1e-6

// Doubt is limited to this part of the movement, or to one step's rounding if that's more. It would
// otherwise grow exponentially in a long calculation, and hide real curves.
const most_doubt = 1e-9

// Completes a trial that has been carried through an operation's slopes, given what it actually
// came to. Also returns the most rounding that this step has added to it.
fn Trial.compared_with(self, actual: F64, value: F64, estimate: Estimate) -> (Trial, F64) {
  observed = actual - value - @shift
  if not observed.is_finite() { return (undefined, 0.0) }

  noise = finite_or_zero(estimate.noise + rounding_error(value, actual))

  // If the bend is too slight for the outcome to show, the estimate is the finer of the two.
  estimated = finite_or_zero(@excess + estimate.bend)
  is_slight = estimate.bend.abs() <= noise and estimated.is_near(observed, noise)
  excess = if is_slight { estimated } else { observed }

  var error = noise
  if is_slight {
    // A linear step adds no doubt but the rounding of the excess that it carries.
    error = if excess == 0.0 { 0.0 } else { rounding_error(excess, 0.0) }
    if estimate.bend != 0.0 { error += min(noise, estimate_precision * estimate.movement) }
  }

  doubt = finite_or_zero(min(@doubt + error, max(noise, most_doubt * estimate.movement)))

  // Rounding has to be dropped at the step that makes it. After a later step has canceled the
  // uncertainty, as in ln(exp(x)) - x, it would look like a sharp curve.
  is_rounding = excess.abs() <= doubt

  // In sin² + cos², a faint curve may have been dropped from one term and kept in the other.
  cancels_dropped = (excess + @dropped).abs() < @dropped.abs() / 2.0

  trial = if is_rounding or cancels_dropped {
    Trial { shift: @shift, doubt, dropped: finite_or_zero(@dropped + excess) }
  } else {
    Trial { ..self, excess, doubt }
  }

  // However slight a bend is, its estimate isn't off by much more than its own size.
  if is_slight {
    error = min(error, 4.0 * estimate.bend_size + rounding_error(estimate.movement, 0.0))
  }

  (trial, error)
}

// Returns the rounding that a step adds to these trials. The same step rounds in the same way if
// it comes to the same trials.
fn slack_of_step(trials: [Trial; count], size: F64, step_seed: u64) -> WorstCase {
  if size == 0.0 { return worst_case.zero }

  var seed = step_seed
  for trial in trials {
    seed = splitmix.mix(seed ^ trial.shift.bits()) ^ (trial.excess + trial.dropped).bits()
  }

  worst_case.of_error(size, seed)
}

// Puts back what has been dropped from a trial, once it's more than all the rounding so far could
// explain. The doubt alone would let every one of any number of steps drop a small curve.
fn restore_curves(edit trials: [Trial; count], slack: WorstCase) {
  for edit trial in trials {
    if trial.dropped != 0.0 and not slack.exceeds(trial.dropped.abs() / 2.0) {
      trial = Trial { ..trial, excess: trial.excess + trial.dropped, dropped: 0.0 }
    }
  }
}

// A generous bound on the rounding in a few operations on numbers of these sizes.
fn rounding_error(a: F64, b: F64) -> F64 {
  16.0 * F64.epsilon() * max(max(a.abs(), b.abs()), F64.smallest_normal())
}

// Returns the root mean square of the excesses, or none if the formula has no value in some trial.
pub fn Trials.typical_excess(self) -> F64? {
  var typical = 0.0
  for trial in @all { typical = typical.hypot(trial.excess / F64(count).sqrt()) }
  if typical.is_finite() { typical } else { none }
}
