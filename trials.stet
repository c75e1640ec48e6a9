// Every formula is also worked out in a fixed number of trials, in which each source is off by a
// plausible error. How far those results are from the linear prediction shows how much the formula
// curves. Unlike a test of each operation's second derivative, this judges the formula as a whole,
// and notices corners and the edges of domains. Its cost doesn't grow with the number of sources.

import fnv
import random

pub const count = 64

// In one trial, a formula comes to its value plus the shift and the excess.
pub data Trial {
  // What the sensitivities predict.
  shift: F64 = 0.0,
  // What they miss. It's infinite if the formula has no value in this trial.
  excess: F64 = 0.0,
  // What has been left out of the excess so far, because rounding could explain it.
  dropped: F64 = 0.0,
} where not shift.is_nan(), not excess.is_nan(), not dropped.is_nan()

pub type Trials = [Trial; count]

pub const unmoved: Trials = [Trial {}; count]

pub const undefined = Trial { excess: F64.infinity() }

// Errors that are spread evenly over the normal distribution, from -2.4 to 2.4.
const standard_errors = List.filled_by(count, i => normal_quantile((F64(i) + 0.5) / F64(count)))

fn normal_quantile(probability: F64) -> F64 {
  var low = -8.0, high = 8.0
  for _ in 0..60 {
    middle = (low + high) / 2.0
    if (-middle / F64(2).sqrt()).erfc() / 2.0 < probability { low = middle } else { high = middle }
  }

  low
}

// Every source has the same standard errors, in an order that its name sets. So different sources
// move independently, and a program gives the same answers on every run.
pub fn of_source(name: Str, uncertainty: F64) -> Trials {
  var trials = unmoved
  for i, error in standard_errors { trials[i] = Trial { shift: error * uncertainty } }
  var rng = random.new(fnv.hash_64(name))
  rng.shuffle(edit trials)
  trials
}

pub fn Trial.outcome(self, value: F64) -> F64 {
  // Adding 0 would turn -0 into 0, which takes atan2 from -pi to pi.
  change = @shift + @excess
  if change == 0.0 { value } else { value + change }
}

// Completes an operation's predicted trial, given what it actually came to. `operand_noise` is how
// much of the difference its operands' rounding could explain.
pub fn Trial.compared_with(self, actual: F64, value: F64, operand_noise: F64) -> Trial {
  excess = actual - value - @shift
  if not excess.is_finite() { return undefined }

  // Rounding has to be dropped at the step that makes it. After a later step has canceled the
  // uncertainty, as in (a + b) - b - a, it would look like a sharp curve.
  noise = operand_noise + rounding_error(value, actual)
  is_rounding = noise.is_finite() and excess.abs() <= noise

  // In sin² + cos², a faint curve may have been dropped from one term and kept in the other.
  cancels_dropped = (excess + @dropped).abs() < @dropped.abs() / 2.0

  if is_rounding or cancels_dropped {
    Trial { shift: @shift, dropped: @dropped + excess }
  } else {
    Trial { ..self, excess }
  }
}

// A generous bound on the rounding in a few operations on numbers of these sizes.
pub fn rounding_error(a: F64, b: F64) -> F64 {
  16.0 * F64.epsilon() * max(max(a.abs(), b.abs()), F64.smallest_normal())
}

// Returns the root mean square of the excesses, or none if the formula has no value in some trial.
pub fn typical_excess(trials: Trials) -> F64? {
  var typical = 0.0
  for trial in trials { typical = typical.hypot(trial.excess / F64(count).sqrt()) }
  if typical.is_finite() { typical } else { none }
}
