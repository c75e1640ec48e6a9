// How far float rounding may have moved a value from what exact arithmetic would give.
//
// Most of that can't be known, since a number has already been rounded when it's passed in. So each
// measurement carries several guesses, in which every rounding has gone up or down. A guess has a
// sign, so rounding adds up or cancels as it really does. A bound on its size would instead grow
// exponentially in a long calculation, such as a rotation.
//
// In the guesses, many roundings average out. Real ones don't if they're in step with a formula's
// signs, as in a mean of differences, so the worst case of those that can't be known counts too.

import fnv
import splitmix
import ./floats { finite_or_zero, moved }
import ./sources { Source, Term }
import ./steps { Step }
import ./worst_case { WorstCase }

const count = 32

pub type Roundoff {
  // Each guess is the true value minus the float. It's infinite, and stays so, once it has
  // overflowed or passed a pole.
  guesses: [F64; count],
  // The worst case of what can't be known, apart from each source's `own_rounding`.
  worst: WorstCase = worst_case.zero,
}

pub const zero = Roundoff { guesses: [0.0; count] }

// Returns the most that rounding can have moved a number that was passed in. A 0 is taken as exact.
pub fn most_for(value: F64) -> F64 {
  if value == 0.0 { 0.0 } else { half_unit(value).abs() }
}

// Returns the most for any of these numbers. That's also the most for their mean, since they may
// all have gone the same way.
pub fn most_in(values: [F64]) -> F64 {
  var largest = 0.0
  for value in values { largest = max(largest, value.abs()) }
  most_for(largest)
}

// A plain number is taken to be the same number wherever it's used.
pub fn of_number(value: F64) -> Roundoff {
  if value == 0.0 { return zero }
  unknown(half_unit(value), splitmix.mix(value.abs().bits()))
}

// Returns the rounding of a statistic that isn't a source, and is off by up to `size`.
pub fn of_statistic(name: Str, size: F64) -> Roundoff { unknown(size, seed_of(name)) }

fn unknown(size: F64, seed: u64) -> Roundoff {
  Roundoff { guesses: guesses(size, seed | outward), worst: worst_case.of_error(size, seed) }
}

// Two things that have different names may have been different numbers, even if they're the same
// float.
fn seed_of(name: Str) -> u64 { splitmix.mix(fnv.hash_64(name)) }

// The rounding of a source's value, which is the one kind whose worst case needn't be sampled. A
// result lists its sensitivity to each source, and those give the total exactly. So `of_source`
// keeps it out of the samples, and `may_exceed` counts it. Nothing else has to know.
fn own_rounding(source: Source) -> F64 { most_for(source.value) }

// Returns the rounding of a source that's off by what's known, and by up to `size` more. That
// includes its own rounding, which for a plain reading is all of it. The sign of `size` says which
// way is outward.
pub fn of_source(source: Source, size: F64, known: F64) -> Roundoff {
  if not size.is_finite() { return Roundoff { guesses: [F64.infinity(); count] } }

  seed = seed_of(source.name)
  Roundoff {
    guesses: guesses(size, seed | outward, known),
    worst: worst_case.of_error(size.abs() - own_rounding(source), seed),
  }
}

// Says whether rounding may have moved a result that has these terms by more than the limit. That's
// so if a guess passes it, or if what's known and the worst case of the rest do together.
pub fn Roundoff.may_exceed(self, terms: [Term], limit: F64) -> Bool {
  of_sources = terms.sum(term => term.sensitivity.abs() * own_rounding(term.source))
  @guesses.any(guess => guess.abs() > limit) or @worst.exceeds(limit - @known().abs() - of_sources)
}

// Returns what the operands' rounding does to a step's result, plus the step's own.
pub inline fn after(step: Step, left: Roundoff, right: Roundoff) -> Roundoff {
  // The difference of two results of the operator may be off by this much.
  noise = 4.0 * half_unit(step.value).abs()

  var total = of_step(step)
  for i, edit guess in total.guesses {
    (a, b) = (left.guesses[i], right.guesses[i])
    straight = step.carry(a, b)

    // The slopes mislead if the operator bends within the rounding, as when a number that was
    // rounded to 0 is squared. So it's tried too, and the slopes carry just what's too fine to move
    // its operands.
    (x, y) = (moved(step.left, a), moved(step.right, b))
    too_fine = step.carry(a - (x - step.left), b - (y - step.right))
    tried = step.operator.value(x, y) - step.value + finite_or_zero(too_fine)

    guess += if tried.is_finite() and not tried.is_near(straight, noise) { tried } else { straight }

    is_bounded = a.is_finite() and b.is_finite() and guess.is_finite()
    if not is_bounded or step.operator.passes_pole(step.left, step.right, x, y) {
      guess = F64.infinity()
    }
  }

  total.worst = total.worst.plus(step.carry_worst(left.worst, right.worst))
  total
}

// Returns the rounding that a step adds.
fn of_step(step: Step) -> Roundoff {
  (a, b, value) = (step.left, step.right, step.value)
  if value == 0.0 and not may_underflow(step) { return zero }

  known = match step.operator {
    :plus => sum_error(a, b)
    :minus => sum_error(a, -b)
    :times => a.mul_add(b, -value)
    :divided_by => (-value).mul_add(b, a) / b
    else => return unknown(2.0 * half_unit(value), step.seed())
  }

  // Even an exact step is in doubt. Its result prints only as finely as floats are spaced, and in
  // x + y - y the two ys may have been different numbers.
  Roundoff { guesses: guesses(half_unit(value), step.seed(), known) }
}

fn may_underflow(step: Step) -> Bool {
  match step.operator {
    :plus | :minus => false
    :times => step.left != 0.0 and step.right != 0.0
    else => step.left != 0.0
  }
}

// Returns exactly what's lost by adding two floats.
fn sum_error(a: F64, b: F64) -> F64 {
  total = a + b
  if a.abs() >= b.abs() { b - (total - a) } else { a - (total - b) }
}

// In the first guess, all unknown rounding goes the same way. Otherwise it would be taken to
// average out, which it doesn't in the mean of many equal readings.
const outward: u64 = 1

// How much of each rounding a guess takes. Most take all of it. The last few take less, down to
// none, since a formula may differ most in between, as a square does between -1 and 1.
const reaches = List.filled_by(count, i => min(1.0, F64(count - 1 - i) / 8.0))

// The last guess has a reach of 0, so it has taken none of the rounding that can't be known. It
// holds just what is known, carried through every step since.
fn Roundoff.known(self) -> F64 { @guesses[count - 1] }

// Each bit of `signs` says whether one guess is above what's known or below it, by up to `size`.
fn guesses(size: F64, signs: u64, known: F64 = 0.0) -> [F64; count] {
  var all = zero.guesses
  for i, edit guess in all {
    guess = known + reaches[i] * if ((signs >> i) & 1) == 1 { size } else { -size }
  }

  all
}

// Returns the most that rounding to this float can have moved a number, with the float's sign.
fn half_unit(value: F64) -> F64 {
  (_, exponent) = max(value.abs(), F64.smallest_normal()).frexp()
  max(F64(1).ldexp(exponent - 54), 5e-324).copysign(value)
}

// Returns the rounding that's left when one float is taken from an equal one.
pub fn difference(left: Roundoff, right: Roundoff) -> Roundoff {
  var roundoff = Roundoff { ..zero, worst: left.worst.plus(right.worst.scaled(-1.0)) }
  for i, edit guess in roundoff.guesses {
    if left.guesses[i] != right.guesses[i] { guess = left.guesses[i] - right.guesses[i] }
  }

  roundoff
}
