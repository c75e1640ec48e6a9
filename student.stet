// Student's t distribution, which says how many uncertainties wide an interval has to be.

import math { pi }

// Returns the k for which t is between -k and k with this probability. The degrees of freedom are
// none if they're unlimited.
pub fn coverage_factor(probability: F64, degrees_of_freedom: F64?) -> F64 {
  t = Distribution(degrees_of_freedom else as_good_as_unlimited)

  // This is Newton's method. The coverage grows ever more slowly with k, so each step from below
  // falls short, and none can overshoot. The longest search, for 1 at 99.99%, takes under 20.
  var k = 0.0
  for _ in 0..40 {
    step = (probability - t.coverage(k)) / (2.0 * t.density(k))
    k += step
    if step < 1e-9 * k { break }
  }

  k
}

// Returns the k for which t is outside -k to k with this probability, which is from 1e-20 to 0.04.
// That's the `coverage_factor` of 1 - probability, but the subtraction would lose a small one's
// digits.
pub fn tail_factor(probability: F64, degrees_of_freedom: F64) -> F64 {
  t = Distribution(degrees_of_freedom)

  // This is Newton's method from below again, since over 4% of any t is beyond 2. The longest
  // search takes under 60 steps.
  var k = 2.0
  for _ in 0..100 {
    step = (t.tails(k) - probability) / (2.0 * t.density(k))
    k += step
    if step < 1e-9 * k { break }
  }

  k
}

// With this many, t and the normal distribution agree in every digit that a float holds.
const as_good_as_unlimited = 1e20

type Distribution {
  freedom: F64,
  peak: F64,  // The density at 0.
}

fn Distribution.new(freedom: F64) -> Distribution {
  // The peak is Γ((ν + 1) / 2) / Γ(ν / 2) / √(νπ). For a large ν, the two logarithms would cancel
  // most of their digits, and Stirling's series is the finer.
  peak = if freedom < 200.0 {
    (((freedom + 1.0) / 2.0).ln_gamma() - (freedom / 2.0).ln_gamma()).exp() / (freedom * pi).sqrt()
  } else {
    (-0.25 / freedom + 1.0 / (24.0 * freedom.powi(3))).exp() / (2.0 * pi).sqrt()
  }

  Distribution { freedom, peak }
}

fn Distribution.density(self, t: F64) -> F64 {
  @peak * (-(@freedom + 1.0) / 2.0 * (t * t / @freedom).log1p()).exp()
}

// Returns the probability of being between -k and k. That's an incomplete beta function, whose
// series is summed for the middle or for the tails, whichever converges faster.
fn Distribution.coverage(self, k: F64) -> F64 {
  edges = 2.0 * k * @density(k)
  (square, a) = (k * k, (@freedom + 1.0) / 2.0)
  if square <= @freedom {
    edges * series(a, 1.5, square / (@freedom + square))
  } else {
    1.0 - edges / @freedom * series(a, @freedom / 2.0 + 1.0, @freedom / (@freedom + square))
  }
}

// Returns the probability of being outside -k to k, for a k of at least 2. This is Gauss's
// continued fraction for the tails' series. Its terms are all positive, so no digits cancel, and a
// hundred of them are enough for a float.
fn Distribution.tails(self, k: F64) -> F64 {
  (square, half) = (k * k, @freedom / 2.0)
  var fraction = 1.0
  for level in reverse 1..=100 {
    n = F64(level)
    term = n / square * (half + (n - 1.0) / 2.0) / (half + n - 1.0) * half / (half + n)
    fraction = 1.0 + term / fraction
  }

  2.0 * k * @density(k) * (1.0 / square + 1.0 / @freedom) / fraction
}

// Returns 1 + (a / b) x + (a (a + 1) / (b (b + 1))) x² + …, for an x of at most a half. For a
// coverage of up to 99.99%, that takes under 100 terms.
fn series(a: F64, b: F64, x: F64) -> F64 {
  var total = 1.0, term = 1.0
  for n in 0..200 {
    term *= (a + F64(n)) * x / (b + F64(n))
    total += term
    if term < F64.epsilon() * total { break }
  }

  total
}
