// Estimates the most that many small errors can add up to, without keeping a list of them.
//
// That's the sum of their sizes, each times the result's sensitivity to it. Adding up sizes at each
// step would miss what cancels, and grow exponentially in a long calculation such as a rotation. So
// each error is given signed samples, which go through a formula's slopes. They're from the Cauchy
// distribution, which doesn't average out: the median size of a sum is the sum of the median sizes.

import math { pi }
import random

const count = 30

// The estimate is exact for one error. For many, it's within this factor about 98 times in 100.
pub const margin = 2.0

pub type WorstCase { samples: [F64; count] }

pub const zero = WorstCase { samples: [0.0; count] }

const quantiles = List.filled_by(count, i => quantile(F64(i) + 0.5))

fn quantile(rank: F64) -> F64 { (pi * (rank / F64(count) - 0.5)).tan() }

// Errors that have the same seed are taken to be one, so they can cancel.
pub fn of_error(size: F64, seed: u64) -> WorstCase {
  if size == 0.0 { return zero }

  var samples = zero.samples, rng = random.new(seed)
  for i, edit sample in samples { sample = size * quantiles[i] }

  // The outermost two are drawn, since it's the rare huge sample that keeps a sum from averaging
  // out.
  samples[0] = size * quantile(rng.float())
  samples[count - 1] = -size * quantile(rng.float())
  rng.shuffle(edit samples)
  WorstCase { samples }
}

// Takes the errors through a slope. They're forgotten if there's none, or if they overflow.
pub fn WorstCase.scaled(self, rise: F64, run: F64 = 1.0) -> WorstCase {
  var samples = @samples
  for edit sample in samples {
    carried = sample / run * rise
    sample = if carried.is_finite() { carried } else { 0.0 }
  }

  WorstCase { samples }
}

pub fn WorstCase.plus(self, other: WorstCase) -> WorstCase {
  var samples = @samples
  for i, edit sample in samples { sample += other.samples[i] }
  WorstCase { samples }
}

// Says whether the errors may add up to more than the limit, going by the median sample's size.
pub fn WorstCase.exceeds(self, limit: F64) -> Bool {
  @samples.count(sample => sample.abs() > limit) >= count / 2
}
