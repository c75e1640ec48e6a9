// Grubbs's two-sided test for one stray among repeats, at the 5% level.

import ./statistics
import ./student

// Returns the position of the repeat to leave out, if there is one. They all have to be finite.
pub fn find_stray(values: [F64]) -> Size? {
  require values.size >= 2

  claim if result is some(at) { at < values.size }
  claim if result is some(at) and values.all(value => value.is_finite()) {
    statistics.is_at_an_end(values, values[at]) and has_scatter(values[..at] + values[at + 1..])
  }

  suspect = try statistics.furthest(values)

  // Beside equal repeats, the least difference gives the largest G that there can be, and it may be
  // just a display's last digit flickering. This also keeps both of two repeats.
  if count_as_equal(values[..suspect.at] + values[suspect.at + 1..]) { return none }

  if suspect.deviations > limit(values.size) { suspect.at } else { none }
}

// Repeats that were worked out, such as net weights, may differ by nothing but their rounding.
fn count_as_equal(values: [F64]) -> Bool {
  claim if not result and values.all(value => value.is_finite()) { has_scatter(values) }

  low = values.min() else return true
  high = values.max() else return true
  low == high or (high - low) / max(low.abs(), high.abs()) <= 1e-11
}

// Says whether the repeats are too far apart to count as all equal, which is when the highest minus
// the lowest is more than 1e-11 of the largest of their absolute values.
pub spec fn has_scatter(values: [F64]) -> Bool {
  any low in values {
    any high in values {
      low < high
        and (high - low) / max(low.abs(), high.abs()) > 1e-11
        and every value in values { low <= value <= high }
    }
  }
}

// Returns the largest G that's kept among so many repeats.
fn limit(count: Size) -> F64 {
  require count >= 3

  n = F64(count)
  t = student.tail_factor(0.05 / n, n - 2.0)
  (n - 1.0) / n.sqrt() * (t * t / (n - 2.0 + t * t)).sqrt()
}
