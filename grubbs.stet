// Grubbs's two-sided test for one stray among repeats, at the 5% level.

import ./statistics
import ./student

// Returns the position of the repeat to leave out, if there is one. They all have to be finite.
pub fn find_stray(values: [F64]) -> Size? {
  require values.size >= 2

  claim if result is some(at) { at < values.size and others_differ(values, at) }
  claim if result is some(at) and values.all(value => value.is_finite()) {
    statistics.is_at_an_end(values, values[at])
  }

  suspect = try statistics.furthest(values)

  // Beside equal repeats, the least difference gives the largest G that there can be, and it may be
  // just a display's last digit flickering. This also keeps both of two repeats.
  others = values[..suspect.at] + values[suspect.at + 1..]
  if others.all(value => value == others[0]) { return none }

  if suspect.deviations > limit(values.size) { suspect.at } else { none }
}

// Says whether two of the repeats differ, apart from the one at this position.
pub spec fn others_differ(values: [F64], at: Int) -> Bool {
  any i in 0..values.size {
    any j in 0..values.size { i != at and j != at and values[i] != values[j] }
  }
}

// Returns the largest G that's kept among so many repeats.
fn limit(count: Size) -> F64 {
  require count >= 3

  n = F64(count)
  t = student.tail_factor(0.05 / n, n - 2.0)
  (n - 1.0) / n.sqrt() * (t * t / (n - 2.0 + t * t)).sqrt()
}
