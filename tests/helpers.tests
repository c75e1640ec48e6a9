import measured { Measurement, reading }

// An optical clock's frequency. Floats are 0.0625 apart here.
pub const clock = 429_228_004_229_873

// Floats are 0.125 apart here.
pub const far = 1_000_000_000_000_000

// Says whether two numbers agree to twelve digits.
pub fn is_close(actual: F64, expected: F64) -> Bool {
  actual.is_near(expected, 1e-12 * expected.abs())
}

// Says whether a result would have the warning of lost digits, if it had this much more
// uncertainty.
pub fn warns_at(m: Measurement, uncertainty: F64) -> Bool {
  probed = m.plus(reading("probe", 0.0, uncertainty))
  expect "{probed}".ends_with(" (digits lost to rounding)") == probed.has_lost_digits()
  probed.has_lost_digits()
}

// Says whether a result that's off by this much either has an uncertainty that covers it, or would
// have the warning if it were given one that's a little smaller than the error.
pub fn warns_of(m: Measurement, error: F64) -> Bool {
  error.abs() <= m.uncertainty or warns_at(m, 0.9 * error.abs())
}
