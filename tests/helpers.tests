// Says whether two numbers agree to twelve digits.
pub fn is_close(actual: F64, expected: F64) -> Bool {
  actual.is_near(expected, 1e-12 * expected.abs())
}
