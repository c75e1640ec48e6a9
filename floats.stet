// What the trials and the roundoff both do with floats.

pub fn moved(value: F64, change: F64) -> F64 {
  // Adding 0 would turn -0 into 0, which takes atan2 from -pi to pi.
  if change == 0.0 { value } else { value + change }
}

// A trial or a guess keeps its value even if an estimate overflows, or a measure of its rounding
// does.
pub fn finite_or_zero(x: F64) -> F64 {
  if x.is_finite() { x } else { 0.0 }
}
