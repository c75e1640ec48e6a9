// An operation's derivatives, and how they carry a change from an operand to the result.

// An operation's derivative with respect to one operand. It's kept as a fraction because the
// quotient may be out of range when the sensitivities aren't, as in 1 / exp(400). A run of 0 means
// that there's no derivative.
pub data Slope { rise: F64, run: F64 = 1.0 }

pub const rising = Slope { rise: 1.0 }
pub const falling = Slope { rise: -1.0 }
pub const flat = Slope { rise: 0.0 }
pub const no_slope = Slope { rise: 1.0, run: 0.0 }

pub fn one_over(x: F64) -> Slope { Slope { rise: 1.0, run: x } }

pub fn one_over_square(x: F64) -> Slope { Slope { rise: 1.0 / x, run: x } }

// Returns how far the result moves when the operand moves by `change`. If the operand doesn't move
// then nor does the result, whatever the slope. If there's no slope, `check_slope` has made sure
// that the operand has no sensitivities to carry.
pub inline fn Slope.carry(self, change: F64) -> F64 {
  if change == 0.0 or @run == 0.0 { return 0.0 }
  if @run == 1.0 { return @rise * change }

  ratio = change / @run
  if F64.smallest_normal() <= ratio.abs() <= F64.max_value() { return @rise * ratio }
  @carry_by_exponents(change)
}

// The product may be in range though the ratio isn't, so this adds up the exponents separately.
// It's `simd` only to keep this rare case from being inlined, which slows a division by a tenth.
simd fn Slope.carry_by_exponents(self, change: F64) -> F64 {
  (rise, rise_exponent) = @rise.frexp()
  (run, run_exponent) = @run.frexp()
  (fraction, exponent) = change.frexp()
  (rise * (fraction / run)).ldexp(rise_exponent + exponent - run_exponent)
}
