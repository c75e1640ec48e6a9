// One step of a formula, which the sensitivities, the trials and the roundoff each go through.

import fnv
import splitmix
import ./operators { Operator }
import ./slopes { Slope }
import ./worst_case { WorstCase }

// An operator at its operands' values, with what it comes to and its slopes there.
pub data Step {
  operator: Operator,
  left: F64,
  right: F64,
  value: F64,
  left_slope: Slope,
  right_slope: Slope,
}

pub inline fn Step.new(operator: Operator, left: F64, right: F64) -> Step {
  Step {
    operator,
    left,
    right,
    value: operator.value(left, right),
    left_slope: operator.left_slope(left, right),
    right_slope: operator.right_slope(left, right),
  }
}

// Returns how far the slopes say that the result moves, when the operands move by so much.
pub inline fn Step.carry(self, left_change: F64, right_change: F64) -> F64 {
  @left_slope.carry(left_change) + @right_slope.carry(right_change)
}

// Returns the most that it moves, if the two changes may go either way.
pub inline fn Step.carry_sizes(self, left_change: F64, right_change: F64) -> F64 {
  @left_slope.carry(left_change).abs() + @right_slope.carry(right_change).abs()
}

// Takes the worst cases of the operands' rounding through the slopes.
pub inline fn Step.carry_worst(self, left: WorstCase, right: WorstCase) -> WorstCase {
  from_left = left.scaled(@left_slope.rise, @left_slope.run)
  from_left.plus(right.scaled(@right_slope.rise, @right_slope.run))
}

// The same step on the same floats rounds in the same way.
pub fn Step.seed(self) -> u64 {
  seed = splitmix.mix(splitmix.mix(splitmix.mix(@left.bits()) ^ @right.bits()) ^ @value.bits())
  if @operator.is_arithmetic() { seed } else { splitmix.mix(fnv.hash_64(@operator.name, seed)) }
}
