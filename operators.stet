// What each operation does to plain numbers: its value, its slopes and its poles.

import math { pi }
import ./slopes { Slope, falling, flat, no_slope, one_over, one_over_square, rising }

// Each is named after its method. Those from `sqrt` on take one number, and ignore their right
// operand. A function's name is shown in a `Problem`, and seeds the guesses at its rounding.
pub type Operator =
  | plus
  | minus
  | times
  | divided_by
  | pow
  | hypot
  | atan2
  | sqrt
  | cbrt
  | abs
  | exp
  | ln
  | log2
  | log10
  | sin
  | cos
  | tan
  | asin
  | acos
  | atan
  | sinh
  | cosh
  | tanh
  | asinh
  | acosh
  | atanh

// The rounding of arithmetic can be worked out, and that of a function can't.
pub fn Operator.is_arithmetic(self) -> Bool { self is :plus | :minus | :times | :divided_by }

pub inline fn Operator.value(self, x: F64, y: F64) -> F64 {
  match self {
    :plus => x + y
    :minus => x - y
    :times => x * y
    :divided_by => x / y
    :pow => x.pow(y)
    :hypot => x.hypot(y)
    :atan2 => x.atan2(y)
    :sqrt => x.sqrt()
    :cbrt => x.cbrt()
    :abs => x.abs()
    :exp => x.exp()
    :ln => x.ln()
    :log2 => x.log2()
    :log10 => x.log10()
    :sin => x.sin_full_range()
    :cos => x.cos_full_range()
    :tan => x.tan()
    :asin => x.asin()
    :acos => x.acos()
    :atan => x.atan()
    :sinh => x.sinh()
    :cosh => x.cosh()
    :tanh => x.tanh()
    :asinh => x.asinh()
    :acosh => x.acosh()
    :atanh => x.atanh()
  }
}

// Returns the derivative by x.
pub inline fn Operator.left_slope(self, x: F64, y: F64) -> Slope {
  match self {
    :plus | :minus => rising
    :times => Slope { rise: y }
    :divided_by => one_over(y)
    :pow => slope_by_base(x, y)
    :hypot => distance_slope(x, y)
    :atan2 => angle_slope(x, y)
    :sqrt => one_over(2.0 * x.sqrt())
    :cbrt => one_over(3.0 * x.cbrt().powi(2))
    :abs => if x == 0.0 { no_slope } else { Slope { rise: x.sign() } }
    :exp => Slope { rise: x.exp() }
    :ln => one_over(x)
    :log2 => Slope { rise: 1.0 / F64(2).ln(), run: x }
    :log10 => Slope { rise: 1.0 / F64(10).ln(), run: x }
    :sin => Slope { rise: x.cos_full_range() }
    :cos => Slope { rise: -x.sin_full_range() }
    :tan => one_over_square(x.cos_full_range())
    :asin => one_over(one_minus_square(x).sqrt())
    :acos => one_over(-one_minus_square(x).sqrt())
    :atan => one_over_square(x.hypot(1.0))
    :sinh => Slope { rise: x.cosh() }
    :cosh => Slope { rise: x.sinh() }
    :tanh => one_over_square(x.cosh())
    :asinh => one_over(x.hypot(1.0))
    :acosh => one_over((x - 1.0).sqrt() * (x + 1.0).sqrt())
    :atanh => one_over(one_minus_square(x))
  }
}

// Returns the derivative by y.
pub inline fn Operator.right_slope(self, x: F64, y: F64) -> Slope {
  match self {
    :plus => rising
    :minus => falling
    :times => Slope { rise: x }
    :divided_by => Slope { rise: -x / y, run: y }
    :pow => slope_by_exponent(x, y)
    :hypot => distance_slope(y, x)
    :atan2 => angle_slope(y, -x)
    else => flat
  }
}

// Says whether there's a pole on the way from the operands (a, b) to (x, y).
pub inline fn Operator.passes_pole(self, a: F64, b: F64, x: F64, y: F64) -> Bool {
  match self {
    :divided_by => y.sign() != b.sign()
    :pow => b < 0.0 and x.sign() != a.sign()
    :tan => (x - a).abs() >= pi or x.cos_full_range().sign() != a.cos_full_range().sign()
    else => false
  }
}

fn slope_by_base(base: F64, exponent: F64) -> Slope {
  if exponent == 0.0 { return flat }
  if base == 0.0 and exponent < 1.0 { return no_slope }

  // Of the power and the one below it, either may be out of range when the other isn't.
  power = base.pow(exponent)
  rise = exponent * power
  is_too_small = power.abs() < F64.smallest_normal() and base.abs() < 1.0
  is_too_large = not rise.is_finite() and base.abs() > 1.0
  if is_too_small or is_too_large { return Slope { rise: exponent * base.pow(exponent - 1.0) } }

  Slope { rise, run: base }
}

fn slope_by_exponent(base: F64, exponent: F64) -> Slope {
  if base > 0.0 { return Slope { rise: base.pow(exponent) * base.ln() } }
  if base == 0.0 and exponent > 0.0 { flat } else { no_slope }
}

// The slope of hypot(x, y) by x.
fn distance_slope(x: F64, y: F64) -> Slope {
  distance = x.hypot(y)
  if distance == 0.0 { no_slope } else { Slope { rise: x / distance } }
}

// The slope of atan2(y, x) by y. Its slope by x is the same, a quarter of a turn further on.
fn angle_slope(y: F64, x: F64) -> Slope {
  distance = y.hypot(x)
  Slope { rise: x / distance, run: distance }
}

// The factors keep their digits near 1, where 1 - x * x would lose them.
fn one_minus_square(x: F64) -> F64 { (1.0 - x) * (1.0 + x) }
