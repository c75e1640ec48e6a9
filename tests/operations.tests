// Lists the package's operations, so that a test can try them all.
import measured { Measurement }

// Each function, with the open range that it's tried on.
pub table Function | low: F64 | high: F64 {
  sqrt             | 0.0      | 9.0
  cbrt             | -9.0     | 8.0
  abs              | -9.0     | 8.0
  exp              | -9.0     | 9.0
  ln               | 0.0      | 9.0
  log2             | 0.0      | 9.0
  log10            | 0.0      | 9.0
  sin              | -9.0     | 9.0
  cos              | -9.0     | 9.0
  tan              | -3.0     | 3.0
  asin             | -1.0     | 1.0
  acos             | -1.0     | 1.0
  atan             | -9.0     | 9.0
  sinh             | -9.0     | 9.0
  cosh             | -9.0     | 9.0
  tanh             | -3.0     | 3.0
  asinh            | -9.0     | 9.0
  acosh            | 1.0      | 9.0
  atanh            | -1.0     | 1.0
}

pub fn Function.apply(self, m: Measurement) -> Measurement {
  match self {
    :sqrt => m.sqrt()
    :cbrt => m.cbrt()
    :abs => m.abs()
    :exp => m.exp()
    :ln => m.ln()
    :log2 => m.log2()
    :log10 => m.log10()
    :sin => m.sin()
    :cos => m.cos()
    :tan => m.tan()
    :asin => m.asin()
    :acos => m.acos()
    :atan => m.atan()
    :sinh => m.sinh()
    :cosh => m.cosh()
    :tanh => m.tanh()
    :asinh => m.asinh()
    :acosh => m.acosh()
    :atanh => m.atanh()
  }
}

pub fn Function.plain(self, x: F64) -> F64 {
  match self {
    :sqrt => x.sqrt()
    :cbrt => x.cbrt()
    :abs => x.abs()
    :exp => x.exp()
    :ln => x.ln()
    :log2 => x.log2()
    :log10 => x.log10()
    :sin => x.sin_full_range()
    :cos => x.cos_full_range()
    :tan => x.tan()
    :asin => x.asin()
    :acos => x.acos()
    :atan => x.atan()
    :sinh => x.sinh()
    :cosh => x.cosh()
    :tanh => x.tanh()
    :asinh => x.asinh()
    :acosh => x.acosh()
    :atanh => x.atanh()
  }
}

pub type Operation = plus | minus | times | divided_by | pow | hypot | atan2

pub fn Operation.apply(self, a: Measurement, b: Measurement) -> Measurement {
  match self {
    :plus => a.plus(b)
    :minus => a.minus(b)
    :times => a.times(b)
    :divided_by => a.divided_by(b)
    :pow => a.pow(b)
    :hypot => a.hypot(b)
    :atan2 => a.atan2(b)
  }
}

pub fn Operation.plain(self, a: F64, b: F64) -> F64 {
  match self {
    :plus => a + b
    :minus => a - b
    :times => a * b
    :divided_by => a / b
    :pow => a.pow(b)
    :hypot => a.hypot(b)
    :atan2 => a.atan2(b)
  }
}
