// Lists the package's operations, so that a test can try them all.
import measured { Measurement }

// Each function, with the open range that it's tried on.
pub table Function | low: F64 | high: F64 {
  sqrt             | 0.0      | 9.0
  cbrt             | -9.0     | 0.0
  abs              | -9.0     | 8.0
  exp              | -9.0     | 9.0
  ln               | 0.0      | 9.0
  log2             | 0.0      | 9.0
  log10            | 0.0      | 9.0
  sin              | -9.0     | 9.0
  cos              | -9.0     | 9.0
  tan              | -3.0     | 3.0
  asin             | -1.0     | 1.0
  acos             | -1.0     | 1.0
  atan             | -9.0     | 9.0
  sinh             | -9.0     | 9.0
  cosh             | -9.0     | 9.0
  tanh             | -3.0     | 3.0
  asinh            | -9.0     | 9.0
  acosh            | 1.0      | 9.0
  atanh            | -1.0     | 1.0
}

// Returns the function of a measurement, and of its value as a plain number.
pub fn Function.apply(self, m: Measurement) -> (Measurement, F64) {
  x = m.value
  match self {
    :sqrt => (m.sqrt(), x.sqrt())
    :cbrt => (m.cbrt(), x.cbrt())
    :abs => (m.abs(), x.abs())
    :exp => (m.exp(), x.exp())
    :ln => (m.ln(), x.ln())
    :log2 => (m.log2(), x.log2())
    :log10 => (m.log10(), x.log10())
    :sin => (m.sin(), x.sin())
    :cos => (m.cos(), x.cos())
    :tan => (m.tan(), x.tan())
    :asin => (m.asin(), x.asin())
    :acos => (m.acos(), x.acos())
    :atan => (m.atan(), x.atan())
    :sinh => (m.sinh(), x.sinh())
    :cosh => (m.cosh(), x.cosh())
    :tanh => (m.tanh(), x.tanh())
    :asinh => (m.asinh(), x.asinh())
    :acosh => (m.acosh(), x.acosh())
    :atanh => (m.atanh(), x.atanh())
  }
}

pub type Operation = plus | minus | times | divided_by | pow | hypot | atan2

pub fn Operation.apply(self, a: Measurement, b: Measurement) -> Measurement {
  match self {
    :plus => a.plus(b)
    :minus => a.minus(b)
    :times => a.times(b)
    :divided_by => a.divided_by(b)
    :pow => a.pow(b)
    :hypot => a.hypot(b)
    :atan2 => a.atan2(b)
  }
}
