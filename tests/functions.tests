import measured { exact, reading, repeats }
import ./helpers { is_close }
import ./operations { Function, Operation }

test "each function's sensitivity matches a finite difference" {
  f = each(Function.all)
  for tenth in 1..10 {
    x = f.low + (f.high - f.low) * F64(tenth) / 10.0
    y = f.apply(reading("x", x, 0.01))
    slope = (f.plain(x + 1e-6) - f.plain(x - 1e-6)) / 2e-6
    tolerance = 1e-7 * slope.abs() + 1e-9

    expect is_close(y.value, f.plain(x))
    expect y.sensitivity("x") is some(found) and found.is_near(slope, tolerance)
    expect y.uncertainty.is_near(0.01 * slope.abs(), 0.01 * tolerance)
  }
}

// The derivatives as a textbook gives them. They're accurate as long as x squared fits in a float.
fn textbook_slope(f: Function, x: F64) -> F64 {
  match f {
    :sqrt => 0.5 * x.pow(-0.5)
    :cbrt => x.abs().pow(-2.0 / 3.0) / 3.0
    :abs => x / x.abs()
    :exp => x.exp()
    :ln => 1.0 / x
    :log2 => 1.4426950408889634 / x
    :log10 => 0.4342944819032518 / x
    :sin => x.cos_full_range()
    :cos => -x.sin_full_range()
    :tan => 1.0 + x.tan() * x.tan()
    :asin => (1.0 - x * x).pow(-0.5)
    :acos => -(1.0 - x * x).pow(-0.5)
    :atan => 1.0 / (1.0 + x * x)
    :sinh => x.cosh()
    :cosh => x.sinh()
    :tanh => 4.0 / (x.exp() + (-x).exp()).powi(2)
    :asinh => (x * x + 1.0).pow(-0.5)
    :acosh => (x * x - 1.0).pow(-0.5)
    :atanh => 1.0 / (1.0 - x * x)
  }
}

test "each function has the textbook's slope on both sides of zero, near and far" {
  f = each(Function.all)
  for size in [1e-100, 1e-9, 0.3, 0.999, 1.001, 2.0, 300.0, 1e9, 1e100] {
    for x in [size, -size] {
      if not f.plain(x).is_finite() { continue }  // The next test has these.
      y = f.apply(reading("x", x, 0.01))
      expect y.value == f.plain(x)
      expect y.sensitivity("x") is some(slope) and is_close(slope, textbook_slope(f, x))
    }
  }
}

test "a function has a value just where the plain one does, and otherwise says why" {
  f = each(Function.all)
  one = F64(1)
  for size in [0.0, 5e-324, 0.5, one.nextafter(0.0), 1.0, one.nextafter(2.0), 2.0, 1e308] {
    for x in [size, -size] {
      plain = f.plain(x)
      if plain.is_finite() {
        expect f.apply(exact(x)).value == plain
      } else if plain.is_nan() or size <= 1.0 {  // The poles are all at 0, 1 or -1.
        expect f.apply(exact(x)) fails :outside_domain(f.name)
        expect f.apply(reading("x", x, 0.1)) fails :outside_domain(f.name)
      } else {
        expect f.apply(exact(x)) fails :out_of_range
      }
    }
  }
}

test "an operation's sensitivities match finite differences in every quadrant" {
  operation = each(Operation.all)
  x = each(-2.5, -0.4, 0.4, 2.5)
  y = each(-1.7, -0.3, 0.3, 1.7)
  (a, b) = (reading("a", x, 0.01), reading("b", y, 0.01))
  if operation is :pow and x < 0.0 {
    expect operation.apply(a, b) fails :outside_domain("pow")
    return
  }

  by_a = (operation.plain(x + 1e-6, y) - operation.plain(x - 1e-6, y)) / 2e-6
  by_b = (operation.plain(x, y + 1e-6) - operation.plain(x, y - 1e-6)) / 2e-6
  result = operation.apply(a, b)
  expect result.value == operation.plain(x, y)
  expect result.sensitivity("a") is some(slope) and slope.is_near(by_a, 1e-7 * by_a.abs())
  expect result.sensitivity("b") is some(slope) and slope.is_near(by_b, 1e-7 * by_b.abs())
}

test "a value outside a function's domain is refused" {
  (f, x) = each(
    (Function.sqrt, -1e-300),
    (Function.ln, 0.0),
    (Function.ln, -1.0),
    (Function.log2, 0.0),
    (Function.log10, 0.0),
    (Function.asin, -1.01),
    (Function.acos, 1.01),
    (Function.acosh, 0.99),
    (Function.atanh, -1.0),
  )

  expect f.apply(reading("x", x, 0.1)) fails :outside_domain(f.name)
}

test "a point with no slope takes an exact number, and no reading" {
  (f, x) = each(
    (Function.sqrt, 0.0),
    (Function.cbrt, 0.0),
    (Function.abs, 0.0),
    (Function.asin, 1.0),
    (Function.asin, -1.0),
    (Function.acos, 1.0),
    (Function.acos, -1.0),
    (Function.acosh, 1.0),
  )

  m = reading("x", x, 0.1)
  expect f.apply(m) fails :no_slope(f.name)
  expect f.apply(reading("x", -x, 0.1).negated()) fails :no_slope(f.name)
  expect f.apply(m.minus(m).plus(reading("y", x, 0.1))) fails :no_slope(f.name)
  expect f.apply(exact(x)).uncertainty == 0.0
  expect f.apply(m.minus(m).plus(x)).uncertainty == 0.0
}

test "a point with no slope refuses equal repeats too, though they have no uncertainty" {
  expect repeats("x", [0.0, 0.0, 0.0]).abs() fails :no_slope("abs")
  expect "{exact(0.0).abs()}" == "0 ± 0"
}

test "a function that overflows fails" {
  expect each(Function.exp, :sinh, :cosh).apply(reading("x", 800.0, 1.0)) fails :out_of_range
}

test "functions keep their slopes far from zero" {
  huge = reading("x", 1.0, 0.01).times(1e200)
  expect is_close(huge.atan().uncertainty, 1e-202)
  expect is_close(huge.acosh().uncertainty, 0.01)
  expect huge.tanh().value == 1.0 and huge.tanh().uncertainty == 0.0
  expect huge.sin().value.abs() <= 1.0
}

test "a power depends on its base and its exponent" {
  y = reading("base", 2.0, 0.1).pow(reading("exponent", 3.0, 0.1))
  expect y.value == 8.0 and y.sensitivity("base") == 12.0
  expect y.sensitivity("exponent") is some(slope) and is_close(slope, 5.545177444479562)
}

test "a power with an exact exponent has the right slope" {
  (base, exponent, slope) = each(
    (-2.0, 3.0, 12.0),
    (-2.0, -2.0, 0.25),
    (-1.0, 1e17, -1e17),
    (4.0, 0.5, 0.25),
    (1e-200, 2.0, 2e-200),
    (1e154, 2.0, 2e154),
    (-5e102, 3.0, 7.5e205),
    (5.0, 0.0, 0.0),
    (0.0, 0.0, 0.0),
    (0.0, 1.0, 1.0),
    (0.0, 2.0, 0.0),
  )

  y = reading("x", base, 0.1).pow(exponent)
  expect y.sensitivity("x") is some(found) and is_close(found, slope)
}

test "a power that has no value or no slope fails" {
  expect reading("x", -2.0, 0.1).pow(0.5) fails :outside_domain("pow")
  expect reading("x", 0.0, 0.1).pow(-1) fails :division_by_zero
  expect reading("x", 0.0, 0.1).pow(0.5) fails :no_slope("pow")
  expect exact(-2.0).pow(reading("n", 2.0, 0.1)) fails :no_slope("pow")
  expect exact(0.0).pow(reading("n", 0.0, 0.1)) fails :no_slope("pow")
  expect exact(0.0).pow(reading("n", 2.0, 0.1)).uncertainty == 0.0
}

test "a point goes to polar form and back" {
  x = reading("x", each(3.0, -3.0), 0.1)
  y = reading("y", each(4.0, -4.0), 0.2)
  radius = x.hypot(y)
  angle = y.atan2(x)
  expect radius.value == 5.0

  for error in [radius.times(angle.cos()).minus(x), radius.times(angle.sin()).minus(y)] {
    expect error.value.abs() < 1e-14 and error.uncertainty < 1e-15
  }
}

test "the origin has no angle, and its distance has no slope" {
  expect reading("y", 0.0, 0.1).atan2(0) fails :outside_domain("atan2")
  expect reading("x", 0.0, 0.1).hypot(0) fails :no_slope("hypot")
  expect exact(0.0).hypot(reading("y", 0.0, 0.1)) fails :no_slope("hypot")
  expect exact(0.0).hypot(0).value == 0.0
}

test "a point too far away to have a distance fails" {
  expect reading("y", 1.5e308, 1e306).atan2(1.5e308) fails :out_of_range
}
