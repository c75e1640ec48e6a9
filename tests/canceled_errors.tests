// An error that cancels has to leave nothing behind, and one that nearly cancels has to stay.
import measured { Measurement, reading }
import random

test "a ratio in which a reading cancels is a constant" {
  k = reading("k", 6.53, 0.01)
  ratio = k.times(4.81).divided_by(k.times(7.35))
  expect "{ratio}" == "0.6544217687074829 ± 0.0000000000000000"
  expect ratio.correlation(k) is none and ratio.covariance(k) == 0.0

  [part] = ratio.breakdown() else panic("expected one source")
  expect part.name == "k" and part.sensitivity == 0.0 and part.share == 0.0
}

test "a circumference over its diameter is a constant" {
  d = reading("d", 18.7, 0.1)
  ratio = d.times(3.14159).divided_by(d)
  expect "{ratio}" == "3.14159 ± 0.00000"
  expect ratio.correlation(d) is none and ratio.covariance(d) == 0.0
  expect ratio.breakdown().map(part => (part.sensitivity, part.share)) == [(0.0, 0.0)]
}

test "a real remainder of an error that nearly cancels stays" {
  k = reading("k", 6.53, 0.01)
  rest = k.times(1.000000000001).minus(k)
  expect "{rest}" == "(6.531 ± 0.010)e-12" and rest.correlation(k) == 1.0

  x = reading("x", 10_000_000.0, 1.0)
  expect "{x.hypot(1).minus(x)}" == "(5.02914190 ± 0.00000050)e-8 (digits lost to rounding)"
}

test "a real remainder that's under 1e-15 of what canceled is lost, with no warning" {
  x = reading("x", 30_000_000.0, 1.0)
  rest = x.hypot(1).minus(x)
  expect rest.uncertainty == 0.0 and "{rest}" == "{rest.rounded()}"
}

test "an error that cancels in stages keeps a trace" {
  k = reading("k", 6.53, 0.01)
  rest = k.times(1.001).minus(k).minus(k.times(0.001))
  expect "{rest}" == "(-2.975 ± 0.011)e-16 (digits lost to rounding)"
}

// Formulas that don't depend on k, with the cancellation in each operation that has two operands.
type Constant = ratio | product | sum | difference | logs | angle | circle | root

fn Constant.of(self, k: Measurement, a: F64, b: F64) -> Measurement {
  match self {
    :ratio => k.times(a).divided_by(k.times(b))
    :product => k.times(a).times(k.pow(-1))
    :sum => k.divided_by(b).times(a).plus(k.times(-a / b))
    :difference => k.divided_by(b).times(b).minus(k)
    :logs => k.times(a).ln().minus(k.times(b).ln())
    :angle => k.times(a).atan2(k.times(b))
    :circle => k.sin().times(a).hypot(k.cos().times(a))
    :root => k.exp().pow(k.pow(-1))
  }
}

test "a reading that cancels leaves no uncertainty and no warning, alone or beside another" {
  formula = each(Constant.all)
  other = reading("other", 2.0, 0.1)
  var rng = random.new(1)
  for _ in 0..1000 {
    (a, b) = (1.0 + 9.0 * rng.float(), 1.0 + 9.0 * rng.float())
    constant = formula.of(reading("k", 1.0 + 9.0 * rng.float(), 0.01, 3), a, b)
    expect constant.uncertainty == 0.0 and "{constant}" == "{constant.rounded()}"

    scaled = constant.times(other)
    expect scaled.sensitivity("k") == 0.0 and scaled.degrees_of_freedom() is none
  }
}

test "each source cancels by itself, and a faint one that doesn't cancel stays" {
  (k, faint) = (reading("k", 6.53, 0.01), reading("faint", 0.0, 1.0).times(1e-30))
  ratio = k.times(4.81).plus(faint).divided_by(k.times(7.35))
  expect ratio.sensitivity("k") == 0.0 and ratio.correlation(faint) == 1.0
}

test "a remainder stays just if it's more than 1e-15 of what canceled, at any scale" {
  scale = F64(each(1, -1)).ldexp(each(-900, 0, 900))
  k = reading("k", 6.53, 0.01).times(scale)
  part = F64(each(1..=8)) * F64.epsilon()
  expected = if part > 1e-15 { part * scale } else { 0.0 }
  expect k.times(1.0 + part).minus(k).sensitivity("k") == expected
}

test "a sensitivity that overflows isn't taken to have canceled" {
  steep = reading("k", 0.0, 1e-300).times(1e308)
  expect steep.plus(steep) fails :out_of_range
  expect steep.plus(10).times(steep.minus(each(1, 10))) fails :out_of_range
}
