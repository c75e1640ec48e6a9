// An error that cancels has to leave nothing behind, and one that nearly cancels has to stay.
import measured { reading }

test "a ratio in which a reading cancels is a constant" {
  k = reading("k", 6.53, 0.01)
  ratio = k.times(4.81).divided_by(k.times(7.35))
  expect "{ratio}" == "0.6544217687074829 ± 0.0000000000000000"
  expect ratio.correlation(k) is none and ratio.covariance(k) == 0.0

  [part] = ratio.breakdown() else panic("expected one source")
  expect part.name == "k" and part.sensitivity == 0.0 and part.share == 0.0
}

test "so is a circumference over its diameter" {
  d = reading("d", 18.7, 0.1)
  ratio = d.times(3.14159).divided_by(d)
  expect "{ratio}" == "3.14159 ± 0.00000"
  expect ratio.correlation(d) is none and ratio.covariance(d) == 0.0
  expect ratio.breakdown().map(part => (part.sensitivity, part.share)) == [(0.0, 0.0)]
}

test "a real remainder stays" {
  k = reading("k", 6.53, 0.01)
  rest = k.times(1.000000000001).minus(k)
  expect "{rest}" == "(6.531 ± 0.010)e-12" and rest.correlation(k) == 1.0

  x = reading("x", 10_000_000.0, 1.0)
  expect "{x.hypot(1).minus(x)}" == "(5.02914190 ± 0.00000050)e-8 (digits lost to rounding)"
}
