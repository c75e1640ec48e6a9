import measured { Measurement, exact, reading }
import ./helpers { clock }

const light_speed = 299_792_458

fn lorentz_factor(speed: Measurement) -> Measurement {
  exact(1.0).divided_by(exact(1.0).minus(speed.divided_by(light_speed).pow(2)).sqrt())
}

fn kinetic_energy(speed: Measurement) -> Measurement {
  lorentz_factor(speed).minus(1).times(light_speed).times(light_speed)
}

test "an energy that's left when large numbers cancel says that it has lost digits" {
  energy = kinetic_energy(reading("v", 10.0, 0.01))  // The right answer is 50.00 ± 0.10.
  expect "{energy}" == "59.87 ± 0.10 (digits lost to rounding)" and energy.has_lost_digits()
}

test "a faster body keeps its digits, and so does a formula that doesn't cancel" {
  expect "{kinetic_energy(reading("v", 1_000_000.0, 1000.0))}" == "(5.000 ± 0.010)e11"
  expect "{reading("v", 10.0, 0.01).pow(2).divided_by(2)}" == "50.00 ± 0.10"
}

test "a reading that a large number swallows has lost digits" {
  total = reading("offset", 0.03, 0.0001).plus(clock)
  expect "{total}" == "429228004229873.00000 ± 0.00010 (digits lost to rounding)"
}

test "so has a single reading with more digits than a float holds" {
  frequency = reading("f", 429_228_004_229_873.03, 0.0001)
  expect "{frequency}" == "429228004229873.00000 ± 0.00010 (digits lost to rounding)"
}

test "a reading has lost digits just if its uncertainty is under half the gap between floats" {
  scale = F64(each(1, -1)).ldexp(each(-900, 0, 900))
  value = F64(clock) * scale
  expect reading("f", value, 0.0312 * scale.abs()).has_lost_digits()
  expect not reading("f", value, 0.03125 * scale.abs()).has_lost_digits()
}

test "the warning stays when the large value is taken away again" {
  total = reading("offset", 0.03, 0.0001).plus(clock)
  for offset in [total.minus(clock), total.minus(F64(clock))] {
    expect "{offset}" == "0.00000 ± 0.00010 (digits lost to rounding)"
  }

  // This sum happens to be exact, but it prints as 429228004229873.06000.
  expect reading("offset", 0.0625, 0.0001).plus(clock).minus(clock).has_lost_digits()
}

test "the warning goes when the rounding is small beside a later uncertainty" {
  factor = lorentz_factor(reading("v", 10.0, 0.01))
  expect factor.has_lost_digits()
  expect "{factor.times(reading("mass", 1000.0, 1.0))}" == "1000.0 ± 1.0"

  total = reading("offset", 0.03, 0.0001).plus(clock)
  expect "{total.plus(reading("drift", 0.0, 0.5))}" == "429228004229873.00 ± 0.50"
}

test "a measurement minus itself has no rounding left" {
  total = reading("offset", 0.03, 0.0001).plus(clock)
  overflowed = exact(1e300).plus(1).minus(1e300).times(1e300).plus(reading("x", 1.0, 0.1))
  for m in [total, overflowed] {
    expect m.has_lost_digits() and "{m.minus(m)}" == "0 ± 0"
    expect not m.minus(m).plus(reading("fine", 0.0, 1e-30)).has_lost_digits()
  }
}

test "results that differ only in their rounding still cancel, trials and all" {
  root = reading("x", 0.1, 0.1).sqrt()  // This has no value in some trials.
  expect "{root.plus(0.001).plus(clock).minus(root.plus(0.002).plus(clock))}" == "0 ± 0"
}

test "a result with no uncertainty never has lost digits" {
  expect "{reading("x", -800.0, 1.0).exp()}" == "0 ± 0"
  expect not exact(0.03).plus(clock).has_lost_digits()
  expect not reading("f", 429_228_004_229_873.03, 0.0).has_lost_digits()
}

test "the warning comes after the one for a curve, with any number of digits" {
  both = reading("field", 0.1, 0.04).pow(2).plus(clock)
  expect "{both}" == "429228004229873.0000 ± 0.0080 (too curved to trust) (digits lost to rounding)"

  digits = each(1..=17)
  expect both.format(digits)
    == "{both.rounded(digits)} (too curved to trust) (digits lost to rounding)"
}
