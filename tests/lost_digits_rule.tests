// Worked examples of when the warning of lost digits comes and goes, and of how it's printed.
import measured { Measurement, exact, line, mean, reading, repeats }
import ./calculations { mean_width }
import ./helpers { clock, far, is_close }

const light_speed = 299_792_458

fn lorentz_factor(speed: Measurement) -> Measurement {
  exact(1.0).divided_by(exact(1.0).minus(speed.divided_by(light_speed).pow(2)).sqrt())
}

fn kinetic_energy(speed: Measurement) -> Measurement {
  lorentz_factor(speed).minus(1).times(light_speed).times(light_speed)
}

test "an energy that's left when large numbers cancel says that it has lost digits" {
  energy = kinetic_energy(reading("v", 10.0, 0.01))  // The right answer is 50.00 ± 0.10.
  expect "{energy}" == "59.87 ± 0.10 (digits lost to rounding)" and energy.has_lost_digits()
}

test "a fast body's energy keeps its digits, and so does a formula that doesn't cancel" {
  expect "{kinetic_energy(reading("v", 1_000_000.0, 1000.0))}" == "(5.000 ± 0.010)e11"
  expect "{reading("v", 10.0, 0.01).pow(2).divided_by(2)}" == "50.00 ± 0.10"
}

test "a reading that a large number swallows has lost digits" {
  total = reading("offset", 0.03, 0.0001).plus(clock)
  expect "{total}" == "429228004229873.00000 ± 0.00010 (digits lost to rounding)"
}

test "a single reading with more digits than a float holds has lost digits" {
  frequency = reading("f", 429_228_004_229_873.03, 0.0001)
  expect "{frequency}" == "429228004229873.00000 ± 0.00010 (digits lost to rounding)"
}

test "a reading has lost digits just if its uncertainty is under half the gap between floats" {
  scale = F64(each(1, -1)).ldexp(each(-900, 0, 900))
  value = F64(clock) * scale
  expect reading("f", value, 0.0312 * scale.abs()).has_lost_digits()
  expect not reading("f", value, 0.03125 * scale.abs()).has_lost_digits()
}

test "the warning of lost digits stays when a large value is added and taken away again" {
  total = reading("offset", 0.03, 0.0001).plus(clock)
  for offset in [total.minus(clock), total.minus(F64(clock))] {
    expect "{offset}" == "0.00000 ± 0.00010 (digits lost to rounding)"
  }

  // This sum happens to be exact, but it prints as 429228004229873.06000.
  expect reading("offset", 0.0625, 0.0001).plus(clock).minus(clock).has_lost_digits()
}

test "the warning of lost digits goes when the rounding is small beside a later uncertainty" {
  factor = lorentz_factor(reading("v", 10.0, 0.01))
  expect factor.has_lost_digits()
  expect "{factor.times(reading("mass", 1000.0, 1.0))}" == "1000.0 ± 1.0"

  total = reading("offset", 0.03, 0.0001).plus(clock)
  expect "{total.plus(reading("drift", 0.0, 0.5))}" == "429228004229873.00 ± 0.50"
}

test "a measurement minus itself has no rounding left" {
  total = reading("offset", 0.03, 0.0001).plus(clock)
  overflowed = exact(1e300).plus(1).minus(1e300).times(1e300).plus(reading("x", 1.0, 0.1))
  for m in [total, overflowed] {
    expect m.has_lost_digits() and "{m.minus(m)}" == "0 ± 0"
    expect not m.minus(m).plus(reading("fine", 0.0, 1e-30)).has_lost_digits()
  }
}

test "results that differ only in their rounding still cancel, trials and all" {
  root = reading("x", 0.1, 0.1).sqrt()  // This has no value in some trials.
  expect "{root.plus(0.001).plus(clock).minus(root.plus(0.002).plus(clock))}" == "0 ± 0"
}

test "a result with no uncertainty never has lost digits" {
  expect "{reading("x", -800.0, 1.0).exp()}" == "0 ± 0"
  expect not exact(0.03).plus(clock).has_lost_digits()
  expect not reading("f", 429_228_004_229_873.03, 0.0).has_lost_digits()
}

test "the warning of lost digits comes after the one for a curve, with any number of digits" {
  both = reading("field", 0.1, 0.04).pow(2).plus(clock)
  expect "{both}" == "429228004229873.0000 ± 0.0080 (too curved to trust) (digits lost to rounding)"

  digits = each(1..=17)
  expect both.format(digits)
    == "{both.rounded(digits)} (too curved to trust) (digits lost to rounding)"
}

test "the mean of many differences of timestamps has lost digits, whatever they're named" {
  set_time_limit(120s)
  (start, end) = each(("start", "end"), ("a", "b"), ("rise", "fall"))
  expect "{mean_width(10_000, 1.8e9, start, end)}"
    == "0.099999905 ± 0.000000014 (digits lost to rounding)"
  expect "{mean_width(1000, 1.8e9, start, end)}"
    == "0.099999905 ± 0.000000045 (digits lost to rounding)"
}

test "timestamps that are plain numbers lose the same digits as readings do" {
  count = each(10, 1000, 10_000)
  width = mean(List.filled_by(count, i => {
    reading("jitter {i}", 0.0, 1.4e-6).plus(exact(1.8e9 + 0.1 + F64(i)).minus(1.8e9 + F64(i)))
  }))

  expect width.has_lost_digits() == (count > 10)
}

test "repeats that are finer than their floats have lost digits" {
  x = repeats("x", List.filled(9, 1e15) + [1_000_000_000_000_000.125])
  expect x.has_lost_digits() and is_close(x.uncertainty, 0.0125)
  expect "{x.interval()}".ends_with("(95%, k = 2.26) (digits lost to rounding)")
}

test "the rounding of a mean of repeats adds to that of the repeats themselves" {
  // Both may be 0.0625 too low, and the mean is rounded down by as much again.
  x = repeats("x", [1e15, 1_000_000_000_000_000.125])
  expect x.has_lost_digits()
  expect not repeats("x", [1e15, 1_000_000_000_000_000.25]).has_lost_digits()
}

test "xs that have all been rounded one way move a line, and leave its slope alone" {
  // The xs are each 0.03 more than their floats, so the y here should be 999.97.
  xs = [0.03, 1000.03, 2000.03].map(x => x + F64(far))
  fitted = line("a", xs, [0.001, 999.998, 2000.001])
  expect "{fitted.y_at(far + 1000)}" == "1000.0000 ± 0.0014 (digits lost to rounding)"
}

test "the slope of xs that may truly be equal could be anything" {
  slope = line("a", [0.0, 0.0, 0.125].map(x => x + F64(far)), [1.0, 1.001, 2.0]).slope()
  fine = reading("fine", 0.0, 1e-30)
  expect slope.plus(reading("coarse", 0.0, 1e300)).has_lost_digits()
  expect not slope.minus(slope).plus(fine).has_lost_digits()
}

test "a scatter that's only rounding has lost digits" {
  expect line("a", [1.0, 2.0, 3.0], [0.1, 0.2, 0.3]).y_at(2).has_lost_digits()
  expect "{line("a", [2.0, 4.0, 6.0], [0.206, 0.403, 0.600]).slope()}"
    == "0.098500000000000000 ± 0.000000000000000012 (digits lost to rounding)"
}
