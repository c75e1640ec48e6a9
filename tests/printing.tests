import measured { Digits, exact, reading }

fn printed(value: F64, uncertainty: F64) -> Text { "{reading("x", value, uncertainty)}" }

test printed {
  9.81234, 0.03449     => "9.812 ± 0.034"
  -9.8, 0.002          => "-9.8000 ± 0.0020"
  123.456, 12.3        => "123 ± 12"
  12345.0, 678.0       => "12350 ± 680"
  299792458.04, 1.2    => "299792458.0 ± 1.2"
  0.00012345, 0.000011 => "0.000123 ± 0.000011"
}

test "rounding may carry into a new digit" {
  expect printed(1.23456, 0.0996) == "1.23 ± 0.10"
  expect printed(1234.0, 99.5) == "1230 ± 100"
  expect printed(9.9996, 0.012) == "10.000 ± 0.012"
  expect printed(9.9996e-7, 1.2e-9) == "(1.0000 ± 0.0012)e-6"
}

test "a tie in the written digits goes away from zero" {
  expect printed(1.005, 0.125) == "1.01 ± 0.13"
  expect printed(-1.005, 0.145) == "-1.01 ± 0.15"
}

test "a value that rounds to zero has no sign" {
  expect printed(each(-0.0, -0.004, -1e-300), 0.5) == "0.00 ± 0.50"
  expect printed(-3.0, 4500.0) == "0 ± 4500"
}

test "large and small numbers share an exponent" {
  expect printed(6.6743e-11, 1.5e-15) == "(6.67430 ± 0.00015)e-11"
  expect printed(5.9722e24, 6e20) == "(5.97220 ± 0.00060)e24"
  expect printed(0.0, 2.5e-9) == "(0.0 ± 2.5)e-9"
  expect printed(F64.max_value(), F64.max_value()) == "(1.8 ± 1.8)e308"
  expect printed(5e-324, 5e-324) == "(5.0 ± 5.0)e-324"
}

test "an exponent is shared from a million up, if the numbers are rounded to tens or more" {
  expect printed(999_994.0, 120.0) == "999990 ± 120"
  expect printed(999_995.0, 120.0) == "(1.00000 ± 0.00012)e6"
  expect printed(-1e6, 120.0) == "(-1.00000 ± 0.00012)e6"
  expect printed(1e6, 99.0) == "1000000 ± 99"
  expect printed(1e15, 99.0) == "1000000000000000 ± 99"
  expect printed(5.0, 990_000.0) == "0 ± 990000"
  expect printed(5.0, 1e6) == "(0.0 ± 1.0)e6"
}

test "an exponent is shared if both numbers are under 0.0001" {
  expect printed(0.000099, 0.000012) == "(9.9 ± 1.2)e-5"
  expect printed(0.0000996, 0.000012) == "0.000100 ± 0.000012"
  expect printed(0.00001, 0.0001) == "0.00001 ± 0.00010"
  expect printed(-0.0001, 1e-9) == "-0.0001000000 ± 0.0000000010"
}

test "a value with no uncertainty is printed in full" {
  x = reading("x", 9.81, 0.02)
  expect "{x.minus(x)}" == "0 ± 0"
  expect "{exact(3.125)}" == "3.125 ± 0.000"
  expect "{exact(12000.0)}" == "12000 ± 0"
}

test "the caller can choose the number of digits" {
  x = reading("x", 9.81234, 0.03449)
  expect x.format(1) == "9.81 ± 0.03" and x.format(3) == "9.8123 ± 0.0345"
}

test "a formula that's too curved says so" {
  expect "{reading("x", 0.0, 0.1).cos()}" == "1 ± 0 (too curved to trust)"
}

test "the warning of a curve comes with any number of digits, and only for a flagged formula" {
  digits = each(1..=17)
  scale = each(1.0, 1e-20)
  sharp = reading("x", 1.0, 0.5).exp().times(scale)
  gentle = reading("x", 1.0, 0.05).exp().times(scale)
  expect sharp.format(digits) == "{sharp.rounded(digits)} (too curved to trust)"
  expect gentle.format(digits) == "{gentle.rounded(digits)}"
}

test "rounded has two digits unless it's asked for more" {
  x = reading("x", 0.1, 0.3)
  expect "{x.rounded()}" == "0.10 ± 0.30"
  expect "{x.rounded(17)}" == "0.10000000000000000 ± 0.30000000000000000"
}

fn decimals(number: Str) -> Int { number.cut('.').1?.size else 0 }

fn read_back(number: Str, exponent: Int) -> F64 {
  "{number}e{exponent}".to_float() else panic("{number} isn't a number")
}

type Mantissa = Int where -1_000_000_000 <= it <= 1_000_000_000
type Spread = Int where 1 <= it <= 1_000_000
type Scale = Int where -280 <= it <= 280
type Gap = Int where -9 <= it <= 9
type FewDigits = Int where 1 <= it <= 4

test "both numbers are rounded to the uncertainty's last digit" (
  mantissa: Mantissa,
  spread: Spread,
  scale: Scale,
  gap: Gap,
  digits: FewDigits,
) {
  x = reading("x", F64.from_decimal(mantissa, scale), F64.from_decimal(spread, scale + gap))
  shown = x.rounded(digits)
  uncertainty = read_back(shown.uncertainty, shown.exponent)
  place = (uncertainty.log10() + 1e-9).floor() - F64(digits - 1)
  unit = F64.pow(10.0, place)

  for (text, actual) in [(shown.value, x.value), (shown.uncertainty, x.uncertainty)] {
    number = read_back(text, shown.exponent)
    slack = 1e-14 * actual.abs()
    expect F64(decimals(text)) == max(F64(shown.exponent) - place, 0.0)
    expect number.is_near(actual, unit / 2.0 + slack)
    expect number.is_near((number / unit).round() * unit, slack)
  }
}

test "any reading prints with matching decimals" (value: F64, uncertainty: F64, digits: Digits) {
  x = reading("x", value, uncertainty.abs()) catch :not_finite { return }
  shown = x.rounded(digits)
  expect decimals(shown.value) == decimals(shown.uncertainty)
}
