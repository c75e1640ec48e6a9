// Lemmas for the claims in printing.stet.

part of printing

// Says whether the text is all digits, and they spell this number.
spec fn is_numeral(text: [u8], number: Int) -> Bool {
  text.size > 0 and text.all(c => '0' <= c <= '9') and value_of_digits(text, 10) == number
}

proof fn trailing_zeros(digits: [u8], zeros: [u8]) {
  require every c in zeros { c == '0' }
  decreases zeros.size

  claim value_of_digits(digits + zeros, 10) == value_of_digits(digits, 10) * pow10(zeros.size)

  if zeros.size > 0 { trailing_zeros(digits, zeros[..zeros.size - 1]) }
}

proof fn leading_zeros(zeros: [u8], digits: [u8]) {
  require every c in zeros { c == '0' }
  decreases digits.size

  claim value_of_digits(zeros + digits, 10) == value_of_digits(digits, 10)

  if digits.size > 0 {
    leading_zeros(zeros, digits[..digits.size - 1])
  } else {
    trailing_zeros([], zeros)
  }
}

proof fn point_inserted(sign: [u8], digits: [u8], point: Int) {
  require sign == "" or sign == "-", digits.all(c => '0' <= c <= '9'), 0 < point <= digits.size

  spec text = sign + digits[..point] + "." + digits[point..]
  claim text.find('.') == some(sign.size + point)
  claim without_point(text) == sign + digits
  claim text.starts_with("-") == (sign == "-")
}

proof fn pow10_is_power(n: Int) { claim pow10(n) == Int(10).power(n) }

proof fn digit_count(n: Int) {
  require n > 0

  claim pow10(decimal(n).size - 1) <= n < pow10(decimal(n).size)
}

// A number that ends at or before a place has as many digits down to there as its first place says.
proof fn count_has_digits(number: Number, place: Int, digits: Int) {
  require number.exponent >= place, digits >= 1

  spec count = (number.digits * pow10(number.exponent - place)).abs()
  claim (pow10(digits - 1) <= count < pow10(digits))
    == (number.digits != 0
      and number.exponent + decimal(number.digits.abs()).size == place + digits)

  if number.digits != 0 {
    size = decimal(number.digits.abs()).size
    zeros = number.exponent - place
    scaled_digits(number.digits.abs(), zeros)
    if size + zeros > digits { pow10_grows(digits, size + zeros - 1) }
  }
}

proof fn scaled_digits(n: Int, zeros: Int) {
  require n > 0, zeros >= 0

  claim pow10(decimal(n).size + zeros - 1) <= n * pow10(zeros) < pow10(decimal(n).size + zeros)

  digit_count(n)
  pow10_of_sum(decimal(n).size - 1, zeros)
}

// If a number has `size` digits down to a place, rounding there keeps that many or carries into 1
// followed by zeros.
proof fn count_bounds(number: Number, place: Int, size: Int) {
  require number.digits != 0, size >= 1
  require number.exponent + decimal(number.digits.abs()).size == place + size

  claim pow10(size - 1) <= number.count_at(place).abs() <= pow10(size)

  n = number.digits.abs()
  if place <= number.exponent {
    scaled_digits(n, number.exponent - place)
  } else {
    digit_count(n)
    pow10_of_sum(size - 1, place - number.exponent)
  }
}

proof fn carried_quotient(n: Int, unit: Int, count: Int) {
  require unit > 0, n >= 0, (2 * n + unit) / (2 * unit) == 10 * count

  claim (2 * n + 10 * unit) / (2 * (10 * unit)) == count
}

// Of the place of a number's last wanted digit and the one before, one leaves that many digits.
proof fn rounding_may_carry(number: Number, digits: Int, place: Int) {
  require number.digits != 0, digits >= 1
  require number.exponent + decimal(number.digits.abs()).size == place + digits

  claim pow10(digits - 1) <= number.count_at(place).abs()
  claim number.keeps(
    digits,
    if number.count_at(place).abs() < pow10(digits) { place } else { place + 1 },
  )

  count_bounds(number, place, digits)
  count_bounds(number, place - 1, digits + 1)
  n = number.digits.abs()
  if place > number.exponent and number.count_at(place).abs() == pow10(digits) {
    carried_quotient(n, pow10(place - number.exponent), pow10(digits - 1))
  }
}
