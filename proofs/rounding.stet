// Lemmas for the claims in rounding.stet.

part of rounding

// Says whether the text is all digits, and they spell this number.
spec fn is_numeral(text: [u8], number: Int) -> Bool {
  text.size > 0 and text.all(c => '0' <= c <= '9') and value_of_digits(text, 10) == number
}

proof fn trailing_zeros(digits: [u8], zeros: [u8]) {
  require every c in zeros { c == '0' }
  decreases zeros.size

  claim value_of_digits(digits + zeros, 10) == value_of_digits(digits, 10) * pow10(zeros.size)

  if zeros.size > 0 { trailing_zeros(digits, zeros[..zeros.size - 1]) }
}

proof fn leading_zeros(zeros: [u8], digits: [u8]) {
  require every c in zeros { c == '0' }
  decreases digits.size

  claim value_of_digits(zeros + digits, 10) == value_of_digits(digits, 10)

  if digits.size > 0 {
    leading_zeros(zeros, digits[..digits.size - 1])
  } else {
    trailing_zeros([], zeros)
  }
}

proof fn signed_numeral(sign: [u8], digits: [u8], number: Int) {
  require sign == "" or sign == "-", is_numeral(digits, number)

  claim parsed_int(sign + digits) == some(if sign == "-" { -number } else { number })
  claim (sign + digits).find('.') is none
  claim (sign + digits).starts_with("-") == (sign == "-")
}

proof fn point_inserted(sign: [u8], digits: [u8], point: Int) {
  require sign == "" or sign == "-", digits.all(c => '0' <= c <= '9'), 0 < point <= digits.size

  spec text = sign + digits[..point] + "." + digits[point..]
  claim text.find('.') == some(sign.size + point)
  claim without_point(text) == sign + digits
  claim text.starts_with("-") == (sign == "-")
}
