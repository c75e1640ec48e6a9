// Prints a value and its uncertainty, rounded to the same decimal place.
//
// It works on a float's decimal digits, as integers. Scaling by a float power of ten would add
// errors of its own, and overflow at the ends of the range.

part proofs/printing

// How many significant digits of an uncertainty to show. An F64 has at most 17.
pub type Digits = Int where 1 <= it <= 17

// A value and its uncertainty as they're printed. Both are to be multiplied by 10^exponent.
pub data Rounded { value: Text, uncertainty: Text, exponent: Int }

pub Rounded is Shown {
  fn text(self) -> Text {
    both = "{@value} ± {@uncertainty}"
    if @exponent == 0 { both } else { "({both})e{@exponent}" }
  }
}

// Rounds the uncertainty to so many significant digits, and the value to the same place. With no
// uncertainty, that place is the value's last.
pub fn round(value: F64, uncertainty: F64, digits: Digits) -> Rounded {
  require value.is_finite(), uncertainty.is_finite()

  claim result.shows(value, uncertainty, digits)
  claim decimals_in(result.value) == decimals_in(result.uncertainty)

  center = Number.of_float(value)
  spread = Number.of_float(uncertainty)
  place = if spread.digits == 0 { center.exponent } else { spread.last_place(digits) }
  shown_center = center.rounded(place)
  shown_spread = spread.rounded(place)

  // An exponent is used where the plain form would be long, and padded with zeros.
  first = max(shown_center.first_place() else place, shown_spread.first_place() else place)
  exponent = if first < -4 or (first >= 6 and place > 0) { first } else { 0 }
  Rounded {
    value: shown_center.written(place, exponent),
    uncertainty: shown_spread.written(place, exponent),
    exponent,
  }
}

// Says whether this is the value and the uncertainty, both rounded to the right decimal place.
pub spec fn Rounded.shows(self, value: F64, uncertainty: F64, digits: Int) -> Bool {
  any place: Int {
    @shows_at(shortest_digits(value), shortest_digits(uncertainty), digits, place)
  }
}

spec fn Rounded.shows_at(
  self,
  value: Number,
  uncertainty: Number,
  digits: Int,
  place: Int,
) -> Bool {
  (if uncertainty.digits == 0 { place == value.exponent } else { uncertainty.keeps(digits, place) })
    and spells(@value, value.count_at(place), place - @exponent)
    and spells(@uncertainty, uncertainty.count_at(place), place - @exponent)
}

// The decimal number that a float prints as. It's only asked of finite ones.
spec fn shortest_digits(x: F64) -> Number {
  (digits, exponent) = x.decimal_digits() else (0, 0)
  Number { digits, exponent }
}

// The nearest whole number of units of 10^place. A tie goes away from zero.
spec fn Number.count_at(self, place: Int) -> Int {
  // Rounding never moves a number by more than half a unit.
  claim if place > @exponent {
    2 * (result * pow10(place - @exponent) - @digits).abs() <= pow10(place - @exponent)
  }

  if place <= @exponent { return @digits * pow10(@exponent - place) }
  unit = pow10(place - @exponent)
  size = (2 * @digits.abs() + unit) / (2 * unit)
  if @digits < 0 { -size } else { size }
}

// Says whether rounding to this place leaves so many significant digits, and going on to the next
// place would leave more.
spec fn Number.keeps(self, digits: Int, place: Int) -> Bool {
  pow10(digits - 1) <= @count_at(place).abs() < pow10(digits)
    and @count_at(place - 1).abs() >= pow10(digits)
}

// Counts the characters after the decimal point.
pub spec fn decimals_in(number: Str) -> Int {
  if number.bytes.find('.') is some(point) { number.size - point - 1 } else { 0 }
}

// Says whether the text is the number count * 10^place, with just the decimals that reach that
// place. So "-1.50" spells -150 at place -2, and "680" spells 68 at place 1.
spec fn spells(text: Str, count: Int, place: Int) -> Bool {
  decimals_in(text) == max(-place, 0)
    and parsed_int(without_point(text)) == some(count * pow10(max(place, 0)))
    and text.starts_with("-") == (count < 0)
}

spec fn without_point(number: [u8]) -> [u8] {
  if number.find('.') is some(point) { number[..point] + number[point + 1..] } else { number }
}

// The number digits * 10^exponent. A place is a power of ten too, so hundredths are place -2.
type Number { digits: Int, exponent: Int }
  claim @digits.abs() < 100_000_000_000_000_000

fn Number.of_float(x: F64) -> Number {
  (digits, exponent) = x.decimal_digits() else panic("a finite number has digits")
  Number { digits, exponent }
}

// Returns the place of the first significant digit, or none for zero.
fn Number.first_place(self) -> Int? {
  claim result
    == if @digits == 0 { none } else { some(@exponent + decimal(@digits.abs()).size - 1) }

  if @digits == 0 { none } else { @exponent + "{@digits.abs()}".size - 1 }
}

// Returns the place to round to, to be left with so many significant digits.
fn Number.last_place(self, digits: Digits) -> Int {
  claim @keeps(digits, result)

  first = @first_place() else panic("zero has no significant digits")
  place = first - digits + 1

  // Rounding may carry into a new digit, and then 0.0996 is 0.10, not 0.100.
  rounded = @rounded(place)
  proof rounding_may_carry(self, digits, place)
  proof count_has_digits(rounded, place, digits)
  if rounded.first_place() == first { place } else { place + 1 }
}

// Returns the nearest multiple of 10^place. A tie goes away from zero.
fn Number.rounded(self, place: Int) -> Number {
  claim result.exponent >= place
  claim result.digits * pow10(result.exponent - place) == @count_at(place)
  claim if place <= @exponent { result == self }
  claim if 0 < place - @exponent <= 17 {
    result.exponent == place
      and 2 * (result.digits * Int.pow(10, place - @exponent) - @digits).abs()
        <= Int.pow(10, place - @exponent)
  }

  extra = place - @exponent
  if extra <= 0 { return self }
  proof pow10_is_power(extra)
  prove if extra > 17 { @count_at(place) == 0 } by { pow10_grows(18, extra) }

  if extra > 17 { return Number { digits: 0, exponent: place } }

  unit = Int.pow(10, extra)
  Number { digits: @digits.sign() * ((@digits.abs() + unit / 2) / unit), exponent: place }
}

// Writes a multiple of 10^place down to that place, in units of 10^exponent.
fn Number.written(self, place: Int, exponent: Int) -> Text {
  proved require @exponent >= place

  claim spells(result, @digits * pow10(@exponent - place), place - exponent)

  last = min(place, exponent)
  units = if @digits == 0 { "0" } else { "{@digits.abs()}" + "0".repeat(@exponent - last) }
  sign = if @digits < 0 { "-" } else { "" }

  spec size = @digits.abs() * pow10(@exponent - last)
  prove is_numeral(units, size) by {
    trailing_zeros(decimal(@digits.abs()), "0".repeat(@exponent - last))
  }

  proof pow10_of_sum(@exponent - place, place - last)
  prove (if @digits < 0 { -size } else { size })
    == @digits * pow10(@exponent - place) * pow10(place - last)

  decimals = exponent - last
  if decimals == 0 { return "{sign}{units}" }
  padded = units.pad_start(decimals + 1, '0')
  point = padded.size - decimals
  prove is_numeral(padded, size) by {
    leading_zeros(repeated_byte('0', decimals + 1 - units.char_count()), units)
  }

  proof point_inserted(sign, padded, point)
  "{sign}{padded[..point]}.{padded[point..]}"
}
