// The independent sources of error, and a result's sensitivity to each.

// An original reading. Its name is its identity.
pub data Source {
  name: Text,
  value: F64,
  uncertainty: F64,
  degrees_of_freedom: F64?,  // This is none if they're unlimited.
}
  where value.is_finite(),
    uncertainty.is_finite(),
    uncertainty >= 0.0,
    is_valid_freedom(degrees_of_freedom)

fn is_valid_freedom(degrees_of_freedom: F64?) -> Bool {
  if degrees_of_freedom is some(count) { count.is_finite() and count >= 1.0 } else { true }
}

// Says whether the two are one reading, which is when they have the same name and numbers.
pub spec fn Source.is_same_as(self, other: Source) -> Bool {
  @is_reading(other.name, other.value, other.uncertainty)
    and @degrees_of_freedom == other.degrees_of_freedom
}

// So nothing that's worked out from a source can depend on how it was made.
pub proof fn a_source_is_just_its_name_and_numbers(a: Source, b: Source) {
  require a.is_same_as(b)

  claim a == b
}

fn Source.numbers(self) -> (F64, F64, F64?) { (@value, @uncertainty, @degrees_of_freedom) }

// A line's two sources are named after it, with these endings. That's all that marks them as a
// pair, since a source can't show how it was made.
const level_ending = " level"
const slope_ending = " slope"

pub fn level_name(line: Str) -> Text { "{line}{level_ending}" }

pub fn slope_name(line: Str) -> Text { "{line}{slope_ending}" }

// Returns the name of the line whose level or slope would have this name.
pub fn line_name(source_name: Str) -> Str? {
  source_name.strip_suffix(level_ending) else source_name.strip_suffix(slope_ending)
}

// How far a result moves for each unit that one source moves.
pub data Term { source: Frozen<Source>, sensitivity: F64 }

// Strict order means that no name is repeated.
pub spec fn is_in_order(terms: [Term]) -> Bool {
  every i in 0..terms.size {
    every j in 0..i { terms[j].source.name < terms[i].source.name }
  }
}

pub spec fn has_name(terms: [Term], name: Str) -> Bool {
  any term in terms { term.source.name == name }
}

pub spec fn has_reading(terms: [Term], name: Str, value: F64, uncertainty: F64) -> Bool {
  any term in terms { term.source.is_reading(name, value, uncertainty) }
}

// This leaves out the degrees of freedom, so it takes `is_same_as` to identify a source.
spec fn Source.is_reading(self, name: Str, value: F64, uncertainty: F64) -> Bool {
  @name == name and @value == value and @uncertainty == uncertainty
}

// Says whether the terms have this sensitivity to the source. It's 0 if they don't use the source.
pub spec fn is_carried(terms: [Term], source: Source, sensitivity: F64) -> Bool {
  (sensitivity == 0.0 or has_name(terms, source.name)) and every term in terms {
    if term.source.name == source.name {
      term.source.is_same_as(source) and identical(term.sensitivity, sensitivity)
    }
  }
}

// Says whether a source on the left and a different one on the right have the same name.
pub spec fn has_clash(left: [Term], right: [Term]) -> Bool {
  any a in left {
    any b in right {
      a.source.name == b.source.name and not a.source.is_same_as(b.source)
    }
  }
}

// How far the result moves when the source is off by its standard uncertainty. It has a sign.
pub fn Term.shift(self) -> F64 { @sensitivity * @source.uncertainty }

// Returns the root of the sum of the squared shifts, or none if that or any shift isn't finite.
pub fn combined_uncertainty(terms: [Term]) -> F64? {
  claim if result is some(total) { total.is_finite() and total >= 0.0 }
  claim if result is not none {
    every term in terms { term.shift().is_finite() }
  }

  claim if result is some(total) {
    every term in terms { term.shift().abs() <= total }
  }

  if terms.any(term => not term.shift().is_finite()) { return none }

  var largest = 0.0
  for at, term in terms {
    invariant largest.is_finite() and largest >= 0.0
    invariant every done in terms[..at] { done.shift().abs() <= largest }
    invariant largest == 0.0 or any done in terms[..at] { done.shift().abs() == largest }

    largest = max(largest, term.shift().abs())
  }

  if largest == 0.0 { return 0.0 }

  // Dividing by the largest keeps the squares from overflowing or vanishing.
  var squares = 0.0
  for at, term in terms {
    invariant squares >= 0.0
    invariant every done in terms[..at] { done.shift().abs() != largest or squares >= 1.0 }

    proof scaled_square(term.shift(), largest)
    squares += (term.shift() / largest).powi(2)
  }

  prove squares >= 1.0
  total = largest * squares.sqrt()
  if total.is_finite() { total } else { none }
}

// A source, with two results' sensitivities to it. That's 0 for a result that doesn't use it.
pub data Pair { source: Frozen<Source>, left: F64, right: F64 }

spec fn keeps_sources(pairs: [Pair], terms: [Term]) -> Bool {
  every term in terms {
    any pair in pairs { pair.source.is_same_as(term.source) }
  }
}

// Two different readings have this name.
pub data NameClash { name: Text }

// Merges two lists of terms that are in order of name, so that a shared source comes out once.
pub fn pair_up(left: [Term], right: [Term]) -> List<Pair> {
  proved require is_in_order(left), is_in_order(right)

  claim fails == has_clash(left, right)
  claim if succeeds {
    every a in 0..result.size {
      every b in 0..a { result[b].source.name < result[a].source.name }
    }
  }

  claim if succeeds {
    every name: Text {
      (any pair in result { pair.source.name == name })
        == (has_name(left, name) or has_name(right, name))
    }
  }

  claim if succeeds { keeps_sources(result, left) and keeps_sources(result, right) }
  claim if succeeds {
    every pair in result {
      is_carried(left, pair.source, pair.left) and is_carried(right, pair.source, pair.right)
    }
  }

  var pairs = List<Pair>(), i = 0, j = 0
  pairs.reserve(max(left.size, right.size))
  while i < left.size or j < right.size {
    // The pairs so far are in order, and all come before the terms that are left.
    invariant every a in 0..pairs.size {
      every b in 0..a { pairs[b].source.name < pairs[a].source.name }
    }

    invariant every pair in pairs { i == left.size or pair.source.name < left[i].source.name }
    invariant every pair in pairs { j == right.size or pair.source.name < right[j].source.name }
    invariant every name: Text {
      (any pair in pairs { pair.source.name == name })
        == (has_name(left[..i], name) or has_name(right[..j], name))
    }

    invariant i == 0 or j == right.size or left[i - 1].source.name < right[j].source.name
    invariant j == 0 or i == left.size or right[j - 1].source.name < left[i].source.name
    invariant not has_clash(left[..i], right) and not has_clash(left, right[..j])

    decreases left.size - i + right.size - j

    if j == right.size or (i < left.size and left[i].source.name < right[j].source.name) {
      pairs.push(Pair { source: left[i].source, left: left[i].sensitivity, right: 0.0 })
      i += 1
    } else if i == left.size or right[j].source.name < left[i].source.name {
      pairs.push(Pair { source: right[j].source, left: 0.0, right: right[j].sensitivity })
      j += 1
    } else {
      first = left[i].source
      second = right[j].source
      if first.numbers() != second.numbers() { fail NameClash { name: first.name } }

      pairs.push(Pair { source: first, left: left[i].sensitivity, right: right[j].sensitivity })
      i += 1
      j += 1
    }
  }

  pairs
}

// A part of a whole, squared, is from 0 to 1, and is 1 if it's all of it. Rounding keeps that true.
pub proof fn scaled_square(part: F64, whole: F64) {
  require whole.is_finite(), whole > 0.0, part.abs() <= whole

  claim 0.0 <= (part / whole).powi(2) <= 1.0
  claim if part.abs() == whole { (part / whole).powi(2) == 1.0 }

  prove (part / whole).abs() <= 1.0
  prove whole / whole == 1.0
  prove if part.abs() == whole { part == whole or part == -whole }
}
