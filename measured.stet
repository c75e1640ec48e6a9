// Measured values that remember their independent sources of error, so that formulas propagate
// uncertainty correctly even when the same reading enters more than once.

pub module

part analysis, arithmetic, functions, interval, line, propagation, repeats

import ./freedom
import ./grubbs
import ./operators { Operator }
import ./printing
import ./roundoff { Roundoff }
import ./slopes { Slope }
import ./sources { Pair, Source, Term }
import ./statistics
import ./steps { Step }
import ./student
import ./trials { Trials }

// Why a call has no answer.
pub type Problem =
  | not_finite  // A number that was passed in is NaN or infinite.
  | negative_uncertainty
  | name_clash(Text)  // Two readings have this name, but differ in one of their numbers.
  | division_by_zero
  | empty  // There's no mean of an empty list.
  | outside_domain(Text)  // The named function has no value there, as with the ln of -1.
  | no_slope(Text)  // The named function has no derivative there, as with the sqrt of 0 ± 0.1.
  | out_of_range  // A result, its uncertainty or a sensitivity doesn't fit in an F64.
  | too_few_degrees_of_freedom
  | coverage_out_of_range
  | too_few_repeats
  | too_few_points
  | unpaired_points  // A line was given more xs than ys, or fewer.
  | equal_xs

Problem is Shown {
  fn text(self) -> Text {
    match self {
      :not_finite => "a number is NaN or infinite"
      :negative_uncertainty => "an uncertainty is negative"
      :name_clash(name) => "two different readings are both named \"{name}\""
      :division_by_zero => "division by zero"
      :empty => "there are no measurements to average"
      :outside_domain(function) => "{function} isn't defined at this value"
      :no_slope(function) => "{function} has no slope at this value, so it can't carry an error"
      :out_of_range => "a result, its uncertainty or a sensitivity is out of range"
      :too_few_degrees_of_freedom => "a reading needs at least 1 degree of freedom"
      :coverage_out_of_range => "a coverage has to be from 50 to 99.99 percent"
      :too_few_repeats => "it takes at least two repeats to show their scatter"
      :too_few_points => "it takes at least three points to show their scatter about a line"
      :unpaired_points => "a line needs as many xs as ys"
      :equal_xs => "a line's xs are all equal, so it has no slope"
    }
  }
}

// A value, with its sensitivity to each reading that it was worked out from.
pub type Measurement {
  pub readonly value: F64,
  // The standard uncertainty, which is the size of a typical error.
  pub readonly uncertainty: F64,
  terms: List<Term>,  // In order of name.
  trials: Trials,
  roundoff: Roundoff,
}
  claim @value.is_finite() and @uncertainty.is_finite() and @uncertainty >= 0.0
  claim every term in @terms { term.shift().is_finite() }
  // No one source moves a result by more than all of them do together.
  claim every term in @terms { term.shift().abs() <= @uncertainty }
  claim sources.is_in_order(@terms)

// Says whether this was worked out from the named reading.
pub spec fn Measurement.has_source(self, name: Str) -> Bool { sources.has_name(@terms, name) }

// Says whether this was worked out from a reading that has this name, value and uncertainty,
// whatever its degrees of freedom. `has_source_with` asks about those.
pub spec fn Measurement.has_reading(self, name: Str, value: F64, uncertainty: F64) -> Bool {
  sources.has_reading(@terms, name, value, uncertainty)
}

// Says whether this was worked out from a reading that has this name and these degrees of freedom.
pub spec fn Measurement.has_source_with(self, name: Str, degrees_of_freedom: F64?) -> Bool {
  any term in @terms {
    term.source.name == name and term.source.degrees_of_freedom == degrees_of_freedom
  }
}

// Says whether this has each of the other's readings, with its numbers unchanged.
pub spec fn Measurement.keeps_readings_of(self, other: Measurement) -> Bool {
  every term in other.terms {
    any kept in @terms { kept.source.is_same_as(term.source) }
  }
}

// Says whether this has no uncertainty and no sources.
pub spec fn Measurement.is_exact(self) -> Bool {
  @uncertainty == 0.0 and every name: Text { not @has_source(name) }
}

// Says whether this has just the sources that the other has.
pub spec fn Measurement.has_sources_of(self, other: Measurement) -> Bool {
  @keeps_readings_of(other) and every name: Text { @has_source(name) == other.has_source(name) }
}

// Says whether this has the sources of both operands, and no others.
pub spec fn Measurement.joins_sources(self, left: Measurement, right: Measurement) -> Bool {
  @keeps_readings_of(left) and @keeps_readings_of(right) and every name: Text {
    @has_source(name) == (left.has_source(name) or right.has_source(name))
  }
}

// Says whether the two were worked out from different readings that have the same name.
pub spec fn Measurement.clashes_with(self, other: Measurement) -> Bool {
  sources.has_clash(@terms, other.terms)
}

// Returns a reading whose error is independent of all others. The name is its identity, so give
// each independent reading its own. Its degrees of freedom are unlimited unless they're given.
pub fn reading(
  name: Str,
  value: F64,
  uncertainty: F64,
  degrees_of_freedom: F64? = none,
) -> Measurement fails Problem {
  spec has_freedom = if degrees_of_freedom is some(n) { n.is_finite() and n >= 1.0 } else { true }
  claim succeeds
    == (value.is_finite() and uncertainty.is_finite() and uncertainty >= 0.0 and has_freedom)
  claim if succeeds { result.value == value and result.uncertainty == uncertainty }
  claim if succeeds { result.has_reading(name, value, uncertainty) }
  claim if succeeds { result.has_source_with(name, degrees_of_freedom) }
  claim if succeeds {
    every other: Text { result.has_source(other) == (other == name) }
  }

  if not value.is_finite() or not uncertainty.is_finite() { fail :not_finite }
  if uncertainty < 0.0 { fail :negative_uncertainty }
  if degrees_of_freedom is some(count) {
    if not count.is_finite() { fail :not_finite }
    if count < 1.0 { fail :too_few_degrees_of_freedom }
  }

  source = Source { name, value, uncertainty: uncertainty.abs(), degrees_of_freedom }
  of_source(source, roundoff.most_for(value).copysign(value))
}

// Returns the measurement that depends on this source alone. Rounding has moved its value by
// `known_rounding`, and by up to `most_rounding` more.
fn of_source(take source: Source, most_rounding: F64, known_rounding: F64 = 0.0) -> Measurement {
  Measurement {
    value: source.value,
    uncertainty: source.uncertainty,
    trials: trials.of_source(source.name, source.uncertainty),
    roundoff: roundoff.of_source(source, most_rounding, known_rounding),
    terms: [Term { source: Frozen.of(source), sensitivity: 1.0 }],
  }
}

// Returns independent readings that have the same uncertainty, named "name[0]", "name[1]" and so
// on.
pub fn readings(name: Str, values: [F64], uncertainty: F64) -> List<Measurement> fails Problem {
  List.filled_by(values.size, i => reading("{name}[{i}]", values[i], uncertainty))
}

// Returns a number that has no error, such as a count or a defined constant.
pub fn exact(value: F64) -> Measurement fails Problem {
  claim succeeds == value.is_finite()
  claim if succeeds { result.value == value and result.is_exact() }

  if not value.is_finite() { fail :not_finite }
  Measurement {
    value,
    uncertainty: 0.0,
    terms: [],
    trials: trials.unmoved,
    roundoff: roundoff.of_number(value),
  }
}

// Returns how far this moves for each unit that the named reading moves, or none if it wasn't
// worked out from that reading.
pub fn Measurement.sensitivity(self, name: Str) -> F64? {
  claim (result is not none) == @has_source(name)
  claim if result is some(slope) { slope.is_finite() }

  term = try @terms.get(@terms.partition_point(term => term.source.name < name))
  if term.source.name == name { term.sensitivity } else { none }
}

pub type Digits = printing.Digits
pub type Rounded = printing.Rounded

// Returns the printed value and uncertainty separately, as for the columns of a table. Unlike
// `format`, it doesn't say whether the result can be trusted.
pub fn Measurement.rounded(self, digits: Digits = 2) -> Rounded {
  claim result.shows(@value, @uncertainty, digits)
  claim printing.decimals_in(result.value) == printing.decimals_in(result.uncertainty)

  printing.round(@value, @uncertainty, digits)
}

// Prints as "9.812 ± 0.034", with so many significant digits of uncertainty, and the value rounded
// to the same place. A result that's too curved or has lost digits says so, for a caller who didn't
// think to ask.
pub fn Measurement.format(self, digits: Digits = 2) -> Text {
  claim @prints_as(result, digits)

  "{@rounded(digits)}{warnings(@is_too_curved(), @has_lost_digits())}"
}

fn warnings(is_too_curved: Bool, has_lost_digits: Bool) -> Text {
  curved = if is_too_curved { " (too curved to trust)" } else { "" }
  lost = if has_lost_digits { " (digits lost to rounding)" } else { "" }
  "{curved}{lost}"
}

pub Measurement is Shown {
  fn text(self) -> Text {
    claim @prints_as(result, 2)

    @format()
  }
}

// Says whether the text is the two rounded numbers, with each warning just if it applies.
pub spec fn Measurement.prints_as(self, text: Str, digits: Digits) -> Bool {
  text == with_warnings(numbers_of(@rounded(digits)), @is_too_curved(), @has_lost_digits())
}

spec fn numbers_of(shown: Rounded) -> [u8] {
  both = shown.value.bytes + " ± " + shown.uncertainty
  if shown.exponent == 0 { both } else { "(" + both + ")e" + signed_decimal(shown.exponent) }
}

spec fn with_warnings(numbers: [u8], is_too_curved: Bool, has_lost_digits: Bool) -> [u8] {
  flagged = if is_too_curved { numbers + " (too curved to trust)" } else { numbers }
  if has_lost_digits { flagged + " (digits lost to rounding)" } else { flagged }
}
