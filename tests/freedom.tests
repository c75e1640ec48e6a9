// Degrees of freedom, and which sources count as one in them.
import measured { Measurement, exact, line, reading, sum }
import ./calibrations { absorbances, concentrations, dye, sample, thermometer }
import ./helpers { is_close }

test "a reading's degrees of freedom are any finite number from 1 up" {
  count = each(1.0, 1.5, 49.0, F64.max_value())
  expect reading("a", 10.0, 0.3, count).breakdown()[0].degrees_of_freedom == count
  expect reading("a", 10.0, 0.3, count).degrees_of_freedom() == count
}

test "degrees of freedom that are under 1 or not finite are refused" {
  too_few = each(0.5, F64(1).nextafter(0.0), 0.0, -3.0)
  expect reading("a", 10.0, 0.3, too_few) fails :too_few_degrees_of_freedom
  expect reading("a", 10.0, 0.3, each(F64.nan(), F64.infinity())) fails :not_finite
}

test "a breakdown gives each source's degrees of freedom" {
  total = reading("a", 10.0, 0.3, degrees_of_freedom: 4).plus(reading("b", 5.0, 0.4))
  [b, a] = total.breakdown() else panic("expected two sources")
  expect a.degrees_of_freedom == 4.0 and b.degrees_of_freedom is none
}

test "readings that differ only in their degrees of freedom clash" {
  a = reading("a", 10.0, 0.3, 4)
  other = each(reading("a", 10.0, 0.3, 5), reading("a", 10.0, 0.3))
  expect a.minus(other) fails :name_clash("a")
  expect other.correlation(a) fails :name_clash("a")
  expect "{a.minus(reading("a", 10.0, 0.3, 4))}" == "0 ± 0"
}

test "a result's degrees of freedom come from its sources', at any scale" {
  total = reading("a", 10.0, 0.3, 4).plus(reading("b", 5.0, 0.4, 9))
  scaled = total.times(each(1.0, -3.0, 1e-100, 1e-300, 1e300))
  expect scaled.degrees_of_freedom() is some(count) and count.is_near(12.8351, 5e-5)
}

test "degrees of freedom are unlimited if no limited source contributes" {
  (limited, unlimited) = (reading("a", 10.0, 0.3, 4), reading("b", 5.0, 0.4))
  m = each(
    exact(1.0),
    unlimited,
    limited.minus(limited),
    limited.plus(unlimited).minus(limited),
    reading("c", 1.0, 0.0, 2).plus(unlimited),
  )

  expect m.degrees_of_freedom() is none
}

test "with a limited source, degrees of freedom are unlimited just if they overflow" {
  unlimited = reading("b", 0.0, 1.0)
  expect reading("a", 0.0, 1e-77, 1).plus(unlimited).degrees_of_freedom() is some(count)
    and is_close(count, 1e308)
  expect reading("a", 0.0, each(1e-78, 1e-200), 1).plus(unlimited).degrees_of_freedom() is none
  expect reading("a", 0.0, 1.0, 1e308).plus(unlimited).degrees_of_freedom() is none
}

test "a source that doesn't contribute doesn't count, however few degrees of freedom it has" {
  poor = reading("a", 1.0, 1e300, 1)
  expect poor.minus(poor).plus(reading("b", 1.0, 1e-300, 49)).degrees_of_freedom() == 49.0
}

type Halves = Int where 2 <= it <= 200
type Input { uncertainty: u8, weight: i8, halves: Halves? }
type Inputs = List<Input> where it.size <= 8

fn Input.freedom(self) -> F64? { @halves.map(halves => F64(halves) / 2.0) }

fn weighted_sum(inputs: [Input]) -> Measurement {
  sum(List.filled_by(inputs.size, i => {
    input = inputs[i]
    reading("x{i}", 1.0, F64(input.uncertainty) / 7.0, input.freedom()).times(F64(input.weight))
  }))
}

test "any weighted sum's degrees of freedom agree with the plain formula" (inputs: Inputs) {
  var variance = 0.0, weight = 0.0
  for input in inputs {
    part = F64(input.uncertainty) / 7.0 * F64(input.weight)
    variance += part.powi(2)
    if input.freedom() is some(own) { weight += part.powi(4) / own }
  }

  actual = weighted_sum(inputs).degrees_of_freedom()
  if weight == 0.0 {
    expect actual is none
  } else {
    expect actual is some(count) and is_close(count, variance.powi(2) / weight)
  }
}

test "m plus m has as many degrees of freedom as m, even where floats run out of digits" (
  inputs: Inputs,
) {
  for scale in [1.0, 0.1, 1e300, 1e-300, 1e-320, 5e-324] {
    m = weighted_sum(inputs).times(scale)
    expect m.plus(m).degrees_of_freedom() == m.degrees_of_freedom()
  }
}

test "rounding never leaves a result fewer degrees of freedom than its sources' fewest" {
  // The second source adds less to the true number than rounding can take away.
  (own, faint) = (F64(each(1..=60)), each(1e-7, 1e-8, 1.3e-8, 1e-9))
  total = reading("a", 0.0, 0.7, own).plus(reading("b", 0.0, faint, own))
  expect total.degrees_of_freedom() is some(count) and own <= count <= own * (1.0 + 1e-12)
}

test "a line's two sources count as one in a result's degrees of freedom" {
  correction = thermometer().y_at(30)
  expect correction.degrees_of_freedom() == 9.0
  expect "{correction.interval()}" == "-0.1494 ± 0.0094 (95%, k = 2.26)"

  concentration = dye().x_at(sample())
  expect concentration.degrees_of_freedom() is some(count) and count.is_near(4.6315, 5e-5)
  expect "{concentration.interval()}" == "5.11 ± 0.14 (95%, k = 2.63)"
  expect concentration.plus(concentration).degrees_of_freedom()
    == concentration.degrees_of_freedom()
}

test "a line's two sources count as one, whatever sorts between their names" {
  between = reading("dye mass", 0.0, dye().y_at(7).uncertainty, 3)
  expect dye().y_at(7).plus(between).degrees_of_freedom() is some(count) and is_close(count, 6.0)
}

test "two lines count as two, even with the same scatter" {
  twin = line(each("dye 2", "dye level", ""), concentrations, absorbances)
  expect dye().y_at(7).plus(twin.y_at(7)).degrees_of_freedom() == 6.0
}

test "two readings that are only named like a line's sources count as one" {
  level = reading("dye level", 1.0, dye().slope().uncertainty, 3)
  slope = each(reading("dye slope", 1.0, level.uncertainty, 3), dye().slope())
  expect level.plus(slope).degrees_of_freedom() == 3.0
}

test "a reading with the name and numbers of a line's source is that source" {
  (slope, y) = (dye().slope(), dye().y_at(7))
  entered = reading("dye slope", slope.value, slope.uncertainty, 3)
  expect "{slope.minus(entered)}" == "0 ± 0"
  expect each(y.plus(entered), entered.plus(y)).degrees_of_freedom() == 3.0
}

test "a calibration that's entered again as readings gives the line's interval" {
  level = reading("dye level", 0.404, 0.0032659863237108964, 3)
  slope = reading("dye slope", 0.0985, 0.0011547005383792488, 3)
  y = each(dye().y_at(7), level.plus(slope.times(3)), level.plus(dye().slope().times(3)))
  expect y.degrees_of_freedom() == 3.0 and "{y.interval()}" == "0.700 ± 0.015 (95%, k = 3.18)"
}

test "a level and a slope count as one just if their names and degrees of freedom match" {
  (name, own, expected, interval) = each(
    ("dye slope", 3.0, 3.0, "0.700 ± 0.016 (95%, k = 3.18)"),
    ("ink slope", 3.0, 5.9551, "0.700 ± 0.012 (95%, k = 2.45)"),
    ("dye slope", 4.0, 6.9776, "0.700 ± 0.012 (95%, k = 2.37)"),
  )

  y = reading("dye level", 0.404, 0.0033, 3).plus(reading(name, 0.0985, 0.0012, own).times(3))
  expect y.degrees_of_freedom() is some(count) and count.is_near(expected, 5e-5)
  expect "{y.interval()}" == interval
}

// Some of these end as a line's sources do, and some sort between the two of another.
const stems: List<Text> = ["", "dye", "dye level", "dye m", "dye slope", "ink"]

test "a line's sources give the same degrees of freedom, whichever are entered as readings" (
  weights: [i8; 3],
) {
  stem = each(stems)
  fitted = line(stem, [-1.0, 0.0, 1.0, 0.0], [1.0, 3.0, 4.0, 2.0])
  (level, slope) = (fitted.y_at(0), fitted.slope())
  [a, b, c] = weights
  rest = reading("rest", 0.0, 0.3, 2).times(F64(c))
  expected = sum([level.times(F64(a)), slope.times(F64(b)), rest]).degrees_of_freedom()

  for first in [level, reading("{stem} level", level.value, level.uncertainty, 2)] {
    for second in [slope, reading("{stem} slope", slope.value, slope.uncertainty, 2)] {
      expect sum([first.times(F64(a)), second.times(F64(b)), rest]).degrees_of_freedom() == expected
    }
  }
}

test "two readings count as one just if they're one name's level and slope, with the same limit" {
  names = stems.flat_map(stem => ["", " level", " slope", "slope", " Slope"].map(end => stem + end))
  other = each(3.0, 6.0)
  for a in names {
    for b in names.filter(name => name != a) {
      is_pair = stems.any(stem => min(a, b) == "{stem} level" and max(a, b) == "{stem} slope")
      expected = if other == 6.0 { 8.0 } else if is_pair { 3.0 } else { 6.0 }
      first = reading(a, 0.0, 1.0, 3)
      expect first.plus(reading(b, 0.0, 1.0, other)).degrees_of_freedom() == expected
      expect first.plus(reading(b, 0.0, 1.0)).degrees_of_freedom() == 12.0
    }
  }
}
