import measured { Measurement, line, reading, repeats, screened_repeats }
import random
import ./calibrations { absorbances, concentrations, dye, sample, thermometer }
import ./helpers { is_close }

fn shares(m: Measurement) -> Text {
  m.breakdown().map(part => "{part.name} {part.share.to_fixed(3)}").join(", ")
}

test "a thermometer's calibration matches the published example" {
  cal = thermometer()
  expect cal.scatter.is_near(0.003498, 5e-7) and "{cal.slope()}" == "0.00218 ± 0.00067"
  expect "{cal.y_at(20)}" == "-0.1712 ± 0.0029"
  expect cal.slope().correlation(cal.y_at(20)) is some(r) and r.is_near(-0.9304, 5e-5)
  expect "{cal.y_at(30)}" == "-0.1494 ± 0.0041"
  expect shares(cal.y_at(30)) == "cal slope 0.935, cal level 0.065"
  expect cal.y_at(30).breakdown().all(part => part.degrees_of_freedom == 9.0)
}

test "a sample's concentration is read off a line" {
  concentration = dye().x_at(sample())
  expect "{concentration}" == "5.107 ± 0.052"
  expect shares(concentration) == "sample 0.538, dye level 0.401, dye slope 0.061"
  expect "{dye().y_at(5)}" == "0.5025 ± 0.0035"
}

test "two samples that are read off one line share its errors" {
  a = dye().x_at(repeats("a", [0.512, 0.520, 0.507]))
  b = dye().x_at(repeats("b", [0.300, 0.310, 0.305]))
  expect "{a}" == "5.107 ± 0.052" and "{b}" == "2.995 ± 0.046"
  expect a.correlation(b) is some(r) and r.is_near(0.3945, 5e-5)

  difference = a.minus(b)
  expect "{difference}" == "2.112 ± 0.054"
  expect difference.degrees_of_freedom() is some(count) and count.is_near(5.4860, 5e-5)
  expect "{difference.interval()}" == "2.11 ± 0.14 (95%, k = 2.50)"
  expect shares(difference) == "a 0.501, b 0.291, dye slope 0.208, dye level 0.000"
}

test "a screened sample is read off a line without its stray" {
  screened = screened_repeats("sample", [0.512, 0.520, 0.507, 0.915])
  expect screened.left_out == 0.915
  expect "{dye().x_at(screened.reading).interval()}" == "5.11 ± 0.14 (95%, k = 2.63)"
}

test "a line's errors cancel on the way there and back" {
  x = reading("x", 11.0, 0.1)
  back = dye().x_at(dye().y_at(x))
  expect is_close(back.value, 11.0) and is_close(back.uncertainty, 0.1)
  expect shares(back).starts_with("x 1.000, ")
}

test "a line through timestamps keeps its accuracy" {
  timed = line("dye", concentrations.map(x => x + 1_800_000_000.0), absorbances)
  expect "{timed.y_at(1_800_000_005)}" == "0.5025 ± 0.0035"
  expect "{timed.y_at(1_800_000_005.0)}" == "0.5025 ± 0.0035"
  expect "{timed.x_at(sample())}" == "1800000005.107 ± 0.052"
}

test "a line keeps its accuracy if its data's mean falls between two floats" {
  (near, others) = ([1.0, 2.0, 4.0], [3.0, 5.0, 12.0])
  far = near.map(x => x + 4e15)
  expect is_close(line("a", far, others).y_at(far[0]).value, line("a", near, others).y_at(1).value)
  expect is_close(line("a", others, far).x_at(far[0]).value, line("a", others, near).x_at(1).value)
}

test "a line's answer that's far from zero is the nearest float" {
  (near, others, at) = ([1.0, 2.0, 4.0], [3.0, 5.0, 12.0], each(0..20))
  far = near.map(x => x + 4e15)
  expect line("a", others, far).y_at(at).value == line("a", others, near).y_at(at).value + 4e15
  expect line("a", far, others).x_at(at).value == line("a", near, others).x_at(at).value + 4e15
}

type Point { x: i8, y: i8 }

test "any line agrees with the textbook formulas, at any scale" (points: List<Point>, at: i8) {
  if points.size < 3 or points.all(p => p.x == points[0].x) { return }

  n = F64(points.size)
  (mean_x, mean_y) = (points.sum(p => F64(p.x)) / n, points.sum(p => F64(p.y)) / n)
  squares = points.sum(p => (F64(p.x) - mean_x).powi(2))
  slope = points.sum(p => (F64(p.x) - mean_x) * (F64(p.y) - mean_y)) / squares
  residuals = points.sum(p => (F64(p.y) - mean_y - slope * (F64(p.x) - mean_x)).powi(2))
  scatter = (residuals / (n - 2.0)).sqrt()
  run = F64(at) - mean_x

  for (x_unit, y_unit) in [(0, 0), (900, 900), (-900, -900), (400, -400), (-400, 400)] {
    fitted =
      line("a", points.map(p => F64(p.x).ldexp(x_unit)), points.map(p => F64(p.y).ldexp(y_unit)))
    y = fitted.y_at(F64(at).ldexp(x_unit))
    for (actual, expected) in [
      (fitted.scatter.ldexp(-y_unit), scatter),
      (fitted.slope().value.ldexp(x_unit - y_unit), slope),
      (fitted.slope().uncertainty.ldexp(x_unit - y_unit), scatter / squares.sqrt()),
      (y.value.ldexp(-y_unit), mean_y + slope * run),
      (y.uncertainty.ldexp(-y_unit), scatter * (1.0 / n + run * run / squares).sqrt()),
    ] {
      expect actual.is_near(expected, 1e-9)
    }

    expect not y.is_too_curved()
    expect y.degrees_of_freedom() == if y.uncertainty == 0.0 { none } else { some(n - 2.0) }
  }
}

test "any finite points give one line in any order, or fail" (points: List<(F64, F64)>, seed: u64) {
  var finite = points.filter(p => p.0.is_finite() and p.1.is_finite()), rng = random.new(seed)
  if finite.size < 3 or finite.all(p => p.0 == finite[0].0) { return }

  first = line("a", finite.map(p => p.0), finite.map(p => p.1)) catch :out_of_range { return }
  rng.shuffle(edit finite)
  second = line("a", finite.map(p => p.0), finite.map(p => p.1))
  expect first.scatter == second.scatter and "{first.slope().minus(second.slope())}" == "0 ± 0"
  if first.y_at(1) returns y {
    expect "{y}" == "{second.y_at(1)}" and "{y.minus(second.y_at(1))}" == "0 ± 0"
  }
}

test "lines with one name share their sources if only their xs are shifted" {
  shifted = line("dye", [10.0, 12.0, 14.0, 16.0, 18.0], absorbances)
  expect "{shifted.y_at(15).minus(dye().y_at(5))}" == "0 ± 0"
}

test "different lines with one name clash" {
  other = line("dye", concentrations, [0.012, 0.205, 0.398, 0.611, 0.795])
  expect dye().slope().minus(other.slope()) fails :name_clash("dye slope")
  expect dye().x_at(other.y_at(5)) fails :name_clash("dye level")
}

test "points that are exactly on a line have no scatter, though its slope isn't a float" {
  third = line("a", [0.0, 3.0, 12.0], [0.0, 1.0, 4.0])
  expect third.scatter == 0.0 and third.y_at(100).uncertainty == 0.0
}

test "a flat line has a y everywhere, and no x" {
  flat = line("flat", [1.0, 2.0, 3.0], [7.0, 7.0, 7.0])
  expect "{flat.y_at(10)}" == "7 ± 0"
  expect flat.x_at(7) fails :division_by_zero

  ys = each([0.1, 0.1, 0.1], [0.1, 0.3, 0.1])
  expect line("flat", [1.0, 2.0, 3.0], ys).x_at(each(0.1, 5.0)) fails :division_by_zero
}

test "points that make no line are refused" {
  three = [1.0, 2.0, 4.0]
  expect line("a", [], []) fails :too_few_points
  expect line("a", [1.0, 2.0], [1.0, 2.0]) fails :too_few_points
  expect line("a", three, [1.0, 2.0]) fails :unpaired_points
  expect line("a", three, [1.0, 2.0, 3.0, 4.0]) fails :unpaired_points
  expect line("a", each([0.1, 0.1, 0.1], [0.0, -0.0, 0.0]), three) fails :equal_xs

  bad = each(F64.nan(), -F64.infinity())
  expect line("a", [1.0, bad, 3.0], three) fails :not_finite
  expect line("a", three, [1.0, bad, 3.0]) fails :not_finite
  expect dye().y_at(bad) fails :not_finite
  expect dye().x_at(bad) fails :not_finite
}

test "a line fails if a number doesn't fit in a float" {
  (tiny, huge) = ([0.0, 1e-200, 2e-200], [0.0, 1e200, 2e200])
  expect line("a", tiny, huge) fails :out_of_range
  expect line("a", huge, tiny) fails :out_of_range
  expect line("a", huge, [0.0, 1e-200, 0.0]) fails :out_of_range
  expect line("a", huge, [1.7e308, -1.7e308, 1.7e308]) fails :out_of_range
  expect line("a", [1.0, 2.0, 3.0], huge).y_at(1e200) fails :out_of_range
  expect dye().x_at(1e308) fails :out_of_range
}
