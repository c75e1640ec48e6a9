import measured { Screened, line, reading, repeats, screened_repeats }
import random

const good: List<F64> = [43.97, 43.91, 43.99, 43.95]

fn gives(screened: Screened, left_out: F64?, text: Str) -> Bool {
  screened.left_out == left_out and "{screened.reading}" == text
}

test "a mistyped repeat is left out" {
  t = screened_repeats("t", good + [44.97])
  expect gives(t, 44.97, "43.955 ± 0.017") and t.reading.degrees_of_freedom() == 3.0
  expect "{t.reading.interval()}" == "43.955 ± 0.054 (95%, k = 3.18)"
}

test "a screened reading is that of the kept repeats, and clashes with that of them all" {
  t = screened_repeats("t", good + [44.97]).reading
  expect "{t.minus(repeats("t", good))}" == "0 ± 0"
  expect t.minus(repeats("t", good + [44.97])) fails :name_clash("t")
}

test "plain repeats and lines aren't screened" {
  expect "{repeats("t", good + [44.97])}" == "44.16 ± 0.20"
  expect line("t", [1.0, 2.0, 5.0, 4.0, 3.0], good + [44.97]).y_at(3).value.is_near(44.158, 1e-9)
}

test "a repeat just past the limit is left out, and one just inside it is kept" {
  expect gives(screened_repeats("t", good + [44.19]), 44.19, "43.955 ± 0.017")
  expect gives(screened_repeats("t", good + [44.17]), none, "43.998 ± 0.045")
}

test "a low stray is left out, near zero or far from it" {
  values = [12.1, 12.3, 1.22, 12.2, 12.4, 12.2]
  expect gives(screened_repeats("x", values), 1.22, "12.240 ± 0.051")

  far = screened_repeats("x", values.map(value => value + 1_800_000_000.0))
  expect gives(far, 1_800_000_001.22, "1800000012.240 ± 0.051")
}

test "a second stray stays in" {
  x = screened_repeats("x", [10.1, 9.9, 10.0, 10.2, 9.8, 13.0, 50.0])
  expect gives(x, 50.0, "10.50 ± 0.50")
}

test "one of three repeats may be left out" {
  x = screened_repeats("x", [10.0, 10.1, 20.0])
  expect gives(x, 20.0, "10.050 ± 0.050") and x.reading.degrees_of_freedom() == 1.0
}

test "nothing is left out if the rest are all equal" {
  expect gives(screened_repeats("x", [5.0, 5.0, 5.0, 5.01]), none, "5.0025 ± 0.0025")
  expect gives(screened_repeats("x", [5.0, 5.0, 5.0]), none, "5 ± 0")
  expect gives(screened_repeats("x", [1.0, 100.0]), none, "51 ± 50")
  expect screened_repeats("x", [500.0, 0.0, -0.0, 0.0]).left_out is none
}

test "a net weight isn't left out if the rest differ only by rounding" {
  weights = [65.1 - 60.1, 57.1 - 52.1, 55.3 - 50.3, 55.21 - 50.2]
  order = [each(0..4), each(0..4), each(0..4), each(0..4)]
  if Set.of(order).size < 4 { return }

  expect gives(screened_repeats("w", order.map(i => weights[i])), none, "5.0025 ± 0.0025")
  expect gives(screened_repeats("w", order.map(i => -weights[i])), none, "-5.0025 ± 0.0025")
}

test "a stray's fellow repeats count as all equal up to 1e-11 of their size, and no further" {
  expect gives(screened_repeats("x", [5.0, 5.0, 5.00000000004, 5.01]), none, "5.0025 ± 0.0025")

  x = screened_repeats("x", [5.0, 5.0, 5.00000000006, 5.01])
  expect gives(x, 5.01, "5.000000000020 ± 0.000000000020")
}

test "on a coarse display, a good repeat that's one step from most of the others is left out" {
  x = screened_repeats("x", List.filled(20, 5.0) + [5.01, 5.01])
  expect gives(x, 5.01, "5.00048 ± 0.00048")
}

test "a huge stray doesn't make the rest count as all equal" {
  expect gives(screened_repeats("t", good + [9.9e37]), 9.9e37, "43.955 ± 0.017")
}

test "the limit for a stray keeps rising beyond the coverage that an interval may have" {
  others = List.filled(500, 9.0) + List.filled(500, 11.0)
  expect gives(screened_repeats("x", others + [14.0]), none, "10.004 ± 0.032")

  x = screened_repeats("x", others + [14.2])
  expect gives(x, 14.2, "10.000 ± 0.032") and x.reading.degrees_of_freedom() == 999.0
  expect x.reading.interval(100.0 - 5.0 / 1001.0) fails :coverage_out_of_range
}

test "screened repeats fail as plain ones do" {
  expect screened_repeats("t", []) fails :too_few_repeats
  expect screened_repeats("t", [each(43.97, F64.nan())]) fails :too_few_repeats

  bad = each(F64.nan(), F64.infinity(), -F64.infinity())
  expect screened_repeats("t", good + [bad]) fails :not_finite
}

// Follows the test's definition in plain floats. It takes t from an interval, which has the
// coverage for up to 500 repeats. The values are measured from `origin`, to keep their digits.
fn model_stray(values: [F64], origin: F64) -> F64? {
  n = F64(values.size)
  total = values.sum()

  // Scaling by n keeps the distances of whole numbers exact, so that a tie is seen as one.
  suspect = try values.max_by(value => ((n * value - total).abs(), value))
  var rest = copy values
  _ = rest.remove(try rest.find(suspect))
  largest = try rest.map(value => (origin + value).abs()).max()
  if rest.all(a => rest.all(b => (a - b) * 1e11 <= largest)) { return none }

  deviation = (values.sum(value => (value - total / n).powi(2)) / (n - 1.0)).sqrt()
  t = reading("t", 0.0, 1.0, n - 2.0).interval(100.0 - 5.0 / n).k
  limit = (n - 1.0) / n.sqrt() * (t * t / (n - 2.0 + t * t)).sqrt()
  if (suspect - total / n).abs() / deviation > limit { suspect } else { none }
}

test "screening agrees with a plain model, at any scale and far from zero" {
  var rng = random.new(1), dropped = 0
  for _ in 0..1000 {
    width = F64(10).powi(rng.between(0, 2)) / 2.0
    counts = List.filled_by(rng.between(2, 30), _ => {
      (width * rng.normal() * if rng.below(10) == 0 { 5.0 } else { 1.0 }).round()
    })

    if model_stray(counts, 0.0) is not none { dropped += 1 }
    for (offset, power) in [
      (0.0, 0),
      (0.0, 1000),
      (0.0, -1074),
      (1.8e9, -5),
      (1.8e9, -10),
      (-4e15, 0),
    ] {
      stray = model_stray(counts, offset.ldexp(-power))
      x = screened_repeats("x", counts.map(count => offset + count.ldexp(power)))
      expect x.left_out == stray.map(count => offset + count.ldexp(power))
    }
  }

  // Both answers have to be common for that to show much.
  expect 250 <= dropped <= 750
}

test "a last digit that flickers is never a stray, whatever was taken off to get it" {
  var rng = random.new(1)
  for _ in 0..3000 {
    (net, exponent) = (rng.between(1, 2000) * (2 * rng.below(2) - 1), rng.between(-12, 3))
    weights = List.filled_by(rng.between(3, 8), i => {
      tare = rng.between(0, 10_000)
      gross = tare + net + if i == 0 { 1 } else { 0 }
      F64.from_decimal(gross, exponent) - F64.from_decimal(tare, exponent)
    })

    expect screened_repeats("w", weights).left_out is none
  }
}

test "repeats that are just 1e-11 apart count as all equal, at any scale" {
  unit = F64(each(1, -1)).ldexp(each(-1074, 0, 980))
  for (top, is_kept) in [(1e11, true), (1e11 - 1.0, false)] {
    x = screened_repeats("x", [top, top - 1.0, top, 3e11].map(count => count * unit))
    expect (x.left_out is none) == is_kept
  }
}

test "any finite repeats give what the kept ones do, in any order" (values: List<F64>, seed: u64) {
  var finite = values.filter(value => value.is_finite()), rng = random.new(seed)
  if finite.size < 2 { return }

  first = screened_repeats("x", finite)
  rng.shuffle(edit finite)
  second = screened_repeats("x", finite)
  expect first.left_out.map(value => value.bits()) == second.left_out.map(value => value.bits())

  if first.left_out is some(stray) {
    _ = finite.remove(finite.find(stray) else panic("what's left out should be one of them"))
  }

  kept = repeats("x", finite)
  for x in [first.reading, second.reading] {
    expect "{x}" == "{kept}" and "{x.minus(kept)}" == "0 ± 0"
  }
}

const steady = List.filled(20, 9.0) + List.filled(20, 11.0)

test "of two strays that are equally far, the higher is left out, whichever comes first" {
  x = screened_repeats("x", each([0.0, 20.0], [20.0, 0.0]) + steady)
  expect x.left_out == 20.0
  expect "{x.reading.minus(repeats("x", steady + [0.0]))}" == "0 ± 0"
}

test "of two strays that are equal, just one is left out" {
  x = screened_repeats("x", each([0.0, -0.0], [-0.0, 0.0]) + steady)
  expect x.left_out is some(stray) and stray.bits() == F64(0).copysign(-1.0).bits()
  expect "{x.reading.minus(repeats("x", steady + [0.0]))}" == "0 ± 0"
}

test "two strays in a small set can hide each other" {
  expect screened_repeats("t", [43.97, 43.91, 43.99, 43.95, 44.97, 44.93]).left_out is none
}

test "a stray that's left out takes its rounding with it" {
  x = screened_repeats("x", [1.0, 1.1, 1.2, each(1e20, -F64.max_value())])
  expect "{x.reading}" == "1.100 ± 0.058"
}

test "about one good set in twenty loses a repeat, which makes intervals too narrow" {
  count = each(3, 5, 20)
  var rng = random.new(1), dropped = 0, covered = 0, covered_unscreened = 0
  for _ in 0..4000 {
    values = List.filled_by(count, _ => 10.0 + rng.normal())
    x = screened_repeats("x", values)
    (screened, plain) = (x.reading.interval(), repeats("x", values).interval())
    if x.left_out is not none { dropped += 1 }
    if screened.low <= 10.0 <= screened.high { covered += 1 }
    if plain.low <= 10.0 <= plain.high { covered_unscreened += 1 }
  }

  // That's 200, give or take three standard deviations.
  expect 159 <= dropped <= 241
  expect covered < covered_unscreened
}

test "on a coarse display, far more than one good set in twenty loses a repeat" {
  (count, percent) = each((20, 29), (30, 56))
  var rng = random.new(1), dropped = 0
  for _ in 0..4000 {
    steps = List.filled_by(count, _ => 500.0 + (0.3 * rng.normal()).round())
    if screened_repeats("x", steps).left_out is not none { dropped += 1 }
  }

  // These are README.md's figures, give or take three standard deviations.
  expect (dropped - 40 * percent).abs() <= 95
}
