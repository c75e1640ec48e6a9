import measured { Measurement, reading, repeats }
import random
import ./helpers { is_close }

fn timing() -> Measurement { repeats("t", [43.97, 43.91, 43.99]) }

test "repeats make one reading, with one degree of freedom fewer than their count" {
  t = timing()
  expect "{t}" == "43.957 ± 0.024" and t.degrees_of_freedom() == 2.0
  expect t.breakdown().map(part => (part.name, part.degrees_of_freedom else 0.0)) == [("t", 2.0)]
}

test "the interval of three repeats is over four uncertainties wide on each side" {
  t = timing()
  expect "{t.interval()}" == "43.96 ± 0.10 (95%, k = 4.30)"
  expect t.interval().low.is_near(43.85324, 5e-6) and t.interval().high.is_near(44.06009, 5e-6)
  expect "{t.interval(99)}" == "43.96 ± 0.24 (99%, k = 9.92)"
  expect "{t.plus(t).interval()}" == "87.91 ± 0.21 (95%, k = 4.30)"
}

test "the interval of three repeats covers the truth 95% of the time" {
  var rng = random.new(1), covered = 0
  for _ in 0..4000 {
    interval = repeats("x", List.filled_by(3, _ => 10.0 + rng.normal())).interval()
    if interval.low <= 10.0 <= interval.high { covered += 1 }
  }

  // That's 3,800, give or take three standard deviations.
  expect 3759 <= covered <= 3841
}

test "adding a reading with unlimited degrees of freedom raises those of repeats" {
  total = timing().plus(reading("watch", 0.0, 0.02))
  expect total.degrees_of_freedom() is some(count) and count.is_near(5.7278, 5e-5)
  expect "{total.interval()}" == "43.957 ± 0.077 (95%, k = 2.48)"

  watch = total.minus(timing())
  expect watch.degrees_of_freedom() is none
  expect "{watch.interval(95.45)}" == "0.000 ± 0.040 (95.45%, k = 2.00)"
}

test "the same repeats in another order are the same source" {
  (a, b, c) = (43.97, 43.91, 43.99)
  zero = timing().minus(repeats("t", each([a, c, b], [b, a, c], [b, c, a], [c, a, b], [c, b, a])))
  expect "{zero}" == "0 ± 0" and "{zero.interval()}" == "0 ± 0 (95%, k = 1.96)"
}

test "any finite repeats give one answer, in any order" (values: List<F64>, seed: u64) {
  var finite = values.filter(value => value.is_finite()), rng = random.new(seed)
  if finite.size < 2 { return }

  first = repeats("x", finite)
  rng.shuffle(edit finite)
  second = repeats("x", finite)
  expect first.value.bits() == second.value.bits() and "{first}" == "{second}"
  expect "{first.minus(second)}" == "0 ± 0"
  expect finite.any(value => value <= first.value) and finite.any(value => value >= first.value)
}

test "repeats are the reading that has their numbers, and clash with any other" {
  t = timing()
  expect "{t.minus(reading("t", t.value, t.uncertainty, 2))}" == "0 ± 0"
  expect t.minus(reading("t", t.value, t.uncertainty)) fails :name_clash("t")
  expect t.minus(repeats("t", [43.97, 43.91, 43.98])) fails :name_clash("t")
}

test "different repeats that come to the same numbers are one source if they have one name" {
  t = repeats("t", [1.0, 1.0, 4.0])
  expect "{t.minus(repeats("t", [0.0, 3.0, 3.0]))}" == "0 ± 0"
  expect "{t.minus(repeats("u", [0.0, 3.0, 3.0]))}" == "0.0 ± 1.4"
}

test "equal repeats get all their uncertainty from the resolution that's added" {
  x = repeats("x", [5.0, 5.0, 5.0]).plus(reading("resolution", 0.0, 0.01 / F64(12).sqrt()))
  expect "{x}" == "5.0000 ± 0.0029" and x.degrees_of_freedom() is none
  expect "{x.interval()}" == "5.0000 ± 0.0057 (95%, k = 1.96)"
}

test "equal repeats give exactly their value" {
  expect "{repeats("x", [0.1, 0.1, 0.1])}" == "0.1 ± 0.0"

  value = each(0.1, -0.7, 0.0, 5e-324, 1e-310, 1e308, F64.max_value())
  x = repeats("x", List.filled(each(2, 3, 7, 49), value))
  expect x.value == value and x.uncertainty == 0.0 and x.degrees_of_freedom() is none
}

test "repeats agree with the textbook formulas, at any scale and far from zero" (counts: List<i8>) {
  if counts.size < 2 { return }

  n = F64(counts.size)
  average = counts.sum(count => F64(count)) / n
  uncertainty = (counts.sum(count => (F64(count) - average).powi(2)) / (n - 1.0) / n).sqrt()
  for (offset, power) in [(0.0, 0), (0.0, 1000), (0.0, -1000), (1.8e9, -10), (-4e15, 0)] {
    x = repeats("x", counts.map(count => offset + F64(count).ldexp(power)))
    expect x.value.is_near(offset + average.ldexp(power), F64.epsilon() * x.value.abs())
    expect is_close(x.uncertainty, uncertainty.ldexp(power))
  }
}

test "repeats may span the whole range of floats" {
  x = repeats("x", [F64.max_value(), -F64.max_value()])
  expect x.value == 0.0 and x.uncertainty == F64.max_value()
  expect repeats("x", [1e308, 3e-300, -1e308]).value == 3e-300 / 3.0
}

test "too few repeats are refused, and so is a bad number" {
  expect repeats("x", []) fails :too_few_repeats
  expect repeats("x", [1.0]) fails :too_few_repeats
  expect repeats("x", [1.0, each(F64.nan(), F64.infinity()), 2.0]) fails :not_finite
}
