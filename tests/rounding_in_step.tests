// Many roundings don't average out if they're in step with a formula's signs.
import measured { Measurement, exact, line, mean, reading, readings, repeats, sum }
import random
import ./calculations { mean_width }
import ./helpers { far, warns_at }

test "the mean of many differences of timestamps has lost digits, whatever they're named" {
  set_time_limit(120s)
  (start, end) = each(("start", "end"), ("a", "b"), ("rise", "fall"))
  expect "{mean_width(10_000, 1.8e9, start, end)}"
    == "0.099999905 ± 0.000000014 (digits lost to rounding)"
  expect "{mean_width(1000, 1.8e9, start, end)}"
    == "0.099999905 ± 0.000000045 (digits lost to rounding)"
}

test "that of a few hasn't, and nor has that of times near zero" {
  expect "{mean_width(10, 1.8e9)}" == "0.09999990 ± 0.00000045"
  expect "{mean_width(10_000, 0.0)}" == "0.100000000 ± 0.000000014"
}

// Each way for a rounding that can't be known to get into a formula. If it isn't a source's, their
// total is only estimated, so the warning has to come when it's twice the uncertainty.
table Entry | margin: F64 {
  reading   | 1.01
  repeats   | 1.01
  line_ys   | 1.01
  line_xs   | 2.0
  slope     | 2.0
  plain     | 2.0
  function  | 2.0
}

// Returns a whole number plus a fraction, which has been rounded to the nearest 0.125 on its way
// in.
fn Entry.rounded(self, whole: Int, fraction: F64) -> Measurement {
  (name, x, steps) = ("x{whole}", F64(far + whole) + fraction, [-8.0, 0.0, 8.0])
  entered = match self {
    :reading => reading(name, x, 0.0)
    :repeats => repeats(name, [x, x])
    :line_ys => line(name, steps, [x, x, x]).y_at(0)
    :line_xs => line(name, steps.map(step => x + step), steps).x_at(0)
    :slope => {
      ys = [-fraction, 0.0, fraction].map(y => y + F64(far))
      line(name, [-1.0, 0.0, 1.0], ys).slope().plus(far + whole)
    }
    :plain => exact(x)
    :function => exact((2.0 * x * fraction).sqrt()).hypot(far + whole)
  }

  entered.minus(far)
}

test "roundings that are in step with drawn weights get the warning, however they came in" {
  (entry, count) = (each(Entry.all), each(3, 30, 300, 2000))
  var rng = random.new(count), error = 0.0
  total = sum(List.filled_by(count, i => {
    // Each number is rounded by 0.05, in the direction that lowers the total.
    weight = rng.normal()
    error += 0.05 * weight.abs()
    entry.rounded(i, if weight > 0.0 { 0.05 } else { 0.075 }).times(weight)
  }))

  expect warns_at(total, error / entry.margin) and not warns_at(total, 10.0 * error)
  expect not warns_at(total.minus(total), 1e-30)
  expect not warns_at(total.times(3).minus(total).minus(total.times(2)), 1e-6)
}

test "timestamps that are plain numbers lose the same digits as readings do" {
  count = each(10, 1000, 10_000)
  width = mean(List.filled_by(count, i => {
    reading("jitter {i}", 0.0, 1.4e-6).plus(exact(1.8e9 + 0.1 + F64(i)).minus(1.8e9 + F64(i)))
  }))

  expect width.has_lost_digits() == (count > 10)
}

test "a timestamp that ends one period and starts the next takes its rounding with it" {
  ticks = readings("tick", List.filled_by(1001, i => 1.8e9 + 0.1 * F64(i)), 1e-6)
  period = mean(List.filled_by(1000, i => ticks[i + 1].minus(ticks[i])))
  expect "{period}" == "0.1000000000 ± 0.0000000014"
}
