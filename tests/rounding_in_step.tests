// Many roundings don't average out if they're in step with a formula's signs.
import measured { Measurement, mean, readings }

// Returns the mean width of pulses that last 0.1 s and come once a second.
fn mean_width(count: Size, origin: F64, start: Str = "start", end: Str = "end") -> Measurement {
  starts = readings(start, List.filled_by(count, i => origin + F64(i)), 1e-6)
  ends = readings(end, List.filled_by(count, i => origin + 0.1 + F64(i)), 1e-6)
  mean(List.filled_by(count, i => ends[i].minus(starts[i])))
}

test "the mean of many differences of timestamps has lost digits, whatever they're named" {
  set_time_limit(120s)
  (start, end) = each(("start", "end"), ("a", "b"), ("rise", "fall"))
  expect "{mean_width(10_000, 1.8e9, start, end)}"
    == "0.099999905 ± 0.000000014 (digits lost to rounding)"
  expect "{mean_width(1000, 1.8e9, start, end)}"
    == "0.099999905 ± 0.000000045 (digits lost to rounding)"
}

test "that of a few hasn't, and nor has that of times near zero" {
  expect "{mean_width(10, 1.8e9)}" == "0.09999990 ± 0.00000045"
  expect "{mean_width(10_000, 0.0)}" == "0.100000000 ± 0.000000014"
}
