# measured

Measured values that remember their independent sources of error, so that formulas propagate
uncertainty correctly even when the same reading enters more than once. It's a Stet package, and
needs no ports.

Add it to a program with `stet add PATH lab/measured`, where PATH is this folder.

```stet
import lab/measured { reading }

fn main() {
  tare = reading("tare", 50.0, 0.4)  // A name, a value and a standard uncertainty.
  wet = reading("wet", 182.6, 0.1).minus(tare)
  dry = reading("dry", 161.3, 0.1).minus(tare)

  Console.print("{wet}")  // 132.60 ± 0.41
  Console.print("{wet.minus(dry)}")  // 21.30 ± 0.14, since the tare cancels.

  moisture = wet.minus(dry).divided_by(dry).times(100)
  Console.print("{moisture}")  // 19.14 ± 0.16
  for source in moisture.breakdown() {
    Console.print("{source.name} {source.share.to_fixed(2)}")  // dry 0.47, wet 0.33, tare 0.19
  }

  Console.print("{reading("tilt", 0.0, 0.1).cos()}")  // 1 ± 0 (too curved to trust)
}
```

**A reading's name is its identity.** Give each independent reading its own, or use `readings`,
which numbers them. Two with the same name, value and uncertainty are one source, and if only the
name is the same, combining them fails.

demo/main.stet is a longer example, which `stet build demo/main.stet -o tmp/demo` builds.

## Calls

| To | Use |
|-|-|
| Make a measurement | `reading(name, value, uncertainty)`, `readings(name, values, uncertainty)`, `exact(value)` |
| Combine it with another, or with a plain number | `plus`, `minus`, `times`, `divided_by`, `pow`, `hypot`, `atan2` |
| Apply a function | `negated`, `abs`, `sqrt`, `cbrt`, `exp`, `ln`, `log2`, `log10`, `sin`, `cos`, `tan`, `asin`, `acos`, `atan`, `sinh`, `cosh`, `tanh`, `asinh`, `acosh`, `atanh` |
| Combine a list | `sum(items)`, `mean(items)` |
| Read a result | `m.value`, `m.uncertainty`, `m.sensitivity(name)` |
| Rank its sources | `m.breakdown()` |
| Compare two results' errors | `a.correlation(b)`, `a.covariance(b)` |
| Check the linear approximation | `m.is_too_curved(tolerance = 0.2)`, `m.linearity_error()` |
| Print it | `"{m}"`, `m.format(digits = 2)`, or `m.rounded(digits = 2)` for the separate parts |

Angles are in radians. A call that has no answer fails with a `Problem`, such as
`:division_by_zero`, `:outside_domain("ln")` or `:no_slope("sqrt")`.

An operation takes a few microseconds, plus time in proportion to its operands' sources. So add up
a long list with `sum`, which takes about a quarter of a second for 100,000 readings. A measurement
takes about 2 KB, plus 16 bytes for each source.

## Formulas that curve too sharply

The uncertainty comes from a formula's slopes, which can mislead if it bends within the range of
its readings' errors. So each formula is also worked out in 64 trials, with its readings off by up
to 2.4 times their uncertainties. `linearity_error()` is the root mean square of how far those
trials land from the linear prediction. A result is flagged, and says so when it's printed, if that
is more than a fifth of its uncertainty or the formula has no value in some trial.

This judges the whole formula, so fifty gentle steps can add up to a flag, and `x.exp().ln()` gets
none. It's an estimate: it doesn't see trouble beyond the trials, or a curve as faint as a float's
rounding. With several sources it also varies with their names, which set the order of the trials.
For a product of two readings that's within a half either way, in the 500 pairs that are tested.

## What's proved

- A measurement minus itself never fails, and is exactly zero with no uncertainty.
- Every value and uncertainty is finite, and no uncertainty is negative. `reading` accepts just the
  numbers for which that holds, and keeps them as they were given.
- A breakdown lists each of a result's sources exactly once, and nothing else, from the largest
  contribution to the smallest. A sum, difference, product or quotient of two measurements has all
  the sources of both, and no others.
- The value and the uncertainty that `rounded` returns have the same number of digits after the
  decimal point.

## What's only tested

- Values, sensitivities, uncertainties, shares and correlations. They're compared with finite
  differences, with a plain model on generated formulas, and with example H.2 of the Guide to the
  Expression of Uncertainty in Measurement.
- That the other functions keep their sources, and which calls fail.
- Which formulas are flagged, including that generated linear ones aren't.
- That printing picks the right place and the nearest digits, also left of the decimal point.

A negative or non-finite `tolerance`, or `digits` outside 1 to 17, is the caller's mistake. That's
checked at run time, and panics.
