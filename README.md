# measured

Measured values that remember their independent sources of error, so that formulas propagate
uncertainty correctly even when the same reading enters more than once. It's a Stet package, and
needs no ports.

Add it to a program with `stet add PATH lab/measured`, where PATH is this folder.

```stet
import lab/measured { reading }

fn main() {
  tare = reading("tare", 50.0, 0.4)  // A name, a value and a standard uncertainty.
  wet = reading("wet", 182.6, 0.1).minus(tare)
  dry = reading("dry", 161.3, 0.1).minus(tare)

  Console.print("{wet}")  // 132.60 ± 0.41
  Console.print("{wet.minus(dry)}")  // 21.30 ± 0.14, since the tare cancels.

  moisture = wet.minus(dry).divided_by(dry).times(100)
  Console.print("{moisture}")  // 19.14 ± 0.16
  for source in moisture.breakdown() {
    Console.print("{source.name} {source.share.to_fixed(2)}")  // dry 0.47, wet 0.33, tare 0.19
  }

  Console.print("{reading("tilt", 0.0, 0.1).cos()}")  // 1 ± 0 (too curved to trust)
}
```

**A reading's name is its identity.** Give each independent reading its own, or use `readings`,
which numbers them. Two with the same name, value and uncertainty are one source, and if only the
name is the same, combining them fails.

demo/main.stet is a longer example, which `stet build demo/main.stet -o tmp/demo` builds.

## Calls

| To | Use |
|-|-|
| Make a measurement | `reading(name, value, uncertainty)`, `readings(name, values, uncertainty)`, `exact(value)` |
| Combine it with another, or with a plain number | `plus`, `minus`, `times`, `divided_by`, `pow`, `hypot`, `atan2` |
| Apply a function | `negated`, `abs`, `sqrt`, `cbrt`, `exp`, `ln`, `log2`, `log10`, `sin`, `cos`, `tan`, `asin`, `acos`, `atan`, `sinh`, `cosh`, `tanh`, `asinh`, `acosh`, `atanh` |
| Combine a list | `sum(items)`, `mean(items)` |
| Read a result | `m.value`, `m.uncertainty`, `m.sensitivity(name)` |
| Rank its sources | `m.breakdown()` |
| Compare two results' errors | `a.correlation(b)`, `a.covariance(b)` |
| Check the linear approximation | `m.is_too_curved(tolerance = 0.2)`, `m.linearity_error()` |
| Check the floats behind it | `m.has_lost_digits()` |
| Print it | `"{m}"`, `m.format(digits = 2)`, or `m.rounded(digits = 2)` for the separate parts |

Angles are in radians. A call that has no answer fails with a `Problem`, such as
`:division_by_zero`, `:outside_domain("ln")` or `:no_slope("sqrt")`.

An operation takes a few microseconds, plus time in proportion to its operands' sources. So add up
a long list with `sum`, which takes about a quarter of a second for 100,000 readings. A measurement
takes about 2.3 KB, plus 16 bytes for each source.

## Formulas that curve too sharply

The uncertainty comes from a formula's slopes, which can mislead if it bends within the range of
its readings' errors. So each formula is also worked out in 64 trials, with its readings off by up
to 2.4 times their uncertainties. `linearity_error()` is the root mean square of how far those
trials land from the linear prediction. A result is flagged, and says so when it's printed, if that
is more than a fifth of its uncertainty or the formula has no value in some trial.

This judges the whole formula, so fifty gentle steps can add up to a flag, and `x.exp().ln()` gets
none. A curve counts however small it is beside the value. But the flag is an estimate:
- It misses what the trials don't land on, such as a pole or a jump beyond 2.4 uncertainties, or a
  peak much narrower than the uncertainty.
- It can miss a curve when floats run out of digits: if a step doesn't move the float that it's
  given, as in the `sin` of 1e17 ± 1, or if the curve is left when far larger errors cancel.
- It can take rounding for a curve when a formula's curves and uncertainty all cancel, as in
  sin² + cos² of 10000 ± 0.00001.
- With several sources it varies with their names, which set the order of the trials. For a product
  of two readings that's within a half either way, in the 500 pairs that are tested.

## Digits lost to rounding

A float holds about 16 digits. If a result has some uncertainty, and rounding may have moved its
value by more than that, `has_lost_digits()` is true and the printed text says so, after any
warning about a curve. So 0.03 ± 0.0001 plus 429228004229873 prints as
`429228004229873.00000 ± 0.00010 (digits lost to rounding)`.

This judges the whole formula, from the numbers that were passed in. The warning stays when the
large number is taken away again, and goes once the rounding is small beside a later uncertainty.
Ordinary readings get none, even after thousands of steps.

Each measurement carries 32 guesses at its rounding. In them, a number that's passed in is off by up
to half the gap between floats, unless it's 0 or an `Int` up to 2^53. Arithmetic is off by what it
really lost and up to half a gap more, and any other function by up to a whole gap. The warning
comes if any guess is larger than the uncertainty. So it's an estimate:
- A result with no uncertainty never has it. The `exp` of -800 ± 1 prints as `0 ± 0`.
- It can miss a value that's off by little more than its uncertainty, if several roundings happen to
  go the same way. It can miss more if many functions' roundings are in step with a formula's signs.
- It misses what the guesses don't land on, such as a peak that's narrower than the rounding, or the
  pole of a logarithm or of `atanh`.
- It misses rounding that's left when other rounding, some 1e16 times larger, cancels.
- It can't see how a number was worked out before it was passed in. Two plain numbers that are the
  same float count as one number, so one minus the other has no rounding.
- It can warn of a value that's right, such as a reading of exactly 1e15 ± 0.01, or the `acos` of
  exactly 1 plus 0 ± 1e-9. It often does when a formula's uncertainty cancels to nothing but
  rounding, as in sin² + cos².
- The warning never goes once rounding may have overflowed, or passed a pole of `divided_by`, `pow`
  or `tan`.

## What's proved

The proofs cover operands that are a measurement, an `F64` or an `Int`, and calls that return.

**Results**
- A measurement minus itself never fails, and is exactly zero with no uncertainty.
- A result with no uncertainty, such as that one, never has lost digits.
- The value of each operation and function is what the same one gives for plain floats. That of a
  `mean` is that of the `sum`, divided by the count.
- Values, uncertainties, sensitivities, covariances and linearity errors are finite, and no
  uncertainty is negative. `reading` and `exact` accept just the numbers for which that holds, and
  keep them as they were given.
- A correlation is from -1 to 1, and is none just if one of the results has no uncertainty.

**Sources**
- The result of every operation and function, and of `sum` and `mean`, has all the sources of its
  operands, and no others.
- A breakdown lists each of a result's sources exactly once, and nothing else, from the largest
  contribution to the smallest, with ties in order of name. Each share is from 0 to 1.
  `sensitivity` knows just those sources, and agrees with the breakdown.
- A reading holds the value and the uncertainty that it was given, and every result holds its
  operands' readings unchanged.
- If two measurements hold readings that have one name but differ in either number, every operation
  on the two fails. `correlation` and `covariance` report a name clash just then.

**Refusals**
- `sqrt`, `ln`, `log2`, `log10`, `asin`, `acos`, `acosh`, `atanh` and `pow` fail with
  `:outside_domain` just where they're undefined. `divided_by` and `pow` fail with
  `:division_by_zero` just for a divisor of 0, or a negative power of 0. An empty list has no mean.

**Printing**
- `rounded` gives the value and the uncertainty rounded to the same decimal place, on either side of
  the point. It's the place that leaves the uncertainty with `digits` significant digits, or if
  there's no uncertainty, the value's last. Each text spells the nearest number at that place, with
  a tie going away from zero. The proof starts from the decimal digits that Stet gives for a float.
- `format` and `"{m}"` print those two numbers and their exponent, and then one warning just if
  `is_too_curved()`, and the other just if `has_lost_digits()`.

## What's only tested

- The sizes of sensitivities, uncertainties, shares, correlations and covariances, and the value of
  a `sum`. They're compared with finite differences, with textbook derivatives on both
  sides of zero, with a plain model on generated formulas, with logarithms across the range of
  floats, and with example H.2 of the Guide to the Expression of Uncertainty in Measurement.
- That an operation succeeds when it has an answer, when it fails with `:no_slope` or
  `:out_of_range`, and that `atan2` refuses the origin.
- That no call panics, which is tried with readings at the ends of the float range.
- Which formulas are flagged. The linearity error of each operation is compared with plain
  arithmetic in the same trials, and with calculus for curves too faint for floats to show.
  Generated linear formulas are never flagged, at scales from 1e-297 to 1e297, and nor are some
  identities, or a measurement minus itself. Two recurrences are followed for 2,000 steps.
- Which results have lost digits. Drawn formulas and long calculations are compared with 800-bit
  arithmetic, and every function is given an operand whose rounding is known. Ordinary readings get
  no warning from any operation, or in thousands of steps.
- How `readings` names a series, and when two printed numbers share an exponent.

A negative or non-finite `tolerance`, or `digits` outside 1 to 17, is the caller's mistake. That's
checked at run time, and panics.
