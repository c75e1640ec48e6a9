# measured

This package tells you how far to trust an answer that you've worked out from instrument readings.
You give each reading a standard uncertainty, which is the size of its typical error, and then use
ordinary arithmetic and functions. Each result remembers which readings it came from, so its
uncertainty is right even when the same reading enters a formula more than once.

It's a Stet package, and needs no ports. Add it to a program with `stet add PATH lab/measured`,
where PATH is this folder.

Everyday use comes first on this page. After it come [what's proved](#whats-proved),
[what's only tested](#whats-only-tested), and [the exact rules and their limits](#rules-and-limits).

## Working out a result

This program finds the moisture of a sample that was weighed wet and dry in the same dish. The
comments show what it prints.

```stet
import lab/measured { reading }

fn main() {
  tare = reading("tare", 50.0, 0.4)  // A name, a value and a standard uncertainty.
  wet = reading("wet", 182.6, 0.1).minus(tare)
  dry = reading("dry", 161.3, 0.1).minus(tare)

  Console.print("{wet}")  // 132.60 ± 0.41
  Console.print("{wet.minus(dry)}")  // 21.30 ± 0.14, since the tare cancels.

  moisture = wet.minus(dry).divided_by(dry).times(100)
  Console.print("{moisture}")  // 19.14 ± 0.16
  for source in moisture.breakdown() {
    Console.print("{source.name} {source.share.to_fixed(2)}")  // dry 0.47, wet 0.33, tare 0.19
  }
}
```

A result prints with two digits of uncertainty, and its value is rounded to the same place. Its
breakdown ranks the readings by their shares of its variance, which shows what to measure better.

**A reading's name is its identity.** Give each independent reading its own, or use `readings`,
which numbers them. Two with the same name, value, uncertainty and degrees of freedom are one
source of error. If they have one name and any of those numbers differs, combining them fails.

demo/main.stet is a longer example, which `stet build demo/main.stet -o tmp/demo` builds.

## Calls

| To | Use |
|-|-|
| Make a measurement | `reading(name, value, uncertainty, degrees_of_freedom = none)`, `readings(name, values, uncertainty)`, `repeats(name, values)`, `exact(value)` |
| Leave out a stray repeat | `screened_repeats(name, values)`, which has `reading` and `left_out` |
| Fit a line, and read it | `line(name, xs, ys)`, `l.scatter`, `l.slope()`, `l.y_at(x)`, `l.x_at(y)` |
| Combine it with another, or with a plain number | `plus`, `minus`, `times`, `divided_by`, `pow`, `hypot`, `atan2` |
| Apply a function | `negated`, `abs`, `sqrt`, `cbrt`, `exp`, `ln`, `log2`, `log10`, `sin`, `cos`, `tan`, `asin`, `acos`, `atan`, `sinh`, `cosh`, `tanh`, `asinh`, `acosh`, `atanh` |
| Combine a list | `sum(items)`, `mean(items)` |
| Read a result | `m.value`, `m.uncertainty`, `m.sensitivity(name)`, `m.degrees_of_freedom()` |
| Rank its sources | `m.breakdown()` |
| Compare two results' errors | `a.correlation(b)`, `a.covariance(b)` |
| Check the linear approximation | `m.is_too_curved(tolerance = 0.2)`, `m.linearity_error()` |
| Check the floats behind it | `m.has_lost_digits()` |
| Print it | `"{m}"`, `m.format(digits = 2)`, or `m.rounded(digits = 2)` for the separate parts |
| Get its interval | `m.interval(coverage = 95)`, which has `low`, `high`, `half_width` and `k`, and prints in the same three ways |

Angles are in radians. A call that has no answer fails with a `Problem`, such as
`:division_by_zero`, `:outside_domain("ln")` or `:no_slope("sqrt")`. A `tolerance` that's negative
or not finite, or `digits` outside 1 to 17, is the caller's mistake, and panics.

## From repeats and a calibration line to an interval

If you don't know a reading's uncertainty, the package can work it out from the scatter of your
data. `repeats` makes one reading from several measurements of the same thing, and `line` fits a
straight line to some points.

```stet
import lab/measured { line, repeats }

fn main() {
  // The concentrations of five standards, and their absorbances.
  dye = line("dye", [0.0, 2.0, 4.0, 6.0, 8.0], [0.012, 0.205, 0.398, 0.611, 0.794])
  sample = repeats("sample", [0.512, 0.520, 0.507])

  concentration = dye.x_at(sample)
  Console.print("{concentration}")  // 5.107 ± 0.052
  for source in concentration.breakdown() {
    // sample 0.538, dye level 0.401, dye slope 0.061
    Console.print("{source.name} {source.share.to_fixed(3)}")
  }

  if concentration.degrees_of_freedom() is some(n) { Console.print(n.to_fixed(4)) }  // 4.6315
  Console.print("{concentration.interval()}")  // 5.11 ± 0.14 (95%, k = 2.63)
  Console.print("{dye.y_at(5)}")  // 0.5025 ± 0.0035
}
```

An interval is the range that covers the true value with a chosen probability, which is 95% unless
you ask for another. It's wider when there are few degrees of freedom, which means that the
uncertainty is itself poorly known.

**Add the instrument's resolution to repeats and to lines,** as a reading of its own. For a display
that counts in steps of 0.01, that's `.plus(reading("resolution", 0.0, 0.01 / F64(12).sqrt()))`. For
a line, add it to the y that you get from `y_at`, or that you pass to `x_at`. Repeats and lines know
only the scatter that they're given, and a coarse display can hide it:
- The repeats 5, 5 and 5 have no uncertainty. With that resolution they print `5.0000 ± 0.0029`.
- The points (2, 0.206), (4, 0.403) and (6, 0.600) happen to lie on a line, so its slope prints
  `0.098500000000000000 ± 0.000000000000000012 (digits lost to rounding)`.

## Leaving out a stray repeat

`screened_repeats` leaves out one repeat if it's too far from the others, as a mistyped one may be.
Plain repeats and lines are never screened.

```stet
import lab/measured { repeats, screened_repeats }

fn main() {
  timings = [43.97, 43.91, 43.99, 43.95, 44.97]
  Console.print("{repeats("t", timings)}")  // 44.16 ± 0.20

  t = screened_repeats("t", timings)
  if t.left_out is some(stray) { Console.print("Left out {stray}") }  // Left out 44.97
  Console.print("{t.reading}")  // 43.955 ± 0.017
  Console.print("{t.reading.interval()}")  // 43.955 ± 0.054 (95%, k = 3.18)

  // It's the very reading that the kept four give, so it clashes with the "t" of all five.
  Console.print("{t.reading.minus(repeats("t", timings[..4]))}")  // 0 ± 0
}
```

**Screening sometimes drops a good repeat,** which makes intervals somewhat too narrow, so say in
your report what was left out. On a fine display that happens to about one set in twenty. On a
coarse one it's far more common. With noise of 0.3 of a step and the true value on a step, it
happens to 29% of sets of 20 and 56% of sets of 30. For example, twenty repeats of 5.00 and two of
5.01 lose a 5.01.

## The two warnings

A printed result or interval says so when there's a reason to distrust it.

```stet
import lab/measured { reading }

fn main() {
  tilt = reading("tilt", 0.0, 0.1)
  Console.print("{tilt.cos()}")  // 1 ± 0 (too curved to trust)

  total = reading("offset", 0.03, 0.0001).plus(429_228_004_229_873)
  Console.print("{total}")  // 429228004229873.00000 ± 0.00010 (digits lost to rounding)
}
```

**Too curved to trust** means that the formula bends within the range of its readings' errors. The
uncertainty comes from the formula's slopes, so it may then mislead.

**Digits lost to rounding** means that rounding may have moved the value by more than its
uncertainty, since a float holds only about 16 digits. It often helps to take a large offset off
your numbers before they become floats.

Both warnings are estimates, and have the limits that the last section gives.

## Time and memory

An operation takes a few microseconds, plus time in proportion to its operands' sources. A
measurement takes about 2.8 KB, plus 16 bytes for each source.

Add up a long list with `sum`, which takes about a quarter of a second for 100,000 readings. That
many repeats or points take about a tenth of a second or less, and under a fifth if they're
screened.

**Taking the mean from each of n readings costs time and memory in proportion to n²,** since every
difference has all n sources. For 8,000 readings that's about 1 GB. If you only want their scatter,
use `repeats`.

## What's proved

The compiler proves the rules in this section for every input. The next section lists what's checked
only by tests.

The proofs cover operands that are a measurement, an `F64` or an `Int`. Most say what holds if a
call gives an answer. **That it gives one, and that a worked-out uncertainty is the right size, is
only tested,** except where a rule here says so. No proof rules out a panic.

**Results**
- A measurement minus itself never fails, and is exactly zero with no uncertainty. Errors that
  cancel in other ways, as in a / b × b − a, are only tested.
- A result with no uncertainty never gets the warning of lost digits, even if rounding has moved it.
- The value of each operation and function is what the same one gives for plain floats. That of a
  `mean` is that of the `sum`, divided by the count.
- Values, uncertainties, sensitivities, covariances and linearity errors are finite, and no
  uncertainty is negative. Every call checks for overflow, and gives no number if it finds any.
- `reading` and `exact` fail just if a number isn't finite, the uncertainty is negative or the
  degrees of freedom are under 1. Otherwise they keep the numbers as they were given.
- A correlation is none just if one of the results has no uncertainty. Otherwise it's from -1 to 1,
  since every call clamps it to that range.

**Sources**
- The result of every operation and function, and of `sum` and `mean`, has all the sources of its
  operands, and no others.
- A breakdown lists each of a result's sources exactly once, and nothing else. Each has its own
  degrees of freedom, and a share from 0 to 1. `sensitivity` knows just those sources, and agrees
  with the breakdown.
- A breakdown runs from the largest listed uncertainty to the smallest, with ties in order of name.
  That those are what the sources really contribute is only tested.
- Every result holds its operands' readings, each with its value, uncertainty and degrees of freedom
  unchanged.
- If two measurements hold readings that have one name but differ in any of the three, every
  operation on the two fails. `correlation` and `covariance` report a name clash just then.
- A source holds nothing but its name and those three numbers, so it can't show how it was made.
- Repeats have one source, with n − 1 degrees of freedom. A line's level and slope have n − 2, and
  its y at an x and its x at a y have both, as well as the sources of what was passed.

**Screened repeats**
- If `left_out` is none, the reading is the very one that `repeats` gives for all the numbers.
  Otherwise it's the one that `repeats` gives without one of them, and `left_out` is that number.
- What's left out is the highest repeat or the lowest, and those that remain don't count as all
  equal. Two repeats are both kept. Whether the right one is left out, and when, is only tested.
- They fail with `:too_few_repeats` just if there are under two, and otherwise with `:not_finite`
  just if one isn't finite.

**Degrees of freedom and intervals**
- A result's degrees of freedom are unlimited if no limited source contributes. That they're limited
  when one does, short of an overflow, is only tested.
- If they're limited, they're finite, and never fewer than the fewest among the sources that
  contribute. Every call enforces that floor, so this doesn't show that the formula is right.
- An interval has its result's value and warnings. Its half-width is its k times the uncertainty,
  and its ends are the value minus and plus that. Every call checks that all three are finite.

**Refusals**
- `sqrt`, `ln`, `log2`, `log10`, `asin`, `acos`, `acosh`, `atanh` and `pow` fail with
  `:outside_domain` just where they're undefined. `divided_by` and `pow` fail with
  `:division_by_zero` just for a divisor of 0, or a negative power of 0. An empty list has no mean.
- These always fail: under two repeats, under three points, xs and ys that don't pair up, xs that
  are all equal, a repeat or a point that isn't finite, the x of a line whose slope is 0, and a
  coverage outside 50 to 99.99.

**Printing**
- `rounded` gives the value and the uncertainty rounded to the same decimal place, on either side of
  the point. It's the place that leaves the uncertainty with `digits` significant digits, or if
  there's no uncertainty, the value's last. Each text spells the nearest number at that place, with
  a tie going away from zero. The proof starts from the decimal digits that Stet gives for a float.
- `format` and `"{m}"` print those two numbers and their exponent, and then one warning just if
  `is_too_curved()`, and the other just if `has_lost_digits()`.
- An interval's value and half-width are rounded and printed in the same way, so they end at the
  same decimal place, and the warnings come last. The text of the coverage and k is only tested.

## What's only tested

- The sizes of sensitivities, uncertainties, shares, correlations and covariances are tested, and so
  is the value of a `sum`. They're compared with finite differences, with textbook derivatives on
  both sides of zero, with a plain model on generated formulas, with logarithms across the range of
  floats, and with example H.2 of the Guide to the Expression of Uncertainty in Measurement.
- Drawn formulas for each operation show that an error that cancels leaves no trace. Other tests
  show that a real remainder stays.
- Tests check that a call succeeds when it has an answer, when it fails with `:no_slope` or
  `:out_of_range`, and that `atan2` refuses the origin. They look for panics with readings at the
  ends of the float range.
- Which formulas are flagged as curved is only tested. The linearity error of each operation is
  compared with plain arithmetic in the same trials, and with calculus for curves too faint for
  floats to show. Generated linear formulas are never flagged, at scales from 1e-297 to 1e297, and
  nor are some identities, or a measurement minus itself. Two recurrences are followed for 2,000
  steps, and faint curves are added up during and after five long detours.
- Which results have lost digits is only tested. Drawn formulas and long calculations are compared
  with 800-bit arithmetic, and every function is given an operand whose rounding is known. Up to
  2,000 roundings of each kind are put in step with drawn weights. Ordinary readings get no warning
  from any operation, or in thousands of steps.
- slow/longest.stet checks that both warnings still come with 100,000 pulses and two million steps.
  `stet test` doesn't run it, and `stet build slow/longest.stet -o tmp/longest` builds it.
- The values and uncertainties of repeats and lines, and a line's scatter, are compared with the
  textbook formulas at many scales and far from zero, and with example H.3 of the same Guide. Their
  warning of lost digits is compared with the same data near zero. Tests also check that their order
  changes nothing, that equal repeats are exact, and that 100,000 take under a second.
- Which screened repeat is left out, if any, is compared with a plain model at many scales and far
  from zero. The limit is compared with 50-digit arithmetic for counts from 3 to 2^48. Tests also
  check that the order changes nothing, that 100,000 take under a second, and how often a good set
  loses a repeat, on a fine display and on a coarse one.
- The number of a result's degrees of freedom is compared with the plain formula. Tests also check
  which sources count as one, and that m plus m has exactly as many as m.
- An interval's k is tested to a part in a million. It's compared with a table from 40-digit
  arithmetic, and with the closed forms for 1, 2 and unlimited degrees of freedom.
- Tests check how `readings` names a series, and when two printed numbers share an exponent.

## Rules and limits

You won't need this section for ordinary readings. It gives the exact rule behind each answer, and
then says where that rule can mislead.

### Repeats and lines

The value of some repeats is their mean. Their uncertainty is their sample standard deviation over
√n, with n − 1 degrees of freedom.

A line is the ordinary least-squares one. Its `scatter` s is the root of the squared residuals' sum
over n − 2. It has two independent sources, each with n − 2 degrees of freedom. "NAME level" is its
height at the mean x, with uncertainty s / √n, and "NAME slope" has s / √Σ (x − mean x)². You may
read it outside its points' range. A flat line's x fails as a division by zero.

The order of repeats or points changes nothing, and data far from zero, such as timestamps, keep
their accuracy. A source is known only by its name and numbers, so different data that come to the
same numbers need different names. The repeats "t" of 1, 1 and 4, minus the repeats "t" of 0, 3 and
3, print `0 ± 0`.

### Degrees of freedom and intervals

A reading may be given any finite number of degrees of freedom from 1 up. Otherwise they're
unlimited, which is reported as `none`. A result has u⁴ / Σ (uᵢ⁴ / νᵢ). They're unlimited if no
limited source contributes, or if that overflows.

In that sum, "NAME level" and "NAME slope" count as one just if they have the same NAME and the same
limited degrees of freedom, however they were made. So you can restore a calibration by entering
those two as readings. Keep their names and degrees of freedom when you do, or they'll count as two,
and the interval can be too narrow. Avoid such a pair of names for independent readings, which would
get too few degrees of freedom, and too wide an interval.

An interval reaches k uncertainties to each side, where k is Student's two-sided t at the result's
degrees of freedom, or the normal factor if they're unlimited. Its coverage is a percentage from 50
to 99.99. It prints with the result's own warnings, so the flag for a curve looks only 2.4
uncertainties out, however wide the interval.

### Screening

Screened repeats go through Grubbs's test. The suspect is the repeat that's furthest from the mean,
or in a tie, the highest. Its G is that distance over the sample standard deviation, where both the
mean and the deviation are those of all n. It's left out if G is more than
(n − 1) / √n × √(t² / (n − 2 + t²)), where t is Student's two-sided factor for n − 2 degrees of
freedom at a coverage of 100 − 5/n percent, however large n is. In the example above, G is 1.785 and
the limit is 1.715, and 44.17 in place of 44.97 would stay in. Screened repeats fail just as plain
ones do, and keep their accuracy far from zero.

The test is made once, so a second stray stays in. Two in a small set can even hide each other, so
that both stay.

A stray also stays in if its fellow repeats count as all equal, since it may be just a display's
last digit flickering. That holds however far out it is, so 5, 5, 5 and 500 are all kept, and so are
any two repeats. Repeats count as all equal if their highest minus their lowest is at most 1e-11 of
the largest of their absolute values. That allows for rounding, as in the net weights 65.1 − 60.1
and 57.1 − 52.1. Only screening uses this rule, and two kinds of data need preparing for it:
- Take off what very large repeats have in common, since real scatter beyond the eleventh digit
  counts as none. A stray stays in among timestamps near 1800000000 that are within 0.018 of each
  other.
- Round repeats that came from numbers some 20,000 times their size or more, as with a very heavy
  tare. Their rounding can count as scatter, and a good repeat may then be left out.

### Errors that cancel

Rounding can leave a trace of an error that should cancel. So if a source acts through both operands
of a step, and what's left is under 1e-15 of the larger of the two effects, its sensitivity is 0.
With k = 6.53 ± 0.01, (4.81 k) / (7.35 k) has no uncertainty, no warning and no correlation, and k's
share is 0. A larger remainder stays, as in 1.000000000001 k − k.

The rule goes by size alone, so a real remainder that small is lost. With x = 30000000 ± 1, the
hypot of x and 1, minus x, has no uncertainty, and so no warning of the digits that it has lost. For
the same reason, a trace stays if it has grown past that size, as it can over many steps, or if the
error cancels in stages, as in 1.001 k − k − 0.001 k.

### The flag for a curve

Each formula is also worked out in 64 trials, with its readings off by up to 2.4 times their
uncertainties. `linearity_error()` is the root mean square of how far those trials land from the
linear prediction. A result is flagged if that is more than a fifth of its uncertainty, or if the
formula has no value in some trial.

This judges the whole formula, so fifty gentle steps can add up to a flag, and `x.exp().ln()` gets
none. A curve counts however small it is beside the value, and small ones add up over any number of
steps. The flag's limits have two causes.

**The trials are only a sample.** The flag misses what they don't land on, such as a pole or a jump
beyond 2.4 uncertainties, or a peak much narrower than the uncertainty. With several sources, the
trials depend on their names, and the flag can miss a jump that's inside 2.4 uncertainties too. The
linearity error also varies with the names. For a product of two readings that's within a half
either way, in the 500 pairs that are tested.

**The trials are rounded too.** The flag can miss a curve that the worst case of their rounding
could explain. Each step that isn't linear may hide about a hundred gaps between floats, or a few
times its own curve if that's less, which is usually under a millionth of the uncertainty. It can
also miss a curve if a step doesn't move the float that it's given, as in the `sin` of 1e17 ± 1, or
if the curve is left when far larger errors cancel. And it can take rounding for a curve when a
formula's curves and uncertainty all cancel, as in sin² + cos² of 10000 ± 0.00001.

### The warning of lost digits

`has_lost_digits()` is true if a result has some uncertainty, and rounding may have moved its value
by more than that. The printed warning comes after any about a curve. A result with no uncertainty
never has it, so the `exp` of -800 ± 1 prints as `0 ± 0`.

This judges the whole formula, from the numbers that were passed in. The warning stays when a large
number is added and taken away again, and goes once the rounding is small beside a later
uncertainty. Ordinary readings get none, even after thousands of steps.

Each measurement carries 32 guesses at its rounding. In them, a number that's passed in is off by up
to half the gap between floats, unless it's 0 or an `Int` up to 2^53. Arithmetic is off by what it
really lost and up to half a gap more, and any other function by up to a whole gap. The warning
comes if any guess is larger than the uncertainty.

Many roundings average out in those guesses, but real ones may be in step with a formula's signs, as
in the mean width of 10,000 pulses that are timed near 1800000000. So the warning also comes if the
worst case is larger than the uncertainty. That's what arithmetic really lost, plus every other
rounding times the size of the result's sensitivity to it. The warning's limits have three causes.

**It samples, so it can miss.** The worst case is exact for readings. For plain numbers, functions
and lines it's sampled, and is within a factor of 2 about 98 times in 100, however many there are.
So a value can be off by up to about twice its uncertainty with no warning, and rarely by more. The
guesses miss what they don't land on, such as a peak that's narrower than the rounding, or the pole
of a logarithm or of `atanh`. The worst case goes by slopes alone, so it can miss roundings that are
in step and land on a flat point, as when a number that they've moved to 0 is squared.

**It has only floats to go by.** It can't see how a number was worked out before it was passed in.
Two plain numbers that are the same float count as one number, so one minus the other has no
rounding. It also misses rounding that's left when other rounding, some 1e16 times larger, cancels.

**It assumes the worst, so it can warn of a value that's right.** That happens to a reading of
exactly 1e15 ± 0.01, to the `acos` of exactly 1 plus 0 ± 1e-9, and to a mean that's finer than its
readings' floats, whose roundings did average out. It often happens when a formula's uncertainty is
only the trace of an error that should have canceled. For repeats and lines, every number is taken
to be off by as much as the largest may be, so a scatter under about √n gaps can bring it on. And
the warning never goes once rounding may have overflowed, or passed a pole of `divided_by`, `pow` or
`tan`, or may be all that separates a line's xs.
