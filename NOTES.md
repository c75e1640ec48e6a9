# Notes

## Open questions
None.

## Rules that must always hold
1. A measurement minus itself is exactly zero, with no uncertainty, and prints with no warning.
2. Each source appears once in a result's breakdown, however often it was used, and none is lost.
   One whose error cancels stays there, with a share of 0.
3. A result's sensitivity to a source is the slope of the whole formula, so shared errors add up or
   cancel as they really do. What's left of one that all but cancels is 0, by README.md's rule.
4. A printed value is rounded to the same decimal place as its uncertainty, or in an interval, as
   its half-width.
5. A formula is too curved if it typically strays from its linear approximation by more than a fifth
   of its uncertainty, and is then flagged, however long the calculation. An estimate is good enough
   for that, within the limits that README.md lists. One whose steps are all linear is never
   flagged, unless plausible readings would take it, or a step on the way, past the largest float.
   A trial that overflows counts as having no value.
6. No result is NaN or infinite. A call that has no answer fails, and says why. So does one in which
   a step overflows, even if the answer would fit, as with the mean of 1e308 and 1e308. Repeats and
   a line's points are added up exactly, so they fail only if an answer doesn't fit, and the repeats
   1e308 and 1e308 give 1e308.
7. Within the limits that README.md lists, a value that rounding has moved by more than its
   uncertainty is never printed without a warning. Ordinary readings get no such warning, even after
   thousands of steps, and nor does a result with no uncertainty.
8. A source's name is its identity, whether it's a reading, a set of repeats, or a line's level or
   slope. Two with the same name, value, uncertainty and degrees of freedom are one source, however
   and wherever they were made. So two lines with one name share their sources if those numbers
   agree, even if one's xs are shifted. Different sources with one name never become one, and
   combining them fails.
9. A mean is the sum divided by the count.
10. A result's degrees of freedom depend only on its sources' names and numbers and its
    sensitivities to them, and never on how those sources were made. They're never fewer than the
    fewest among its contributing sources, and using a source again adds none: m plus m has as many
    as m.
11. The order of repeats or of a line's points changes nothing, not even identity.
12. Screening leaves out at most one repeat, even if its value occurs several times, and always
    gives that value. It never leaves one out if those that would remain count as all equal. Its
    reading is the very one that the kept numbers give as plain repeats with that name. Nothing but
    `screened_repeats` screens.

## Other rules
- The covariance of a result that has no uncertainty is 0.
- Where a function has no slope, as with the `sqrt` or `abs` of 0, it takes only an operand whose
  sensitivities are all 0. So it takes exactly 0, and refuses the repeats 0, 0 and 0.
- A negative base needs an exponent that's whole and exact.
- A call fails with `:out_of_range` in these cases too:
  - A sensitivity overflows, or underflows while its source still matters to the result. One that
    has faded to nothing becomes 0.
  - A line's slope or the slope's uncertainty is under 2.2e-308 without being 0, since a float would
    lose its digits.
  - An interval's half-width or either end overflows.
- Degrees of freedom or a coverage that's NaN or infinite fails with `:not_finite`.
- Values round as floats do. One that underflows becomes 0, and an `Int` operand beyond 2^53 becomes
  the nearest float, which is even.
- Screening measures distances from the mean exactly, between the floats that were passed in. So
  their rounding may settle what's a tie in decimals.
- For degrees of freedom, a source contributes unless its sensitivity or its uncertainty is 0, even
  if their product is too small for a float.
- The sum of an empty list is exactly 0.
- Printing rounds a float's shortest decimal digits, so 1.005 is a tie, and becomes 1.01. A value
  that rounds to zero has no sign.
- The two printed numbers share an exponent, as in `(6.67430 ± 0.00015)e-11`, if both are under
  0.0001, or if one reaches a million and they're rounded to tens or more.
