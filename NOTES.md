# Notes

## Open questions
None.

## Rules that must always hold
1. A measurement minus itself is exactly zero, with no uncertainty, and prints with no warning.
2. Each source appears once in a result's breakdown, however often it was used, and none is lost.
3. A result's sensitivity to a source is the slope of the whole formula, so shared errors add up or
   cancel as they really do. What's left of one that all but cancels is 0, by README.md's rule.
4. A printed value is rounded to the same decimal place as its uncertainty.
5. A formula is too curved if it typically strays from its linear approximation by more than a fifth
   of its uncertainty, and is then flagged, however long the calculation. An estimate is good enough
   for that, within the limits that README.md lists. One whose steps are all linear is never flagged.
6. No result is NaN or infinite. A call that has no answer fails, and says why. So does one in which
   a step overflows, even if the answer would fit, as with the mean of 1e308 and 1e308.
7. Within the limits that README.md lists, a value that rounding has moved by more than its
   uncertainty is never printed without a warning. Ordinary readings get no such warning, even after
   thousands of steps, and nor does a result with no uncertainty.
8. A reading's name is its identity. Two with the same name, value, uncertainty and degrees of
   freedom are one source, wherever they were made. Different readings with one name never become
   one source, and combining them fails.
9. A mean is the sum divided by the count.
10. A result never has fewer degrees of freedom than the fewest among its contributing sources.
11. Using a source again adds no degrees of freedom: m plus m has as many as m.
12. A printed interval's value is rounded to the same decimal place as its half-width.
13. The order of repeats or of a line's points changes nothing, not even identity.
14. Screening leaves out at most one repeat, and always gives its value. Plain repeats and lines are
    never screened.
15. A screened reading is the very one that the kept numbers give as plain repeats with that name.
16. Screening never leaves out a repeat if those that would remain count as all equal.
17. A result's degrees of freedom depend only on its sources' names and numbers and its
    sensitivities to them, and never on how those sources were made.

## Other rules
- A source whose error cancels stays in the breakdown, with a share of 0. Ties are in order of name.
- A result with no uncertainty has no correlation, and its covariance is 0.
- Where a function has no slope, as with the `sqrt` or `abs` of 0, it takes only an operand whose
  sensitivities are all 0. A negative base needs an exponent that's whole and exact.
- A call fails with `:out_of_range` if a sensitivity overflows, or if it underflows while its source
  still matters to the result. One that has faded to nothing becomes 0.
- Values round as floats do. One that underflows becomes 0, and an `Int` operand beyond 2^53 becomes
  the nearest float, which is even.
- A trial that overflows counts as having no value. So despite rule 5, a linear formula is flagged if
  plausible readings would take it, or a step on the way, past the largest float.
- Repeats and a line's points are added up exactly, so no step overflows. They fail only if an
  answer doesn't fit, and the repeats 1e308 and 1e308 give 1e308.
- Screening measures distances from the mean exactly, between the floats that were passed in. So
  their rounding may settle what's a tie in decimals.
- If the stray's value occurs several times, just one of them is left out.
- A line fails with `:out_of_range` if its slope or the slope's uncertainty is under 2.2e-308
  without being 0, since a float would lose its digits.
- Rule 8 covers repeats and a line's two sources. A reading with the name and all the numbers of one
  of those is that source. Two lines with one name share their sources if those numbers agree, even
  if one's xs are shifted.
- For degrees of freedom, a source contributes unless its sensitivity or its uncertainty is 0, even
  if their product is too small for a float.
- Degrees of freedom or a coverage that's NaN or infinite fails with `:not_finite`.
- An interval fails with `:out_of_range` if its half-width or either end overflows.
- The sum of an empty list is exactly 0, and its mean fails.
- Printing rounds a float's shortest decimal digits, and a tie goes away from zero, so 1.005 becomes
  1.01. A value that rounds to zero has no sign.
- A value with no uncertainty prints in full, as in `3.125 ± 0.000`.
- The two numbers share an exponent, as in `(6.67430 ± 0.00015)e-11`, if both are under 0.0001, or
  if one reaches a million and they're rounded to tens or more.
