# Reviews

## 2027-01-06, of commit f00386b

**No bug found.** A caller that isn't committed tried these on the built package:
- 6,000 sets of screened repeats against exact arithmetic, half of them aimed within 1e-8 of the
  limit, and 5,000 more in two orders. Also ties, the ticket's sets, and a million repeats (1.3 s).
- 3,000 lines, read both ways, and 2,000 coverage factors, against 50-digit arithmetic.
- 20,000 drawn formulas against 120-digit arithmetic, for their uncertainties and both warnings.
  The one miss was a curve left when far larger errors cancel, which README.md lists.
- 45,000 calculations at the ends of the float range, with no panic, NaN or infinity.
- A chain of 60,000 steps, odd names, the same formula under 1,000 names, and the edges of printing.

### For the owner to decide
Each of these follows a stated rule or a gap that's already named, but could hurt. Worst first.

1. **Screening takes a flicker for a stray if the repeats were worked out first.** The net weights
   `[65.1 - 60.1, 57.1 - 52.1, 55.3 - 50.3, 55.21 - 50.2]` are case 5's 5.00, 5.00, 5.00 and 5.01,
   which should all be kept and print `5.0025 ± 0.0025`. As floats, the first three aren't equal. So
   the 5.01 is left out, and the reading prints `4.9999999999999970 ± 0.0000000000000024`, with no
   warning. Should repeats that differ only by rounding count as equal?
2. **On a coarse display, screening drops a good repeat from far more than one set in twenty.** Of
   twenty 5.00s and two 5.01s, a 5.01 is left out, which halves the mean's distance from 5. With
   normal noise of 0.3 of a display's step, 28% of sets of 20 lost a repeat, and 55% of sets of 30.
   On a fine display it's 5%, and the 95% interval of three screened repeats covers the truth 91% of
   the time. Each figure is from 10,000 sets. Should README.md give them?
3. **An error that cancels can keep a share of 1 and a correlation of 1.** With d of 18.7 ± 0.1,
   `d.times(3.14159).divided_by(d)` is a constant, so by NOTES.md d's share is 0 and there's no
   correlation. Rounding leaves ± 2.8e-18, so both are 1. The printed text warns of lost digits, but
   `breakdown` and `correlation` give no sign. That happened for a third of the ds tried.
4. **With several sources, a jump well inside 2.4 uncertainties can be missed.** With "y1" of
   10.028 ± 0.01 and "y2" of 10 ± 0.01, `y1.minus(y2).atan2(-100.0)` jumps by 2 pi at 2
   uncertainties, but prints `3.14131 ± 0.00014`. Named "a" and "b", they're flagged. Of 1,000 pairs
   of names, 6% missed such a jump at 1.8 uncertainties, 19% at 2, and 41% at 2.2.
5. **An interval can reach far past where the flag looks.** The line through (1, 1), (2, 2.2) and
   (3, 3) has the x at 3 of `2.9 ± 1.8 (95%, k = 12.71)`, with no warning. Its slope's own interval,
   1.0 ± 1.5, includes 0, where there's no such x.
6. **Two different sets of repeats can become one source.** The repeats "t" of 1, 1 and 4, minus the
   repeats "t" of 0, 3 and 3, print `0 ± 0` and don't clash, since their three numbers agree. With
   two names it's `0.0 ± 1.4`.
7. **Some lost digits get no warning.** 0.03 ± 0, plus and then minus 429228004229873.0, prints
   `0 ± 0`. `exact(429228004229873.02).minus(429228004229873.0)`, plus 0 ± 0.0001, prints
   `0.00000 ± 0.00010`, which is 200 uncertainties from 0.02.
8. **Gross strays can stay in.** Nothing is left out of 5, 5, 5 and 500 (`130 ± 120`), or of case 1
   with a sixth repeat of 44.98 (`44.30 ± 0.22`).
9. **A reading with no uncertainty is refused where there's no slope.** The `abs` or `sqrt` of the
   repeats 0, 0 and 0 fails with `:no_slope`, though there's no error to carry.

## 2027-01-06, a second review, of commit 745dc4c

**Three bugs found.** A separate program that isn't committed added the package, and tried these:
- Means of up to 100,000 differences of timestamps, and a line's sources entered again as readings.
- Calculations of hundreds to thousands of steps, such as Newton's method, a Kalman filter, a
  pendulum and rotations, against 60-digit arithmetic in the same 64 trials.
- 18 functions at 2,000 points each, across the float range and beside poles and the edges of their
  domains. Every value was within a gap between floats, and every uncertainty over 1e-300 was right.
- 3,000 readings passed through two lines and the first again. Their uncertainties, degrees of
  freedom, correlations and covariances were right to 12 digits.
- A breakdown with 100,000 ties, a sum over 20,000 lines, and 100,000 repeats and points that span
  540 decades. Each took under a second.

### Bugs, worst first

1. **A mean of differences can be many uncertainties off, with no warning of lost digits.** These
   are 10,000 pulses, one a second. Each lasts 0.1 s, and both ends are timed to a microsecond.
   ```stet
   n = 10_000
   starts = readings("start", List.filled_by(n, i => 1_800_000_000.0 + F64(i)), 1e-6)
   ends = readings("end", List.filled_by(n, i => 1_800_000_000.1 + F64(i)), 1e-6)
   width = mean(List.filled_by(n, i => ends[i].minus(starts[i])))
   ```
   - **Right:** the width is 0.1, so a value that's further from it than its uncertainty needs
     `(digits lost to rounding)`, by rule 7 of NOTES.md. README.md allows a miss of "little more than
     its uncertainty", or more from functions' roundings, and no function is used here.
   - **Got:** `0.099999905 ± 0.000000014` with no warning, which is 6.7 uncertainties off. With
     100,000 pulses it's 21. All of 20 other pairs of names missed it, with each time read from
     decimal text. With 1 µs of jitter in the times, 100,000 pulses were 4.9 off. The same value
     does get the warning as `mean(ends).minus(mean(starts))`.

2. **A long calculation can lose the flag for a curve.**
   ```stet
   step = reading("tilt", 0.0001, 0.0001).cos()
   (c, s) = (F64(0.1).cos(), F64(0.1).sin())
   var x = step.plus(6_371_000), y = exact(0.0)
   for _ in 0..1000 { (x, y) = (x.times(c).minus(y.times(s)), x.times(s).plus(y.times(c))) }
   for _ in 0..10_000 { x = x.plus(step) }
   ```
   - **Right:** x is `(too curved to trust)`. In 60-digit arithmetic its linearity error is
     0.000082, which is 0.82 of its uncertainty, and rule 5 flags more than 0.2 "however long the
     calculation". README.md's limits don't cover it: there's one source, no larger error cancels,
     and one uncertainty of the tilt moves each of the 10,000 sums by about ten gaps between floats.
   - **Got:** `5503834.39762 ± 0.00010` with neither warning, and a `linearity_error()` of 0. It's
     flagged with 0, 100 or 300 turns, or with `x.plus(step.times(10_000))` for the last loop.

3. **A line's source that's entered as a reading can give too narrow an interval.**
   ```stet
   dye = line("dye", [0.0, 2.0, 4.0, 6.0, 8.0], [0.012, 0.205, 0.398, 0.611, 0.794])
   level = reading("dye level", 0.404, dye.y_at(4).uncertainty, 3)
   y = level.plus(dye.slope().times(3))
   ```
   - **Right:** y has 3 degrees of freedom and the interval `0.700 ± 0.015 (95%, k = 3.18)`, as
     `dye.y_at(7)` does. By NOTES.md, a reading with the name and all the numbers of a line's source
     "is that source", and by README.md a line's two count as one. The package agrees that they're
     the same sources: `y.minus(dye.y_at(7))` prints `0 ± 0`, and the two breakdowns are equal.
   - **Got:** 5.98 degrees of freedom, and `0.700 ± 0.012 (95%, k = 2.45)`. It's the same if the
     slope is entered too, as it would be by someone who restores a saved calibration.

### For the owner to decide
These follow stated rules, and are in addition to the nine above.

10. **A decay can fail on its way to 0.** Halving 1000 ± 3 again and again fails with
    `:out_of_range` at step 1,023, while 1000 ± 2 goes on to `0 ± 0`.
11. **Taking the mean from each of many readings is quadratic.** The sum of the squared residuals
    took 0.07 s for 1,000 readings, and 4.3 s and about 1 GB for 8,000. At that rate, the 100,000
    that README.md mentions for `sum` would need 160 GB. Should README.md warn of it?
