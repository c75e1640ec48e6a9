# Reviews

## 2027-01-06, of commit f00386b

**No bug found.** A caller that isn't committed tried these on the built package:
- 6,000 sets of screened repeats against exact arithmetic, half of them aimed within 1e-8 of the
  limit, and 5,000 more in two orders. Also ties, the ticket's sets, and a million repeats (1.3 s).
- 3,000 lines, read both ways, and 2,000 coverage factors, against 50-digit arithmetic.
- 20,000 drawn formulas against 120-digit arithmetic, for their uncertainties and both warnings.
  The one miss was a curve left when far larger errors cancel, which README.md lists.
- 45,000 calculations at the ends of the float range, with no panic, NaN or infinity.
- A chain of 60,000 steps, odd names, the same formula under 1,000 names, and the edges of printing.

### For the owner to decide
Each of these follows a stated rule or a gap that's already named, but could hurt. Worst first.

1. **Screening takes a flicker for a stray if the repeats were worked out first.** The net weights
   `[65.1 - 60.1, 57.1 - 52.1, 55.3 - 50.3, 55.21 - 50.2]` are case 5's 5.00, 5.00, 5.00 and 5.01,
   which should all be kept and print `5.0025 ± 0.0025`. As floats, the first three aren't equal. So
   the 5.01 is left out, and the reading prints `4.9999999999999970 ± 0.0000000000000024`, with no
   warning. Should repeats that differ only by rounding count as equal?
2. **On a coarse display, screening drops a good repeat from far more than one set in twenty.** Of
   twenty 5.00s and two 5.01s, a 5.01 is left out, which halves the mean's distance from 5. With
   normal noise of 0.3 of a display's step, 28% of sets of 20 lost a repeat, and 55% of sets of 30.
   On a fine display it's 5%, and the 95% interval of three screened repeats covers the truth 91% of
   the time. Each figure is from 10,000 sets. Should README.md give them?
3. **An error that cancels can keep a share of 1 and a correlation of 1.** With d of 18.7 ± 0.1,
   `d.times(3.14159).divided_by(d)` is a constant, so by NOTES.md d's share is 0 and there's no
   correlation. Rounding leaves ± 2.8e-18, so both are 1. The printed text warns of lost digits, but
   `breakdown` and `correlation` give no sign. That happened for a third of the ds tried.
4. **With several sources, a jump well inside 2.4 uncertainties can be missed.** With "y1" of
   10.028 ± 0.01 and "y2" of 10 ± 0.01, `y1.minus(y2).atan2(-100.0)` jumps by 2 pi at 2
   uncertainties, but prints `3.14131 ± 0.00014`. Named "a" and "b", they're flagged. Of 1,000 pairs
   of names, 6% missed such a jump at 1.8 uncertainties, 19% at 2, and 41% at 2.2.
5. **An interval can reach far past where the flag looks.** The line through (1, 1), (2, 2.2) and
   (3, 3) has the x at 3 of `2.9 ± 1.8 (95%, k = 12.71)`, with no warning. Its slope's own interval,
   1.0 ± 1.5, includes 0, where there's no such x.
6. **Two different sets of repeats can become one source.** The repeats "t" of 1, 1 and 4, minus the
   repeats "t" of 0, 3 and 3, print `0 ± 0` and don't clash, since their three numbers agree. With
   two names it's `0.0 ± 1.4`.
7. **Some lost digits get no warning.** 0.03 ± 0, plus and then minus 429228004229873.0, prints
   `0 ± 0`. `exact(429228004229873.02).minus(429228004229873.0)`, plus 0 ± 0.0001, prints
   `0.00000 ± 0.00010`, which is 200 uncertainties from 0.02.
8. **Gross strays can stay in.** Nothing is left out of 5, 5, 5 and 500 (`130 ± 120`), or of case 1
   with a sixth repeat of 44.98 (`44.30 ± 0.22`).
9. **A reading with no uncertainty is refused where there's no slope.** The `abs` or `sqrt` of the
   repeats 0, 0 and 0 fails with `:no_slope`, though there's no error to carry.
