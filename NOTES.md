# Notes

## Open questions
- **What makes two readings the same source?** The spec doesn't say. Here it's the name. Two
  readings with the same name, value and uncertainty are one source, wherever they were made. If
  only the name is the same, combining them fails. So two independent readings need two names, even
  when they happen to show the same number.
- **How sharp a curve is too sharp?** The spec gives no threshold. Here a formula is flagged when it
  typically strays from its linear approximation by more than a fifth of its uncertainty.

## Rules that must always hold
1. A measurement minus itself is exactly zero, with no uncertainty.
2. Each source appears once in a result's breakdown, however often it was used, and none is lost.
3. A result's sensitivity to a source is the slope of the whole formula, so shared errors add up or
   cancel as they really do.
4. A printed value is rounded to the same decimal place as its uncertainty.
5. A formula that curves too sharply is flagged, and a linear one never is.
6. No result is NaN or infinite. A call that has no answer fails, and says why.
