// A calibration line, whose results share its errors.

part of measured

// A least-squares line. It's kept as a slope and a height at the mean x, since those two have
// independent errors, as a slope and an intercept don't.
pub type Line {
  // The root of the sum of the squared residuals over n - 2.
  pub readonly scatter: F64,
  slope: Measurement,
  level: Measurement,
  mean_x: Measurement,
  // What the two means lost when they were rounded, which matters for data far from zero.
  x_remainder: F64,
  y_remainder: F64,
}

// Says whether the result has both of this line's sources.
pub spec fn Line.is_source_of(self, result: Measurement) -> Bool {
  result.keeps_readings_of(@level) and result.keeps_readings_of(@slope)
}

// Fits the ordinary least-squares line to the points (xs[i], ys[i]). Its two sources are named
// "name level" and "name slope", and have n - 2 degrees of freedom.
pub fn line(name: Str, xs: [F64], ys: [F64]) -> Line fails Problem {
  claim (fails :unpaired_points) == (xs.size != ys.size)
  claim (fails :too_few_points) == (xs.size == ys.size and xs.size < 3)
  claim if xs.any(x => not x.is_finite()) or ys.any(y => not y.is_finite()) { fails }
  claim if xs.all(x => x == xs[0]) { fails }
  claim if succeeds {
    result.level.has_source_with("{name} level", F64(xs.size - 2))
  }

  claim if succeeds {
    result.slope.has_source_with("{name} slope", F64(xs.size - 2))
  }

  if xs.size != ys.size { fail :unpaired_points }
  if xs.size < 3 { fail :too_few_points }
  if xs.any(x => not x.is_finite()) or ys.any(y => not y.is_finite()) { fail :not_finite }
  if xs.all(x => x == xs[0]) { fail :equal_xs }

  fit = statistics.fit(xs, ys) else fail :out_of_range
  degrees_of_freedom = F64(xs.size - 2)
  slope = Source {
    name: sources.slope_name(name),
    value: fit.slope,
    uncertainty: fit.slope_uncertainty,
    degrees_of_freedom,
  }

  level = Source {
    name: sources.level_name(name),
    value: fit.level.value,
    uncertainty: fit.level_uncertainty,
    degrees_of_freedom,
  }

  (x_error, y_error) = (roundoff.most_in(xs), roundoff.most_in(ys))
  tilt = fit.most_tilt(x_error, y_error) + roundoff.most_for(fit.slope)
  Line {
    scatter: fit.scatter,
    slope: of_source(slope, tilt),
    level: of_source(level, y_error),
    mean_x: Measurement {
      ..exact(fit.mean_x.value),
      roundoff: roundoff.of_statistic("{name} mean x", x_error),
    },
    x_remainder: fit.mean_x.remainder,
    y_remainder: fit.level.remainder,
  }
}

pub fn Line.slope(self) -> Measurement { @slope }

// Returns the line's height at an x, which may be outside the points' range.
pub fn Line.y_at(self, x: any Operand) -> Measurement fails Problem {
  claim if succeeds {
    @is_source_of(result) and result.keeps_readings_of(x.measurement())
  }

  run = x.measurement().minus(@mean_x).minus(@x_remainder)
  @level.plus(run.times(@slope).plus(@y_remainder))
}

// Returns the x at which the line has this height. A flat line's fails as a division by zero.
pub fn Line.x_at(self, y: any Operand) -> Measurement fails Problem {
  claim if @slope.value == 0.0 { fails }
  claim if succeeds {
    @is_source_of(result) and result.keeps_readings_of(y.measurement())
  }

  rise = y.measurement().minus(@level).minus(@y_remainder)
  @mean_x.plus(rise.divided_by(@slope).plus(@x_remainder))
}
