// The statistics of plain numbers, which have to be finite.
//
// Every sum is exact, and only the answers are rounded. So the order of the numbers can't matter,
// data far from zero keep their digits, no step overflows, and a scatter that should be 0 is 0.

import big { Integer }

// A mean, with what was left over when it was rounded to a float.
pub data Mean { value: F64, remainder: F64 }

// The uncertainty is the sample standard deviation over √n.
pub data Summary { mean: Mean, uncertainty: F64 }

// Returns none if an answer overflows.
pub fn summarize(values: [F64]) -> Summary? {
  require values.size >= 2

  n = values.size
  Summary {
    mean: try mean_of(values),
    uncertainty: try root(comoment(values, values), units(2).mul_int(n).mul_int(n).mul_int(n - 1)),
  }
}

// One number's position, and how many sample standard deviations it is from the mean.
pub data Extreme { at: Size, deviations: F64 }

// Returns the number that's furthest from the mean, or none if they're all equal. If the highest
// and the lowest are equally far, it's the highest.
pub fn furthest(values: [F64]) -> Extreme? {
  require values.size >= 2

  claim if result is some(extreme) { extreme.at < values.size }
  claim if result is some(extreme) and values.all(value => value.is_finite()) {
    is_at_an_end(values, values[extreme.at])
  }

  // Going by the bits tells -0 from 0, so that not even that choice depends on the order.
  lowest = try values.find_min_by(value => value.ordered_bits())
  highest = try values.find_max_by(value => value.ordered_bits())
  if values[lowest] == values[highest] { return none }

  // These are n times the two distances, in units.
  (n, total) = (values.size, total_of(values))
  below = total.sub(total_of([values[lowest]]).mul_int(n))
  above = total_of([values[highest]]).mul_int(n).sub(total)
  (at, distance) = if below.compare(above) > 0 { (lowest, below) } else { (highest, above) }

  deviations = root(distance.mul(distance).mul_int(n - 1), comoment(values, values).mul_int(n))
  Extreme { at, deviations: deviations else panic("no number is √n deviations from the mean") }
}

// Says whether none of the numbers is above this one, or none is below it.
pub spec fn is_at_an_end(values: [F64], end: F64) -> Bool {
  (every value in values { value <= end }) or every value in values { value >= end }
}

// The ordinary least-squares line through some points.
pub data Fit {
  mean_x: Mean,
  level: Mean,  // The height at the mean x, which is the mean y.
  level_uncertainty: F64,
  slope: F64,
  slope_uncertainty: F64,
  scatter: F64,
  spread: F64,  // The root mean square of the xs' distances from their mean.
}

// Returns none if the xs are all equal, if an answer overflows, or if the slope or its uncertainty
// underflows. Those two are multiplied by distances along x, where what they'd lost would matter.
pub fn fit(xs: [F64], ys: [F64]) -> Fit? {
  require xs.size == ys.size, xs.size >= 3

  n = xs.size
  (xx, xy, yy) = (comoment(xs, xs), comoment(xs, ys), comoment(ys, ys))

  // The scatter's square is residual / divisor.
  residual = xx.mul(yy).sub(xy.mul(xy))
  divisor = xx.mul(units(2)).mul_int(n).mul_int(n - 2)

  slope = try xy.divide_to_float(xx)
  slope_uncertainty = try root(residual, xx.mul(xx).mul_int(n - 2))
  if has_underflowed(slope, xy) or has_underflowed(slope_uncertainty, residual) { return none }

  Fit {
    mean_x: try mean_of(xs),
    level: try mean_of(ys),
    level_uncertainty: try root(residual, divisor.mul_int(n)),
    slope,
    slope_uncertainty,
    scatter: try root(residual, divisor),
    spread: try root(xx, units(2).mul_int(n).mul_int(n)),
  }
}

// Returns the most that the slope can change if each x and each y moves by up to so much. That's
// infinite if the xs might then all be equal.
pub fn Fit.most_tilt(self, x_error: F64, y_error: F64) -> F64 {
  least_spread = @spread - x_error
  if least_spread <= 0.0 { return F64.infinity() }

  // A point that moves gets nearer to the line or further from it, and its residual gets a new
  // lever. The Cauchy-Schwarz inequality bounds both.
  stretch = x_error / least_spread
  y_error / least_spread + @slope.abs() * stretch + @scatter * stretch / least_spread
}

fn has_underflowed(answer: F64, numerator: Integer) -> Bool {
  answer.abs() < F64.smallest_normal() and not numerator.is_zero()
}

fn mean_of(values: [F64]) -> Mean? {
  (total, divisor) = (total_of(values), units(1).mul_int(values.size))
  value = try total.divide_to_float(divisor)
  Mean {
    value,
    remainder: try total.sub(total_of([value]).mul_int(values.size)).divide_to_float(divisor),
  }
}

// Returns n Σ (x - mean x) (y - mean y), in units squared.
fn comoment(xs: [F64], ys: [F64]) -> Integer {
  require xs.size == ys.size

  var products = Integer.from_int(0)
  for i in 0..xs.size {
    (x, x_shift) = split(xs[i])
    (y, y_shift) = split(ys[i])
    products = products.add(Integer.from_int(x).mul_int(y).shl(x_shift + y_shift))
  }

  products.mul_int(xs.size).sub(total_of(xs).mul(total_of(ys)))
}

// Returns the sum, in units.
fn total_of(values: [F64]) -> Integer {
  var total = Integer.from_int(0)
  for value in values {
    (whole, shift) = split(value)
    total = total.add(Integer.from_int(whole).shl(shift))
  }

  total
}

// Every float is a whole number of units of 2^-1074.
const unit_bits = 1074

// Returns how many units there are in 1, raised to a power.
fn units(power: u8) -> Integer { Integer.from_int(1).shl(unit_bits * Int(power)) }

// Returns the (whole, shift) for which the number is whole * 2^shift units.
fn split(x: F64) -> (Int, Size) {
  shift = max(x.frexp().1 - 53 + unit_bits, 0)
  (x.ldexp(unit_bits - shift).to_int() else panic("the number isn't finite"), shift)
}

// Returns the root of a quotient, which may itself be far outside the range of floats.
fn root(top: Integer, bottom: Integer) -> F64? {
  half = (top.magnitude.bit_length() - bottom.magnitude.bit_length()) / 2
  scaled = try top.shl(max(-2 * half, 0)).divide_to_float(bottom.shl(max(2 * half, 0)))
  answer = scaled.sqrt().ldexp(half)
  if answer.is_finite() { answer } else { none }
}
