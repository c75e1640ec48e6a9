// k has to be right to a part in a million. This asks for a hundred times better, to leave room for
// the points in between.
fn is_right(actual: F64, expected: F64) -> Bool { actual.is_near(expected, 1e-8 * expected) }

const probabilities: List<F64> = [0.5, 0.6827, 0.95, 0.9973, 0.9999]

// These were worked out in 40-digit arithmetic, for each of those probabilities.
const factors: List<(F64?, [F64; 5])> = [
  (1.01, [0.9958921729, 1.824603887, 12.41273850, 223.8041902, 5848.748929]),
  (1.5, [0.8725946625, 1.466857389, 6.016663104, 42.71788375, 384.5724025]),
  (2.5, [0.7850136830, 1.244349197, 3.574654842, 12.24177204, 46.02421525]),
  (4.6315, [0.7311044343, 1.120277920, 2.633333669, 5.831771779, 12.38681504]),
  (9.0, [0.7027221468, 1.058752016, 2.262157163, 4.094204800, 6.593682584]),
  (22.0, [0.6858050317, 1.023272393, 2.073873068, 3.379524891, 4.736124061]),
  (60.0, [0.6786007206, 1.008425147, 2.000297822, 3.129908587, 4.168565018]),
  (199.9, [0.6757190270, 1.002529337, 1.971902228, 3.037930416, 3.970537549]),
  (200.0, [0.6757184114, 1.002528080, 1.971896224, 3.037911220, 3.970496852]),
  (1000.0, [0.6747351646, 1.000521985, 1.962339081, 3.007494111, 3.906343737]),
  (1e5, [0.6744922036, 1.000026714, 1.959987708, 3.000051993, 3.890748845]),
  (1e9, [0.6744897504, 1.000021714, 1.959963987, 2.999977000, 3.890591902]),
  (none, [0.6744897502, 1.000021713, 1.959963985, 2.999976993, 3.890591886]),
]

test "k matches a table" {
  (freedom, row) = each(factors)
  for i, probability in probabilities {
    expect is_right(coverage_factor(probability, freedom), row[i])
  }
}

test "k matches the closed forms for 1, 2 and unlimited degrees of freedom, at every coverage" {
  for step in 5000..=9999 {
    p = F64(step) / 10_000.0
    expect is_right(coverage_factor(p, 1.0), (p * pi / 2.0).tan())
    expect is_right(coverage_factor(p, 2.0), p * (2.0 / (1.0 - p * p)).sqrt())
    expect is_right((coverage_factor(p, none) / F64(2).sqrt()).erfc(), 1.0 - p)
  }
}

test "k falls to the normal factor as the degrees of freedom grow, up to the largest float" {
  probability = each(probabilities)
  normal = coverage_factor(probability, none)
  var previous = F64.infinity(), freedom = 1.0
  while freedom < 1e9 {
    k = coverage_factor(probability, freedom)
    expect normal < k < previous
    (previous, freedom) = (k, freedom * 1.05)
  }

  for many in [1e10, 1e17, 1e103, 1e300, F64.max_value()] {
    expect is_right(coverage_factor(probability, many), normal)
  }
}

test "the factor for a tail is the factor for the coverage that it leaves" {
  probability = each(0.04, 0.01, 0.0027, 0.0001)
  var freedom = 1.0
  while freedom < 1e18 {
    expect is_right(tail_factor(probability, freedom), coverage_factor(1.0 - probability, freedom))
    freedom *= 1.5
  }
}

test "the factor for a tail matches the closed forms, however small the tail" {
  var p = 0.04
  while p >= 1e-20 {
    expect is_right(tail_factor(p, 1.0), 1.0 / (p * pi / 2.0).tan())
    expect is_right(tail_factor(p, 2.0), (1.0 - p) * (2.0 / (p * (2.0 - p))).sqrt())
    expect is_right((tail_factor(p, as_good_as_unlimited) / F64(2).sqrt()).erfc(), p)
    p /= 1.5
  }
}
