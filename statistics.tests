type Point { x: i8, y: i8 }
type FewPoints = List<Point> where 3 <= it.size <= 4

fn check_tilt(xs: [F64], ys: [F64], x_error: F64, y_error: F64) {
  before = fit(xs, ys) else return
  for signs in 0..1 << (2 * xs.size) {
    moves = List.filled_by(2 * xs.size, i => if ((signs >> i) & 1) == 1 { 1.0 } else { -1.0 })
    moved_xs = List.filled_by(xs.size, i => xs[i] + x_error * moves[2 * i])
    moved_ys = List.filled_by(xs.size, i => ys[i] + y_error * moves[2 * i + 1])
    tilt = fit(moved_xs, moved_ys).map(after => (after.slope - before.slope).abs())
    expect (tilt else F64.infinity()) <= before.most_tilt(x_error, y_error) * (1.0 + 1e-9)
  }
}

test "no way of moving the points tilts a line by more than its most_tilt" (points: FewPoints) {
  check_tilt(points.map(p => F64(p.x)), points.map(p => F64(p.y)), 0.5, 0.25)
}

test "most_tilt holds for a flat line, which only its residuals can tilt" {
  check_tilt([1.0, 2.0, 3.0], [0.0, 9.0, 0.0], 0.125, 0.0)
}

// Says whether the furthest number is the last, and is so many deviations out to three decimals.
fn ends_with_furthest(values: [F64], deviations: F64) -> Bool {
  furthest(values) is some(extreme)
    and extreme.at == values.size - 1
    and extreme.deviations.is_near(deviations, 5e-4)
}

test "the furthest number's distance is in deviations of all the numbers" {
  (fifth, deviations) = each((44.97, 1.785), (44.19, 1.722), (44.17, 1.710))
  expect ends_with_furthest([43.97, 43.91, 43.99, 43.95, fifth], deviations)
}

test "the furthest of 1,001 numbers is measured in deviations of them all" {
  others = List.filled(500, 9.0) + List.filled(500, 11.0)
  expect ends_with_furthest(others + [14.0], 3.964) and ends_with_furthest(others + [14.2], 4.159)
}

test "equal numbers have no furthest" {
  expect furthest([0.1, 0.1, 0.1]) is none and furthest([0.0, -0.0]) is none
}

test "of two that are equally far, the furthest is the highest" {
  expect ends_with_furthest([-1.0, 0.0, 1.0], 1.0)
  expect furthest([1.0, 0.0, -1.0])?.at == 0
}

test "the furthest may be so by far less than a float of the mean would show" {
  expect ends_with_furthest([1e308, 5e-324, -1e308], 1.0)
  expect ends_with_furthest([-1e308, -5e-324, 1e308], 1.0)
}

test "the furthest number's distance and the deviation needn't fit in a float" {
  size = each(F64.max_value(), 5e-324)
  expect ends_with_furthest([size, size, -size], 1.155)
}
