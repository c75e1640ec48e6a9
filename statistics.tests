type Point { x: i8, y: i8 }
type FewPoints = List<Point> where 3 <= it.size <= 4

fn check_tilt(xs: [F64], ys: [F64], x_error: F64, y_error: F64) {
  before = fit(xs, ys) else return
  for signs in 0..1 << (2 * xs.size) {
    moves = List.filled_by(2 * xs.size, i => if ((signs >> i) & 1) == 1 { 1.0 } else { -1.0 })
    moved_xs = List.filled_by(xs.size, i => xs[i] + x_error * moves[2 * i])
    moved_ys = List.filled_by(xs.size, i => ys[i] + y_error * moves[2 * i + 1])
    tilt = fit(moved_xs, moved_ys).map(after => (after.slope - before.slope).abs())
    expect (tilt else F64.infinity()) <= before.most_tilt(x_error, y_error) * (1.0 + 1e-9)
  }
}

test "no way of moving the points tilts a line by more than its most_tilt" (points: FewPoints) {
  check_tilt(points.map(p => F64(p.x)), points.map(p => F64(p.y)), 0.5, 0.25)
}

test "that holds for a flat line, which only its residuals can tilt" {
  check_tilt([1.0, 2.0, 3.0], [0.0, 9.0, 0.0], 0.125, 0.0)
}
