// The linearity error, compared with working each formula out again in plain numbers.
import ./measured { Measurement, reading }
import ./tests/operations { Function, Operation }

// A measurement, with what plain arithmetic makes of its formula in each trial.
type Tried { measurement: Measurement, outcomes: List<F64> }

fn errors_of(name: Str) -> List<F64> { of_source(name, 1.0).all.map(trial => trial.shift) }

fn Tried.new(name: Str, value: F64, uncertainty: F64) -> Tried {
  Tried {
    measurement: reading(name, value, uncertainty),
    outcomes: errors_of(name).map(error => value + error * uncertainty),
  }
}

fn Tried.through(self, f: Function) -> Tried {
  Tried { measurement: f.apply(@measurement), outcomes: @outcomes.map(x => f.plain(x)) }
}

fn Tried.combined(self, operation: Operation, other: Tried) -> Tried {
  Tried {
    measurement: operation.apply(@measurement, other.measurement),
    outcomes: List.filled_by(64, i => operation.plain(@outcomes[i], other.outcomes[i])),
  }
}

// Says whether the linearity error is the root mean square of the outcomes' distances from the
// linear prediction, for a formula whose readings all have this uncertainty.
fn Tried.agrees(self, uncertainty: F64, tolerance: F64 = 1e-9) -> Bool {
  var misses = @outcomes.map(outcome => outcome - @measurement.value)
  for part in @measurement.breakdown() {
    for i, error in errors_of(part.name) { misses[i] -= part.sensitivity * error * uncertainty }
  }

  expected = (misses.sum(miss => miss * miss) / 64.0).sqrt()
  found = @measurement.linearity_error() else return not expected.is_finite()
  found.is_near(expected, tolerance * expected + 1e-12 * (1.0 + @measurement.value.abs()))
}

test "a reading's errors are spread like the normal distribution" {
  errors = errors_of(each("", "x", "mass[7]")).sorted()
  expect errors.size == 64
  for i, error in errors {
    below = 0.5 + (error / F64(2).sqrt()).erf() / 2.0
    expect below.is_near((F64(i) + 0.5) / 64.0, 1e-12)
  }
}

test "a function's linearity error is how far it strays in the trials" {
  f = each(Function.all)
  uncertainty = each(1e-4, 0.02, 0.5)
  for tenth in 1..10 {
    x = Tried("x", f.low + (f.high - f.low) * F64(tenth) / 10.0, uncertainty)
    expect x.through(f).agrees(uncertainty)
  }
}

test "an operation on two curved results has the linearity error that its trials show" {
  operation = each(Operation.all)
  uncertainty = each(1e-4, 0.02, 0.5)
  (x, y) = (Tried("x", 1.3, uncertainty), Tried("y", 0.6, uncertainty))
  for left in [x, x.through(:sqrt), x.combined(:times, y)] {
    for right in [x, y, y.through(:ln), x.combined(:divided_by, y).through(:cos)] {
      expect left.combined(operation, right).agrees(uncertainty)
    }
  }
}

// In both of these, a bound on the rounding would grow exponentially, though the rounding doesn't.
type Recurrence = rotation | multiple_angles

test "a long calculation's linearity error is right at every step, sharp or faint" {
  recurrence = each(Recurrence.all)
  uncertainty = each(1e-3, 1e-5, 1e-7)
  angle = Tried("angle", 0.7, uncertainty)
  (c, s) = (angle.through(:cos), angle.through(:sin))
  var x = c, y = s
  for _ in 0..2000 {
    xc = x.combined(:times, c)
    (x, y) = match recurrence {
      :rotation => (
        xc.combined(:minus, y.combined(:times, s)),
        x.combined(:times, s).combined(:plus, y.combined(:times, c)),
      )
      :multiple_angles => (xc.combined(:plus, xc).combined(:minus, y), x)
    }

    expect x.agrees(uncertainty, 1e-6)
  }
}
