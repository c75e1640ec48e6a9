// Generated formulas, compared with a plain model that keeps a full gradient.
import measured { Measurement, reading }

const names: List<Text> = ["d", "a", "ab", "c"]
const values: [F64; 4] = [0.7, -1.3, 2.1, 0.4]
const uncertainties: [F64; 4] = [0.01, 0.2, 0.003, 0.05]

// The operations and functions that the model knows.
type Modeled = plus | minus | times | divided_by | sin | atan

// Each step picks its operands from the readings and the earlier results.
type Step { operation: Modeled, left: u8, right: u8 }
type Steps = List<Step> where it.size <= 24

type Model { value: F64, gradient: List<F64>, uses: List<Bool> }

fn Model.next(self, operation: Modeled, other: Model) -> Model {
  (a, b) = (@value, other.value)
  (value, by_a, by_b) = match operation {
    :plus => (a + b, 1.0, 1.0)
    :minus => (a - b, 1.0, -1.0)
    :times => (a * b, b, a)
    :divided_by => (a / b, 1.0 / b, -a / (b * b))
    :sin => (a.sin_full_range(), a.cos_full_range(), 0.0)
    :atan => (a.atan(), 1.0 / (1.0 + a * a), 0.0)
  }

  is_binary = operation is not :sin | :atan
  Model {
    value,
    gradient: List.filled_by(4, i => by_a * @gradient[i] + by_b * other.gradient[i]),
    uses: List.filled_by(4, i => @uses[i] or (is_binary and other.uses[i])),
  }
}

fn Model.covariance(self, other: Model) -> F64 {
  var total = 0.0
  for i in 0..4 {
    total += @gradient[i] * other.gradient[i] * uncertainties[i].powi(2)
  }

  total
}

fn apply(operation: Modeled, a: Measurement, b: Measurement) -> Measurement {
  match operation {
    :plus => a.plus(b)
    :minus => a.minus(b)
    :times => a.times(b)
    :divided_by => a.divided_by(b)
    :sin => a.sin()
    :atan => a.atan()
  }
}

fn agrees(actual: F64, expected: F64) -> Bool {
  actual.is_near(expected, 1e-9 * (1.0 + expected.abs()))
}

test "any formula agrees with the model" (steps: Steps) {
  var results = List.filled_by(4, i => reading(names[i], values[i], uncertainties[i]))
  var models = List.filled_by(4, i => Model {
    value: values[i],
    gradient: List.filled_by(4, j => if i == j { 1.0 } else { 0.0 }),
    uses: List.filled_by(4, j => i == j),
  })

  for step in steps {
    left = Int(step.left) % results.size
    right = Int(step.right) % results.size
    model = models[left].next(step.operation, models[right])
    if step.operation is :divided_by and models[right].value == 0.0 {
      expect apply(step.operation, results[left], results[right]) fails :division_by_zero
      continue
    }

    // The two round differently, and an extreme value would magnify that. Extremes are tested by
    // hand in arithmetic.tests.
    if model.value.abs() > 1e3 or model.gradient.any(slope => slope.abs() > 1e3) { continue }
    if step.operation is :divided_by and models[right].value.abs() < 1e-3 { continue }

    result = apply(step.operation, results[left], results[right])
    expect result.value == model.value
    expect agrees(result.uncertainty, model.covariance(model).sqrt())
    expect agrees(result.covariance(results[right]), model.covariance(models[right]))

    parts = result.breakdown()
    expect parts.size == model.uses.count(is_used => is_used)
    expect parts.map(part => -part.uncertainty).is_sorted()
    for i, name in names {
      expect parts.count(part => part.name == name) == if model.uses[i] { 1 } else { 0 }
      expect agrees(result.sensitivity(name) else 0.0, model.gradient[i])
    }

    var shares = 0.0
    for part in parts { shares += part.share }
    expect agrees(shares, if result.uncertainty == 0.0 { 0.0 } else { 1.0 })
    expect "{result.minus(result)}" == "0 ± 0"

    results.push(result)
    models.push(model)
  }
}
