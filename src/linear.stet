// Solves linear equations by conjugate gradients, which never needs their matrix written out.
import math

// Returns an x for which `apply(x)` is near `target`. `apply` multiplies by a symmetric, positive
// definite matrix, and `diagonal` is a rough guess at that matrix's diagonal. It stops once the
// error has shrunk by the factor `precision`.
pub fn solve(
  target: [F64],
  diagonal: [F64],
  precision: F64,
  apply: fn([F64]) -> List<F64>,
) -> List<F64> {
  var answer = List.filled(target.size, 0.0), residual = copy target
  var direction = divide(residual, diagonal)
  var error = math.dot(residual, direction)
  goal = error * precision * precision

  // Exact arithmetic would need one step for each unknown at most. Rounding can take a few more.
  for _ in 0..2 * target.size + 10 {
    if not error > goal { break }
    change = apply(direction)
    stride = error / math.dot(direction, change)
    answer = add_scaled(answer, stride, direction)
    residual = add_scaled(residual, -stride, change)

    scaled = divide(residual, diagonal)
    next_error = math.dot(residual, scaled)
    direction = add_scaled(scaled, next_error / error, direction)
    error = next_error
  }

  answer
}

pub fn add_scaled(take xs: List<F64>, factor: F64, ys: [F64]) -> List<F64> {
  for i, y in ys { xs[i] += factor * y }
  xs
}

fn divide(xs: [F64], ys: [F64]) -> List<F64> { List.filled_by(xs.size, i => xs[i] / ys[i]) }

test "two equations are solved" {
  x = solve([6.0, 7.0], [1.0, 1.0], 1e-12, v => [4.0 * v[0] + v[1], v[0] + 3.0 * v[1]])
  expect x[0].is_near(1.0, 1e-12) and x[1].is_near(2.0, 1e-12)
}

test "a target of zero gives zero" {
  expect solve([0.0], [1.0], 1e-12, v => [2.0 * v[0]]) == [0.0]
}
