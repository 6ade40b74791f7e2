// The square systems from Moré, Garbow and Hillstrom's "Testing Unconstrained Optimization
// Software" (1981), which solvers of this kind are usually judged on.
import math
import nonlinear { Problem }

pub table System       | size: Size {
  rosenbrock           | 2
  powell_singular      | 4
  powell_badly_scaled  | 2
  wood                 | 4
  helical_valley       | 3
  chebyquad            | 7
  brown_almost_linear  | 10
  boundary_value       | 10
  integral_equation    | 10
  trigonometric        | 10
  variably_dimensioned | 10
  broyden_tridiagonal  | 10
  broyden_banded       | 10
}

// Starts from the paper's guess times `factor`. Only the systems from chebyquad on can be resized.
pub fn System.problem(self, size: Size, factor: F64 = 1.0) -> Problem {
  Problem {
    guess: @guess(size).map(value => value * factor),
    typical_sizes: List.filled(size, 1.0),
    tolerances: List.filled(size, 1e-9),
  }
}

fn System.guess(self, n: Size) -> List<F64> {
  match self {
    :rosenbrock => [-1.2, 1.0]
    :powell_singular => [3.0, -1.0, 0.0, 1.0]
    :powell_badly_scaled => [0.0, 1.0]
    :wood => [-3.0, -1.0, -3.0, -1.0]
    :helical_valley => [-1.0, 0.0, 0.0]
    :chebyquad => List.filled_by(n, i => grid(i, n))
    :brown_almost_linear => List.filled(n, 0.5)
    :boundary_value | :integral_equation => List.filled_by(n, i => grid(i, n) * (grid(i, n) - 1.0))
    :trigonometric => List.filled(n, 1.0 / F64(n))
    :variably_dimensioned => List.filled_by(n, i => 1.0 - F64(i + 1) / F64(n))
    :broyden_tridiagonal | :broyden_banded => List.filled(n, -1.0)
  }
}

pub fn System.imbalances(self, x: [F64]) -> List<F64> {
  match self {
    :rosenbrock => [1.0 - x[0], 10.0 * (x[1] - x[0] * x[0])]
    :powell_singular => powell_singular(x)
    :powell_badly_scaled => [1e4 * x[0] * x[1] - 1.0, (-x[0]).exp() + (-x[1]).exp() - 1.0001]
    :wood => wood(x)
    :helical_valley => helical_valley(x)
    :chebyquad => chebyquad(x)
    :brown_almost_linear => brown_almost_linear(x)
    :boundary_value => boundary_value(x)
    :integral_equation => integral_equation(x)
    :trigonometric => trigonometric(x)
    :variably_dimensioned => variably_dimensioned(x)
    :broyden_tridiagonal => broyden_tridiagonal(x)
    :broyden_banded => broyden_banded(x)
  }
}

// The position of point i, of n that are spaced evenly between 0 and 1.
fn grid(i: Int, n: Int) -> F64 { F64(i + 1) / F64(n + 1) }

// The unknowns are held at zero beyond each end.
fn padded(x: [F64], i: Int) -> F64 { x.get(i) else 0.0 }

fn powell_singular(x: [F64]) -> List<F64> {
  (a, b, c, d) = (x[0], x[1], x[2], x[3])
  (root_5, root_10) = (F64(5.0).sqrt(), F64(10.0).sqrt())
  [a + 10.0 * b, root_5 * (c - d), (b - 2.0 * c).powi(2), root_10 * (a - d).powi(2)]
}

fn wood(x: [F64]) -> List<F64> {
  (a, b, c, d) = (x[0], x[1], x[2], x[3])
  [
    -200.0 * a * (b - a * a) - (1.0 - a),
    200.0 * (b - a * a) + 20.2 * (b - 1.0) + 19.8 * (d - 1.0),
    -180.0 * c * (d - c * c) - (1.0 - c),
    180.0 * (d - c * c) + 20.2 * (d - 1.0) + 19.8 * (b - 1.0),
  ]
}

fn helical_valley(x: [F64]) -> List<F64> {
  turns = (x[1] / x[0]).atan() / math.tau + if x[0] < 0.0 { 0.5 } else { 0.0 }
  [10.0 * (x[2] - 10.0 * turns), 10.0 * (x[0].hypot(x[1]) - 1.0), x[2]]
}

fn chebyquad(x: [F64]) -> List<F64> {
  var out = List.filled_by(x.size, i => if i % 2 == 1 { 1.0 / F64(i * (i + 2)) } else { 0.0 })
  for value in x {
    t = 2.0 * value - 1.0
    var previous = 1.0, current = t
    for edit total in out {
      total += current / F64(x.size)
      (previous, current) = (current, 2.0 * t * current - previous)
    }
  }

  out
}

fn brown_almost_linear(x: [F64]) -> List<F64> {
  excess = math.sum(x) - F64(x.size + 1)
  var product = 1.0
  for value in x { product *= value }
  List.filled_by(x.size, i => if i == x.size - 1 { product - 1.0 } else { x[i] + excess })
}

fn boundary_value(x: [F64]) -> List<F64> {
  h = grid(0, x.size)
  List.filled_by(x.size, i => {
    source = (x[i] + grid(i, x.size) + 1.0).powi(3)
    2.0 * x[i] - padded(x, i - 1) - padded(x, i + 1) + h * h * source / 2.0
  })
}

fn integral_equation(x: [F64]) -> List<F64> {
  n = x.size
  List.filled_by(n, i => {
    var total = 0.0
    for j, value in x {
      kernel = grid(min(i, j), n) * (1.0 - grid(max(i, j), n))
      total += kernel * (value + grid(j, n) + 1.0).powi(3)
    }

    x[i] + grid(0, n) * total / 2.0
  })
}

fn trigonometric(x: [F64]) -> List<F64> {
  shortfall = F64(x.size) - math.sum(x.map(value => value.cos()))
  List.filled_by(x.size, i => shortfall + F64(i + 1) * (1.0 - x[i].cos()) - x[i].sin())
}

fn variably_dimensioned(x: [F64]) -> List<F64> {
  total = math.sum(List.filled_by(x.size, i => F64(i + 1) * (x[i] - 1.0)))
  List.filled_by(x.size, i => x[i] - 1.0 + F64(i + 1) * total * (1.0 + 2.0 * total * total))
}

fn broyden_tridiagonal(x: [F64]) -> List<F64> {
  List.filled_by(x.size, i => {
    (3.0 - 2.0 * x[i]) * x[i] - padded(x, i - 1) - 2.0 * padded(x, i + 1) + 1.0
  })
}

fn broyden_banded(x: [F64]) -> List<F64> {
  List.filled_by(x.size, i => {
    var total = 0.0
    for j in max(i - 5, 0)..min(i + 2, x.size) {
      if j != i { total += x[j] * (1.0 + x[j]) }
    }

    x[i] * (2.0 + 5.0 * x[i] * x[i]) + 1.0 - total
  })
}
