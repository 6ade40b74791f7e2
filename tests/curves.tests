// Drawn systems that are easy to solve, for tests that add some trouble to them.
import math
import random

// Each value rises with its own unknown faster than the others can undo, so there's one root.
pub data Curves {
  cubics: List<F64>,
  couplings: List<List<F64>>,
  // Whether an unknown's pull on the other values flattens out as it grows.
  is_damped: Bool,
  root: List<F64>,
}

// Any share of the couplings may be zero.
pub fn Curves.draw_sparse(size: Size, edit rng: random.Rng) -> Curves {
  density = rng.float()
  Curves {
    cubics: List.filled_by(size, _ => rng.float()),
    couplings: List.filled_by(size, _ => {
      List.filled_by(size, _ => if rng.chance(density) { rng.float() - 0.5 } else { 0.0 })
    }),
    is_damped: true,
    root: List.filled_by(size, _ => rng.normal()),
  }
}

// Every value depends on every unknown.
pub fn Curves.draw_dense(size: Size, edit rng: random.Rng) -> Curves {
  Curves {
    cubics: List.filled(size, 1.0),
    couplings: List.filled_by(size, _ => List.filled_by(size, _ => rng.float() - 0.5)),
    is_damped: false,
    root: List.filled_by(size, _ => 2.0 * rng.normal()),
  }
}

// Any unknowns beyond the system's own are ignored.
pub fn Curves.value(self, i: Int, x: [F64]) -> F64 {
  pulls = x[..@root.size].map(value => if @is_damped { value.asinh() } else { value })
  x[i] + @cubics[i] * x[i].powi(3) + math.dot(@couplings[i], pulls) / F64(@root.size)
}

// The exact imbalances.
pub fn Curves.at(self, x: [F64]) -> List<F64> {
  List.filled_by(@root.size, i => @value(i, x) - @value(i, @root))
}
