// Builds systems around a known solution, with nothing in the way that should stop a search.
import math
import nonlinear { Problem }
import random

// Linear equations that balance at `root`.
data Linear { rows: List<List<F64>>, root: List<F64> }

fn Linear.around(root: List<F64>, edit rng: random.Rng) -> Linear {
  rows = List.filled_by(root.size, _ => List.filled_by(root.size, _ => rng.normal()))
  Linear { rows, root }
}

fn Linear.at(self, x: [F64]) -> List<F64> {
  offset = List.filled_by(x.size, j => x[j] - @root[j])
  @rows.map(row => math.dot(row, offset))
}

fn starting_at(guess: List<F64>, edit rng: random.Rng) -> Problem {
  Problem {
    guess,
    typical_sizes: List.filled(guess.size, 1.0),
    tolerances: List.filled_by(guess.size, _ => F64(10.0).powi(-rng.between(2, 9))),
  }
}

test "a linear system is solved from anywhere in a box that holds its solution" (seed: u32) {
  var rng = random.new(seed)
  tops = List.filled_by(Size(rng.between(1, 6)), _ => F64(10.0).powi(rng.between(0, 3)))
  system = Linear.around(tops.map(top => top * (0.01 + 0.98 * rng.float())), edit rng)

  // Many of these are on a wall of the box, or in a corner.
  guess = tops.map(top => top * (2.0 * rng.float() - 0.5).clamp(0.0, 1.0))
  outcome = nonlinear.solve(starting_at(guess, edit rng), x => {
    for j, top in tops {
      if not (0.0 <= x[j] <= top) { return none }
    }

    system.at(x)
  })

  expect outcome is :solved(_)
}
