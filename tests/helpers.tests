// What several files of examples share.
import nonlinear { Outcome, Problem }

// Typical sizes are 1, and tolerances are 1e-9.
pub fn from(guess: List<F64>) -> Problem {
  Problem {
    guess,
    typical_sizes: List.filled(guess.size, 1.0),
    tolerances: List.filled(guess.size, 1e-9),
  }
}

// The same, with lower bounds of 0.
pub fn nonnegative_from(guess: List<F64>) -> Problem {
  Problem { ..from(guess), lower_bounds: List.filled(guess.size, 0.0) }
}

pub fn is_solved_at(outcome: Outcome, expected: [F64]) -> Bool {
  :solved(found) = outcome else return false
  List.filled_by(expected.size, j => (found.x[j] - expected[j]).abs()).all(gap => gap <= 1e-5)
}
