// What several files of examples share.
import nonlinear { Outcome, Problem }

// Typical sizes are 1, and every equation has the same tolerance.
pub fn from(
  guess: List<F64>,
  tolerance: F64 = 1e-9,
  lower: List<F64>? = none,
  upper: List<F64>? = none,
  places: List<Int>? = none,
) -> Problem {
  Problem {
    guess,
    typical_sizes: List.filled(guess.size, 1.0),
    tolerances: List.filled(guess.size, tolerance),
    lower_bounds: lower,
    upper_bounds: upper,
    decimal_places: places,
  }
}

// The same, with lower bounds of 0.
pub fn nonnegative_from(guess: List<F64>, tolerance: F64 = 1e-9) -> Problem {
  from(guess, tolerance, lower: List.filled(guess.size, 0.0))
}

// A tank that starts full of its feed. Tolerances are 1e-6, and lower bounds are 0.
pub fn from_feed(feed: List<F64>) -> Problem { nonnegative_from(feed, 1e-6) }

// A stirred tank in which two of x join into one of y, `k` times as fast as the flow. By default,
// its steady state is (1, 1).
pub fn dimer_tank(x: [F64], k: F64, feed: F64 = 3.0, c: F64 = 1.0) -> List<F64> {
  r = k * (x[0] * x[0] - c * x[1])
  [feed - x[0] - 2.0 * r, r - x[1]]
}

pub fn is_solved_at(outcome: Outcome, expected: [F64]) -> Bool {
  :solved(found) = outcome else return false
  List.filled_by(expected.size, j => (found.x[j] - expected[j]).abs()).all(gap => gap <= 1e-5)
}
