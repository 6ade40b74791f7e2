// What several files of examples share.
import nonlinear { InvalidProblem, Outcome, Problem, Reason }
import random

// Typical sizes are 1, and every equation has the same tolerance.
pub fn from(
  guess: List<F64>,
  tolerance: F64 = 1e-9,
  lower: List<F64>? = none,
  upper: List<F64>? = none,
  places: List<Int>? = none,
) -> Problem {
  Problem {
    guess,
    typical_sizes: List.filled(guess.size, 1.0),
    tolerances: List.filled(guess.size, tolerance),
    lower_bounds: lower,
    upper_bounds: upper,
    decimal_places: places,
  }
}

// The same, with lower bounds of 0.
pub fn nonnegative_from(guess: List<F64>, tolerance: F64 = 1e-9) -> Problem {
  from(guess, tolerance, lower: List.filled(guess.size, 0.0))
}

// A tank that starts full of its feed. Tolerances are 1e-6, and lower bounds are 0.
pub fn from_feed(feed: List<F64>) -> Problem { nonnegative_from(feed, 1e-6) }

// A stirred tank in which two of x join into one of y, `k` times as fast as the flow. By default,
// its steady state is (1, 1).
pub fn dimer_tank(x: [F64], k: F64, feed: F64 = 3.0, c: F64 = 1.0) -> List<F64> {
  r = k * (x[0] * x[0] - c * x[1])
  [feed - x[0] - 2.0 * r, r - x[1]]
}

pub fn circle_and_line(x: [F64]) -> List<F64>? {
  [x[0] * x[0] + x[1] * x[1] - 25.0, x[0] - x[1] - 1.0]
}

pub fn line_and_parabola(x: [F64]) -> List<F64>? {
  [x[0] + 2.0 * x[1] - 3.0, 3.0 * x[0] * x[0] - x[1] - 2.0]
}

// Every slope is zero at the origin.
pub fn products(x: [F64]) -> List<F64>? {
  [x[0] * x[1] - 1.0, x[1] * x[2] - 2.0, x[0] * x[2] - 3.0]
}

// A failure of the user's own function.
pub data Canceled {}

// The numbers from 0 up to `size`, in a drawn order.
pub fn shuffled(size: Size, edit rng: random.Rng) -> List<Int> {
  var order = List.filled_by(size, i => Int(i))
  rng.shuffle(edit order)
  order
}

// Without `equations`, the problem has to be refused before any call.
pub fn refusal(
  given: Problem,
  equations: fn([F64]) -> List<F64>? = never_called,
) -> InvalidProblem? {
  _ = nonlinear.solve(given, equations) catch e { return e }
  none
}

pub fn never_called(_x: [F64]) -> List<F64>? { panic("it was called") }

// The reason, and the equations that are listed.
pub fn verdict(outcome: Outcome) -> (Reason, List<Int>)? {
  :unsolved(best) = outcome else return none
  (best.reason, best.unmet.map(unmet => Int(unmet.equation)))
}

pub fn is_solved_near(outcome: Outcome, expected: [F64], margin: F64) -> Bool {
  outcome is :solved(found) and distance(found.x, expected) <= margin
}

pub fn ends_near(outcome: Outcome, why: Reason, expected: [F64], margin: F64) -> Bool {
  outcome is :unsolved(best) and best.reason == why and distance(best.x, expected) <= margin
}

// It's measured in a straight line, so no single unknown is further off than this.
fn distance(a: [F64], b: [F64]) -> F64 {
  require a.size == b.size

  var total = 0.0
  for j, value in a { total = total.hypot(value - b[j]) }
  total
}
