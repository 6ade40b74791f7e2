// Examples of problems with bounds, seeing only what a user can see.
import math
import nonlinear { InvalidProblem, OnBound, Outcome, Problem }
import random
import ./helpers { from, is_solved_near, line_and_parabola, products, refusal, verdict }

const infinity = F64.infinity()

test "bounds that make no sense are refused before any call" {
  guess: List<F64> = [0.5, 0.5]
  expect refusal(from(guess, lower: [0.0])) == :wrong_lower_bound_count(1)
  expect refusal(from(guess, upper: [])) == :wrong_upper_bound_count(0)
  expect refusal(from(guess, lower: [F64.nan(), 0.0])) == :bad_lower_bound(0)
  expect refusal(from(guess, upper: [1.0, F64.nan()])) == :bad_upper_bound(1)
  expect refusal(from(guess, lower: [0.0, 2.0], upper: [1.0, 1.0])) == :crossed_bounds(1)
  expect refusal(from(guess, lower: [0.6, 0.0])) == :guess_out_of_bounds(0)
  expect refusal(from(guess, lower: [0.0, infinity])) == :guess_out_of_bounds(1)
  expect refusal(from(guess, upper: [1.0, 0.4])) == :guess_out_of_bounds(1)
}

fn complaint(lower: List<F64>, upper: List<F64>) -> Text? {
  refusal(from([0.5, 0.5], lower: lower, upper: upper)).map(mistake => "{mistake}")
}

test "bounds are checked for their number, then for NaNs, then for crossing, and then the guess" {
  expect complaint([2.0, F64.nan()], [1.0])
    == "there must be as many upper bounds as unknowns, and not 1"
  expect complaint([2.0, 0.0], [1.0, F64.nan()]) == "upper_bounds[1] is NaN"
  expect complaint([0.6, 2.0], [1.0, 1.0]) == "lower_bounds[1] is above upper_bounds[1]"
}

test "the other refusals come before those of bounds" {
  expect refusal(from([infinity], lower: [], upper: [1.0])) == :bad_guess(0)
  expect refusal(Problem { ..from([0.5], lower: []), max_evaluations: 0 })
    == :no_evaluations_allowed
}

test "a refusal of bounds says what's wrong and where" {
  expect "{InvalidProblem.bad_upper_bound(1)}" == "upper_bounds[1] is NaN"
  expect "{InvalidProblem.crossed_bounds(1)}" == "lower_bounds[1] is above upper_bounds[1]"
  expect "{InvalidProblem.guess_out_of_bounds(0)}" == "guess[0] is outside its bounds"
}

fn on_bounds(outcome: Outcome) -> List<OnBound> {
  match outcome {
    :solved(found) => found.on_bounds
    :unsolved(best) => best.on_bounds
  }
}

test "either outcome lists exactly the unknowns that equal a bound" {
  given =
    from([1.0, 5e-324, 2.0, -0.0], lower: [0.0, 0.0, 2.0, 0.0], upper: [1.0, 1.0, 2.0, infinity])
  imbalances = List.filled(4, each(0.0, 1.0))
  expect on_bounds(nonlinear.solve(Problem { ..given, max_evaluations: 1 }, _ => imbalances)) == [
    OnBound { unknown: 0, side: :upper },
    OnBound { unknown: 2, side: :fixed },
    OnBound { unknown: 3, side: :lower },
  ]
}

// Solves it, and checks that no call is outside the bounds.
fn solve(given: Problem, equations: fn([F64]) -> List<F64>?) -> Outcome {
  nonlinear.solve(given, x => {
    for j, value in x {
      if given.lower_bounds is some(lower) { expect value >= lower[j] }
      if given.upper_bounds is some(upper) { expect value <= upper[j] }
    }

    equations(x)
  })
}

test "it slides along a bound, where rejecting points leaves it blocked" {
  outcome = solve(from([0.0, 0.0], lower: [0.0, 0.0]), line_and_parabola)
  expect is_solved_near(outcome, [1.0, 1.0], margin: 1e-6) and on_bounds(outcome).is_empty()

  rejecting = solve(from([0.0, 0.0]), x => {
    if x.any(value => value < 0.0) { none } else { line_and_parabola(x) }
  })

  expect rejecting is :unsolved(best) and best.reason == :blocked
}

test "95 in 100 systems with small positive roots are solved" {
  set_time_limit(120s)
  given = from(List.filled(4, each(1.0, 0.0)), lower: List.filled(4, 0.0))
  var rng = random.new(1), solved = 0
  for _ in 0..1000 {
    rows = List.filled_by(4, _ => List.filled_by(4, _ => rng.normal()))
    root = List.filled_by(4, _ => F64(10.0).pow(-4.0 * rng.float()))
    outcome =
      solve(given, x => List.filled_by(4, i => mixture(rows, i, x) - mixture(rows, i, root)))
    if outcome is :solved(_) { solved += 1 }
  }

  expect solved >= 950
}

fn mixture(rows: [List<F64>], i: Int, x: [F64]) -> F64 {
  math.dot(rows[i], x) + 0.5 * x[i] * x[(i + 3) % 4]
}

test "if the function rejects a point on a bound, the next step is half as far as that point" {
  var visited = List<F64>()
  outcome = solve(
    Problem { ..from([1.0], lower: [0.0], upper: [10.0]), typical_sizes: [each(1.0, 8.0)] },
    x => {
      visited.push(x[0])
      [x[0].ln() + 5.0]
    },
  )

  expect is_solved_near(outcome, [0.006738], margin: 5e-7)
  expect visited[2..4] == [0.0, 0.5]
}

test "a range that's narrower than a probe is solved, even if the function bends in it" {
  given = Problem { ..from([1e-10], lower: [1e-10], upper: [3e-10]), tolerances: [1e-3] }
  expect is_solved_near(solve(given, x => [1e10 * x[0] - 2.0]), [2e-10], margin: 1e-12)
  expect solve(given, x => [(1e10 * x[0] - 1.8).powi(2) - 0.25]) is :solved(_)
}

test "a solution may lie on a bound, or in a corner" {
  outcome =
    solve(from([0.3, 0.2], lower: [0.0, 0.0], upper: [1.0, each(1.0, 2.0)]), line_and_parabola)
  expect is_solved_near(outcome, [1.0, 1.0], margin: 1e-6)
}

test "the other unknowns are solved for beside a fixed one" {
  given = from([2.0, 0.0], lower: [2.0, -infinity], upper: [2.0, infinity])
  outcome = solve(given, x => [x[0] + x[1] - 5.0, x[0] - x[1] + 1.0])
  expect is_solved_near(outcome, [2.0, 3.0], margin: 1e-6)
  expect on_bounds(outcome) == [OnBound { unknown: 0, side: :fixed }]
}

test "idle unknowns with no room on their side, or next to none, go the other way" {
  given = from([0.0, 0.0, 0.0], upper: List.filled(3, each(0.0, 1e-9)))
  root = [-1.2247448714, -0.8164965809, -2.4494897428]
  expect is_solved_near(solve(given, products), root, margin: 5e-8)
}

test "idle unknowns whose moves are cut to fit still move by unequal amounts" {
  given = from([0.0, 0.0, 0.0], lower: [0.0, 0.0, 0.0], upper: [0.5, 0.5, 0.5])
  expect solve(given, x => [x[2] * (x[0] - x[1]) - 0.1, 0.0, 0.0]) is :solved(_)
}

test "if moving together from a bound is rejected, it goes half as far on the same side" {
  var moves = List<F64>()
  outcome = solve(from([0.0, 0.0, 0.0], lower: [0.0, 0.0, 0.0]), x => {
    if x.count(value => value != 0.0) > 1 and moves.size < 3 {
      moves.push(x[0])
      return none
    }

    products(x)
  })

  expect moves == [1.0, 0.5, 0.25] and outcome is :solved(_)
}

test "noise is found between close bounds, and beside an unknown that's on one" {
  given = from([1.1447, 0.0], lower: [1.1446, each(0.0, -1.0)], upper: [1.1448, each(0.0, 1.0)])
  outcome = solve(given, x => [(x[0] + x[1]).exp().round_to(6) - math.pi, x[1]])
  expect verdict(outcome) == (:precision_limit, [0])
}

fn best_point(outcome: Outcome) -> List<F64> {
  :unsolved(best) = outcome else panic("solved")
  best.x
}

test "a solution beyond a bound leaves the best point that the bound allows" {
  given = Problem { ..from([2.0, 2.0], lower: [0.0, -infinity]), tolerances: [1e-6, 2e-6] }
  outcome = solve(given, x => [x[0] + x[1] - 1.0, x[0] - x[1] + 3.0])
  expect verdict(outcome) == (:at_bound, [1, 0])
  expect best_point(outcome) is [x, y] and x == 0.0 and y.is_near(1.4, 1e-3)
  expect on_bounds(outcome) == [OnBound { unknown: 0, side: :lower }]
}

test "an easy equation is settled beside one that a bound stops" {
  given = Problem {
    ..from([0.1, 0.0], lower: [0.1, -infinity], upper: [0.3, infinity]),
    typical_sizes: [3.0, 1.0],
    tolerances: [1e-12, 1e-6],
  }

  outcome = solve(given, x => [x[0] - 1.0, x[1].powi(3) + x[1] - 10.0])
  expect verdict(outcome) == (:at_bound, [0])
  expect best_point(outcome) is [x, y] and x == 0.3 and y.is_near(2.0, 1e-4)
  expect on_bounds(outcome) == [OnBound { unknown: 0, side: :upper }]
}

test "a hollow is a dead end, though an unrelated unknown is on a bound" {
  outcome = solve(from([1.0, 0.0], lower: [-5.0, 0.0], upper: [5.0, infinity]), x => [
    x[0] * x[0] + 1.0,
    x[1],
  ])
  expect verdict(outcome) == (:dead_end, [0])
  expect on_bounds(outcome) == [OnBound { unknown: 1, side: :lower }]
}

test "with both a hollow and a bound in the way, the reason is that of the worse" {
  (coupling, is_hollow_worse) = (each(0.0, 0.1), each(true, false))
  var given = from([1.0, 1.0], lower: [-infinity, 0.0])
  given.tolerances[if is_hollow_worse { 1 } else { 0 }] = 1e-7
  outcome = solve(given, x => [x[0] * x[0] + 1.0, x[1] + 1.0 + coupling * x[0].sin()])
  expect verdict(outcome) == if is_hollow_worse { (:dead_end, [0, 1]) } else { (:at_bound, [1, 0]) }
}

test "a hollow is a dead end if its bottom is on the bound, but not if it's beyond" {
  (bottom, reason) = each((0.0, nonlinear.Reason.dead_end), (-1e-3, nonlinear.Reason.at_bound))
  outcome = solve(from([each(0.0, 1.0)], lower: [0.0]), x => [(x[0] - bottom).cosh()])
  expect verdict(outcome) == (reason, [0])
}

test "parallel lines are a dead end, though the search follows them to a bound" {
  given = Problem {
    ..from([0.0, 0.0], lower: [0.0, 0.0], upper: [5.0, 5.0]),
    tolerances: [1e-9, each(1e-9, 1e-3)],
  }

  outcome = solve(given, x => [x[0] + x[1] - 1.0, x[0] + x[1] - 3.0])
  expect verdict(outcome) is some((:dead_end, _))
}

test "a bound is blamed however near or far beyond it the solution is, even amid noise" {
  gap = each(1e-12, 1e-5, 1e12)
  given = Problem { ..from([1.0], lower: [0.0]), tolerances: [1e-15] }
  expect verdict(solve(given, x => [x[0] + gap])) == (:at_bound, [0])
  expect verdict(solve(given, x => [x[0].round_to(6) + gap])) == (:at_bound, [0])
}

test "with a fixed unknown, what would be a dead end is put down to it" {
  given = from([2.0, 0.0], lower: [2.0, -infinity], upper: [2.0, infinity])
  outcome = solve(given, x => [x[0] + x[1] - 5.0, x[0] - x[1] - 1.0])
  expect verdict(outcome) is some((:at_bound, listed)) and listed.size == 2
  expect best_point(outcome)[1].is_near(2.0, 1e-3)
  expect on_bounds(outcome) == [OnBound { unknown: 0, side: :fixed }]
  expect verdict(solve(given, x => [0.0, x[1].cosh()])) == (:at_bound, [1])
}

test "with every unknown fixed, there's one call" {
  given = from([2.0, 0.0], lower: [2.0, 0.0], upper: [2.0, 0.0])
  outcome = solve(given, x => [x[0] + x[1] - 5.0, x[0] - x[1] - 1.0])
  expect outcome is :unsolved(best) and best.reason == :at_bound and best.evaluations == 1
}

test "rejected points within the bounds, or on them, still block it" {
  edge = each(0.0, 0.5)
  outcome = solve(from([1.0], lower: [0.0]), x => if x[0] > edge { [x[0] + 1.0] } else { none })
  expect verdict(outcome) == (:blocked, [0])
}

test "a stopped unknown is returned on its bound, though a point a hair away ties with it" {
  // From 0.9, the first step is as long as the way to zero, but for rounding.
  (guess, typical_size) = each((1e-17, 1.0), (0.9, 0.3))
  given = Problem { ..from([guess], lower: [0.0]), typical_sizes: [typical_size] }
  outcome = solve(given, x => [x[0] + 5.0])
  expect verdict(outcome) == (:at_bound, [0]) and best_point(outcome) == [0.0]
}

test "other ties still go to the earliest point" {
  outcome = solve(from([0.0, 0.0], upper: [1.0, 1.0]), _ => [1.0, 2.0])
  expect verdict(outcome) == (:dead_end, [1, 0]) and best_point(outcome) == [0.0, 0.0]
}

test "a bound that the solution lies on isn't blamed for a rounding error" {
  given = Problem { ..from([3.0], lower: [F64(2.0).sqrt()]), tolerances: [1e-20] }
  expect verdict(solve(given, x => [x[0] * x[0] - 2.0])) == (:precision_limit, [0])
}
