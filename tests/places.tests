// Examples of problems with decimal places, seeing only what a user can see.
import nonlinear { InvalidProblem, OnBound, Outcome, Problem, Solution }
import ./helpers { Canceled, from, line_and_parabola, refusal }

test "places that make no sense are refused before any call" {
  guess: List<F64> = [0.5, 0.5]
  expect refusal(from(guess, places: [16])) == :wrong_decimal_places_count(1)
  expect refusal(from(guess, places: [])) == :wrong_decimal_places_count(0)
  expect refusal(from(guess, places: [2, 2, 2])) == :wrong_decimal_places_count(3)
  expect refusal(from(guess, places: [2, -1])) == :bad_decimal_places(1)
  expect refusal(from(guess, places: [16, 2])) == :bad_decimal_places(0)
  expect refusal(from(guess, places: [Int.min_value(), 16])) == :bad_decimal_places(0)
}

test "the other refusals come before those of places" {
  given = from([0.5, 0.5], places: [16, 2])
  expect refusal(Problem { ..given, lower_bounds: [0.6, 0.0] }) == :guess_out_of_bounds(0)
  expect refusal(Problem { ..given, max_evaluations: 0 }) == :no_evaluations_allowed
}

test "a refusal of places says what's wrong and where" {
  expect "{InvalidProblem.bad_decimal_places(1)}" == "decimal_places[1] isn't from 0 to 15"
  expect "{InvalidProblem.wrong_decimal_places_count(1)}"
    == "decimal_places must have as many numbers as there are unknowns, and not 1"
}

// Solves it, and checks that the solution comes with its own imbalances and a true count of calls.
fn solution(given: Problem, equations: fn([F64]) -> List<F64>?) -> Solution {
  (outcome, points) = solve_and_log(given, equations)
  :solved(found) = outcome else panic("unsolved")
  expect equations(found.x) == found.imbalances and found.evaluations == points.size
  found
}

fn solve_and_log(given: Problem, equations: fn([F64]) -> List<F64>?) -> (Outcome, List<List<F64>>) {
  var points = List<List<F64>>()
  outcome = nonlinear.solve(given, x => {
    points.push(x)
    equations(x)
  })

  (outcome, points)
}

test "a solution is rounded only if that's asked for, at the cost of one call" {
  given = Problem { ..from([0.0, 0.0], places: [6, 6]), lower_bounds: [0.0, 0.0] }
  rounded = solution(given, line_and_parabola)
  plain = solution(Problem { ..given, decimal_places: none }, line_and_parabola)
  expect rounded.x == [1.0, 1.0] and plain.x == [0.9999999999999958, 1.0000000000000022]
  expect rounded.evaluations == plain.evaluations + 1
}

test "each unknown has its own number of places" {
  given = from([0.0, 0.0], 1e-3, places: [4, 5])
  expect solution(given, x => [3.0 * x[0] - 2.0, 7.0 * x[1] + 2.0]).x == [0.6667, -0.28571]
}

test "it rounds where a logarithm crosses a circle" {
  given = Problem { ..from([3.0, 1.0], 1e-3, places: [4, 4]), typical_sizes: [5.0, 1.0] }
  found = solution(given, x => [x[0] * x[0] + x[1] * x[1] - 25.0, x[1] - x[0].ln()])
  expect found.x == [4.7509, 1.5583]
}

test "a guess that's a solution is rounded too, by its exact value" {
  given = from([0.125, -2.5, 2.675, 0.30000000000000004], 1.0, places: [2, 0, 2, 1])
  found = solution(given, x => [x[0] - 0.125, x[1] + 2.5, x[2] - 2.675, x[3] - 0.3])
  expect found.x == [0.13, -3.0, 2.67, 0.3]
}

test "zero has no minus sign, and a huge number stays as it is" {
  found = solution(from([each(-1e-12, -0.0), 1e300], places: [3, 15]), x => [x[0], x[1] - 1e300])
  expect found.x == [0.0, 1e300] and found.x[0].bits() == 0
}

test "an unsolved outcome isn't rounded, and has the same calls" {
  (outcome, points) = solve_and_log(from([0.0, 1.0], places: [2, 2]), easy_and_hopeless)
  expect solve_and_log(from([0.0, 1.0]), easy_and_hopeless) == (outcome, points)
  :unsolved(best) = outcome else panic("solved")
  expect best.reason == :dead_end and best.x[0].is_near(1.0 / 3.0, 1e-9)
  expect best.unmet.map(unmet => Int(unmet.equation)) == [1]
}

fn easy_and_hopeless(x: [F64]) -> List<F64>? { [3.0 * x[0] - 1.0, x[1] * x[1] + 1.0] }

test "a solution that's round already takes no extra call" {
  expect solution(from([0.3], places: [1]), x => [x[0] - 0.3]).evaluations == 1
  expect solution(from([], places: []), _ => []).evaluations == 1
}

test "a solution stays as it was found if the rounded point misses a tolerance" {
  plain = solution(from([0.0, 0.0]), thirds)
  expect solution(from([0.0, 0.0], places: [2, 12]), thirds)
    == Solution { ..plain, evaluations: plain.evaluations + 1 }
}

fn thirds(x: [F64]) -> List<F64>? { x.map(value => 3.0 * value - 1.0) }

test "a solution stays as it was found if the rounded point is rejected" {
  rejection: List<F64>? = if each(true, false) { none } else { [F64.nan()] }
  found = solution(from([1e-5], places: [2]), x => if x[0] > 0.0 { [0.0] } else { rejection })
  expect found.x == [1e-5] and found.evaluations == 2
}

test "even a change from -0 to 0 has to be shown to be a solution" {
  found = solution(from([-0.0], places: [2]), x => [1.0 + F64(1.0).copysign(x[0])])
  expect found.x[0].bits() == F64(-0.0).bits()
}

test "a solution stays as it was found if the limit leaves no call for the rounded point" {
  plain = solution(from([0.0, 0.0], 1e-3), thirds)
  given = from([0.0, 0.0], 1e-3, places: [4, 4])
  expect solution(Problem { ..given, max_evaluations: plain.evaluations }, thirds) == plain
  expect solution(Problem { ..given, max_evaluations: plain.evaluations + 1 }, thirds).x
    == [0.3333, 0.3333]
}

test "an unknown isn't rounded across its bound, and on_bounds is for the point that's returned" {
  given = Problem {
    ..from([0.125, 0.333, 0.004, 0.996, 0.004], places: [2, 2, 2, 2, 2]),
    lower_bounds: [0.0, 0.333, 0.001, 0.996, 0.0],
    upper_bounds: [0.125, 0.333, 1.0, 2.0, 1.0],
  }

  found = solution(given, x => x.map(_ => 0.0))
  expect found.x == [0.125, 0.333, 0.004, 1.0, 0.0]
  expect found.on_bounds == [
    OnBound { unknown: 0, side: :upper },
    OnBound { unknown: 1, side: :fixed },
    OnBound { unknown: 4, side: :lower },
  ]
}

test "the call at the rounded point can fail like any other" {
  given = from([0.25], places: [0])
  expect nonlinear.solve(given, x => if x[0] == 0.0 {
    fail Canceled {}
  } else {
    [0.0]
  }) fails Canceled {}

  expect nonlinear.solve(given, x => if x[0] == 0.0 {
    []
  } else {
    [0.0]
  }) fails :wrong_imbalance_count(0)
}
