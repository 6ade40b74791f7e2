// What a call of `solve` takes and gives back. Each other subject has a file in tests/.
import ./tests/helpers { Canceled, circle_and_line, from, is_solved_near, refusal }

test "it finds where a circle meets a line" {
  expect is_solved_near(solve(from([1.0, 1.0], 1e-10), circle_and_line), [4.0, 3.0], margin: 1e-8)
}

test "a guess that already balances is returned after one call" {
  expect solve(from([4.0, 3.0], 1e-10), circle_and_line)
    == :solved(Solution { x: [4.0, 3.0], imbalances: [0.0, 0.0], evaluations: 1 })
}

expect solve(from([], 1e-10), _ => []) is :solved(_)

test "it converges where plain Newton steps would run away" {
  expect is_solved_near(solve(from([30.0], 1e-10), x => [x[0].atan()]), [0.0], margin: 1e-8)
}

test "with no solution, it returns the best point and the unmet equations, worst first" {
  given = Problem { ..from([1.0, 1.0, 1.0]), tolerances: [1.0, 0.1, 0.01] }
  outcome = solve(given, x => [x[0] * x[0] + 5.0, x[1] - 2.0, -x[2] * x[2] - 0.5])
  :unsolved(best) = outcome else panic("solved")
  expect best.unmet.map(unmet => Int(unmet.equation)) == [2, 0]
}

test "a point that meets an easy equation is best, however far off a hopeless one is" {
  given = Problem { ..from([3.0, 0.0]), tolerances: [1e-12, 1e-3] }
  var has_met_it = false
  outcome = solve(given, x => {
    if (x[1] - 2.0).abs() <= 1e-3 { has_met_it = true }
    [1.0, x[1] - 2.0]
  })

  :unsolved(best) = outcome else panic("solved")
  expect has_met_it
  expect best.unmet.map(unmet => Int(unmet.equation)) == [0]
}

test "where the sums round to a tie, the best point is still chosen in tolerances" {
  given = Problem { ..from([0.0, 0.0, 0.0]), tolerances: [1e-12, 1e-3, 1.0], max_evaluations: 2 }

  var tried = List<List<F64>>()
  outcome = solve(given, x => {
    tried.push(x)
    if x == given.guess { [1.0, 0.003, 0.0] } else { [1.0, 0.0, 2.0] }
  })

  :unsolved(best) = outcome else panic("solved")
  expect best.x == tried[1] and best.reason == :out_of_evaluations
  expect best.unmet.map(unmet => Int(unmet.equation)) == [0, 2]
}

test "it stops at the limit on calls" {
  limit = each(1..6)
  var calls = 0
  outcome = solve(Problem { ..from([1.0, 1.0], 1e-10), max_evaluations: limit }, x => {
    calls += 1
    circle_and_line(x)
  })

  expect outcome is :unsolved(best)
    and best.reason == :out_of_evaluations
    and best.evaluations == limit
  expect calls == limit
}

test "the default limit is 200 calls for each unknown, and 1,000 more" {
  (size, limit) = each((1, 1200), (3, 1600))

  // Every answer is better than the last, so there's never a reason to stop.
  var imbalance = 1.0
  outcome = solve(from(List.filled(size, 0.0), 1e-300), _ => {
    imbalance *= 0.9
    List.filled(size, imbalance)
  })

  expect outcome is :unsolved(best)
    and best.reason == :out_of_evaluations
    and best.evaluations == limit
}

test "the function's own failure ends the search" {
  expect solve(from([1.0], 1e-10), x => if x[0] > 1.5 {
    fail Canceled {}
  } else {
    [x[0] - 9.0]
  }) fails Canceled {}
}

test "the function may solve a system of its own" {
  outcome = solve(from([1.0], 1e-6), outer => {
    inner = solve(from([1.0], 1e-13), x => [x[0].powi(3) - outer[0]])
    if inner is :solved(root) { [root.x[0] - 2.0] } else { none }
  })

  expect is_solved_near(outcome, [8.0], margin: 1e-4)
}

test "a problem that makes no sense is refused" {
  good = from([1.0, 1.0], 1e-10)
  expect refusal(Problem { ..good, typical_sizes: [1.0] }, circle_and_line)
    == :wrong_typical_size_count(1)
  expect refusal(Problem { ..good, tolerances: [] }, circle_and_line) == :wrong_tolerance_count(0)
  expect refusal(Problem { ..good, guess: [1.0, F64.nan()] }, circle_and_line) == :bad_guess(1)
  expect refusal(Problem { ..good, max_evaluations: 0 }, circle_and_line) == :no_evaluations_allowed
  expect refusal(good, _ => none) == :guess_rejected
  expect refusal(good, _ => [0.0, F64.infinity()]) == :guess_rejected
  expect refusal(good, x => if x[0] == 1.0 { [1.0, 1.0] } else { [0.0] })
    == :wrong_imbalance_count(1)

  bad = each(0.0, -1.0, F64.infinity(), F64.nan())
  expect refusal(Problem { ..good, typical_sizes: [bad, 1.0] }, circle_and_line)
    == :bad_typical_size(0)
  expect refusal(Problem { ..good, tolerances: [1.0, bad] }, circle_and_line) == :bad_tolerance(1)
}

test "a refusal's message says which number is wrong" {
  expect "{InvalidProblem.bad_guess(1)}" == "guess[1] isn't finite"
  expect "{InvalidProblem.bad_typical_size(2)}" == "typical_sizes[2] isn't positive and finite"
  expect "{InvalidProblem.bad_tolerance(0)}" == "tolerances[0] isn't positive and finite"
}
