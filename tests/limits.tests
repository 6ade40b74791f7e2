// The limits that README.md gives, each with its remedy.
import nonlinear { Outcome, Problem, Reason }
import ./helpers { dimer_tank, from, from_feed, is_solved_near }

fn reason(outcome: Outcome) -> Reason? {
  if outcome is :unsolved(best) { best.reason } else { none }
}

fn cubic(d: F64) -> List<F64>? { [d.powi(3) - 2.0 * d + 2.0] }

test "a turn within 0.1% of its unknown's size passes for noise, unless the offset is solved for" {
  expect reason(nonlinear.solve(from([10_001.0]), x => cubic(x[0] - 10_000.0))) == :precision_limit
  expect reason(nonlinear.solve(from([1.0]), x => cubic(x[0]))) == :dead_end
}

test "a very steep hollow passes for noise, unless its unknown is stretched" {
  steep = nonlinear.solve(from([3.0]), x => [1e9 * (x[0] - 1.0).abs() + 1.0])
  expect reason(steep) == :precision_limit
  expect reason(nonlinear.solve(from([2e9]), x => [x[0].abs() + 1.0])) == :dead_end
}

test "a straight line is a dead end if its typical size is far too small" {
  given = Problem { ..from([1.0]), tolerances: [1e6] }
  expect reason(nonlinear.solve(given, x => [x[0] - 1e15])) == :dead_end
  sized = Problem { ..given, typical_sizes: [1e15] }
  expect nonlinear.solve(sized, x => [x[0] - 1e15]) is :solved(_)
}

test "lines whose slopes agree to 14 digits are taken to be parallel, but not those to 12" {
  given = Problem { ..from([0.0, 0.0]), tolerances: [0.1, 0.1] }
  (gap, expected): (F64, Reason?) = each((1e-12, none), (1e-14, :dead_end))
  outcome = nonlinear.solve(given, x => [x[0] + x[1] - 1.0, x[0] + (1.0 + gap) * x[1] - 2.0])
  expect reason(outcome) == expected
}

// The balances of `dimer_tank`, with its rate left in only the second.
fn rewritten_tank(x: [F64], k: F64) -> List<F64> {
  [3.0 - x[0] - 2.0 * x[1], x[0] * x[0] - x[1] - x[1] / k]
}

test "a reaction can be too fast, or start balanced, unless its rate is left in one equation" {
  (k, x, expected): (F64, F64, Reason?) =
    each((1e10, 3.0, none), (1e13, 3.0, :dead_end), (1e6, 0.0, :out_of_evaluations))

  given = from_feed([x, 0.0])
  expect reason(nonlinear.solve(given, v => dimer_tank(v, k))) == expected
  expect is_solved_near(nonlinear.solve(given, v => rewritten_tank(v, k)), [1.0, 1.0], margin: 1e-5)
}

fn repeated_curves(sum: F64) -> List<F64> { [sum * sum - 4.0, sum * sum * sum - 8.0] }

test "a fast reaction beside repeated curves uses up the calls, unless its rate is in one equation" {
  given = from_feed([3.0, 0.0, 2.0, 2.0])
  outcome = nonlinear.solve(given, v => { dimer_tank(v, 1e6) + repeated_curves(v[2] + v[3]) })
  expect reason(outcome) == :out_of_evaluations

  rewritten = nonlinear.solve(given, v => { rewritten_tank(v, 1e6) + repeated_curves(v[2] + v[3]) })
  expect is_solved_near(rewritten, [1.0, 1.0, 1.0, 1.0], margin: 1e-5)
}

test "a tolerance that's finer than the rounding of a fast rate is a matter of precision" {
  given = from_feed([3.1, 0.0])
  expect reason(nonlinear.solve(given, x => dimer_tank(x, 1e11, 3.1))) == :precision_limit
  loose = Problem { ..given, tolerances: [1e-3, 1e-3] }
  expect nonlinear.solve(loose, x => dimer_tank(x, 1e11, 3.1)) is :solved(_)
}

fn square_root(given: Problem) -> List<F64> {
  :solved(found) = nonlinear.solve(given, x => [x[0] * x[0] - 28.0]) else panic("unsolved")
  found.x
}

test "a solution near the edge of its tolerance isn't rounded, unless it's found more closely first" {
  given = Problem { ..from([1.0]), tolerances: [1e-3], decimal_places: [4] }
  expect square_root(given)[0].round_to(4) != square_root(given)[0]
  expect square_root(Problem { ..given, guess: square_root(from([1.0])) }) == [5.2915]
}
