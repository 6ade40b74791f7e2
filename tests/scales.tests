// Unknowns, equations and tolerances of very different sizes, up to those that overflow a float.
import nonlinear { BestPoint, Problem }
import ./helpers { circle_and_line, from, is_solved_near }

test "typical sizes let unknowns differ by thirty orders of magnitude" {
  given = Problem { ..from([1e-15, 1e15], 1e-10), typical_sizes: [1e-15, 1e15] }
  outcome = nonlinear.solve(given, x => circle_and_line([x[0] * 1e15, x[1] / 1e15]))
  :solved(found) = outcome else panic("unsolved")
  expect found.x[0].is_near(4e-15, 1e-23) and found.x[1].is_near(3e15, 1e7)
}

test "equations may differ in scale by more than a float's range" {
  given = Problem { ..from([1.0, 1.0]), tolerances: [1e190, 1e-210] }
  outcome = nonlinear.solve(given, x => [1e200 * (x[0] - 2.0), 1e-200 * (x[1] - 2.0)])
  expect is_solved_near(outcome, [2.0, 2.0], margin: 1e-8)
}

test "a change of an unknown's unit or sign changes nothing else" {
  // These are powers of two, so that they add no rounding.
  (a, b) = (each(1.0, -1.0), each(-1.0, 1.0 / 1024.0))

  // The gentle valley is cut short, since at its very bottom the slopes in y round to zero, and
  // either way is then as good as the other.
  (steepness, max_evaluations) = each((1.0, 150), (1e9, 2000))
  given = Problem { ..from([-0.6, 0.8], 1e-10), typical_sizes: [0.25, 0.25], max_evaluations }
  plain = nonlinear.solve(given, x => valley(x[0], x[1], steepness))
  changed = nonlinear.solve(
    Problem { ..given, guess: [-0.6 * a, 0.8 * b], typical_sizes: [0.25, 0.25 * b.abs()] },
    x => valley(x[0] / a, x[1] / b, steepness),
  )

  :unsolved(best) = plain else panic("solved")
  expect changed == :unsolved(BestPoint { ..best, x: [best.x[0] * a, best.x[1] * b] })
}

fn valley(x: F64, y: F64, steepness: F64) -> List<F64>? {
  [steepness * (x * x + y * y - 1.0), x - 50.0]
}

test "very different tolerances don't make an easy problem hard" {
  tolerances: List<F64> = if each(true, false) { [1e-2, 1e-13] } else { [1e-13, 1e-2] }
  given = Problem { ..from([-1.2, 1.0]), tolerances, max_evaluations: 30 }
  expect nonlinear.solve(given, x => [1.0 - x[0], 10.0 * (x[1] - x[0] * x[0])]) is :solved(_)
}

test "a slope that a fine nudge loses in rounding is still found" {
  outcome = nonlinear.solve(from([0.0], 1e-3), x => [x[0] - 1e12])
  expect is_solved_near(outcome, [1e12], margin: 1e-3)
}

test "a probe or a step that overflows is rejected, and the search goes on" {
  // The first probe from the largest float overflows, and so does the first step from 1e308.
  given = Problem { ..from([each(F64.max_value(), 1e308)], 1e-10), typical_sizes: [1e308] }
  outcome = nonlinear.solve(given, x => [(10.0 * (x[0] / 1e308 - 1.5)).atan()])
  expect is_solved_near(outcome, [1.5e308], margin: 1e298)
}

test "a point that overflows counts toward the limit, though it takes no call" {
  given = Problem { ..from([F64.max_value()], 1e-10), max_evaluations: 3 }
  expect nonlinear.solve(given, x => [x[0]]) is :unsolved(best)
    and best.reason == :out_of_evaluations
    and best.evaluations == 2
}
