import ./tests/helpers {
  Canceled, circle_and_line, ends_near, from, is_solved_near, products, refusal, verdict,
}

test "it finds where a circle meets a line" {
  expect is_solved_near(solve(from([1.0, 1.0], 1e-10), circle_and_line), [4.0, 3.0], margin: 1e-8)
}

test "a guess that already balances is returned after one call" {
  expect solve(from([4.0, 3.0], 1e-10), circle_and_line)
    == :solved(Solution { x: [4.0, 3.0], imbalances: [0.0, 0.0], evaluations: 1 })
}

expect solve(from([], 1e-10), _ => []) is :solved(_)

test "it converges where plain Newton steps would run away" {
  expect is_solved_near(solve(from([30.0], 1e-10), x => [x[0].atan()]), [0.0], margin: 1e-8)
}

test "typical sizes let unknowns differ by thirty orders of magnitude" {
  given = Problem { ..from([1e-15, 1e15], 1e-10), typical_sizes: [1e-15, 1e15] }
  outcome = solve(given, x => circle_and_line([x[0] * 1e15, x[1] / 1e15]))
  :solved(found) = outcome else panic("unsolved")
  expect found.x[0].is_near(4e-15, 1e-23) and found.x[1].is_near(3e15, 1e7)
}

test "equations may differ in scale by more than a float's range" {
  given = Problem { ..from([1.0, 1.0]), tolerances: [1e190, 1e-210] }
  outcome = solve(given, x => [1e200 * (x[0] - 2.0), 1e-200 * (x[1] - 2.0)])
  expect is_solved_near(outcome, [2.0, 2.0], margin: 1e-8)
}

test "none and NaN both reject a point, and the search goes on" {
  expect is_solved_near(
    solve(from([9.0], 1e-10), x => [x[0].ln() + 5.0]),
    [F64(-5.0).exp()],
    margin: 1e-8,
  )
  outcome = solve(from([9.0], 1e-10), x => if x[0] > 0.0 { [x[0].ln() + 5.0] } else { none })
  expect is_solved_near(outcome, [F64(-5.0).exp()], margin: 1e-8)
}

test "with no solution, it returns the best point and the unmet equations, worst first" {
  given = Problem { ..from([1.0, 1.0, 1.0]), tolerances: [1.0, 0.1, 0.01] }
  outcome = solve(given, x => [x[0] * x[0] + 5.0, x[1] - 2.0, -x[2] * x[2] - 0.5])
  :unsolved(best) = outcome else panic("solved")
  expect best.unmet.map(unmet => Int(unmet.equation)) == [2, 0]
}

test "it stops at the limit on calls" {
  limit = each(1..6)
  var calls = 0
  outcome = solve(Problem { ..from([1.0, 1.0], 1e-10), max_evaluations: limit }, x => {
    calls += 1
    circle_and_line(x)
  })

  expect outcome is :unsolved(best)
    and best.reason == :out_of_evaluations
    and best.evaluations == limit
  expect calls == limit
}

test "the function's own failure ends the search" {
  expect solve(from([1.0], 1e-10), x => if x[0] > 1.5 {
    fail Canceled {}
  } else {
    [x[0] - 9.0]
  }) fails Canceled {}
}

test "a problem that makes no sense is refused" {
  good = from([1.0, 1.0], 1e-10)
  expect refusal(Problem { ..good, typical_sizes: [1.0] }, circle_and_line)
    == :wrong_typical_size_count(1)
  expect refusal(Problem { ..good, tolerances: [] }, circle_and_line) == :wrong_tolerance_count(0)
  expect refusal(Problem { ..good, guess: [1.0, F64.nan()] }, circle_and_line) == :bad_guess(1)
  expect refusal(Problem { ..good, max_evaluations: 0 }, circle_and_line) == :no_evaluations_allowed
  expect refusal(good, _ => none) == :guess_rejected
  expect refusal(good, _ => [0.0, F64.infinity()]) == :guess_rejected
  expect refusal(good, x => if x[0] == 1.0 { [1.0, 1.0] } else { [0.0] })
    == :wrong_imbalance_count(1)

  bad = each(0.0, -1.0, F64.infinity(), F64.nan())
  expect refusal(Problem { ..good, typical_sizes: [bad, 1.0] }, circle_and_line)
    == :bad_typical_size(0)
  expect refusal(Problem { ..good, tolerances: [1.0, bad] }, circle_and_line) == :bad_tolerance(1)
}

test "a refusal's message says which number is wrong" {
  expect "{InvalidProblem.bad_guess(1)}" == "guess[1] isn't finite"
  expect "{InvalidProblem.bad_typical_size(2)}" == "typical_sizes[2] isn't positive and finite"
  expect "{InvalidProblem.bad_tolerance(0)}" == "tolerances[0] isn't positive and finite"
}

test "a solution among rejected points leaves it blocked at their edge" {
  outcome = solve(from([3.0], 1e-10), x => if x[0] >= 1.0 { [x[0]] } else { none })
  expect ends_near(outcome, :blocked, [1.0], margin: 1e-6)
  expect ends_near(
    solve(from([3.0], 1e-10), x => if x[0] == 3.0 { [1.0] } else { none }),
    :blocked,
    [3.0],
    margin: 1e-6,
  )
}

test "an edge doesn't block it when the straight way to the solution is clear" {
  // Downhill from the guess leads to a negative x[0].
  outcome = solve(from([1.0, 1.0], 1e-10), x => {
    if x.any(value => value < 0.0) { return none }
    [x[0] - x[1] + 29.0, x[0] - 1.0]
  })

  expect is_solved_near(outcome, [1.0, 30.0], margin: 1e-8)
}

test "a long step that overshoots an edge doesn't turn it from the way downhill" {
  // From the guess, the straight way leads into the edge, and not to the solution at (4, 1).
  outcome = solve(from([1.0, 1.0], 1e-10), x => {
    if x.any(value => value <= 0.0) { return none }
    (a, b) = (x[0] - 4.0, x[1] - 1.0)
    [a - 2.0 * b + a.powi(3), b - 2.0 * a + b.powi(3)]
  })

  expect outcome is :solved(_)
}

test "rejections along the way aren't blamed for a dead end" {
  outcome =
    solve(from([3.0], 1e-10), x => if x[0] > 0.9 { [(x[0] - 1.0).powi(2) + 5.0] } else { none })
  expect ends_near(outcome, :dead_end, [1.0], margin: 1e-6)
}

test "a change of an unknown's unit or sign changes nothing else" {
  // These are powers of two, so that they add no rounding.
  (a, b) = (each(1.0, -1.0), each(-1.0, 1.0 / 1024.0))

  // The gentle valley is cut short, since at its very bottom the slopes in y round to zero, and
  // either way is then as good as the other.
  (steepness, max_evaluations) = each((1.0, 150), (1e9, 2000))
  given = Problem { ..from([-0.6, 0.8], 1e-10), typical_sizes: [0.25, 0.25], max_evaluations }
  plain = solve(given, x => valley(x[0], x[1], steepness))
  changed = solve(
    Problem { ..given, guess: [-0.6 * a, 0.8 * b], typical_sizes: [0.25, 0.25 * b.abs()] },
    x => valley(x[0] / a, x[1] / b, steepness),
  )

  :unsolved(best) = plain else panic("solved")
  expect changed == :unsolved(BestPoint { ..best, x: [best.x[0] * a, best.x[1] * b] })
}

fn valley(x: F64, y: F64, steepness: F64) -> List<F64>? {
  [steepness * (x * x + y * y - 1.0), x - 50.0]
}

test "very different tolerances don't make an easy problem hard" {
  tolerances: List<F64> = if each(true, false) { [1e-2, 1e-13] } else { [1e-13, 1e-2] }
  given = Problem { ..from([-1.2, 1.0]), tolerances, max_evaluations: 30 }
  expect solve(given, x => [1.0 - x[0], 10.0 * (x[1] - x[0] * x[0])]) is :solved(_)
}

test "a guess on a flat spot or a saddle isn't taken for a dead end" {
  expect is_solved_near(solve(from([0.0], 1e-10), x => [x[0].powi(3) - 8.0]), [2.0], margin: 1e-8)
  expect is_solved_near(solve(from([0.0], 1e-10), x => [x[0].powi(3) + 8.0]), [-2.0], margin: 1e-8)
  expect solve(from([0.0, 0.0], 1e-10), x => [x[0] * x[1] - 4.0, x[0] - x[1]]) is :solved(_)
}

test "a guess at which the function levels off isn't taken for a dead end" {
  // A valve does no more once it's fully open.
  expect is_solved_near(
    solve(from([1.0], 1e-10), x => [x[0].clamp(0.0, 1.0) - 0.25]),
    [0.25],
    margin: 1e-8,
  )
}

test "a slope that a fine nudge loses in rounding is still found" {
  outcome = solve(from([0.0], 1e-3), x => [x[0] - 1e12])
  expect is_solved_near(outcome, [1e12], margin: 1e-3)
}

test "the function may solve a system of its own" {
  outcome = solve(from([1.0], 1e-6), outer => {
    inner = solve(from([1.0], 1e-13), x => [x[0].powi(3) - outer[0]])
    if inner is :solved(root) { [root.x[0] - 2.0] } else { none }
  })

  expect is_solved_near(outcome, [8.0], margin: 1e-4)
}

test "a blocked pass is the last" {
  // The second pass's probe would reach past this thin fence, to a solution.
  outcome = solve(from([0.0], 1e-10), x => if x[0] <= 1.0 {
    [x[0] - 3.0]
  } else if x[0] < 1.009 or x[0] > 1.011 {
    none
  } else {
    [0.0]
  })

  expect ends_near(outcome, :blocked, [1.0], margin: 1e-6)
}

test "an edge that was left behind isn't blamed for a dead end" {
  // The first unknown can't move until the second has.
  outcome = solve(from([3.0, 3.0], 1e-10), x => {
    if x[0] != 3.0 and x[1] > 2.9 { return none }
    [(x[0] - 1.0).powi(2) + 5.0, x[1]]
  })

  expect ends_near(outcome, :dead_end, [1.0, 0.0], margin: 1e-6)
}

test "a probe or a step that overflows is rejected, and the search goes on" {
  // The first probe from the largest float overflows, and so does the first step from 1e308.
  given = Problem { ..from([each(F64.max_value(), 1e308)], 1e-10), typical_sizes: [1e308] }
  outcome = solve(given, x => [(10.0 * (x[0] / 1e308 - 1.5)).atan()])
  expect is_solved_near(outcome, [1.5e308], margin: 1e298)
}

test "a point that overflows counts toward the limit, though it takes no call" {
  given = Problem { ..from([F64.max_value()], 1e-10), max_evaluations: 3 }
  expect solve(given, x => [x[0]]) is :unsolved(best)
    and best.reason == :out_of_evaluations
    and best.evaluations == 2
}

test "the default limit is 200 calls for each unknown, and 1,000 more" {
  (size, limit) = each((1, 1200), (3, 1600))

  // Every answer is better than the last, so there's never a reason to stop.
  var imbalance = 1.0
  outcome = solve(from(List.filled(size, 0.0), 1e-300), _ => {
    imbalance *= 0.9
    List.filled(size, imbalance)
  })

  expect outcome is :unsolved(best)
    and best.reason == :out_of_evaluations
    and best.evaluations == limit
}

test "a point that meets an easy equation is best, however far off a hopeless one is" {
  given = Problem { ..from([3.0, 0.0]), tolerances: [1e-12, 1e-3] }
  var has_met_it = false
  outcome = solve(given, x => {
    if (x[1] - 2.0).abs() <= 1e-3 { has_met_it = true }
    [1.0, x[1] - 2.0]
  })

  :unsolved(best) = outcome else panic("solved")
  expect has_met_it
  expect best.unmet.map(unmet => Int(unmet.equation)) == [0]
}

test "where the sums round to a tie, the best point is still chosen in tolerances" {
  given = Problem { ..from([0.0, 0.0, 0.0]), tolerances: [1e-12, 1e-3, 1.0], max_evaluations: 2 }

  var tried = List<List<F64>>()
  outcome = solve(given, x => {
    tried.push(x)
    if x == given.guess { [1.0, 0.003, 0.0] } else { [1.0, 0.0, 2.0] }
  })

  :unsolved(best) = outcome else panic("solved")
  expect best.x == tried[1] and best.reason == :out_of_evaluations
  expect best.unmet.map(unmet => Int(unmet.equation)) == [0, 2]
}

test "products are solved from a guess of all zeros" {
  outcome = solve(from([0.0, 0.0, 0.0], 1e-9), products)
  root = [1.224745, 0.816497, 2.449490]
  expect is_solved_near(outcome, root, margin: 1e-6)
    or is_solved_near(outcome, vector.times(root, -1.0), margin: 1e-6)
}

test "constant imbalances are a dead end at the guess" {
  outcome = solve(from([0.0, 0.0], 1e-6), _ => [1.0, 2.0])
  expect ends_near(outcome, :dead_end, [0.0, 0.0], margin: 0.0)
  expect verdict(outcome) == (:dead_end, [1, 0])
}

test "unknowns are moved together by unequal amounts, so a difference changes too" {
  outcome = solve(from([0.0, 0.0, 0.0], 1e-10), x => [x[2] * (x[0] - x[1]) - 1.0, 0.0, 0.0])
  expect outcome is :solved(_)
}

test "a product of many zeros is solved beside equations that are met" {
  outcome = solve(from(List.filled(12, 0.0), 1e-10), x => {
    var product = 1.0
    for value in x { product *= value }
    List.filled_by(12, i => if i == 0 { product - 2.0 } else { x[i] - x[i - 1] })
  })

  expect outcome is :solved(_)
}

test "if moving together is rejected, it goes half as far the other way" {
  var moves = List<F64>()
  outcome = solve(from([0.0, 0.0, 0.0], 1e-10), x => {
    if x.count(value => value != 0.0) > 1 and moves.size < 3 {
      moves.push(x[0])
      return none
    }

    products(x)
  })

  expect moves == [1.0, -0.5, 0.25] and outcome is :solved(_)
}

test "if every move together is rejected, it's still a dead end" {
  outcome = solve(from([0.0, 0.0, 0.0], 1e-10), x => {
    if x.count(value => value != 0.0) > 1 { none } else { products(x) }
  })

  expect ends_near(outcome, :dead_end, [0.0, 0.0, 0.0], margin: 0.0)
}
