import math
import ./tests/helpers { Canceled, ends_near, from, is_solved_near, products, refusal, verdict }

fn circle_and_line(x: [F64]) -> List<F64>? { [x[0] * x[0] + x[1] * x[1] - 25.0, x[0] - x[1] - 1.0] }

test "it finds where a circle meets a line" {
  expect is_solved_near(solve(from([1.0, 1.0], 1e-10), circle_and_line), [4.0, 3.0], margin: 1e-8)
}

test "a guess that already balances is returned after one call" {
  expect solve(from([4.0, 3.0], 1e-10), circle_and_line)
    == :solved(Solution { x: [4.0, 3.0], imbalances: [0.0, 0.0], evaluations: 1 })
}

expect solve(from([], 1e-10), _ => []) is :solved(_)

test "it converges where plain Newton steps would run away" {
  expect is_solved_near(solve(from([30.0], 1e-10), x => [x[0].atan()]), [0.0], margin: 1e-8)
}

test "typical sizes let unknowns differ by thirty orders of magnitude" {
  given = Problem { ..from([1e-15, 1e15], 1e-10), typical_sizes: [1e-15, 1e15] }
  outcome = solve(given, x => circle_and_line([x[0] * 1e15, x[1] / 1e15]))
  :solved(found) = outcome else panic("unsolved")
  expect found.x[0].is_near(4e-15, 1e-23) and found.x[1].is_near(3e15, 1e7)
}

test "equations may differ in scale by more than a float's range" {
  given = Problem { ..from([1.0, 1.0]), tolerances: [1e190, 1e-210] }
  outcome = solve(given, x => [1e200 * (x[0] - 2.0), 1e-200 * (x[1] - 2.0)])
  expect is_solved_near(outcome, [2.0, 2.0], margin: 1e-8)
}

test "none and NaN both reject a point, and the search goes on" {
  expect is_solved_near(
    solve(from([9.0], 1e-10), x => [x[0].ln() + 5.0]),
    [F64(-5.0).exp()],
    margin: 1e-8,
  )
  outcome = solve(from([9.0], 1e-10), x => if x[0] > 0.0 { [x[0].ln() + 5.0] } else { none })
  expect is_solved_near(outcome, [F64(-5.0).exp()], margin: 1e-8)
}

test "with no solution, it returns the best point and the unmet equations, worst first" {
  given = Problem { ..from([1.0, 1.0, 1.0]), tolerances: [1.0, 0.1, 0.01] }
  outcome = solve(given, x => [x[0] * x[0] + 5.0, x[1] - 2.0, -x[2] * x[2] - 0.5])
  :unsolved(best) = outcome else panic("solved")
  expect best.unmet.map(unmet => Int(unmet.equation)) == [2, 0]
}

test "it stops at the limit on calls" {
  limit = each(1..6)
  var calls = 0
  outcome = solve(Problem { ..from([1.0, 1.0], 1e-10), max_evaluations: limit }, x => {
    calls += 1
    circle_and_line(x)
  })

  expect outcome is :unsolved(best)
    and best.reason == :out_of_evaluations
    and best.evaluations == limit
  expect calls == limit
}

test "the function's own failure ends the search" {
  expect solve(from([1.0], 1e-10), x => if x[0] > 1.5 {
    fail Canceled {}
  } else {
    [x[0] - 9.0]
  }) fails Canceled {}
}

test "a problem that makes no sense is refused" {
  good = from([1.0, 1.0], 1e-10)
  expect refusal(Problem { ..good, typical_sizes: [1.0] }, circle_and_line)
    == :wrong_typical_size_count(1)
  expect refusal(Problem { ..good, tolerances: [] }, circle_and_line) == :wrong_tolerance_count(0)
  expect refusal(Problem { ..good, guess: [1.0, F64.nan()] }, circle_and_line) == :bad_guess(1)
  expect refusal(Problem { ..good, max_evaluations: 0 }, circle_and_line) == :no_evaluations_allowed
  expect refusal(good, _ => none) == :guess_rejected
  expect refusal(good, _ => [0.0, F64.infinity()]) == :guess_rejected
  expect refusal(good, x => if x[0] == 1.0 { [1.0, 1.0] } else { [0.0] })
    == :wrong_imbalance_count(1)

  bad = each(0.0, -1.0, F64.infinity(), F64.nan())
  expect refusal(Problem { ..good, typical_sizes: [bad, 1.0] }, circle_and_line)
    == :bad_typical_size(0)
  expect refusal(Problem { ..good, tolerances: [1.0, bad] }, circle_and_line) == :bad_tolerance(1)
}

test "a refusal's message says which number is wrong" {
  expect "{InvalidProblem.bad_guess(1)}" == "guess[1] isn't finite"
  expect "{InvalidProblem.bad_typical_size(2)}" == "typical_sizes[2] isn't positive and finite"
  expect "{InvalidProblem.bad_tolerance(0)}" == "tolerances[0] isn't positive and finite"
}

test "a hollow that doesn't reach zero is a dead end, however close it comes" {
  gap = each(1.0, 1e-4, 2e-10)
  outcome = solve(from([3.0], 1e-10), x => [(x[0] - 1.0).powi(2) + gap])
  expect ends_near(outcome, :dead_end, [1.0], margin: 1e-6)
}

test "a sharp corner, level ground and equations that disagree are dead ends" {
  expect ends_near(
    solve(from([3.0], 1e-10), x => [(x[0] - 1.0).abs() + 1.0]),
    :dead_end,
    [1.0],
    margin: 1e-6,
  )
  expect ends_near(solve(from([3.0], 1e-10), _ => [1.0]), :dead_end, [3.0], margin: 1e-6)
  outcome = solve(from([0.0, 0.0], 1e-10), x => [x[0] + x[1] - 1.0, x[0] + x[1] - 3.0])
  expect outcome is :unsolved(best)
    and best.reason == :dead_end
    and (best.x[0] + best.x[1]).is_near(2.0, 1e-6)
}

test "a solution among rejected points leaves it blocked at their edge" {
  outcome = solve(from([3.0], 1e-10), x => if x[0] >= 1.0 { [x[0]] } else { none })
  expect ends_near(outcome, :blocked, [1.0], margin: 1e-6)
  expect ends_near(
    solve(from([3.0], 1e-10), x => if x[0] == 3.0 { [1.0] } else { none }),
    :blocked,
    [3.0],
    margin: 1e-6,
  )
}

test "an edge doesn't block it when the straight way to the solution is clear" {
  // Downhill from the guess leads to a negative x[0].
  outcome = solve(from([1.0, 1.0], 1e-10), x => {
    if x.any(value => value < 0.0) { return none }
    [x[0] - x[1] + 29.0, x[0] - 1.0]
  })

  expect is_solved_near(outcome, [1.0, 30.0], margin: 1e-8)
}

test "a long step that overshoots an edge doesn't turn it from the way downhill" {
  // From the guess, the straight way leads into the edge, and not to the solution at (4, 1).
  outcome = solve(from([1.0, 1.0], 1e-10), x => {
    if x.any(value => value <= 0.0) { return none }
    (a, b) = (x[0] - 4.0, x[1] - 1.0)
    [a - 2.0 * b + a.powi(3), b - 2.0 * a + b.powi(3)]
  })

  expect outcome is :solved(_)
}

test "rejections along the way aren't blamed for a dead end" {
  outcome =
    solve(from([3.0], 1e-10), x => if x[0] > 0.9 { [(x[0] - 1.0).powi(2) + 5.0] } else { none })
  expect ends_near(outcome, :dead_end, [1.0], margin: 1e-6)
}

test "a tolerance that no float can meet is reported as such" {
  outcome = solve(from([1.0], 1e-20), x => [x[0] * x[0] - 2.0])
  expect ends_near(outcome, :precision_limit, [F64(2.0).sqrt()], margin: 3e-16)
}

test "an equation that's met doesn't make a matter of precision a dead end" {
  given = Problem { ..from([1.0, 3.0]), tolerances: [1e-20, 1e-6] }
  outcome = solve(given, x => [x[0] * x[0] - 2.0, x[1] * x[1] + 1e-7])
  :unsolved(best) = outcome else panic("solved")
  expect best.unmet.map(unmet => Int(unmet.equation)) == [0]
  expect best.reason == :precision_limit
}

test "a jump across zero isn't taken for a solution" {
  outcome = solve(from([3.0], 1e-10), x => [if x[0] < 1.0 { x[0] - 1.5 } else { x[0] }])
  expect ends_near(outcome, :precision_limit, [1.0], margin: 1e-6)
}

test "a crawl along a narrow valley ends as stalled, and not as a dead end" {
  // The valley is the unit circle, whose lowest point is at (1, 0).
  given = Problem { ..from([-0.6, 0.8], 1e-10), max_evaluations: 100_000 }
  outcome = solve(given, x => [1e9 * (x[0] * x[0] + x[1] * x[1] - 1.0), x[0] - 50.0])
  expect outcome is :unsolved(best) and best.reason == :stalled and best.evaluations < 2000
}

test "a change of an unknown's unit or sign changes nothing else" {
  // These are powers of two, so that they add no rounding.
  (a, b) = (each(1.0, -1.0), each(-1.0, 1.0 / 1024.0))

  // The gentle valley is cut short, since at its very bottom the slopes in y round to zero, and
  // either way is then as good as the other.
  (steepness, max_evaluations) = each((1.0, 150), (1e9, 2000))
  given = Problem { ..from([-0.6, 0.8], 1e-10), typical_sizes: [0.25, 0.25], max_evaluations }
  plain = solve(given, x => valley(x[0], x[1], steepness))
  changed = solve(
    Problem { ..given, guess: [-0.6 * a, 0.8 * b], typical_sizes: [0.25, 0.25 * b.abs()] },
    x => valley(x[0] / a, x[1] / b, steepness),
  )

  :unsolved(best) = plain else panic("solved")
  expect changed == :unsolved(BestPoint { ..best, x: [best.x[0] * a, best.x[1] * b] })
}

fn valley(x: F64, y: F64, steepness: F64) -> List<F64>? {
  [steepness * (x * x + y * y - 1.0), x - 50.0]
}

test "very different tolerances don't make an easy problem hard" {
  tolerances: List<F64> = if each(true, false) { [1e-2, 1e-13] } else { [1e-13, 1e-2] }
  given = Problem { ..from([-1.2, 1.0]), tolerances, max_evaluations: 30 }
  expect solve(given, x => [1.0 - x[0], 10.0 * (x[1] - x[0] * x[0])]) is :solved(_)
}

test "a guess on a flat spot or a saddle isn't taken for a dead end" {
  expect is_solved_near(solve(from([0.0], 1e-10), x => [x[0].powi(3) - 8.0]), [2.0], margin: 1e-8)
  expect is_solved_near(solve(from([0.0], 1e-10), x => [x[0].powi(3) + 8.0]), [-2.0], margin: 1e-8)
  expect solve(from([0.0, 0.0], 1e-10), x => [x[0] * x[1] - 4.0, x[0] - x[1]]) is :solved(_)
}

test "a guess at which the function levels off isn't taken for a dead end" {
  // A valve does no more once it's fully open.
  expect is_solved_near(
    solve(from([1.0], 1e-10), x => [x[0].clamp(0.0, 1.0) - 0.25]),
    [0.25],
    margin: 1e-8,
  )
}

test "a slope that a fine nudge loses in rounding is still found" {
  outcome = solve(from([0.0], 1e-3), x => [x[0] - 1e12])
  expect is_solved_near(outcome, [1e12], margin: 1e-3)
}

test "a function that is only good to five places can be solved" {
  given = from([1.0, 1.0], 1e-4)
  outcome = solve(given, x => (try circle_and_line(x)).map(value => value.round_to(5)))
  expect is_solved_near(outcome, [4.0, 3.0], margin: 1e-3)
}

test "noise in a loose equation doesn't keep a tight one from being met" {
  given = Problem { ..from([5.0, 5.0]), tolerances: [0.01, 1e-13] }
  outcome =
    solve(given, x => [x[0] - 1.0 + 1e-3 * (1e9 * x[1]).sin_full_range(), x[1].powi(3) - 2.0])
  expect outcome is :solved(_)
}

test "a constant equation beside a very steep one is a dead end, and not a matter of precision" {
  given = Problem { ..from([0.0, 0.0]), tolerances: [1e-15, 1.0] }
  expect ends_near(solve(given, x => [1e10 * x[0], 2.0]), :dead_end, [0.0, 0.0], margin: 1e-6)
}

test "the function may solve a system of its own" {
  outcome = solve(from([1.0], 1e-6), outer => {
    inner = solve(from([1.0], 1e-13), x => [x[0].powi(3) - outer[0]])
    if inner is :solved(root) { [root.x[0] - 2.0] } else { none }
  })

  expect is_solved_near(outcome, [8.0], margin: 1e-4)
}

test "a blocked pass is the last" {
  // The second pass's probe would reach past this thin fence, to a solution.
  outcome = solve(from([0.0], 1e-10), x => if x[0] <= 1.0 {
    [x[0] - 3.0]
  } else if x[0] < 1.009 or x[0] > 1.011 {
    none
  } else {
    [0.0]
  })

  expect ends_near(outcome, :blocked, [1.0], margin: 1e-6)
}

test "an edge that was left behind isn't blamed for a dead end" {
  // The first unknown can't move until the second has.
  outcome = solve(from([3.0, 3.0], 1e-10), x => {
    if x[0] != 3.0 and x[1] > 2.9 { return none }
    [(x[0] - 1.0).powi(2) + 5.0, x[1]]
  })

  expect ends_near(outcome, :dead_end, [1.0, 0.0], margin: 1e-6)
}

test "a stall on level ground is a dead end" {
  // The last pass creeps along the valley's floor, where the height barely changes.
  (steepness, height) = each((1e7, 1e5), (1e8, 1e6))
  outcome = solve(from([-0.6, 0.8], 1e-10), x => [
    steepness * (x[0] * x[0] + x[1] * x[1] - 1.0),
    x[0] - height,
  ])

  expect ends_near(outcome, :dead_end, [1.0, 0.0], margin: 0.01)
}

// The first equation has no solution, and the rest are linear.
fn chain(x: [F64]) -> List<F64>? {
  List.filled_by(x.size, i => {
    if i == 0 { x[0] * x[0] + 1.0 } else { 2.0 * x[i] - x[i - 1] - (x.get(i + 1) else 0.0) - 1.0 }
  })
}

test "easy equations are settled beside one that has no solution" {
  outcome = solve(from(List.filled(each(6, 9), 3.0), 1e-4), chain)
  :unsolved(best) = outcome else panic("solved")
  expect best.unmet.map(unmet => Int(unmet.equation)) == [0]
  expect best.reason == :dead_end
}

test "if an easy equation is left unmet at a dead end, it's slight beside the worst" {
  outcome = solve(from(List.filled(12, 3.0), each(1e-4, 1e-6)), chain)
  :unsolved(best) = outcome else panic("solved")
  expect best.reason == :dead_end and best.unmet[0].equation == 0
  expect best.unmet[1..].all(unmet => unmet.severity() < best.unmet[0].severity() / 1000.0)
}

test "a probe or a step that overflows is rejected, and the search goes on" {
  // The first probe from the largest float overflows, and so does the first step from 1e308.
  given = Problem { ..from([each(F64.max_value(), 1e308)], 1e-10), typical_sizes: [1e308] }
  outcome = solve(given, x => [(10.0 * (x[0] / 1e308 - 1.5)).atan()])
  expect is_solved_near(outcome, [1.5e308], margin: 1e298)
}

test "a point that overflows counts toward the limit, though it takes no call" {
  given = Problem { ..from([F64.max_value()], 1e-10), max_evaluations: 3 }
  expect solve(given, x => [x[0]]) is :unsolved(best)
    and best.reason == :out_of_evaluations
    and best.evaluations == 2
}

test "the default limit is 200 calls for each unknown, and 1,000 more" {
  (size, limit) = each((1, 1200), (3, 1600))

  // Every answer is better than the last, so there's never a reason to stop.
  var imbalance = 1.0
  outcome = solve(from(List.filled(size, 0.0), 1e-300), _ => {
    imbalance *= 0.9
    List.filled(size, imbalance)
  })

  expect outcome is :unsolved(best)
    and best.reason == :out_of_evaluations
    and best.evaluations == limit
}

test "a point that meets an easy equation is best, however far off a hopeless one is" {
  given = Problem { ..from([3.0, 0.0]), tolerances: [1e-12, 1e-3] }
  var has_met_it = false
  outcome = solve(given, x => {
    if (x[1] - 2.0).abs() <= 1e-3 { has_met_it = true }
    [1.0, x[1] - 2.0]
  })

  :unsolved(best) = outcome else panic("solved")
  expect has_met_it
  expect best.unmet.map(unmet => Int(unmet.equation)) == [0]
}

test "where the sums round to a tie, the best point is still chosen in tolerances" {
  given = Problem { ..from([0.0, 0.0, 0.0]), tolerances: [1e-12, 1e-3, 1.0], max_evaluations: 2 }

  var tried = List<List<F64>>()
  outcome = solve(given, x => {
    tried.push(x)
    if x == given.guess { [1.0, 0.003, 0.0] } else { [1.0, 0.0, 2.0] }
  })

  :unsolved(best) = outcome else panic("solved")
  expect best.x == tried[1] and best.reason == :out_of_evaluations
  expect best.unmet.map(unmet => Int(unmet.equation)) == [0, 2]
}

test "an easy equation isn't blamed for a hopeless one whose unknown it shares" {
  given = Problem { ..from([0.0, 0.0]), tolerances: [1e-12, 1e-6] }
  outcome = solve(given, x => [x[0] * x[0] + 1.0, x[1].powi(3) + x[1] - x[0] - 10.0])
  expect verdict(outcome) == (:dead_end, [0])
  expect ends_near(outcome, :dead_end, [0.0, 2.0], margin: 1e-4)
}

test "equations that truly conflict are both listed" {
  given = from([0.0, 0.0], 1e-6)
  :unsolved(best) = solve(given, x => [x[0] + x[1] - 1.0, x[0] + x[1] - 3.0]) else panic("solved")
  expect best.reason == :dead_end and (best.x[0] + best.x[1]).is_near(2.0, 1e-3)
  expect best.unmet.size == 2
}

test "an easy equation is settled even if it's more tolerances off than the hopeless one" {
  given = Problem { ..from([1.0, -1.2, 1.0]), tolerances: [0.5, 1e-5, 1e-13] }
  outcome = solve(given, x => [x[0] * x[0] + 1.0, 1.0 - x[1], x[2] - x[1] * x[1] + x[0]])
  expect verdict(outcome) == (:dead_end, [0])
}

test "an equation that needs a hard one's unknown stays listed, and the others are settled" {
  given = Problem { ..from([0.0, 0.0, 0.0]), tolerances: [1e-12, 1e-6, 1e-6] }
  outcome = solve(given, x => [
    x[0] * x[0] + x[1] * x[1] + 1.0,
    x[1] - 3.0,
    x[2].powi(3) + x[2] - x[1] - 10.0,
  ])

  expect verdict(outcome) == (:dead_end, [0, 1])
  expect ends_near(outcome, :dead_end, [0.0, 0.0, 2.0], margin: 1e-4)
}

test "easy equations that share all their unknowns are settled beside a hopeless one" {
  given = Problem { ..from([0.0, 0.0, 0.0]), tolerances: [1e-12, 1e-3, 1e-3] }
  outcome = solve(given, x => [
    x[0] * x[0] + x[1] * x[1] + 1.0,
    x[2].powi(3) + x[2] - x[0] - 10.0,
    x[2] + x[1] - 2.0,
  ])

  expect verdict(outcome) == (:dead_end, [0])
}

test "if one unknown can't meet an equation, a spare one is tried" {
  given = Problem { ..from([0.0, 0.0, 0.0]), tolerances: [1e-12, 1e-12, 1e-3] }
  outcome = solve(given, x => [x[0] * x[0] + 1.0, 0.5, x[1].tanh() + 0.1 * x[2] - 5.0])
  expect verdict(outcome) == (:dead_end, [0, 1])
}

test "an easy equation is settled after one that's blocked" {
  given = Problem { ..from([0.0, 1.0, 1.0]), tolerances: [1e-12, 1e-3, 1e-3] }
  outcome = solve(given, x => {
    if x[1] > 20.0 { return none }
    [x[0] * x[0] + 1.0, x[1] - 30.0, x[2].powi(3) - x[1] - 7.0]
  })

  expect verdict(outcome) == (:dead_end, [0, 1])
}

test "a hundred hopeless equations are a dead end within the default limit" {
  outcome = solve(from(List.filled(100, 1.0), 1e-10), x => x.map(value => value * value + 1.0))
  expect verdict(outcome) is some((:dead_end, listed)) and listed.size == 100
}

test "products are solved from a guess of all zeros" {
  outcome = solve(from([0.0, 0.0, 0.0], 1e-9), products)
  root = [1.224745, 0.816497, 2.449490]
  expect is_solved_near(outcome, root, margin: 1e-6)
    or is_solved_near(outcome, vector.times(root, -1.0), margin: 1e-6)
}

test "constant imbalances are a dead end at the guess" {
  outcome = solve(from([0.0, 0.0], 1e-6), _ => [1.0, 2.0])
  expect ends_near(outcome, :dead_end, [0.0, 0.0], margin: 0.0)
  expect verdict(outcome) == (:dead_end, [1, 0])
}

test "unknowns are moved together by unequal amounts, so a difference changes too" {
  outcome = solve(from([0.0, 0.0, 0.0], 1e-10), x => [x[2] * (x[0] - x[1]) - 1.0, 0.0, 0.0])
  expect outcome is :solved(_)
}

test "a product of many zeros is solved beside equations that are met" {
  outcome = solve(from(List.filled(12, 0.0), 1e-10), x => {
    var product = 1.0
    for value in x { product *= value }
    List.filled_by(12, i => if i == 0 { product - 2.0 } else { x[i] - x[i - 1] })
  })

  expect outcome is :solved(_)
}

test "if moving together is rejected, it goes half as far the other way" {
  var moves = List<F64>()
  outcome = solve(from([0.0, 0.0, 0.0], 1e-10), x => {
    if x.count(value => value != 0.0) > 1 and moves.size < 3 {
      moves.push(x[0])
      return none
    }

    products(x)
  })

  expect moves == [1.0, -0.5, 0.25] and outcome is :solved(_)
}

test "if every move together is rejected, it's still a dead end" {
  outcome = solve(from([0.0, 0.0, 0.0], 1e-10), x => {
    if x.count(value => value != 0.0) > 1 { none } else { products(x) }
  })

  expect ends_near(outcome, :dead_end, [0.0, 0.0, 0.0], margin: 0.0)
}

fn rounded_growth(x: [F64]) -> List<F64>? { [x[0].exp().round_to(6) - math.pi] }

test "at the solution of a function that's rounded to six places, the reason is precision" {
  outcome = solve(from([1.0], 1e-10), rounded_growth)
  expect verdict(outcome) == (:precision_limit, [0])
  expect ends_near(outcome, :precision_limit, [1.144730], margin: 1e-5)
  expect solve(from([1.0], 1e-6), rounded_growth) is :solved(_)
}

test "at the solution of a function in single precision, the reason is precision" {
  outcome = solve(from([1.0, 1.0], 1e-12), x => [
    F64(F32(x[0] * x[0] + x[1])) - math.pi,
    F64(F32(x[0] - x[1])) - 0.1,
  ])

  expect ends_near(outcome, :precision_limit, [1.368580, 1.268580], margin: 1e-5)
}

test "a smooth hollow that misses zero by as little as that rounding is a dead end" {
  outcome = solve(from([1.0], 1e-12), x => [x[0] * x[0] + 1e-6])
  expect verdict(outcome) == (:dead_end, [0])
}

test "noise is told from a dead end down to four places, but not at two" {
  (places, reason) = each((4, Reason.precision_limit), (2, Reason.dead_end))
  outcome = solve(from([1.0], 1e-10), x => [x[0].exp().round_to(places) - math.pi])
  expect verdict(outcome) == (reason, [0])
}

test "noise is found beside equations that are met, though flat or constant" {
  given = Problem { ..from([1.0, 1.0, 1.0]), tolerances: [1e-6, 1e-6, 1e-10] }
  outcome = solve(given, x => [0.0, x[1] * x[1] + 1e-7, x[2].exp().round_to(6) - math.pi])
  expect verdict(outcome) == (:precision_limit, [2])
}

test "noise beside a hopeless equation is a dead end" {
  outcome = solve(from([1.0, 1.0], 1e-10), x => [x[0].exp().round_to(6) - math.pi, x[1].cosh()])
  expect verdict(outcome) == (:dead_end, [1, 0])
}

test "if the step for noise is rejected, it's still a dead end" {
  var last = 0.0
  :unsolved(best) = solve(from([1.0], 1e-10), x => {
    last = x[0]
    rounded_growth(x)
  }) else panic("solved")

  expect (last - best.x[0]).abs().is_near(1e-3 * best.x[0], 1e-9)
  var calls = 0
  outcome = solve(from([1.0], 1e-10), x => {
    calls += 1
    if calls == best.evaluations { none } else { rounded_growth(x) }
  })

  expect outcome == :unsolved(BestPoint { ..best, reason: :dead_end })
}
