// The reason for giving up has to be true of the point that comes back.
import math
import nonlinear { BestPoint, OnBound, Outcome, Problem, Reason }
import random
import ./helpers { ends_near, from, is_solved_near, nonnegative_from }

test "each reason is printed as a plain statement" {
  expect "{Reason.dead_end}" == "no step improves the balance"
  expect "{Reason.at_bound}" == "the way downhill leads across a bound"
  expect "{Reason.blocked}" == "the way downhill leads to points that the function rejects"
  expect "{Reason.precision_limit}"
    == "the function isn't precise enough here to meet the tolerances"
  expect "{Reason.stalled}" == "progress has all but stopped"
  expect "{Reason.out_of_evaluations}" == "the limit on calls of the function was reached"
}

test "it doesn't stop partway down a slope, with bounds" {
  given = nonnegative_from([0.0, 1.0])
  line = nonlinear.solve(given, x => [x[0] - 4.0, 2.0 * x[0] * x[0] - x[0] * x[1] - 20.0])
  expect is_solved_near(line, [4.0, 3.0], margin: 1e-5)

  cubic = nonlinear.solve(given, x => [2.0 * x[0].powi(3) - x[0] - 14.0, x[0] * x[1] - 8.0])
  expect is_solved_near(cubic, [2.0, 4.0], margin: 1e-5)

  parabolas = nonlinear.solve(Problem { ..given, tolerances: [1e-6, 1e-6] }, x => [
    3.0 * x[0] - 2.0 * x[1] * x[1] - 2.0,
    3.0 * x[0] - 3.0 * x[0] * x[0] + 2.0,
  ])

  expect is_solved_near(parabolas, [1.457427, 1.089101], margin: 1e-5)
}

test "it doesn't stop partway down a slope, without bounds" {
  outcome = nonlinear.solve(from([0.0, 0.0]), x => [x[1] * x[1] - 2.0 * x[1], x[0] * x[1] - 6.0])
  expect is_solved_near(outcome, [3.0, 2.0], margin: 1e-5)
}

test "it goes on from zeros to a solution, though points on one side are rejected" {
  outcome = nonlinear.solve(from([0.0, 0.0, 0.0]), v => {
    (x, y, z) = (v[0], v[1], v[2])
    if x < 0.0 { return none }
    [3.0 * y * z - 1.0, -y * y - 2.0 * x * y - 4.0, -y * y + 3.0 * x * z - 3.0 * x * y - 1.0]
  })

  expect is_solved_near(outcome, [3.395664, -0.651482, -0.511654], margin: 1e-5)
}

test "an exact system isn't put down to precision" {
  first = nonlinear.solve(nonnegative_from([0.0, 1.0, 2.0]), x => [
    4.0 - x[1] * x[2],
    x[0] * x[2] - 2.0 * x[0].powi(3) + 124.0,
    8.0 - 2.0 * x[0],
  ])

  expect is_solved_near(first, [4.0, 4.0, 1.0], margin: 1e-5)
  second = nonlinear.solve(nonnegative_from([0.0, 0.0, 1.0]), x => [
    3.0 * x[1] - 9.0,
    x[1] - 2.0 * x[1].powi(3) + 51.0,
    x[0] * x[1] + x[2] * x[1] - 15.0,
  ])

  :solved(found) = second else panic("unsolved")
  expect found.x[1].is_near(3.0, 1e-5) and (found.x[0] + found.x[2]).is_near(5.0, 1e-5)
}

test "if the steeper of two equations leads their unknown to a bound, the other gets a try" {
  outcome = nonlinear.solve(nonnegative_from([0.0, 1.0]), x => [
    3.0 * x[0] - 2.0 * x[0].powi(3) + 116.0,
    8.0 - 2.0 * x[0],
  ])

  expect outcome is :solved(found) and found.x[0].is_near(4.0, 1e-5)
}

// Sums of a few products with small whole factors, which balance at a whole `root`. From a guess
// with zeros in it, many of their slopes vanish.
data Polynomials { equations: List<List<Term>>, root: List<F64> }

data Term { factor: F64, unknowns: List<Int> }

fn Polynomials.draw(size: Size, edit rng: random.Rng) -> Polynomials {
  equations = List.filled_by(size, _ => List.filled_by(Size(rng.between(1, 3)), _ => Term {
    factor: F64(rng.between(1, 3)) * if rng.chance(0.5) { 1.0 } else { -1.0 },
    unknowns: List.filled_by(Size(rng.between(1, 3)), _ => rng.below(size)),
  }))

  Polynomials { equations, root: List.filled_by(size, _ => F64(rng.between(1, 5))) }
}

fn Polynomials.at(self, x: [F64]) -> List<F64> {
  @equations.map(terms => math.sum(terms.map(term => term.at(x) - term.at(@root))))
}

fn Term.at(self, x: [F64]) -> F64 {
  var product = @factor
  for j in @unknowns { product *= x[j] }
  product
}

// Whether a small move of one unknown, within lower bounds of 0, takes the sum of squares down by
// 1% over that unknown's size.
fn is_on_slope(best: BestPoint, equations: fn([F64]) -> List<F64>) -> Bool {
  here = equations(best.x)
  for j, value in best.x {
    for share in [-1e-6, 1e-6] {
      var x = copy best.x
      x[j] = max(value + share * max(value, 1.0), 0.0)
      there = equations(x)
      if math.dot(there, there) < math.dot(here, here) * (1.0 - 1e-8) { return true }
    }
  }

  false
}

test "an exact system ends on no slope, and isn't put down to precision if it can be solved" {
  set_time_limit(120s)
  var rng = random.new(each(0..20))
  for _ in 0..100 {
    size = Size(rng.between(2, 3))
    system = Polynomials.draw(size, edit rng)
    guess = List.filled_by(size, _ => F64(rng.between(0, 1)))
    outcome = nonlinear.solve(nonnegative_from(guess), x => system.at(x))
    :unsolved(best) = outcome else continue
    if best.reason is :dead_end | :at_bound { expect not is_on_slope(best, x => system.at(x)) }
    expect best.reason != :precision_limit
      or nonlinear.solve(nonnegative_from(best.x), x => system.at(x)) is :unsolved(_)
  }
}

// The hopeless equation is so many tolerances off that the whole sum of squares hides any slope.
test "beside a hopeless equation, others are only listed if they can't be solved from there" {
  (square, line) = (F64(each(1..4)), F64(each(0..3)))
  (a, b) = (F64(each(3..6)), F64(each(1..4)))
  given = Problem { ..nonnegative_from([0.0, 1.0, 0.0]), tolerances: [1e-3, 1e-3, 1e-15] }
  outcome = nonlinear.solve(given, x => { curves(x, square, line, a, b) + [x[2] * x[2] + 1.0] })

  :unsolved(best) = outcome else panic("solved")
  expect best.reason == :dead_end
  if best.unmet.size > 1 {
    alone = Problem { ..nonnegative_from(copy best.x[..2]), tolerances: [1e-3, 1e-3] }
    expect nonlinear.solve(alone, x => curves(x, square, line, a, b)) is :unsolved(_)
  }
}

// These balance at (a, b).
fn curves(x: [F64], square: F64, line: F64, a: F64, b: F64) -> List<F64> {
  [square * (x[0] * x[0] - a * a) - line * (x[0] - a), x[0] * x[1] - a * b]
}

// Both of the first two equations need x, and y has no effect until x has left zero.
test "no system of whole numbers is put down to precision" {
  (a, b) = (F64(each(2..6)), F64(each(1..4)))
  (steepness, cube) = (F64(each(1..5)), F64(each(1..4)))
  outcome = nonlinear.solve(nonnegative_from([0.0, 0.0, F64(each(0..3))]), x => [
    steepness * (x[0] - a),
    x[0] - a - cube * (x[0].powi(3) - a.powi(3)),
    x[0] * (x[1] + x[2]) - a * (b + 2.0),
  ])

  expect not (outcome is :unsolved(best) and best.reason == :precision_limit)
}

fn is_blamed_on_y(outcome: Outcome) -> Bool {
  outcome is :unsolved(best)
    and best.reason == :at_bound
    and best.on_bounds.has(OnBound { unknown: 1, side: :lower })
}

test "a bound that's the only obstacle is blamed, though an equation repeats another" {
  outcome = nonlinear.solve(nonnegative_from([1.0, 1.0, 1.0, 0.0]), x => [
    5.0 - x[0],
    -2.0 * x[1] + 2.0 * x[2] - 2.0,
    -2.0 * x[0] + 2.0 * x[2] + 10.0,
    -x[0] + x[2] + 5.0,
  ])

  expect is_blamed_on_y(outcome)
}

test "a bound that's the only obstacle is blamed, though it pulls two equations opposite ways" {
  given = Problem { ..nonnegative_from([2.0, 3.0, 0.0]), tolerances: [1e-3, 1e-9, 1e-6] }
  outcome = nonlinear.solve(given, x => [
    -x[1] + 2.0 * x[2] - 3.0,
    x[1] + 2.0 * x[2] - 1.0,
    3.0 - 3.0 * x[2],
  ])
  expect is_blamed_on_y(outcome)
}

test "a bound is blamed though a part fails for want of a spare unknown, or of an earlier part's" {
  spare = nonlinear.solve(nonnegative_from([1.0, 3.0, 2.0, 0.0]), x => [
    x[3] - x[0] - 2.0,
    0.0,
    x[1] - x[0] + x[3],
    x[3] - x[0] - x[2] + 3.0,
  ])

  expect is_blamed_on_y(spare)
  given = Problem { ..nonnegative_from([0.0, 0.0, 3.0, 2.0]), tolerances: [1e-7, 1e-7, 1e-3, 1e-4] }
  earlier = nonlinear.solve(given, x => [
    12.0 - 3.0 * x[2],
    x[0] + x[3] - 2.0 * x[2] + 2.0 * x[1] + 6.0,
    x[2] - 2.0 * x[1] - 8.0,
    x[0] + x[3] + x[2] - 10.0,
  ])

  expect is_blamed_on_y(earlier)
}

// Small whole slopes make many repeats, unused unknowns and symmetries.
fn check_blame(seed: u32) {
  var rng = random.new(seed)
  size = Size(rng.between(3, 4))
  rows = List.filled_by(size, _ => List.filled_by(size, _ => {
    if rng.chance(0.6) { F64(rng.between(-1, 1)) } else { 0.0 }
  }))

  root = List.filled_by(size, _ => F64(rng.between(-2, 5)))
  given = Problem {
    ..nonnegative_from(List.filled_by(size, _ => F64(rng.between(0, 3)))),
    tolerances: List.filled_by(size, _ => F64(10.0).powi(-rng.between(6, 9))),
  }

  outcome = nonlinear.solve(given, x => rows.map(row => math.dot(row, x) - math.dot(row, root)))
  :unsolved(best) = outcome else return

  // README.md lets off a bound that rounding has left the best point just inside.
  expect best.reason == :at_bound or best.x.any(value => 0.0 < value < 1e-9)
}

test "if lines cross but aren't solved within the bounds, a bound is blamed" {
  set_time_limit(120s)
  first = 200 * each(0..20)
  for seed in first..first + 200 { check_blame(u32(seed)) }
}

test "a hollow that doesn't reach zero is a dead end, however close it comes" {
  gap = each(1.0, 1e-4, 2e-10)
  outcome = nonlinear.solve(from([3.0], 1e-10), x => [(x[0] - 1.0).powi(2) + gap])
  expect ends_near(outcome, :dead_end, [1.0], margin: 1e-6)
}

test "a sharp corner, level ground and equations that disagree are dead ends" {
  expect ends_near(
    nonlinear.solve(from([3.0], 1e-10), x => [(x[0] - 1.0).abs() + 1.0]),
    :dead_end,
    [1.0],
    margin: 1e-6,
  )
  expect ends_near(nonlinear.solve(from([3.0], 1e-10), _ => [1.0]), :dead_end, [3.0], margin: 1e-6)
  outcome = nonlinear.solve(from([0.0, 0.0], 1e-10), x => [x[0] + x[1] - 1.0, x[0] + x[1] - 3.0])
  expect outcome is :unsolved(best)
    and best.reason == :dead_end
    and (best.x[0] + best.x[1]).is_near(2.0, 1e-6)
}

test "a tolerance that no float can meet is reported as such" {
  outcome = nonlinear.solve(from([1.0], 1e-20), x => [x[0] * x[0] - 2.0])
  expect ends_near(outcome, :precision_limit, [F64(2.0).sqrt()], margin: 3e-16)
}

test "an equation that's met doesn't make a matter of precision a dead end" {
  given = Problem { ..from([1.0, 3.0]), tolerances: [1e-20, 1e-6] }
  outcome = nonlinear.solve(given, x => [x[0] * x[0] - 2.0, x[1] * x[1] + 1e-7])
  :unsolved(best) = outcome else panic("solved")
  expect best.unmet.map(unmet => Int(unmet.equation)) == [0]
  expect best.reason == :precision_limit
}

test "a jump across zero isn't taken for a solution" {
  outcome = nonlinear.solve(from([3.0], 1e-10), x => [if x[0] < 1.0 { x[0] - 1.5 } else { x[0] }])
  expect ends_near(outcome, :precision_limit, [1.0], margin: 1e-6)
}

test "a crawl along a narrow valley ends as stalled, and not as a dead end" {
  // The valley is the unit circle, whose lowest point is at (1, 0).
  given = Problem { ..from([-0.6, 0.8], 1e-10), max_evaluations: 100_000 }
  outcome = nonlinear.solve(given, x => [1e9 * (x[0] * x[0] + x[1] * x[1] - 1.0), x[0] - 50.0])
  expect outcome is :unsolved(best) and best.reason == :stalled and best.evaluations < 2000
}

test "a constant equation beside a very steep one is a dead end, and not a matter of precision" {
  given = Problem { ..from([0.0, 0.0]), tolerances: [1e-15, 1.0] }
  expect ends_near(
    nonlinear.solve(given, x => [1e10 * x[0], 2.0]),
    :dead_end,
    [0.0, 0.0],
    margin: 1e-6,
  )
}

test "a stall on level ground is a dead end" {
  // The last pass creeps along the valley's floor, where the height barely changes.
  (steepness, height) = each((1e7, 1e5), (1e8, 1e6))
  outcome = nonlinear.solve(from([-0.6, 0.8], 1e-10), x => [
    steepness * (x[0] * x[0] + x[1] * x[1] - 1.0),
    x[0] - height,
  ])

  expect ends_near(outcome, :dead_end, [1.0, 0.0], margin: 0.01)
}
