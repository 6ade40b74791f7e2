// Systems whose slopes ignore some direction, because of an unused unknown or a repeated equation.
import math
import nonlinear { Outcome, Problem }
import random
import ./curves { Curves }
import ./helpers { from, is_solved_near, nonnegative_from, shuffled }

test "an unused unknown stays near its guess and costs little, wherever it's listed" {
  (x, y, z) = each((0, 1, 2), (1, 0, 2), (0, 2, 1))
  var guess = List.filled(3, 0.0)
  guess[z] = each(3.0, 2.0)
  given = Problem { ..from(guess), max_evaluations: 100 }
  outcome = nonlinear.solve(given, v => [v[x].exp() - 20.0, v[x] + v[z].powi(3) - 11.0, 0.0])
  :solved(found) = outcome else panic("unsolved")
  expect found.x[x].is_near(2.995732, 1e-5) and found.x[z].is_near(2.000356, 1e-5)
  expect found.x[y].abs() <= 1.0
}

test "an unknown that only has an effect once another has moved is soon put to use" {
  given = Problem { ..nonnegative_from([0.0, 1.0]), max_evaluations: 20 }
  outcome = nonlinear.solve(given, x => [x[0] * x[0] - 2.0 * x[0] - 8.0, x[0] * x[1] - 16.0])
  expect is_solved_near(outcome, [4.0, 4.0], margin: 1e-5)
}

test "an unknown that's flat around its guess isn't taken for unused" {
  share = each(0.0, 1.0)
  outcome = nonlinear.solve(from([0.0, 0.0]), x => [max(x[0], 0.5) + share * x[1] - 2.0, x[1]])
  expect is_solved_near(outcome, [2.0, 0.0], margin: 1e-5)
}

// Whether it's solved within 100 of zero, with these values of x + y and of z.
fn is_solved_nearby(outcome: Outcome, sum: F64, z: F64) -> Bool {
  :solved(found) = outcome else return false
  found.x.all(value => value.abs() <= 100.0)
    and (found.x[0] + found.x[1]).is_near(sum, 1e-5)
    and found.x[2].is_near(z, 1e-5)
}

// Each row has the slopes of an equation, and then its constant.
fn lines(rows: [[F64; 4]], x: [F64]) -> List<F64> {
  rows.map(row => row[0] * x[0] + row[1] * x[1] + row[2] * x[2] + row[3])
}

test "a repeated equation gives a solution of ordinary size" {
  first = [[1.0, 1.0, 2.0, -11.0], [1.0, 1.0, 2.0, -11.0], [3.0, 3.0, 2.0, -25.0]]
  expect is_solved_nearby(nonlinear.solve(from([0.0, 2.0, 1.0]), x => lines(first, x)), 7.0, 2.0)

  second = [[2.0, 2.0, 2.0, -6.0], [2.0, 2.0, 2.0, -6.0], [3.0, 3.0, 1.0, -3.0]]
  expect is_solved_nearby(nonlinear.solve(from([3.0, 0.0, 0.0]), x => lines(second, x)), 0.0, 3.0)

  third = [[1.0, 1.0, 1.0, -10.0], [2.0, 2.0, 2.0, -20.0], [1.0, 1.0, -1.0, -2.0]]
  expect is_solved_nearby(nonlinear.solve(from([0.0, 0.0, 0.0]), x => lines(third, x)), 6.0, 4.0)
}

test "lines that conflict are a dead end nearby, and an easy equation beside them is met" {
  given = Problem { ..from([0.0, 1.0, -3.0]), tolerances: [1e-3, 1e-6, 1e-12] }
  outcome =
    nonlinear.solve(given, x => [x[0] + x[1] - 1.0, x[0] + x[1] - 3.0, x[2].powi(3) + x[2] - 2.0])

  :unsolved(best) = outcome else panic("solved")
  expect best.reason == :dead_end and best.unmet.all(unmet => unmet.equation != 2)
  expect best.x.all(value => value.abs() <= 100.0)
}

fn squared_radius(x: [F64]) -> F64 { x[0] * x[0] + x[1] * x[1] }

test "a repeated circle is solved nearby" {
  outcome = nonlinear.solve(from([1.0, 2.0]), x => {
    [squared_radius(x) - 25.0, 2.0 * squared_radius(x) - 50.0]
  })

  expect outcome is :solved(found) and found.x.all(value => value.abs() <= 100.0)
}

test "circles that conflict are a dead end nearby, with both listed" {
  outcome =
    nonlinear.solve(from([1.0, 2.0]), x => [squared_radius(x) - 25.0, squared_radius(x) - 27.0])

  :unsolved(best) = outcome else panic("solved")
  expect best.reason == :dead_end and best.unmet.size == 2
  expect best.x.all(value => value.abs() <= 100.0)
}

test "lines that conflict are a dead end within bounds too" {
  given = nonnegative_from([0.0, 0.0])
  outcome = nonlinear.solve(given, x => [x[0] + x[1] - 1.0, x[0] + x[1] - 3.0])
  expect outcome is :unsolved(best) and best.reason == :dead_end
}

test "lines that nearly repeat are followed to where they cross" {
  (gap, tolerance) = each((1e-6, 1e-6), (1e-9, 1e-6), (1e-10, 1e-5))
  given = Problem { ..from([0.0, 0.0]), tolerances: [tolerance, tolerance] }
  outcome = nonlinear.solve(given, x => [x[0] + x[1] - 1.0, x[0] + (1.0 + gap) * x[1] - 2.0])
  expect outcome is :solved(found) and found.x[1].is_near(1.0 / gap, 3.0 * tolerance / gap)
}

// Returns the calls that a drawn system takes by itself, and with unused unknowns mixed in.
fn check_unused(seed: u32) -> (Int, Int) {
  var rng = random.new(seed)
  used = Size(rng.between(1, 4))
  size = Size(used + rng.between(1, 2))
  system = Curves.draw_dense(used, edit rng)
  (unknowns, equations) = (shuffled(size, edit rng), shuffled(size, edit rng))
  guess = List.filled_by(size, _ => rng.normal())
  outcome = nonlinear.solve(from(guess), x => {
    imbalances = system.at(unknowns[..used].map(j => x[j]))
    equations.map(i => if i < used { imbalances[i] } else { 0.0 })
  })

  :solved(found) = outcome else panic("unsolved")
  for j in unknowns[used..] { expect found.x[j] == guess[j] }

  plain = nonlinear.solve(from(unknowns[..used].map(j => guess[j])), x => system.at(x))
  :solved(alone) = plain else panic("unsolved by itself")
  (alone.evaluations, found.evaluations)
}

test "an easy system is solved without moving its unused unknowns" (seed: u32) {
  _ = check_unused(seed)
}

test "unused unknowns cost little more than their own probes" {
  counts = List.filled_by(200, seed => check_unused(u32(seed)))
  expect 2 * counts.sum(count => count.1) <= 3 * counts.sum(count => count.0)
}

// Lines that balance at `root`, of which the last is a mix of two others and then misses by `gap`.
// They're shuffled together with an easy curve in an unknown of its own.
fn solve_with_repeat(seed: u32, gap: F64, tolerance: F64 = 1e-9) -> Outcome {
  var rng = random.new(seed)
  size = Size(rng.between(2, 5))

  // Whole slopes are measured exactly, and others aren't.
  unit = if rng.chance(0.5) { 1.0 } else { 0.5 + rng.float() }
  var rows = List.filled_by(size - 1, i => List.filled_by(size, j => {
    unit * F64(rng.between(-1, 1) + if i == j { 2 * size } else { 0 })
  }))

  (a, b) = (rng.below(size - 1), rng.below(size - 1))
  (first, second) = (F64(rng.between(1, 3)), F64(rng.between(0, 1)))
  rows.push(List.filled_by(size, j => first * rows[a][j] + second * rows[b][j]))
  root = List.filled_by(size, _ => 5.0 * rng.float())
  (unknowns, equations) = (shuffled(size + 1, edit rng), shuffled(size + 1, edit rng))
  given = Problem {
    ..from(List.filled_by(size + 1, _ => unit * F64(rng.between(-3, 3)))),
    tolerances: List.filled(size + 1, tolerance),
  }

  nonlinear.solve(given, mixed => {
    x = unknowns.map(j => mixed[j])
    var imbalances = rows.map(row => math.dot(row, x[..size]) - math.dot(row, root))
    imbalances[size - 1] += gap
    imbalances.push(x[size].powi(3) + x[size] - 2.0)
    equations.map(i => imbalances[i])
  })
}

test "a system with a repeat is solved nearby" (seed: u32) {
  expect solve_with_repeat(seed, 0.0) is :solved(found) and found.x.all(x => x.abs() <= 100.0)
}

test "a repeat that misses is a dead end nearby" (seed: u32) {
  :unsolved(best) = solve_with_repeat(seed, each(0.01, 2.0)) else panic("solved")
  expect best.reason == :dead_end and best.x.all(x => x.abs() <= 100.0)
}

test "a repeat that only misses by rounding is a matter of precision" (seed: u32) {
  :unsolved(best) = solve_with_repeat(seed, 0.0, tolerance: 1e-20) else return
  expect best.reason == :precision_limit
}

test "lines that conflict narrowly are given up on cheaply" {
  outcome = nonlinear.solve(from([4.0, 2.0]), x => {
    sum = x[0] + x[1]
    [sum - 8.0, 3.0 * sum - 24.0 + 1e-4]
  })

  :unsolved(best) = outcome else panic("solved")
  expect best.reason == :dead_end and best.unmet.size == 2 and best.evaluations <= 35
}

test "lines that conflict narrowly don't drift" (seed: u32) {
  :unsolved(best) = solve_with_repeat(seed, each(1e-7, 1e-5)) else panic("solved")
  expect best.x.all(x => x.abs() <= 100.0)
}

// So narrow a miss could come of a faint slope, and the large terms add noise that could pass for
// one.
test "curves that conflict narrowly don't drift" (seed: u32) {
  var rng = random.new(seed)
  (level, factor, gap) = (1.0 + 4.0 * rng.float(), 0.5 + rng.float(), each(1e-7, 1e-5))
  outcome = nonlinear.solve(from([0.5 + 3.0 * rng.float(), 3.0 * rng.float()]), x => {
    curve = x[0] * x[0] + x[1]
    [curve - level, (factor * curve + 300.0) - factor * level - 300.0 + gap]
  })

  expect outcome is :unsolved(best) and best.x.all(x => x.abs() <= 100.0)
}

// A look would add three calls.
test "curves that repeat are solved without a look for a faint slope" {
  circle = nonlinear.solve(from([1.0, 2.0]), x => {
    [squared_radius(x) - 9.0, 0.7 * squared_radius(x) - 6.3]
  })

  expect circle is :solved(found) and found.evaluations <= 8

  product = nonlinear.solve(from([1.0, 2.0]), x => [x[0] * x[1] - 3.0, (x[0] * x[1]).powi(2) - 9.0])
  expect product is :solved(found) and found.evaluations <= 9
}
