// Checks the rules in NOTES.md against a log of every call, seeing only what a user can see.
import nonlinear { OnBound, Outcome, Problem, Solution }
import random
import ./helpers { dimer_tank, from_feed }

data Call { x: List<F64>, answer: List<F64>? }

// The imbalances, unless the call rejected its point in either way.
fn Call.accepted(self) -> List<F64>? {
  imbalances = try @answer
  if imbalances.all(value => value.is_finite()) { imbalances } else { none }
}

fn missed(imbalances: [F64], tolerances: [F64]) -> List<Int> {
  List
    .filled_by(tolerances.size, i => Int(i))
    .filter(i => imbalances[i] > tolerances[i] or imbalances[i] < -tolerances[i])
}

// Severities are compared by their logarithms, which can't overflow.
fn log_severity(imbalance: F64, tolerance: F64) -> F64 { imbalance.abs().ln() - tolerance.ln() }

fn log_sum_of_squares(imbalances: [F64], tolerances: [F64]) -> F64 {
  logs = List.filled_by(tolerances.size, i => 2.0 * log_severity(imbalances[i], tolerances[i]))
  top = logs.max() else panic("an empty system is always solved")
  var total = 0.0
  for value in logs { total += (value - top).exp() }
  top + total.ln()
}

const log_rounding = 1e-11

// Whether `a` is nearer balance in an equation that `b` misses, and further in none. This takes no
// arithmetic, so nothing is lost in rounding.
fn is_plainly_better(a: [F64], b: [F64], tolerances: [F64]) -> Bool {
  missed(b, tolerances).any(i => a[i].abs() < b[i].abs())
    and List.filled_by(a.size, i => a[i].abs() <= b[i].abs()).all(is_no_worse => is_no_worse)
}

fn bounds_of(given: Problem) -> (List<F64>, List<F64>) {
  (
    given.lower_bounds else given.guess.map(_ => -F64.infinity()),
    given.upper_bounds else given.guess.map(_ => F64.infinity()),
  )
}

fn on_bounds(x: [F64], given: Problem) -> List<OnBound> {
  (lower, upper) = bounds_of(given)
  var found = List<OnBound>()
  for unknown, value in x {
    if lower[unknown] == upper[unknown] {
      found.push(OnBound { unknown, side: :fixed })
    } else if value == lower[unknown] {
      found.push(OnBound { unknown, side: :lower })
    } else if value == upper[unknown] {
      found.push(OnBound { unknown, side: :upper })
    }
  }

  found
}

// Gives each unknown bounds that are at its guess, any distance from it, or infinite.
fn add_bounds(edit given: Problem, edit rng: random.Rng) {
  given.lower_bounds = given.guess.map(value => value - some_room(edit rng))
  given.upper_bounds = given.guess.map(value => value + some_room(edit rng))
}

fn some_room(edit rng: random.Rng) -> F64 {
  match rng.below(6) {
    0 => 0.0
    1 => F64.infinity()
    2 => F64(10.0).powi(-rng.between(1, 16))
    3 => wild_size(edit rng)
    else => rng.float()
  }
}

fn solve_and_check(given: Problem, equations: fn([F64]) -> List<F64>?) -> Outcome {
  var calls = List<Call>()
  outcome = nonlinear.solve(given, x => {
    answer = equations(x)
    calls.push(Call { x, answer })
    answer
  })

  expect calls.size <= (given.max_evaluations else (200 * given.guess.size + 1000))
  expect calls.all(call => call.x.size == given.guess.size and call.x.all(v => v.is_finite()))
  (lower, upper) = bounds_of(given)
  for call in calls {
    for j, value in call.x { expect lower[j] <= value <= upper[j] }
  }

  solutions = calls.filter(
    call => call.accepted() is some(found) and missed(found, given.tolerances).is_empty()
  )
  match outcome {
    :solved(found) => {
      expect found.evaluations == calls.size and found.on_bounds == on_bounds(found.x, given)
      expect solutions == [Call { x: found.x, answer: found.imbalances }]
    }
    :unsolved(best) => {
      expect best.evaluations == calls.size and solutions.is_empty()
      expect best.on_bounds == on_bounds(best.x, given)
      expect best.reason != :at_bound or not best.on_bounds.is_empty()
      check_best_point(best, calls, given.tolerances)
    }
  }

  outcome
}

fn check_best_point(best: nonlinear.BestPoint, calls: [Call], tolerances: [F64]) {
  expect calls.any(call => call.x == best.x and call.accepted() == best.imbalances)
  least = log_sum_of_squares(best.imbalances, tolerances)
  for found in calls.filter_map(call => call.accepted()) {
    expect least <= log_sum_of_squares(found, tolerances) + log_rounding
    expect not is_plainly_better(found, best.imbalances, tolerances)
  }

  listed = best.unmet.map(unmet => Int(unmet.equation))
  expect listed.sorted() == missed(best.imbalances, tolerances)
  severities = listed.map(i => log_severity(best.imbalances[i], tolerances[i]))
  for at in 1..listed.size { expect severities[at - 1] >= severities[at] - log_rounding }
}

// A random system of quadratics, which may have no solution, and which rejects slabs of points.
test "the rules hold for smooth systems with holes in them" (seed: u32, is_bounded: Bool) {
  var rng = random.new(seed)
  size = Size(rng.between(1, 3))
  rows = List.filled_by(size, _ => List.filled_by(2 * size + 1, _ => rng.normal()))
  var given = Problem {
    guess: List.filled_by(size, _ => rng.normal() / 4.0),
    typical_sizes: List.filled_by(size, _ => rng.normal().exp()),
    tolerances: List.filled_by(size, _ => F64(10.0).powi(-rng.between(0, 17))),
    max_evaluations: rng.between(1, 150),
  }

  if is_bounded { add_bounds(edit given, edit rng) }
  _ = solve_and_check(given, x => {
    if (x[0] - given.guess[0]).floor_mod(0.7) > 0.5 { return none }
    rows.map(row => {
      var total = row[2 * size]
      for j, value in x { total += value * (row[j] + value * row[size + j]) }
      total
    })
  })
}

test "the rules hold beside an equation that's any distance from balance" (seed: u32) {
  var rng = random.new(seed)
  size = Size(rng.between(2, 4))
  (hopeless, root) = (rng.below(size), List.filled_by(size, _ => rng.normal()))
  var given = Problem {
    guess: List.filled_by(size, _ => rng.normal()),
    typical_sizes: List.filled(size, 1.0),
    tolerances: List.filled_by(size, _ => F64(10.0).powi(-rng.between(1, 9))),
    max_evaluations: 150,
  }

  given.tolerances[hopeless] = wild_size(edit rng) * 1e-12 + 5e-324
  gap = 1.0 + 2.0 * given.tolerances[hopeless]
  _ = solve_and_check(given, x => {
    List.filled_by(size, i => if i == hopeless { x[i] * x[i] + gap } else { x[i] - root[i] })
  })
}

fn wild_size(edit rng: random.Rng) -> F64 {
  match rng.below(8) {
    0 => F64.max_value()
    1 => 5e-324
    2 | 3 => F64(10.0).powi(rng.between(-300, 300))
    else => rng.normal().exp()
  }
}

fn wild_number(edit rng: random.Rng) -> F64 { wild_size(edit rng) * F64(rng.between(-1, 1)) }

test "the rules hold for a function that answers at random, with extreme numbers" (
  seed: u32,
  is_bounded: Bool,
) {
  var rng = random.new(seed), is_first = true
  size = Size(rng.between(1, 4))
  var given = Problem {
    guess: List.filled_by(size, _ => wild_number(edit rng)),
    typical_sizes: List.filled_by(size, _ => wild_size(edit rng)),
    tolerances: List.filled_by(size, _ => wild_size(edit rng)),
    max_evaluations: rng.between(1, 150),
  }

  if is_bounded { add_bounds(edit given, edit rng) }
  _ = solve_and_check(given, _ => {
    var imbalances = List.filled_by(size, _ => wild_number(edit rng))
    if replace(edit is_first, false) { return imbalances }
    match rng.below(12) {
      0 => return none
      1 => imbalances[rng.below(size)] = F64.nan()
      2 => imbalances[rng.below(size)] = -F64.infinity()
      else => {}
    }

    imbalances
  })
}

// The search without places is recorded and played back. Any later call is answered at random.
test "places add at most a last call, and a rounded solution keeps the rules" (
  seed: u32,
  is_bounded: Bool,
) {
  var rng = random.new(seed), calls = List<Call>()
  size = Size(rng.between(1, 3))
  root = List.filled_by(size, _ => rng.normal().round_to(rng.between(0, 4)))
  var given = Problem {
    guess: root.map(value => if rng.chance(0.5) { value } else { value + rng.normal() / 8.0 }),
    typical_sizes: List.filled(size, 1.0),
    tolerances: List.filled_by(size, _ => F64(10.0).powi(-rng.between(0, 12))),
    max_evaluations: rng.between(1, 8),
  }

  if is_bounded { add_bounds(edit given, edit rng) }
  var expected = solve_and_check(given, x => {
    imbalances = List.filled_by(size, i => x[i] - root[i])
    calls.push(Call { x, answer: imbalances })
    imbalances
  })

  places = List.filled_by(size, _ => rng.between(0, if rng.chance(0.5) { 3 } else { 15 }))
  if expected is :solved(found) and calls.size != given.max_evaluations {
    x = rounded_by_hand(found.x, places, given)
    if bits_of(x) != bits_of(found.x) {
      last = Call { x, answer: some_answer(given.tolerances, edit rng) }
      calls.push(last)
      var kept = Solution { ..found, evaluations: calls.size }
      if last.accepted() is some(imbalances) and missed(imbalances, given.tolerances).is_empty() {
        kept = Solution { x, imbalances, evaluations: calls.size, on_bounds: on_bounds(x, given) }
      }

      expected = :solved(kept)
    }
  }

  var played = 0
  outcome = nonlinear.solve(Problem { ..given, decimal_places: places }, x => {
    expect bits_of(x) == bits_of(calls[played].x)
    played += 1
    calls[played - 1].answer
  })

  expect played == calls.size and outcome == expected
}

fn rounded_by_hand(x: [F64], places: [Int], given: Problem) -> List<F64> {
  (lower, upper) = bounds_of(given)
  List.filled_by(x.size, j => {
    typed = x[j].to_fixed(places[j]).to_float() else panic("it isn't a number")
    if typed < lower[j] or typed > upper[j] { x[j] } else if typed == 0.0 { 0.0 } else { typed }
  })
}

fn bits_of(x: [F64]) -> List<u64> { x.map(value => value.bits()) }

fn some_answer(tolerances: [F64], edit rng: random.Rng) -> List<F64>? {
  if rng.chance(0.1) { return none }
  tolerances.map(tolerance => if rng.chance(0.05) { F64.nan() } else { tolerance * rng.normal() })
}

test "a solution is taken even if an earlier point had a smaller sum of squares" {
  given = Problem { guess: [0.0, 0.0], typical_sizes: [1.0, 1.0], tolerances: [1.0, 1.0] }
  outcome = solve_and_check(given, x => if x == given.guess { [1.1, 0.0] } else { [0.9, 0.9] })
  expect outcome is :solved(_)
}

test "each rejection halves the next step, which starts from the same place" {
  refusal: List<F64>? = if each(true, false) { none } else { [F64.nan()] }
  var visited = List<F64>()
  _ = solve_and_check(Problem { guess: [0.0], typical_sizes: [16.0], tolerances: [1e-9] }, x => {
    visited.push(x[0])
    if x[0] > 1.5 { refusal } else { [x[0] - 8.0] }
  })

  // The first two calls are the guess and the probe for its slope.
  expect visited[2..6] == [8.0, 4.0, 2.0, 1.0]
}

fn distance(a: [F64], b: [F64], typical_sizes: [F64]) -> F64 {
  var total = 0.0
  for j, size in typical_sizes { total = total.hypot((a[j] - b[j]) / size) }
  total
}

test "a rejection shortens the next step even if most of the rejected one was lost in rounding" {
  // Floats near 1e17 are 16 apart, so the first unknown can't move by the 6 that it needs to.
  given = Problem { guess: [1e17, 0.0], typical_sizes: [1.0, 1.0], tolerances: [1e-9, 1e-9] }
  var rejected = List<F64>()
  _ = solve_and_check(given, x => {
    if x[1] >= 0.01 {
      rejected.push(distance(x, given.guess, given.typical_sizes))
      return none
    }

    [x[0] - 1e17 - 8.0 + 5.0 * x[1], (x[0] - 1e17) / 10.0 + x[1] - 1.0]
  })

  expect rejected[0].is_near(0.4, 1e-6) and rejected[1] <= rejected[0] / 2.0
}

// Each answer is better than the one at `origin` in every equation, or worse in every one, so the
// test knows where the search stands. A probe moves one unknown from there, and a step moves more.
test "whatever came before, the step after a rejected one is at most half as long" (seed: u32) {
  var rng = random.new(seed)
  size = Size(rng.between(2, 4))
  given = Problem {
    guess: List.filled_by(size, _ => rng.normal()),
    typical_sizes: List.filled_by(size, _ => rng.normal().exp()),
    tolerances: List.filled_by(size, _ => F64(10.0).powi(-rng.between(90, 99))),
    max_evaluations: 150,
  }

  // With the smaller drop the passes stall, so that some rejections are the last of their pass.
  drop = if rng.chance(0.5) { 0.5 } else { 1e-3 }
  var origin = given.guess, height = 1.0, limit = F64.infinity()
  _ = solve_and_check(given, x => {
    if x == origin { return List.filled(size, height) }
    refusal: List<F64>? = if rng.chance(0.5) { none } else { List.filled(size, F64.nan()) }
    length = distance(x, origin, given.typical_sizes)
    worse = List.filled_by(size, _ => height * (1.0 + length * rng.normal().exp()))
    if List.filled_by(size, j => x[j] != origin[j]).count(has_moved => has_moved) == 1 {
      return if rng.chance(0.1) { refusal } else { worse }
    }

    // The margin is for rounding each unknown to a float. descent.tests goes below it.
    expect length <= limit + 1e-12
    limit = F64.infinity()
    if rng.chance(0.4) {
      if length > 1e-9 { limit = length / 2.0 }
      return refusal
    }

    if rng.chance(0.3) { return worse }
    (origin, height) = (copy x, height * (1.0 - drop))
    List.filled(size, height)
  })
}

test "the rules hold wherever the limit cuts short the settling of easy equations" {
  given = Problem {
    guess: [1.0, 1.0, 1.0],
    typical_sizes: [1.0, 1.0, 1.0],
    tolerances: [1e-12, 1e-6, 1e-9],
  }

  :unsolved(best) = solve_and_check(given, hopeless_and_easy) else panic("solved")
  expect best.reason == :dead_end and best.unmet.map(unmet => Int(unmet.equation)) == [0]
  for limit in 1..best.evaluations {
    outcome = solve_and_check(Problem { ..given, max_evaluations: limit }, hopeless_and_easy)
    expect outcome is :unsolved(cut) and cut.reason == :out_of_evaluations
  }
}

fn hopeless_and_easy(x: [F64]) -> List<F64>? {
  [x[0] * x[0] + 1.0, x[1] * x[1] - 2.0, x[1] * x[2] - 1.0]
}

test "the rules hold wherever the limit cuts short a search that goes on from a slope" {
  given = Problem {
    guess: [0.0, 1.0],
    typical_sizes: [1.0, 1.0],
    tolerances: [1e-9, 1e-9],
    lower_bounds: [0.0, 0.0],
  }

  :solved(found) = solve_and_check(given, line_and_curve) else panic("unsolved")
  for limit in 1..found.evaluations {
    outcome = solve_and_check(Problem { ..given, max_evaluations: limit }, line_and_curve)
    expect outcome is :unsolved(cut) and cut.reason == :out_of_evaluations
  }
}

fn line_and_curve(x: [F64]) -> List<F64>? { [x[0] - 4.0, 2.0 * x[0] * x[0] - x[0] * x[1] - 20.0] }

test "the rules hold wherever the limit cuts short the search for a fast reaction" {
  given = from_feed([3.0, 0.0])
  :solved(found) = solve_and_check(given, x => dimer_tank(x, 1e8)) else panic("unsolved")
  for limit in 1..found.evaluations {
    outcome = solve_and_check(Problem { ..given, max_evaluations: limit }, x => dimer_tank(x, 1e8))
    expect outcome is :unsolved(cut) and cut.reason == :out_of_evaluations
  }
}

test "the rules hold for a fast reaction with bounds, holes and any limit" (seed: u32) {
  var rng = random.new(seed)
  (k, feed, hole) = (F64(10.0).powi(rng.between(6, 10)), 1.0 + 9.0 * rng.float(), rng.float())
  var given = Problem { ..from_feed([feed, 0.0]), max_evaluations: rng.between(1, 150) }
  if rng.chance(0.7) { add_bounds(edit given, edit rng) }
  _ = solve_and_check(given, x => {
    if hole < (feed - x[0]).floor_mod(1.5) { none } else { dimer_tank(x, k, feed) }
  })
}

test "the tightest bounds that a search stays strictly inside change nothing" (seed: u32) {
  var rng = random.new(seed)
  size = Size(rng.between(1, 3))
  rows = List.filled_by(size, _ => {
    List.filled_by(2 * size, _ => if rng.chance(0.4) { rng.normal() } else { 0.0 })
  })

  places = if rng.chance(0.3) { 6 } else { 15 }
  var given = Problem {
    guess: List.filled_by(size, _ => if rng.chance(0.5) { rng.normal() } else { 0.0 }),
    typical_sizes: List.filled_by(size, _ => rng.normal().exp()),
    tolerances: List.filled_by(size, _ => F64(10.0).powi(-rng.between(2, 17))),
  }

  (outcome, points) = solve_products(given, rows, places)
  visited = List.filled_by(size, j => points.map(x => x[j]).sorted())
  given.lower_bounds = visited.map(values => values[0].nextafter(-F64.infinity()))
  given.upper_bounds = visited.map(values => values[values.size - 1].nextafter(F64.infinity()))
  expect solve_products(given, rows, places) == (outcome, points)
}

// Solves a rounded system with products and holes in it, and returns the point of each call too.
fn solve_products(given: Problem, rows: [List<F64>], places: Int) -> (Outcome, List<List<F64>>) {
  var points = List<List<F64>>()
  outcome = nonlinear.solve(given, x => {
    points.push(x)
    if 0.5 < (x[0] - given.guess[0]).floor_mod(2.0) < 1.0 { return none }
    rows.map(row => {
      var total = 0.0
      for j, value in x {
        total += value * (row[j] + x[(j + 1) % x.size] * row[x.size + j])
      }

      total.round_to(places) - 1.0 / 3.0
    })
  })

  (outcome, points)
}
