// Builds systems around a known solution, with nothing in the way that should stop a search.
import math
import nonlinear { Problem }
import random
import ../solver/qr { Qr }
import ../solver/vector
import ./helpers { from }

// Linear equations that balance at `root`.
data Linear { rows: List<List<F64>>, root: List<F64> }

fn Linear.around(root: List<F64>, edit rng: random.Rng) -> Linear {
  rows = List.filled_by(root.size, _ => List.filled_by(root.size, _ => rng.normal()))
  Linear { rows, root }
}

fn Linear.at(self, x: [F64]) -> List<F64> {
  offset = List.filled_by(x.size, j => x[j] - @root[j])
  @rows.map(row => math.dot(row, offset))
}

fn with_drawn_tolerances(guess: List<F64>, edit rng: random.Rng) -> Problem {
  Problem { ..from(guess), tolerances: guess.map(_ => F64(10.0).powi(-rng.between(2, 9))) }
}

test "a linear system is solved whatever units its equations are in" (seed: u32) {
  var rng = random.new(seed)
  size = Size(rng.between(1, 6))
  system = Linear.around(List.filled_by(size, _ => rng.normal()), edit rng)
  units = List.filled_by(size, _ => F64(10.0).powi(rng.between(-290, 290)))
  var given = with_drawn_tolerances(List.filled_by(size, _ => 3.0 * rng.normal()), edit rng)
  for i, unit in units { given.tolerances[i] *= unit }
  outcome = nonlinear.solve(given, x => {
    imbalances = system.at(x)
    List.filled_by(size, i => imbalances[i] * units[i])
  })

  expect outcome is :solved(_)
}

fn is_in_box(x: [F64], tops: [F64]) -> Bool {
  List.filled_by(x.size, j => 0.0 <= x[j] <= tops[j]).all(is_inside => is_inside)
}

// Where the slopes put the solution, going by the guess and then one probe for each unknown.
fn Linear.aim(self, points: [List<F64>]) -> List<F64> {
  (guess, first) = (points[0], @at(points[0]))
  columns = List.filled_by(guess.size, j => {
    vector.over(vector.difference(@at(points[j + 1]), first), points[j + 1][j] - guess[j])
  })

  vector.difference(guess, Qr.from_columns(columns).solve(first) else panic("no slopes"))
}

type Ending = solved | aimed_outside | unexplained(nonlinear.BestPoint)

fn solve_in_box(seed: u32) -> Ending {
  var rng = random.new(seed), points = List<List<F64>>()
  tops = List.filled_by(Size(rng.between(1, 6)), _ => F64(10.0).powi(rng.between(0, 3)))
  system = Linear.around(tops.map(top => top * (0.01 + 0.98 * rng.float())), edit rng)

  // Many of these are on a wall of the box, or in a corner.
  guess = tops.map(top => top * (2.0 * rng.float() - 0.5).clamp(0.0, 1.0))
  outcome = nonlinear.solve(with_drawn_tolerances(guess, edit rng), x => {
    if not is_in_box(x, tops) { return none }
    points.push(x)
    system.at(x)
  })

  :unsolved(best) = outcome else return :solved
  if best.reason == :blocked and not is_in_box(system.aim(points), tops) { return :aimed_outside }
  :unexplained(best)
}

test "a linear system is solved from anywhere in a box, if its slopes aim inside" (seed: u32) {
  expect solve_in_box(seed) is not :unexplained(_)
}

test "from a wall, it's blocked if rounding makes the slopes aim just beyond that wall" {
  expect solve_in_box(1967081) is :aimed_outside
}

// A sparse linear system in a box. `place` turns a number from -0.5 to 1.5 into the share of the
// way across the box that an unknown's root is.
fn solve_within_bounds(seed: u32, place: fn(F64) -> F64) -> (Linear, Problem, nonlinear.Outcome) {
  var rng = random.new(seed)
  (size, density) = (Size(rng.between(1, 5)), rng.float())
  tops = List.filled_by(size, _ => rng.normal().exp())
  var system = Linear.around(tops.map(top => top * place(2.0 * rng.float() - 0.5)), edit rng)
  for i, edit row in system.rows {
    for j, edit slope in row {
      if i != j and not rng.chance(density) { slope = 0.0 }
    }
  }

  given = Problem {
    guess: tops.map(top => top * (2.0 * rng.float() - 0.5).clamp(0.0, 1.0)),
    typical_sizes: tops.map(_ => rng.normal().exp()),
    tolerances: tops.map(_ => F64(10.0).powi(-rng.between(9, 11))),
    lower_bounds: List.filled(size, 0.0),
    upper_bounds: tops,
  }

  (system, given, nonlinear.solve(given, x => system.at(x)))
}

test "a linear system is solved if its root is within the bounds, or on them" (seed: u32) {
  expect solve_within_bounds(seed, share => share.clamp(0.0, 1.0)).2 is :solved(_)
}

test "if a linear system's root is beyond the bounds, it ends at their lowest point" (seed: u32) {
  check_stopped(seed)
}

test "a bound is blamed even if the worst equation only failed while unknowns were held" {
  check_stopped(u32(each(0..600)))
}

fn check_stopped(seed: u32) {
  (system, given, outcome) = solve_within_bounds(seed, share => share)
  :unsolved(best) = outcome else return
  expect best.reason == :at_bound

  // The height is convex, so it's least where no move of one unknown lowers it.
  tops = given.upper_bounds else panic("no bounds")
  for j, top in tops {
    for move in [-1e-3, 1e-3] {
      var x = copy best.x
      x[j] = (x[j] + move * top).clamp(0.0, top)
      expect height(system.at(x), given) >= height(best.imbalances, given) * (1.0 - 1e-9)
    }
  }
}

fn height(imbalances: [F64], given: Problem) -> F64 {
  vector.length(List.filled_by(imbalances.size, i => imbalances[i] / given.tolerances[i]))
}

test "a linear system is solved from caps on either side of its unknowns" (seed: u32) {
  var rng = random.new(seed)
  size = Size(rng.between(1, 6))
  system = Linear.around(List.filled_by(size, _ => rng.normal()), edit rng)
  caps = system.root.map(value => (value - 0.1 - rng.float(), value + 0.1 + rng.float()))
  guess = caps.map(((low, high)) => if rng.chance(0.5) { low } else { high })
  outcome = nonlinear.solve(with_drawn_tolerances(guess, edit rng), x => {
    system.at(List.filled_by(size, j => x[j].clamp(caps[j].0, caps[j].1)))
  })

  expect outcome is :solved(_)
}

test "if only a rounding error is unmet, the reason is precision" (seed: u32) {
  var rng = random.new(seed)
  size = Size(rng.between(2, 4))
  var given = with_drawn_tolerances(List.filled_by(size, _ => 1.0 + rng.float()), edit rng)
  given.tolerances[0] = 1e-20

  // The other equations can be met, but they have a repeated root, or never quite reach zero.
  powers = List.filled_by(size, _ => rng.between(1, 4))
  gaps = given.tolerances.map(tolerance => if rng.chance(0.5) { tolerance / 4.0 } else { 0.0 })
  outcome = nonlinear.solve(given, x => List.filled_by(size, i => {
    if i == 0 { x[0] * x[0] - 2.0 } else { (x[i] - 0.3).powi(powers[i]) + gaps[i] }
  }))

  :unsolved(best) = outcome else panic("no float's square is 2")
  if best.unmet.size == 1 and best.unmet[0].imbalance.abs() < 1e-15 {
    expect best.reason == :precision_limit or best.evaluations == 200 * size + 1000
  }
}

// Each equation is the product of its own unknown, squared or cubed, and another. They balance at
// `root`, which is positive, and every slope is zero at the origin.
data Products { partners: List<Int>, powers: List<Int>, root: List<F64> }

fn Products.draw(size: Size, edit rng: random.Rng) -> Products {
  Products {
    partners: List.filled_by(size, i => (i + rng.between(1, size - 1)) % size),
    powers: List.filled_by(size, _ => rng.between(2, 3)),
    root: List.filled_by(size, _ => 0.5 + 1.5 * rng.float()),
  }
}

fn Products.at(self, x: [F64]) -> List<F64> {
  List.filled_by(@root.size, i => {
    x[i].powi(@powers[i]) * x[@partners[i]] - @root[i].powi(@powers[i]) * @root[@partners[i]]
  })
}

// Returns none if all the products are met.
fn unmet_products(seed: u32, is_beside_hopeless: Bool) -> nonlinear.BestPoint? {
  var rng = random.new(seed)
  size = Size(rng.between(2, 5))
  system = Products.draw(size, edit rng)
  zeros = List.filled(if is_beside_hopeless { size + 1 } else { size }, 0.0)
  given = Problem { ..with_drawn_tolerances(zeros, edit rng), max_evaluations: 100_000 }
  outcome = nonlinear.solve(given, x => system.at(x) + x[size..].map(value => value * value + 1.0))
  :unsolved(best) = outcome else return none
  if best.unmet.any(unmet => unmet.equation < size) { best } else { none }
}

test "products aren't left at a guess of zeros" (seed: u32, is_beside_hopeless: Bool) {
  missed = unmet_products(seed, is_beside_hopeless)
  expect not (missed is some(best) and best.x.count(value => value.abs() > 0.1) < 2)
}

// The search is local, so from any start it meets a true dead end now and then.
test "99 in 100 systems of products are met from zeros" {
  is_beside_hopeless = each(false, true)
  missed = List.filled_by(300, seed => unmet_products(u32(seed), is_beside_hopeless))
  expect missed.count(best => best is not none) <= 3
}

test "a hard part's travels don't make the parts that depend on it look hard" {
  expect unmet_products(1248685436, false) is none
  best = unmet_products(128535, true) else panic("it no longer meets a dead end")
  expect best.unmet.map(unmet => Int(unmet.equation)).sorted() == [2, 3, 4]
}
