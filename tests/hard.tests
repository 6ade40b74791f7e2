// Puts easy equations beside hard ones. Only the hard ones may be listed, whatever the tolerances.
import math
import nonlinear { Problem }
import random
import ./helpers { ends_near, from, shuffled, verdict }

// Each of these has two equations in two unknowns. The first `hard` of them are to blame, and at
// least `unmet` of those can't be met.
table Trouble | hard: Int | unmet: Int {
  hollow      | 1         | 1
  flat_hollow | 1         | 1
  asymptote   | 1         | 1
  constant    | 1         | 1
  bowl        | 1         | 1
  two_hollows | 2         | 2
  one_unknown | 2         | 2
  parallel    | 2         | 1
  apart       | 2         | 1
  rivals      | 2         | 1
}

fn Trouble.at(self, x: F64, y: F64) -> List<F64> {
  match self {
    :hollow => [x * x + 1.0, y - 1.0]
    :flat_hollow => [x.powi(10) + 1.0, y - x]
    :asymptote => [x.tanh() + 2.0, y - 1.0]
    :constant => [1.0, y - 1.0]
    :bowl => [x * x + y * y + 1.0, 0.0]
    :two_hollows => [x * x + 1.0, (y - 1.0).cosh()]
    :one_unknown => [x * x + 1.0, x.cosh()]
    :parallel => [x + y - 1.0, x + y - 3.0]
    :apart => [x * x + y * y - 1.0, x + y - 3.0]
    :rivals => [x - 1.0, x - 3.0]
  }
}

// It rises with its own unknown faster than the others can undo, so it can always be met.
data Easy { own: Size, cubic: F64, couplings: List<F64>, target: F64 }

fn Easy.draw(own: Size, size: Size, edit rng: random.Rng) -> Easy {
  density = rng.float()
  couplings = List.filled_by(size, _ => if rng.chance(density) { rng.float() - 0.5 } else { 0.0 })
  Easy { own, cubic: rng.float(), couplings, target: 10.0 * rng.normal() }
}

fn Easy.at(self, x: [F64]) -> F64 {
  others = math.dot(@couplings, x.map(value => value.asinh())) / F64(x.size)
  x[@own] + @cubic * x[@own].powi(3) + others - @target
}

test "exactly the hard equations are listed" (seed: u32, trouble: Trouble) {
  check_listed(seed, trouble)
}

test "an unknown is held even if the hard equation was flat wherever it had been probed" {
  check_listed(18835, :flat_hollow)
}

fn check_listed(seed: u32, trouble: Trouble) {
  var rng = random.new(seed)
  size = Size(rng.between(3, 8))
  easy = List.filled_by(size - 2, i => Easy.draw(i + 2, size, edit rng))
  (unknowns, equations) = (shuffled(size, edit rng), shuffled(size, edit rng))
  spread = F64(rng.between(0, 1))
  given = Problem {
    guess: List.filled_by(size, _ => spread * rng.normal()),
    typical_sizes: List.filled(size, 1.0),
    tolerances: List.filled_by(size, _ => F64(10.0).powi(-rng.between(2, 12))),
    // With such tolerances, the passes on the whole system can crawl past the default limit.
    max_evaluations: 100_000,
  }

  outcome = nonlinear.solve(given, mixed => {
    x = unknowns.map(j => mixed[j])
    imbalances = trouble.at(x[0], x[1]) + easy.map(equation => equation.at(x))
    equations.map(i => imbalances[i])
  })

  :unsolved(best) = outcome else panic("solved")
  listed = best.unmet.map(unmet => equations[unmet.equation])
  expect listed.all(i => i < trouble.hard) and listed.size >= trouble.unmet
  expect best.reason is :dead_end | :stalled
}

test "easy equations are settled beside a bound, which is blamed only for its own" (
  seed: u32,
  trouble: Trouble,
) {
  check_beside_bound(seed, trouble)
}

test "an unknown reaches its bound even if a conflict undoes its first attempt" {
  check_beside_bound(216, :apart)
}

test "a bowl that fails again with its spare unknown is still a dead end" {
  check_beside_bound(1429, :bowl)
}

// Unknown 2 is stopped by a bound, and has nothing to do with the trouble.
fn check_beside_bound(seed: u32, trouble: Trouble) {
  var rng = random.new(seed)
  size = Size(rng.between(3, 6))
  easy = List.filled_by(size - 3, i => Easy.draw(i + 3, size, edit rng))
  (guess, room) = (List.filled_by(size, _ => rng.normal()), rng.float())
  top = guess[2] + room
  given = Problem {
    guess,
    typical_sizes: List.filled(size, 1.0),
    tolerances: List.filled_by(size, _ => F64(10.0).powi(-rng.between(2, 12))),
    max_evaluations: 100_000,
    lower_bounds: List.filled(size, -100.0),
    upper_bounds: List.filled_by(size, j => if j == 2 { top } else { 100.0 }),
  }

  outcome = nonlinear.solve(given, x => {
    trouble.at(x[0], x[1]) + [(x[2] - top).exp() - 2.0] + easy.map(equation => equation.at(x))
  })

  :unsolved(best) = outcome else panic("solved")
  listed = best.unmet.map(unmet => Int(unmet.equation))
  expect listed.all(i => i < trouble.hard or i == 2)
  if listed[0] == 2 {
    expect best.reason == :at_bound and best.x[2] == top
  } else {
    // Rounding in a far worse equation can make a point just short of the bound the better one.
    expect (best.reason is :dead_end | :stalled) and best.x[2].is_near(top, 1e-4)
  }
}

// The first equation has no solution, and the rest are linear.
fn chain(x: [F64]) -> List<F64>? {
  List.filled_by(x.size, i => {
    if i == 0 { x[0] * x[0] + 1.0 } else { 2.0 * x[i] - x[i - 1] - (x.get(i + 1) else 0.0) - 1.0 }
  })
}

test "easy equations are settled beside one that has no solution" {
  outcome = nonlinear.solve(from(List.filled(each(6, 9), 3.0), 1e-4), chain)
  :unsolved(best) = outcome else panic("solved")
  expect best.unmet.map(unmet => Int(unmet.equation)) == [0]
  expect best.reason == :dead_end
}

test "if an easy equation is left unmet at a dead end, it's slight beside the worst" {
  outcome = nonlinear.solve(from(List.filled(12, 3.0), each(1e-4, 1e-6)), chain)
  :unsolved(best) = outcome else panic("solved")
  expect best.reason == :dead_end and best.unmet[0].equation == 0
  expect best.unmet[1..].all(unmet => unmet.severity() < best.unmet[0].severity() / 1000.0)
}

test "an easy equation isn't blamed for a hopeless one whose unknown it shares" {
  given = Problem { ..from([0.0, 0.0]), tolerances: [1e-12, 1e-6] }
  outcome = nonlinear.solve(given, x => [x[0] * x[0] + 1.0, x[1].powi(3) + x[1] - x[0] - 10.0])
  expect verdict(outcome) == (:dead_end, [0])
  expect ends_near(outcome, :dead_end, [0.0, 2.0], margin: 1e-4)
}

test "equations that truly conflict are both listed" {
  given = from([0.0, 0.0], 1e-6)
  :unsolved(best) =
    nonlinear.solve(given, x => [x[0] + x[1] - 1.0, x[0] + x[1] - 3.0]) else panic("solved")
  expect best.reason == :dead_end and (best.x[0] + best.x[1]).is_near(2.0, 1e-3)
  expect best.unmet.size == 2
}

test "an easy equation is settled even if it's more tolerances off than the hopeless one" {
  given = Problem { ..from([1.0, -1.2, 1.0]), tolerances: [0.5, 1e-5, 1e-13] }
  outcome = nonlinear.solve(given, x => [x[0] * x[0] + 1.0, 1.0 - x[1], x[2] - x[1] * x[1] + x[0]])
  expect verdict(outcome) == (:dead_end, [0])
}

test "an equation that needs a hard one's unknown stays listed, and the others are settled" {
  given = Problem { ..from([0.0, 0.0, 0.0]), tolerances: [1e-12, 1e-6, 1e-6] }
  outcome = nonlinear.solve(given, x => [
    x[0] * x[0] + x[1] * x[1] + 1.0,
    x[1] - 3.0,
    x[2].powi(3) + x[2] - x[1] - 10.0,
  ])

  expect verdict(outcome) == (:dead_end, [0, 1])
  expect ends_near(outcome, :dead_end, [0.0, 0.0, 2.0], margin: 1e-4)
}

test "easy equations that share all their unknowns are settled beside a hopeless one" {
  given = Problem { ..from([0.0, 0.0, 0.0]), tolerances: [1e-12, 1e-3, 1e-3] }
  outcome = nonlinear.solve(given, x => [
    x[0] * x[0] + x[1] * x[1] + 1.0,
    x[2].powi(3) + x[2] - x[0] - 10.0,
    x[2] + x[1] - 2.0,
  ])

  expect verdict(outcome) == (:dead_end, [0])
}

test "if one unknown can't meet an equation, a spare one is tried" {
  given = Problem { ..from([0.0, 0.0, 0.0]), tolerances: [1e-12, 1e-12, 1e-3] }
  outcome = nonlinear.solve(given, x => [x[0] * x[0] + 1.0, 0.5, x[1].tanh() + 0.1 * x[2] - 5.0])
  expect verdict(outcome) == (:dead_end, [0, 1])
}

test "an easy equation is settled after one that's blocked" {
  given = Problem { ..from([0.0, 1.0, 1.0]), tolerances: [1e-12, 1e-3, 1e-3] }
  outcome = nonlinear.solve(given, x => {
    if x[1] > 20.0 { return none }
    [x[0] * x[0] + 1.0, x[1] - 30.0, x[2].powi(3) - x[1] - 7.0]
  })

  expect verdict(outcome) == (:dead_end, [0, 1])
}

test "a hundred hopeless equations are a dead end within the default limit" {
  outcome =
    nonlinear.solve(from(List.filled(100, 1.0), 1e-10), x => x.map(value => value * value + 1.0))
  expect verdict(outcome) is some((:dead_end, listed)) and listed.size == 100
}
