// Asks for more precision than a function has. That has to be told apart from a narrow miss.
import math
import nonlinear { BestPoint, Problem, Reason }
import random
import ../solver/vector
import ./curves { Curves }
import ./helpers { circle_and_line, ends_near, from, is_solved_near, verdict }

type Noise = six_places | single_precision | jitter

// Jitter keeps a gap around `target`, as rounding does, so that no point balances by luck.
fn Noise.imbalance(self, value: F64, target: F64) -> F64 {
  match self {
    :six_places => value.round_to(6) - target
    :single_precision => F64(F32(value)) - target
    :jitter => {
      noisy = value - target + 1e-6 * (1e12 * value).sin_full_range()
      if noisy < 0.0 { noisy - 1e-8 } else { noisy + 1e-8 }
    }
  }
}

// The equations from `noisy` on are exact.
fn Noise.imbalances(self, system: Curves, x: [F64], noisy: Int) -> List<F64> {
  List.filled_by(system.root.size, i => {
    (value, target) = (system.value(i, x), system.value(i, system.root))
    if i < noisy { @imbalance(value, target) } else { value - target }
  })
}

fn problem(size: Size, edit rng: random.Rng) -> Problem {
  Problem {
    ..from(List.filled_by(size, _ => rng.normal())),
    tolerances: List.filled_by(size, _ => F64(10.0).powi(-rng.between(9, 12))),
    max_evaluations: 100_000,
  }
}

test "if only noise is left unmet, the reason is precision" (seed: u32, noise: Noise) {
  var rng = random.new(seed)
  size = Size(rng.between(1, 5))
  (system, noisy) = (Curves.draw_sparse(size, edit rng), rng.between(1, size))
  outcome = nonlinear.solve(problem(size, edit rng), x => noise.imbalances(system, x, noisy))

  // A rounded value is within a tolerance of its target now and then.
  :unsolved(best) = outcome else return
  expect best.reason == :precision_limit
  expect vector.length(vector.difference(best.x, system.root)) < 1e-3
}

// Each of these has two equations in two unknowns, and misses balance by about `gap`.
type Miss = hollow | rounded_hollow | corner | cap | constant | parallel | tangent

fn Miss.at(self, x: F64, y: F64, gap: F64) -> List<F64> {
  match self {
    :hollow => [(x - 0.3).powi(2) + gap, y - x]
    :rounded_hollow => [(x - 0.3).powi(2).round_to(6) + gap, y - x]
    :corner => [(x - 0.3).abs() + gap, y - x]
    :cap => [max(x, 0.3) - 0.3 + gap, y - x]
    :constant => [gap, y - x]
    :parallel => [x + y - 1.0, x + y - 1.0 - gap]
    :tangent => [y - x * x, y + gap]
  }
}

test "a narrow miss isn't taken for noise, even beside some" (seed: u32, miss: Miss, noise: Noise) {
  var rng = random.new(seed)
  size = Size(rng.between(0, 3))
  (system, noisy) = (Curves.draw_sparse(size, edit rng), rng.between(0, size))
  gap = F64(10.0).powi(-rng.between(2, 6))
  outcome = nonlinear.solve(problem(size + 2, edit rng), x => {
    noise.imbalances(system, x, noisy) + miss.at(x[size], x[size + 1], gap)
  })

  :unsolved(best) = outcome else panic("solved")
  expect best.reason is :dead_end | :stalled
}

test "a function that is only good to five places can be solved" {
  given = from([1.0, 1.0], 1e-4)
  outcome = nonlinear.solve(given, x => (try circle_and_line(x)).map(value => value.round_to(5)))
  expect is_solved_near(outcome, [4.0, 3.0], margin: 1e-3)
}

test "noise in a loose equation doesn't keep a tight one from being met" {
  given = Problem { ..from([5.0, 5.0]), tolerances: [0.01, 1e-13] }
  outcome = nonlinear.solve(given, x => [
    x[0] - 1.0 + 1e-3 * (1e9 * x[1]).sin_full_range(),
    x[1].powi(3) - 2.0,
  ])
  expect outcome is :solved(_)
}

fn rounded_growth(x: [F64]) -> List<F64>? { [x[0].exp().round_to(6) - math.pi] }

test "at the solution of a function that's rounded to six places, the reason is precision" {
  outcome = nonlinear.solve(from([1.0], 1e-10), rounded_growth)
  expect verdict(outcome) == (:precision_limit, [0])
  expect ends_near(outcome, :precision_limit, [1.144730], margin: 1e-5)
  expect nonlinear.solve(from([1.0], 1e-6), rounded_growth) is :solved(_)
}

test "at the solution of a function in single precision, the reason is precision" {
  outcome = nonlinear.solve(from([1.0, 1.0], 1e-12), x => [
    F64(F32(x[0] * x[0] + x[1])) - math.pi,
    F64(F32(x[0] - x[1])) - 0.1,
  ])

  expect ends_near(outcome, :precision_limit, [1.368580, 1.268580], margin: 1e-5)
}

test "a smooth hollow that misses zero by as little as that rounding is a dead end" {
  outcome = nonlinear.solve(from([1.0], 1e-12), x => [x[0] * x[0] + 1e-6])
  expect verdict(outcome) == (:dead_end, [0])
}

test "noise is told from a dead end down to four places, but not at two" {
  (places, reason) = each((4, Reason.precision_limit), (2, Reason.dead_end))
  outcome = nonlinear.solve(from([1.0], 1e-10), x => [x[0].exp().round_to(places) - math.pi])
  expect verdict(outcome) == (reason, [0])
}

test "noise is found beside equations that are met, though flat or constant" {
  given = Problem { ..from([1.0, 1.0, 1.0]), tolerances: [1e-6, 1e-6, 1e-10] }
  outcome = nonlinear.solve(given, x => [0.0, x[1] * x[1] + 1e-7, x[2].exp().round_to(6) - math.pi])
  expect verdict(outcome) == (:precision_limit, [2])
}

test "noise beside a hopeless equation is a dead end" {
  outcome =
    nonlinear.solve(from([1.0, 1.0], 1e-10), x => [x[0].exp().round_to(6) - math.pi, x[1].cosh()])
  expect verdict(outcome) == (:dead_end, [1, 0])
}

test "if the step for noise is rejected, it's still a dead end" {
  var last = 0.0
  :unsolved(best) = nonlinear.solve(from([1.0], 1e-10), x => {
    last = x[0]
    rounded_growth(x)
  }) else panic("solved")

  expect (last - best.x[0]).abs().is_near(1e-3 * best.x[0], 1e-9)
  var calls = 0
  outcome = nonlinear.solve(from([1.0], 1e-10), x => {
    calls += 1
    if calls == best.evaluations { none } else { rounded_growth(x) }
  })

  expect outcome == :unsolved(BestPoint { ..best, reason: :dead_end })
}
