// Asks for more precision than a function has. That has to be told apart from a narrow miss.
import nonlinear { Problem }
import random
import ../solver/vector
import ./curves { Curves }
import ./helpers { from }

type Noise = six_places | single_precision | jitter

// Jitter keeps a gap around `target`, as rounding does, so that no point balances by luck.
fn Noise.imbalance(self, value: F64, target: F64) -> F64 {
  match self {
    :six_places => value.round_to(6) - target
    :single_precision => F64(F32(value)) - target
    :jitter => {
      noisy = value - target + 1e-6 * (1e12 * value).sin_full_range()
      if noisy < 0.0 { noisy - 1e-8 } else { noisy + 1e-8 }
    }
  }
}

// The equations from `noisy` on are exact.
fn Noise.imbalances(self, system: Curves, x: [F64], noisy: Int) -> List<F64> {
  List.filled_by(system.root.size, i => {
    (value, target) = (system.value(i, x), system.value(i, system.root))
    if i < noisy { @imbalance(value, target) } else { value - target }
  })
}

fn problem(size: Size, edit rng: random.Rng) -> Problem {
  Problem {
    ..from(List.filled_by(size, _ => rng.normal())),
    tolerances: List.filled_by(size, _ => F64(10.0).powi(-rng.between(9, 12))),
    max_evaluations: 100_000,
  }
}

test "if only noise is left unmet, the reason is precision" (seed: u32, noise: Noise) {
  var rng = random.new(seed)
  size = Size(rng.between(1, 5))
  (system, noisy) = (Curves.draw_sparse(size, edit rng), rng.between(1, size))
  outcome = nonlinear.solve(problem(size, edit rng), x => noise.imbalances(system, x, noisy))

  // A rounded value is within a tolerance of its target now and then.
  :unsolved(best) = outcome else return
  expect best.reason == :precision_limit
  expect vector.length(vector.difference(best.x, system.root)) < 1e-3
}

// Each of these has two equations in two unknowns, and misses balance by about `gap`.
type Miss = hollow | rounded_hollow | corner | cap | constant | parallel | tangent

fn Miss.at(self, x: F64, y: F64, gap: F64) -> List<F64> {
  match self {
    :hollow => [(x - 0.3).powi(2) + gap, y - x]
    :rounded_hollow => [(x - 0.3).powi(2).round_to(6) + gap, y - x]
    :corner => [(x - 0.3).abs() + gap, y - x]
    :cap => [max(x, 0.3) - 0.3 + gap, y - x]
    :constant => [gap, y - x]
    :parallel => [x + y - 1.0, x + y - 1.0 - gap]
    :tangent => [y - x * x, y + gap]
  }
}

test "a narrow miss isn't taken for noise, even beside some" (seed: u32, miss: Miss, noise: Noise) {
  var rng = random.new(seed)
  size = Size(rng.between(0, 3))
  (system, noisy) = (Curves.draw_sparse(size, edit rng), rng.between(0, size))
  gap = F64(10.0).powi(-rng.between(2, 6))
  outcome = nonlinear.solve(problem(size + 2, edit rng), x => {
    noise.imbalances(system, x, noisy) + miss.at(x[size], x[size + 1], gap)
  })

  :unsolved(best) = outcome else panic("solved")
  expect best.reason is :dead_end | :stalled
}
