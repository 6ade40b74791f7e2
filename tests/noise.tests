// Asks for more precision than a function has. That has to be told apart from a narrow miss.
import math
import nonlinear { Problem }
import random
import ../solver/vector
import ./helpers { from }

type Noise = six_places | single_precision | jitter

// Jitter keeps a gap around `target`, as rounding does, so that no point balances by luck.
fn Noise.imbalance(self, value: F64, target: F64) -> F64 {
  match self {
    :six_places => value.round_to(6) - target
    :single_precision => F64(F32(value)) - target
    :jitter => {
      noisy = value - target + 1e-6 * (1e12 * value).sin_full_range()
      if noisy < 0.0 { noisy - 1e-8 } else { noisy + 1e-8 }
    }
  }
}

// Each value rises with its own unknown faster than the others can undo, so there's one root.
data Curves { cubics: List<F64>, couplings: List<List<F64>>, root: List<F64> }

fn Curves.draw(size: Size, edit rng: random.Rng) -> Curves {
  density = rng.float()
  Curves {
    cubics: List.filled_by(size, _ => rng.float()),
    couplings: List.filled_by(size, _ => {
      List.filled_by(size, _ => if rng.chance(density) { rng.float() - 0.5 } else { 0.0 })
    }),
    root: List.filled_by(size, _ => rng.normal()),
  }
}

fn Curves.value(self, i: Int, x: [F64]) -> F64 {
  others = math.dot(@couplings[i], x[..@root.size].map(value => value.asinh())) / F64(@root.size)
  x[i] + @cubics[i] * x[i].powi(3) + others
}

// The equations from `noisy` on are exact.
fn Curves.at(self, x: [F64], noise: Noise, noisy: Int) -> List<F64> {
  List.filled_by(@root.size, i => {
    (value, target) = (@value(i, x), @value(i, @root))
    if i < noisy { noise.imbalance(value, target) } else { value - target }
  })
}

fn problem(size: Size, edit rng: random.Rng) -> Problem {
  Problem {
    ..from(List.filled_by(size, _ => rng.normal())),
    tolerances: List.filled_by(size, _ => F64(10.0).powi(-rng.between(9, 12))),
    max_evaluations: 100_000,
  }
}

test "if only noise is left unmet, the reason is precision" (seed: u32, noise: Noise) {
  var rng = random.new(seed)
  size = Size(rng.between(1, 5))
  (system, noisy) = (Curves.draw(size, edit rng), rng.between(1, size))
  outcome = nonlinear.solve(problem(size, edit rng), x => system.at(x, noise, noisy))

  // A rounded value is within a tolerance of its target now and then.
  :unsolved(best) = outcome else return
  expect best.reason == :precision_limit
  expect vector.length(vector.difference(best.x, system.root)) < 1e-3
}

// Each of these has two equations in two unknowns, and misses balance by about `gap`.
type Miss = hollow | rounded_hollow | corner | cap | constant | parallel | tangent

fn Miss.at(self, x: F64, y: F64, gap: F64) -> List<F64> {
  match self {
    :hollow => [(x - 0.3).powi(2) + gap, y - x]
    :rounded_hollow => [(x - 0.3).powi(2).round_to(6) + gap, y - x]
    :corner => [(x - 0.3).abs() + gap, y - x]
    :cap => [max(x, 0.3) - 0.3 + gap, y - x]
    :constant => [gap, y - x]
    :parallel => [x + y - 1.0, x + y - 1.0 - gap]
    :tangent => [y - x * x, y + gap]
  }
}

test "a narrow miss isn't taken for noise, even beside some" (seed: u32, miss: Miss, noise: Noise) {
  var rng = random.new(seed)
  size = Size(rng.between(0, 3))
  (system, noisy) = (Curves.draw(size, edit rng), rng.between(0, size))
  gap = F64(10.0).powi(-rng.between(2, 6))
  outcome = nonlinear.solve(problem(size + 2, edit rng), x => {
    system.at(x, noise, noisy) + miss.at(x[size], x[size + 1], gap)
  })

  :unsolved(best) = outcome else panic("solved")
  expect best.reason is :dead_end | :stalled
}
