import math
import random
import ./balance
import ./vector

// A sparse system of quadratics, which seldom has a solution.
data Quadratics { rows: List<List<(F64, F64)>>, constants: List<F64> }

fn Quadratics.draw(size: Size, edit rng: random.Rng) -> Quadratics {
  rows = List.filled_by(size, _ => List.filled_by(size, _ => {
    if rng.chance(0.4) { (rng.normal(), rng.normal()) } else { (0.0, 0.0) }
  }))

  Quadratics { rows, constants: List.filled_by(size, _ => rng.normal()) }
}

fn Quadratics.at(self, x: [F64]) -> List<F64> {
  List.filled_by(x.size, i => {
    terms = List.filled_by(x.size, j => x[j] * (@rows[i][j].0 + x[j] * @rows[i][j].1))
    @constants[i] + math.sum(terms)
  })
}

test "it goes just as the passes do, and then a rejection still halves the next step" (
  seed: u32,
  is_bounded: Bool,
) {
  var rng = random.new(seed)
  size = Size(rng.between(1, 4))
  system = Quadratics.draw(size, edit rng)
  typical_sizes = List.filled_by(size, _ => rng.normal().exp())
  tolerances = List.filled_by(size, _ => F64(10.0).powi(-rng.between(2, 12)))
  guess = List.filled_by(size, _ => rng.normal())
  var best = Point { x: guess, imbalances: system.at(guess) }, limit = F64.infinity()
  bounds = guess.map(value => {
    if not is_bounded { return Interval {} }
    Interval { lower: value + min(rng.normal(), 0.0), upper: value + max(rng.normal(), 0.0) }
  })

  var search = Search.new(best, typical_sizes, tolerances, bounds)
  var passes = Descent.new(best, typical_sizes, tolerances, bounds)
  rejection_rate = rng.float()
  for _ in 0..1000 {
    search.prepare(best)
    if search.follow_up is none { passes.restart_if_stopped(best) }
    :visit(x) = search.proposal() else break
    is_rejected = rng.chance(if passes.has_stopped() { rejection_rate } else { 0.02 })
    answer: List<F64>? = if is_rejected { none } else { system.at(x) }
    if not passes.has_stopped() {
      expect passes.proposal() == :visit(x)
      passes.learn(answer)
    }

    before = copy search.here()
    if search.probed_unknown() is none {
      // The margin is for rounding each unknown to a float.
      margin = 1e-15 * vector.distance(List.filled(size, 0.0), before.x, typical_sizes)
      length = vector.distance(before.x, x, typical_sizes)
      expect length <= limit * (1.0 + 1e-12) + margin
      limit = if is_rejected { length / 2.0 } else { F64.infinity() }
    }

    search.learn(answer)
    imbalances = answer else {
      expect search.here() == before
      continue
    }

    if balance.all_met(imbalances, tolerances) { break }
    if balance.is_better(imbalances, best.imbalances, tolerances) { best = Point { x, imbalances } }
  }
}
