// Systems whose slopes ignore some direction, because of an unused unknown or a repeated equation.
import math
import nonlinear { Problem }
import random
import ./helpers { from }

test "an unused unknown stays near its guess and costs little, wherever it's listed" {
  (x, y, z) = each((0, 1, 2), (1, 0, 2), (0, 2, 1))
  var guess = List.filled(3, 0.0)
  guess[z] = each(3.0, 2.0)
  given = Problem { ..from(guess), max_evaluations: 100 }
  outcome = nonlinear.solve(given, v => [v[x].exp() - 20.0, v[x] + v[z].powi(3) - 11.0, 0.0])
  :solved(found) = outcome else panic("unsolved")
  expect found.x[x].is_near(2.995732, 1e-5) and found.x[z].is_near(2.000356, 1e-5)
  expect found.x[y].abs() <= 1.0
}

// Each equation rises with its own unknown faster than the others can undo, so there's one root.
data Curves { couplings: List<List<F64>>, root: List<F64> }

fn Curves.draw(size: Size, edit rng: random.Rng) -> Curves {
  Curves {
    couplings: List.filled_by(size, _ => List.filled_by(size, _ => rng.float() - 0.5)),
    root: List.filled_by(size, _ => 2.0 * rng.normal()),
  }
}

fn Curves.at(self, x: [F64]) -> List<F64> {
  List.filled_by(x.size, i => @value(i, x) - @value(i, @root))
}

fn Curves.value(self, i: Int, x: [F64]) -> F64 {
  x[i] + x[i].powi(3) + math.dot(@couplings[i], x) / F64(x.size)
}

fn shuffled(size: Size, edit rng: random.Rng) -> List<Int> {
  var order = List.filled_by(size, i => Int(i))
  rng.shuffle(edit order)
  order
}

// Returns the calls that a drawn system takes by itself, and with unused unknowns mixed in.
fn check_unused(seed: u32) -> (Int, Int) {
  var rng = random.new(seed)
  used = Size(rng.between(1, 4))
  size = Size(used + rng.between(1, 2))
  system = Curves.draw(used, edit rng)
  (unknowns, equations) = (shuffled(size, edit rng), shuffled(size, edit rng))
  guess = List.filled_by(size, _ => rng.normal())
  outcome = nonlinear.solve(from(guess), x => {
    imbalances = system.at(unknowns[..used].map(j => x[j]))
    equations.map(i => if i < used { imbalances[i] } else { 0.0 })
  })

  :solved(found) = outcome else panic("unsolved")
  for j in unknowns[used..] { expect found.x[j] == guess[j] }

  plain = nonlinear.solve(from(unknowns[..used].map(j => guess[j])), x => system.at(x))
  :solved(alone) = plain else panic("unsolved by itself")
  (alone.evaluations, found.evaluations)
}

test "an easy system is solved without moving its unused unknowns" (seed: u32) {
  _ = check_unused(seed)
}

test "unused unknowns cost little more than their own probes" {
  counts = List.filled_by(200, seed => check_unused(u32(seed)))
  expect 2 * counts.sum(count => count.1) <= 3 * counts.sum(count => count.0)
}
