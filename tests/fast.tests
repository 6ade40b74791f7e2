// Stirred tanks in which a reaction is far faster than the flow. Its rate swamps the other terms,
// so the equations seem to repeat each other, though they don't.
import nonlinear { Outcome, Problem }
import random
import ./helpers {
  dimer_tank, ends_near, from, from_feed, is_solved_near, nonnegative_from, verdict,
}

// The calls that it took, if it was solved.
fn cost(outcome: Outcome) -> Int? {
  if outcome is :solved(found) { found.evaluations } else { none }
}

test "a fast reaction is solved cheaply, with or without bounds" {
  var given = Problem { ..from_feed([3.0, 0.0]), max_evaluations: 20 }
  if each(true, false) { given.lower_bounds = none }
  k = each(1e6, 1e7, 1e8)
  expect is_solved_near(nonlinear.solve(given, x => dimer_tank(x, k)), [1.0, 1.0], margin: 1e-5)
}

test "a fast reaction between two species is solved" {
  outcome = nonlinear.solve(Problem { ..from_feed([2.0, 3.0, 0.0]), max_evaluations: 100 }, x => {
    r = 1e7 * (x[0] * x[1] - x[2])
    [2.0 - x[0] - r, 3.0 - x[1] - r, r - x[2]]
  })

  expect is_solved_near(outcome, [0.732051, 1.732051, 1.267949], margin: 1e-5)
}

test "a fast reaction beside a slow one is solved" {
  outcome = nonlinear.solve(Problem { ..from_feed([5.0, 0.0, 0.0]), max_evaluations: 100 }, x => {
    (r, slow) = (1e6 * (x[0] * x[0] - x[1]), x[0] * x[1])
    [5.0 - x[0] - 2.0 * r - slow, r - x[1] - slow, slow - x[2]]
  })

  expect is_solved_near(outcome, [0.924144, 0.854041, 0.789258], margin: 1e-5)
}

test "a range of feeds and equilibria is solved, in about 15 calls each" {
  var costs = List<Int>()
  for feed in 1..=10 {
    for c in [0.25, 0.5, 1.0, 2.0, 4.0] {
      for k in [1e7, 1e8] {
        given = from_feed([F64(feed), 0.0])
        outcome = nonlinear.solve(given, x => dimer_tank(x, k, F64(feed), c))
        if cost(outcome) is some(calls) { costs.push(calls) }
      }
    }
  }

  expect costs.size == 100 and costs.sum() <= 17 * costs.size
}

test "an unused unknown beside a fast reaction stays at its guess, wherever it's listed" {
  (x, y, unused) = each((0, 1, 2), (1, 2, 0))
  var given = Problem { ..from_feed([0.0, 0.0, 0.0]), lower_bounds: none }
  given.guess[x] = 3.0
  outcome = nonlinear.solve(given, v => {
    var imbalances = dimer_tank([v[x], v[y]], 1e7)
    imbalances.insert(unused, 0.0)
    imbalances
  })

  expect outcome is :solved(found) and found.x[unused] == 0.0
}

test "a very fast reaction is solved beside an easy curve that depends on it" {
  (k, feed) = (each(1e9, 1e10), F64(each(1..=5)))
  given = Problem { ..from_feed([feed, 0.0, 5.0]), tolerances: [1e-4, 1e-4, 1e-4] }
  outcome =
    nonlinear.solve(given, x => { dimer_tank(x, k, feed) + [x[2].powi(3) + x[2] - 2.0 - x[1]] })

  expect cost(outcome) is some(calls) and calls <= 40
}

test "a fast reaction is settled beside lines that conflict, and they don't drift" {
  k = each(1e8, 1e9)
  outcome = nonlinear.solve(from_feed([3.0, 0.0, 1.0, 1.0]), x => {
    dimer_tank(x, k) + [x[2] + x[3] - 7.0, x[2] + x[3] - 8.0]
  })

  :unsolved(best) = outcome else panic("solved")
  expect best.reason == :dead_end and best.unmet.all(unmet => unmet.equation >= 2)
  expect best.x.all(value => value <= 100.0)
}

test "a fast reaction is solved from a guess that's at first too high to show the flow" {
  given = from_feed([each(300.0, 1000.0), 1.0])
  expect is_solved_near(nonlinear.solve(given, x => dimer_tank(x, 1e8)), [1.0, 1.0], margin: 1e-5)
}

test "a fast reaction is solved cheaply from far below its feed" {
  given = from([1.0, 0.0], 1e-6)
  outcome = nonlinear.solve(given, x => dimer_tank(x, 1e7, feed: 9.0))
  expect is_solved_near(outcome, [1.886001, 3.556999], margin: 1e-5)
  expect cost(outcome) is some(calls) and calls <= 20
}

test "a fast reaction is solved cheaply from a tank that holds only its product" {
  given = nonnegative_from([0.0, 1.0], 1e-3)
  outcome = nonlinear.solve(given, x => dimer_tank(x, 1e9, feed: 2.0))
  expect is_solved_near(outcome, [0.780776, 0.609612], margin: 1e-5)
  expect cost(outcome) is some(calls) and calls <= 30
}

test "a fast reaction is settled beside a hopeless equation" {
  given = from([7.0, 0.0, 3.0], 1e-3)
  outcome =
    nonlinear.solve(given, x => { dimer_tank(x, 1e8, feed: 7.0, c: 2.0) + [x[2] * x[2] + 1.0] })

  expect verdict(outcome) == (:dead_end, [2])
  expect ends_near(outcome, :dead_end, [2.192582, 2.403709, 0.0], margin: 1e-5)
  expect outcome is :unsolved(best) and best.evaluations <= 600
}

// Two species join into a third, and part again. `speed` is a share of the tank's, if it's fast.
data Reaction { from: [Int; 2], to: Int, equilibrium: F64, speed: F64, is_fast: Bool }

data Tank { feed: List<F64>, reactions: List<Reaction> }

// One or two species are fed, and each reaction makes a new one. The first is always fast.
fn Tank.draw(seed: Int) -> Tank {
  var rng = random.new(seed)
  var tank = Tank {
    feed: List.filled_by(rng.between(1, 2), _ => 0.5 + 5.0 * rng.float()),
    reactions: [],
  }

  for _ in 0..rng.between(1, 3) {
    to = tank.feed.size
    tank.feed.push(0.0)
    tank.reactions.push(Reaction {
      from: [rng.below(to), rng.below(to)],
      to,
      equilibrium: 0.25 + 4.0 * rng.float(),
      speed: 0.1 + rng.float(),
      is_fast: tank.reactions.is_empty() or rng.chance(0.5),
    })
  }

  tank
}

fn Tank.imbalances(self, x: [F64], k: F64) -> List<F64> {
  var imbalances = List.filled_by(x.size, i => @feed[i] - x[i])
  for reaction in @reactions {
    drive = x[reaction.from[0]] * x[reaction.from[1]] - reaction.equilibrium * x[reaction.to]
    rate = drive * reaction.speed * if reaction.is_fast { k } else { 1.0 }
    for i in reaction.from { imbalances[i] -= rate }
    imbalances[reaction.to] += rate
  }

  imbalances
}

test "99 in 100 drawn tanks are solved in about 20 calls, however fast their reactions are" {
  k = each(1e3, 1e5, 1e6, 1e7, 1e8)
  costs = List.filled_by(200, seed => Tank.draw(seed)).filter_map(tank => {
    given = Problem { ..from_feed(tank.feed), max_evaluations: 100 }
    cost(nonlinear.solve(given, x => tank.imbalances(x, k)))
  })

  expect costs.size >= 198 and costs.sum() <= 20 * costs.size
}
