// Guesses at which the slopes are zero, so that unknowns seem idle.
import nonlinear
import ./helpers { ends_near, from, is_solved_near, products, verdict }

test "a guess on a flat spot or a saddle isn't taken for a dead end" {
  expect is_solved_near(
    nonlinear.solve(from([0.0], 1e-10), x => [x[0].powi(3) - 8.0]),
    [2.0],
    margin: 1e-8,
  )
  expect is_solved_near(
    nonlinear.solve(from([0.0], 1e-10), x => [x[0].powi(3) + 8.0]),
    [-2.0],
    margin: 1e-8,
  )
  expect nonlinear.solve(from([0.0, 0.0], 1e-10), x => [x[0] * x[1] - 4.0, x[0] - x[1]])
    is :solved(_)
}

test "a guess at which the function levels off isn't taken for a dead end" {
  // A valve does no more once it's fully open.
  expect is_solved_near(
    nonlinear.solve(from([1.0], 1e-10), x => [x[0].clamp(0.0, 1.0) - 0.25]),
    [0.25],
    margin: 1e-8,
  )
}

test "products are solved from a guess of all zeros" {
  outcome = nonlinear.solve(from([0.0, 0.0, 0.0], 1e-9), products)
  root = [1.224745, 0.816497, 2.449490]
  expect is_solved_near(outcome, root, margin: 1e-6)
    or is_solved_near(outcome, root.map(value => -value), margin: 1e-6)
}

test "constant imbalances are a dead end at the guess" {
  outcome = nonlinear.solve(from([0.0, 0.0], 1e-6), _ => [1.0, 2.0])
  expect ends_near(outcome, :dead_end, [0.0, 0.0], margin: 0.0)
  expect verdict(outcome) == (:dead_end, [1, 0])
}

test "unknowns are moved together by unequal amounts, so a difference changes too" {
  outcome =
    nonlinear.solve(from([0.0, 0.0, 0.0], 1e-10), x => [x[2] * (x[0] - x[1]) - 1.0, 0.0, 0.0])
  expect outcome is :solved(_)
}

test "a product of many zeros is solved beside equations that are met" {
  outcome = nonlinear.solve(from(List.filled(12, 0.0), 1e-10), x => {
    var product = 1.0
    for value in x { product *= value }
    List.filled_by(12, i => if i == 0 { product - 2.0 } else { x[i] - x[i - 1] })
  })

  expect outcome is :solved(_)
}

test "if moving together is rejected, it goes half as far the other way" {
  var moves = List<F64>()
  outcome = nonlinear.solve(from([0.0, 0.0, 0.0], 1e-10), x => {
    if x.count(value => value != 0.0) > 1 and moves.size < 3 {
      moves.push(x[0])
      return none
    }

    products(x)
  })

  expect moves == [1.0, -0.5, 0.25] and outcome is :solved(_)
}

test "if every move together is rejected, it's still a dead end" {
  outcome = nonlinear.solve(from([0.0, 0.0, 0.0], 1e-10), x => {
    if x.count(value => value != 0.0) > 1 { none } else { products(x) }
  })

  expect ends_near(outcome, :dead_end, [0.0, 0.0, 0.0], margin: 0.0)
}
