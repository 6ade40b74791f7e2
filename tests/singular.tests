// Systems whose slopes ignore some direction, because of an unused unknown or a repeated equation.
import nonlinear { Problem }
import ./helpers { from }

test "an unused unknown stays near its guess and costs little, wherever it's listed" {
  (x, y, z) = each((0, 1, 2), (1, 0, 2), (0, 2, 1))
  var guess = List.filled(3, 0.0)
  guess[z] = each(3.0, 2.0)
  given = Problem { ..from(guess), max_evaluations: 100 }
  outcome = nonlinear.solve(given, v => [v[x].exp() - 20.0, v[x] + v[z].powi(3) - 11.0, 0.0])
  :solved(found) = outcome else panic("unsolved")
  expect found.x[x].is_near(2.995732, 1e-5) and found.x[z].is_near(2.000356, 1e-5)
  expect found.x[y].abs() <= 1.0
}
