// The reason for giving up has to be true of the point that comes back.
import nonlinear { Problem }
import ./helpers { from, is_solved_at, nonnegative_from }

test "it doesn't stop partway down a slope, with bounds" {
  given = nonnegative_from([0.0, 1.0])
  line = nonlinear.solve(given, x => [x[0] - 4.0, 2.0 * x[0] * x[0] - x[0] * x[1] - 20.0])
  expect is_solved_at(line, [4.0, 3.0])

  cubic = nonlinear.solve(given, x => [2.0 * x[0].powi(3) - x[0] - 14.0, x[0] * x[1] - 8.0])
  expect is_solved_at(cubic, [2.0, 4.0])

  parabolas = nonlinear.solve(Problem { ..given, tolerances: [1e-6, 1e-6] }, x => [
    3.0 * x[0] - 2.0 * x[1] * x[1] - 2.0,
    3.0 * x[0] - 3.0 * x[0] * x[0] + 2.0,
  ])

  expect is_solved_at(parabolas, [1.457427, 1.089101])
}

test "it doesn't stop partway down a slope, without bounds" {
  outcome = nonlinear.solve(from([0.0, 0.0]), x => [x[1] * x[1] - 2.0 * x[1], x[0] * x[1] - 6.0])
  expect is_solved_at(outcome, [3.0, 2.0])
}
