import system { FakeLog, FakeStdout }

test "the markets clear, unless more wheat is wanted than can be grown" {
  var stdout = FakeStdout.new()
  code = with Console = edit stdout, Log = FakeLog.new() { main() }
  expect code == 0
  expect stdout.out.utf8_lossy().lines() == [
    "In an ordinary year",
    "  wheat clears at 234.12",
    "  milk clears at 0.61",
    "  saffron clears at 9.60",
    "If the state wants 2,000 tonnes of wheat at any price",
    "  no prices were found: no step improves the balance",
    "  wheat is short by 500.0",
  ]
}

test "a harvest that levels off can use up the calls, unless the prices have upper bounds" {
  problem = Problem {
    guess: [100.0, 0.2, 20.0],
    typical_sizes: [200.0, 0.5, 8.0],
    tolerances: [0.001, 0.1, 0.001],
  }

  endless = nonlinear.solve(problem, prices => shortages(prices, 1600.0))
  expect endless is :unsolved(far) and far.reason == :out_of_evaluations and far.unmet.size > 1

  capped = Problem { ..problem, upper_bounds: [1e5, 1e5, 1e5] }
  :unsolved(best) =
    nonlinear.solve(capped, prices => shortages(prices, 1600.0)) else panic("solved")
  expect best.reason == :at_bound and best.unmet[0].equation == 0
}
