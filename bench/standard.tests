test "each standard system is solved from its usual guess, and all but one from further off" {
  system = each(System.all)
  factor = each(1.0, 10.0, 100.0)

  // This one is full of true dead ends.
  if system == :trigonometric and factor > 1.0 { return }
  outcome = nonlinear.solve(system.problem(system.size, factor), x => system.imbalances(x))
  expect outcome is :solved(found) and system.imbalances(found.x).all(value => value.abs() <= 1e-9)
}

test "a smooth system of 60 unknowns has its slopes measured only once" {
  system = each(System.boundary_value, System.broyden_tridiagonal)
  outcome = nonlinear.solve(system.problem(60), x => system.imbalances(x))
  expect outcome is :solved(found) and found.evaluations < 2 * 60
}
