test "each standard system is solved from its usual guess" {
  system = each(System.all)
  outcome = nonlinear.solve(system.problem(system.size), x => system.imbalances(x))
  expect outcome is :solved(found) and system.imbalances(found.x).all(value => value.abs() <= 1e-9)
}
