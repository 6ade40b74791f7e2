fn order(imbalances: [F64], tolerances: [F64]) -> List<Int> {
  list_unmet(imbalances, tolerances).map(unmet => Int(unmet.equation))
}

test "an equation is met up to its tolerance, on either side" {
  sign = each(1.0, -1.0)
  expect all_met([sign * 0.5], [0.5])
  expect not all_met([sign * F64(0.5).nextafter(1.0)], [0.5])
}

test "each equation is held to its own tolerance" {
  expect all_met([0.5, 1e-9], [1.0, 1e-8])
  expect not all_met([1e-9, 0.5], [1.0, 1e-8])
}

expect not all_met([F64.nan()], [1.0])

test "the worst equation is the most tolerances from balance, and not the largest" {
  expect list_unmet([300.0, 0.5, -0.25], [100.0, 1.0, 0.001]) == [
    Unmet { equation: 2, imbalance: -0.25, tolerance: 0.001 },
    Unmet { equation: 0, imbalance: 300.0, tolerance: 100.0 },
  ]
}

test "equations that tie stay in order" {
  expect order([2.0, -4.0, 9.0, 6.0], [1.0, 2.0, 1.0, 3.0]) == [2, 0, 1, 3]
}

test "severities that overflow are still ranked" {
  expect order([1e300, 5.0, -1e305, 1e200], [1e-10, 1.0, 1e-10, 1e-300]) == [3, 2, 0, 1]
}

test "the list matches one made with whole numbers" (equations: List<(i8, u8)>) {
  imbalances = equations.map(((imbalance, _)) => Int(imbalance))
  tolerances = equations.map(((_, tolerance)) => Int(tolerance) + 1)
  var expected = List.filled_by(equations.size, i => Int(i))
  expected.retain(i => imbalances[i].abs() > tolerances[i])
  expected.sort_with((a, b) => {
    imbalances[a].abs() * tolerances[b] > imbalances[b].abs() * tolerances[a]
  })

  expect order(imbalances.map(n => F64(n)), tolerances.map(n => F64(n))) == expected
}

test "points are compared in tolerances, even where that overflows" {
  unit = each(1.0, 1e300)
  tolerances = [1e-12, 1e-14]
  expect is_better([50.0 * unit, 0.0], [0.0, unit], tolerances)
  expect not is_better([0.0, unit], [50.0 * unit, 0.0], tolerances)
  expect not is_better([0.0, unit], [0.0, -unit], tolerances)
}

test "an equation that's the same at two points doesn't sway the choice" (pairs: List<(i8, i8)>) {
  (shared, tolerance) = each((0.0, 1.0), (1e9, 1.0), (1.0, 1e-200), (1e300, 1e-300))
  a = [shared] + pairs.map(pair => F64(pair.0))
  b = [-shared] + pairs.map(pair => F64(pair.1))
  excess = pairs.sum(pair => Int(pair.0).pow(2) - Int(pair.1).pow(2))
  tolerances = [tolerance] + List.filled(pairs.size, 0.25)
  if excess != 0 { expect is_better(a, b, tolerances) == (excess < 0) }
}

test "small equations don't round up the sum of the better point" {
  a = [1e9, 3.0, 0.0, 0.0, 2.0, 0.0, 5.0, 0.0]
  b = [1e9, 0.0, 3.0, 3.0, 2.0, 2.0, 3.0, 2.0]
  expect is_better(a, b, [1.0] + List.filled(7, 0.25))
}

test "a tie is broken in tolerances, whatever each one is" (equations: List<(i8, i8, i8)>) {
  // The first equation rounds the others out of the sums. Powers of two add no rounding.
  var a: List<F64> = [1e30], b: List<F64> = [1e30], tolerances: List<F64> = [1.0], excess = 0
  for (first, second, exponent) in equations {
    tolerance = F64(2.0).powi(exponent)
    a.push(F64(first) * tolerance)
    b.push(F64(second) * tolerance)
    tolerances.push(tolerance)
    excess += Int(first).pow(2) - Int(second).pow(2)
  }

  expect is_better(a, b, tolerances) == (excess < 0)
}

test "an imbalance is about the same as another that's within 1% of it" {
  expect is_about_the_same(-100.0, each(-99.0, -101.0))
  expect not is_about_the_same(-100.0, each(-98.9, -101.1, 100.0))
  expect not is_about_the_same(99.0, 100.0)
}

test "the balance has shifted if the sum drops, or if any unmet equation changes" {
  tolerances = [1e-3, 1e-3]
  expect has_shifted([1.0, 1.0], [1.0, 0.0], tolerances)
  expect has_shifted([1e9, 1.0], [1e9, each(0.9, 1.1)], tolerances)
  expect not has_shifted([1e9, 1.0], [1e9, each(0.0, 0.999)], tolerances)
}
