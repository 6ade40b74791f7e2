import random

// With these slopes and imbalances, the Newton point is (3, 2), and downhill is toward (3, 8).
fn example_step(radius: F64, unit: F64 = 1.0) -> List<F64> {
  step(Qr.from_columns([[unit, 0.0], [0.0, 2.0 * unit]]), [-3.0 * unit, -4.0 * unit], radius)
}

test "a Newton step that fits is taken whole" { expect example_step(4.0) == [3.0, 2.0] }

test "a small radius gives a step straight downhill" {
  found = example_step(0.1 * F64(73.0).sqrt())
  expect found[0].is_near(0.3, 1e-14) and found[1].is_near(0.8, 1e-14)
}

test "a radius in between gives a blend of the two, in any units" {
  // The path turns at 73/265 of (3, 8). This is halfway from there to the Newton point.
  (x, y) = ((3.0 * 73.0 / 265.0 + 3.0) / 2.0, (8.0 * 73.0 / 265.0 + 2.0) / 2.0)
  found = example_step(x.hypot(y), each(1e-250, 1.0, 1e250))
  expect found[0].is_near(x, 1e-13) and found[1].is_near(y, 1e-13)
}

test "a second downhill leg settles what a far Newton point would leave unbalanced" {
  slopes = Qr.from_columns([[1.0, 0.0, 0.0], [0.0, 0.01, 0.0], [0.0, 0.0, 1e-12]])
  imbalances = [-0.5, -0.005, -1.0]
  expect step(slopes, imbalances, 1.0)[1] < 0.001
  expect step(slopes, imbalances, 1.0, downhill_legs: 2)[1].is_near(0.5, 1e-6)
}

test "with no downhill legs it heads for the Newton point, or downhill if there isn't one" {
  found = step(Qr.from_columns([[1.0, 0.0], [0.0, 2.0]]), [-3.0, -8.0], 1.0, downhill_legs: 0)
  expect found[0].is_near(0.6, 1e-14) and found[1].is_near(0.8, 1e-14)

  // This Newton point is too far off for a float.
  slopes = Qr.from_columns([[1.0, 0.0], [0.0, 1e-310]])
  expect step(slopes, [-3.0, -1.0], 1.0, downhill_legs: 0)[0] == 1.0
}

test "slopes that are all zero suggest no step" {
  expect step(Qr.from_columns([[0.0, 0.0], [0.0, 0.0]]), [1.0, 2.0], 1.0) == [0.0, 0.0]
}

test "a wider radius is kept to, and never predicts a worse result" (seed: u16) {
  var rng = random.new(seed)
  size = Size(rng.between(1, 6))
  slopes = Qr.from_columns(List.filled_by(size, _ => List.filled_by(size, _ => rng.normal())))
  imbalances = List.filled_by(size, _ => rng.normal())
  legs = rng.between(1, 6)
  var previous = vector.length(imbalances)
  for radius in [0.001, 0.1, 0.5, 1.0, 2.0, 10.0] {
    found = step(slopes, imbalances, radius, legs)
    var predicted = slopes.times(found)
    vector.add_multiple(edit predicted, 1.0, imbalances)
    expect 0.0 < vector.length(found) <= radius * (1.0 + 1e-14)
    expect vector.length(predicted) <= previous + 1e-13
    previous = vector.length(predicted)
  }
}
