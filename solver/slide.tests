import random

// The imbalances are x + y - 1 and x - y + 3 at (0, 0), so the Newton point is (-1, 2).
fn example_step(first: Interval) -> List<F64> {
  step(Qr.from_columns([[1.0, 1.0], [1.0, -1.0]]), [-1.0, 3.0], [first, Interval {}], 10.0)
}

test "when a bound stops one unknown, the other goes on" {
  lower = each(0.0, -0.1)
  found = example_step(Interval { lower })
  expect found[0] == lower and found[1].is_near(2.0, 1e-14)
}

test "an unknown leaves its bound when the way downhill leads inward" {
  expect example_step(Interval { upper: 0.0 })[0].is_near(-1.0, 1e-14)
}

test "it keeps to its limits, and goes downhill if any unknown can" (seed: u32) {
  var rng = random.new(seed)
  size = Size(rng.between(1, 6))
  slopes = Qr.from_columns(List.filled_by(size, _ => List.filled_by(size, _ => rng.normal())))
  imbalances = List.filled_by(size, _ => rng.normal())
  rooms = List.filled_by(size, _ => {
    Interval { lower: min(rng.normal(), 0.0), upper: max(rng.normal(), 0.0) }
  })

  radius = (2.0 * rng.normal()).exp()
  found = step(slopes, imbalances, rooms, radius, rng.between(0, 6))
  expect vector.length(found) <= radius * (1.0 + 1e-14)
  var can_descend = false
  for j, slope in slopes.transpose_times(imbalances) {
    expect rooms[j].lower <= found[j] <= rooms[j].upper
    if (if slope > 0.0 { rooms[j].lower } else { rooms[j].upper }) != 0.0 { can_descend = true }
  }

  expect can_descend
    == (vector.length(predicted(slopes, imbalances, found)) < vector.length(imbalances))
}
