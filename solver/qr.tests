import random

fn random_vector(edit rng: random.Rng, size: Size) -> List<F64> {
  List.filled_by(size, _ => rng.normal())
}

fn plain_times(columns: [List<F64>], values: [F64]) -> List<F64> {
  List.filled_by(values.size, i => {
    var total = 0.0
    for j, column in columns { total += column[i] * values[j] }
    total
  })
}

fn is_close(a: [F64], b: [F64], tolerance: F64 = 1e-11) -> Bool {
  vector.length(vector.difference(a, b)) <= tolerance
}

fn even_blur(size: Size, amount: F64) -> Blur {
  Blur { rows: List.filled(size, amount), columns: List.filled(size, 1.0) }
}

test "the factors act as a plain matrix does, through a run of updates" (seed: u16) {
  check_updates(seed)
}

test "the shortest answer is accurate though a far longer one is found first" {
  check_updates(19007)
}

fn check_updates(seed: u16) {
  var rng = random.new(seed)
  size = Size(rng.between(1, 2 * rows_per_block + 3))
  density = if rng.chance(0.5) { 1.0 } else { 0.2 }
  var columns = List.filled_by(size, _ => {
    List.filled_by(size, _ => if rng.chance(density) { rng.normal() } else { 0.0 })
  })

  var qr = Qr.from_columns(columns, even_blur(size, 1e-14))
  for _ in 0..3 {
    values = random_vector(edit rng, size)
    expect is_close(qr.times(values), plain_times(columns, values))
    expect is_close(qr.transpose_times(values), columns.map(column => math.dot(column, values)))

    answer = qr.solve(values)
    if density == 1.0 { expect answer is not none }
    if answer is some(x) {
      (miss, margin) =
        (vector.difference(plain_times(columns, x), values), 1e-11 * (1.0 + vector.length(x)))

      // A singular matrix misses, but only in ways that no column can help with.
      expect vector.length(miss) <= margin
        or qr.is_singular() and columns.all(column => math.dot(column, miss).abs() <= margin)
    }

    left = random_vector(edit rng, size)
    qr.add_outer_product(left, values)
    for j in 0..size { vector.add_multiple(edit columns[j], values[j], left) }
  }
}

test "rows of very different scales are solved accurately, in either order" {
  (a, b) = each((1e-150, 1e150), (1e150, 1e-150))
  qr = Qr.from_columns([[a, b], [a, -b]])
  expect qr.solve([5.0 * a, b]) is some(x) and is_close(x, [3.0, 2.0], 1e-14)
}

test "a singular matrix comes as near as it can, by the shortest way" {
  qr = Qr.from_columns([[0.0, 1.0], [0.0, -1.0]])
  expect qr.is_singular() and qr.solve([1.0, 4.0]) is some(x) and is_close(x, [2.0, -2.0])
}

test "columns that differ by less than their blur count as the same" {
  (blur, answer) = each((1e-7, [0.75, 0.75]), (1e-10, [1.0 - 1e8, 1e8]))
  qr = Qr.from_columns([[1.0, 1.0], [1.0, 1.0 + 1e-8]], even_blur(2, blur))
  expect qr.solve([1.0, 2.0]) is some(x) and is_close(x, answer, 1e-7 * vector.length(answer))
}

expect not Qr.from_columns([[1.0, 0.0], [0.0, 1e-9]], even_blur(2, 1e-7)).is_singular()
expect Qr.from_columns([[0.0]]).solve([1.0]) is some(x) and x == [0.0]
expect Qr.from_columns([[1e-310]]).solve([1.0]) is none

test "with columns dropped, in one go or two, the others come as near as they can" (seed: u16) {
  var rng = random.new(seed)
  size = Size(rng.between(2, 8))
  columns = List.filled_by(size, _ => random_vector(edit rng, size))
  (target, kept) = (random_vector(edit rng, size), rng.below(size))
  var qr = Qr.from_columns(columns), is_dropped = List.filled(size, false)
  for _ in 0..2 {
    for j in 0..size {
      if j != kept and rng.chance(0.3) { is_dropped[j] = true }
    }

    qr.drop_columns(is_dropped)
    x = qr.solve(target) else panic("no answer")
    margin = 1e-11 * (1.0 + vector.length(x))
    expect is_close(qr.times(x), plain_times(columns, x), margin)
    miss = vector.difference(plain_times(columns, x), target)
    for j, column in columns {
      expect if is_dropped[j] { x[j] == 0.0 } else { math.dot(column, miss).abs() <= margin }
    }
  }
}
