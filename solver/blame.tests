// Whether the first of two equations is held back, with x free and y on its bound.
fn is_first_held_back(of_x: List<F64>, of_y: List<F64>, rivals: List<Size> = [0, 1]) -> Bool {
  is_held_back(0, rivals, [1.0, 0.0], [of_x, of_y], [Interval {}, Interval { lower: 0.0 }])
}

test "a bound holds back an equation that depends on its unknown" {
  expect is_first_held_back([0.0, 1.0], [1.0, 0.0])
  expect is_first_held_back([1e-3, 0.0], [1.0, 0.0])
}

test "it holds back one that doesn't, through a rival" {
  expect is_first_held_back([1.0, 1.0], [0.0, 1.0])
  expect not is_first_held_back([1.0, 1.0], [0.0, 1.0], rivals: [0])
}

test "it doesn't hold back an unrelated equation, or parallel lines" {
  expect not is_first_held_back([each(0.0, 1e-3), 0.0], [0.0, 1.0])
  expect not is_first_held_back([1.0, 2.0], [3.0, 6.0])
  expect is_first_held_back([1.0, 2.0], [3.0, 6.001])
}

test "it holds one back though it pulls two rivals opposite ways" {
  bounds = [Interval {}, Interval { lower: 0.0 }, Interval {}]
  columns: List<List<F64>> = [[1.0, 1.0, 1.0], [0.0, 1.0, -1.0], [0.0, 0.0, 0.0]]
  expect is_held_back(0, [0, 1, 2], [1.0, 0.0, 1.0], columns, bounds)
}
