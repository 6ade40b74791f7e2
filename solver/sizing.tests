test "an unknown's size is its value or its typical size, whichever is more" {
  expect size_of(-8.0, 2.0) == 8.0 and size_of(-0.5, 2.0) == 2.0
  expect sizes_at([-8.0, 0.5], [2.0, 2.0]) == [4.0, 1.0]
}

test "a move away from zero goes up from zero itself" {
  expect away_from_zero(-0.5, 2.0) == -2.0
  expect away_from_zero(each(0.0, -0.0, 0.5), 2.0) == 2.0
}
