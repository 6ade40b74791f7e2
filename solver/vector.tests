test "a length survives numbers whose squares don't" {
  unit = each(1e-300, 1e-170, 1.0, 1e170, 1e300)
  expect (length([3.0 * unit, -4.0 * unit]) / unit).is_near(5.0, 1e-14)
}

expect length([]) == 0.0 and length([0.0, 0.0]) == 0.0
expect length([1.0, F64.nan()]).is_nan()
expect distance([1.0, 50.0], [7.0, 10.0], [2.0, 10.0]) == 5.0

test "a length matches one made with whole numbers, at any scale" (parts: List<i16>) {
  unit = F64(2.0).powi(each(-1000, -340, 0, 325, 1000))
  expected = F64(parts.sum(part => Int(part) * Int(part))).sqrt()
  expect (length(parts.map(part => F64(part) * unit)) / unit).is_near(expected, 1e-13 * expected)
}

test "an exact length is that of the whole-number sum, rounded once" (parts: List<i16>) {
  unit = F64(2.0).powi(each(0, 481, 482, 990))
  whole = [1_000_000_000] + parts.map(part => Int(part))
  expected = F64(whole.sum(part => part * part)).sqrt()
  expect exact_length(whole.map(part => F64(part) * unit)) == expected * unit
}

expect exact_length([1.0, -F64.infinity()]) == F64.infinity()
expect exact_length([F64.max_value(), F64.max_value()]) == F64.infinity()
