fn stalls_after(heights: [F64]) -> Bool {
  var pace = Pace.new(drop: 0.1, patience: 3)
  for height in heights { pace.note_rebuild(height) }
  pace.has_stalled()
}

test "small drops count only if they add up in time" {
  expect not stalls_after([100.0, 96.0, 92.0, 88.0, 85.0, 82.0])
  expect stalls_after([100.0, 97.0, 94.0, 91.0])
}
