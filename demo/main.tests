import system { FakeLog, FakeStdout }

test "the markets clear, unless more wheat is wanted than can be grown" {
  var stdout = FakeStdout.new()
  code = with Console = edit stdout, Log = FakeLog.new() { main() }
  expect code == 0
  expect stdout.out.utf8_lossy().lines() == [
    "In an ordinary year",
    "  wheat clears at 234.12",
    "  milk clears at 0.61",
    "  saffron clears at 9.60",
    "If the state wants 2,000 tonnes of wheat at any price",
    "  no prices were found: no step improves the balance",
    "  wheat is short by 500.0",
  ]
}
