import system { FakeLog, FakeStdout }

test "the demo prints what it's meant to" {
  var stdout = FakeStdout.new()
  code = with Console = edit stdout, Log = FakeLog.new() { main() }
  expect code == 0
  expect stdout.out.utf8_lossy().lines() == [
    "1316 modes, where a rectangular array would have 3444 slots",
    "The tables have 26 entries",
    "[1, 2, -1] is at 446",
    "Offset 1000 holds [2, 14, -12]",
    "Refused: the tuple [0, 2, 3] is outside the array's bounds",
    "After splitting, [0, 2] has 0.290 0.295 0.300 0.305 0.310",
    "With m from -1 to 1, [0, 2] has 0.295 0.300 0.305",
    "10 splitting degrees, in steps of [1, 2]",
    "For l = 3, 2s + 1 is [1, 5, 9, 13]",
    "Refused: the tuple [3, 1] is outside the array's bounds",
  ]
}
