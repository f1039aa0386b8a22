import system { FakeLog, FakeStdout }

test "the demo tells its three stories" {
  var stdout = FakeStdout.new()
  code = with Console = edit stdout, Log = FakeLog.new() { main() }
  expect code == 0
  expect stdout.out.utf8_lossy().lines() == [
    "The rook slides right until it meets the pawn at (4000000, 0).",
    "Pieces between the rook and the king: 1.",
    "The beam turns down at (1000000, 0).",
    "The beam turns left at (1000000, 500000).",
    "The beam turns up at (-70, 500000).",
    "Black would win at (3, 3).",
    "Black has 5 from (1, 1) to (5, 5).",
    "White captures, which leaves 1 and 3.",
  ]
}
