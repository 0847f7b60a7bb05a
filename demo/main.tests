import system { FakeLog, FakeStdout }

test "the demo prints its trail and its field" {
  var stdout = FakeStdout.new()
  code = with Console = edit stdout, Log = FakeLog.new() { main() }
  expect code == 0
  expect stdout.out.utf8_lossy().lines() == [
    "triangle 2: 0 m to 15 m",
    "triangle 0: 15 m to 15 m",
    "no ground for 40 m",
    "triangle 1: 15 m to 0 m",
    "90 m on foot, climbing 15 m",
    "steep from 0 m to 20 m",
    "steep from 100 m to 120 m",
    "the field has 1500 m² of ground, and 400 m² unknown",
  ]
}
