import system { FakeLog, FakeStdout }

test "the totals follow the crew, and the sleeper is named" {
  var stdout = FakeStdout.new()
  code = with Console = edit stdout, Log = FakeLog.new() { main() }
  expect code == 0
  expect stdout.out.utf8_lossy().lines().filter(line => not line.contains("meanwhile")) == [
    "row 0: 8 baskets",
    "row 1: 5 baskets",
    "row 2: 12 baskets",
    "round 3 timed out waiting for Di",
  ]
}
