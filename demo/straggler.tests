import system { FakeStdout }

test "the job finishes without its straggler" {
  var stdout = FakeStdout.new()
  code = with Console = edit stdout { main() }
  expect code == 0
  expect stdout.out.utf8_lossy().lines() == [
    "round 0: mean 10",
    "round 1: mean 20",
    "going on without bo",
    "round 2: mean 30",
    "bo missed round 1",
  ]
}
