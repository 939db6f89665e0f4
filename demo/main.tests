import system { FakeLog, FakeStdout }

test "the demo's message outlasts a refused request" {
  var stdout = FakeStdout.new()
  code = with Console = edit stdout, Log = FakeLog.new() { main() }
  expect code == 0
  expect stdout.out.utf8_lossy().lines() == [
    "allocated offset 8 in 30 of 31 steps",
    "the arena has no room for a block of size 4080, which took 5 steps to find",
    "it holds hover",
    "released it in 23 of 32 steps",
    "the largest free block is 4096 bytes again",
  ]
}
