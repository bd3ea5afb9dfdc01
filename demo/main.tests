import system { FakeLog, FakeStdout }

test "the demo tells its story" {
  var stdout = FakeStdout.new()
  code = with Console = edit stdout, Log = FakeLog.new() { main() }
  output = stdout.out.utf8_lossy()
  expect code == 0
  expect output.lines().filter(line => line.starts_with("The")) == [
    "The miner goes down to the cave, in 38 steps:",
    "The miner turns for home, but the creature has no way to the goal through the loaded world.",
    "The rat jumps out, in 38 steps:",
    "The miner digs a step in the ledge, in 38 steps:",
    "The roof sags, and the miner's step 11 is blocked.",
  ]
}
