import system { FakeLog, FakeStdout }

test "a guess wins the bound that tightening loses" {
  var stdout = FakeStdout.new()
  code = with Console = edit stdout, Log = FakeLog.new() { main() }
  expect code == 0
  expect stdout.out.utf8_lossy().lines()
    == ["tightened: [10, ∞]", "tightened, with a guess: [10, 15]"]
}
