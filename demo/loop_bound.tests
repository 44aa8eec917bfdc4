import system { FakeLog, FakeStdout }

test "widening finishes, and narrowing wins the bound back" {
  var stdout = FakeStdout.new()
  code = with Console = edit stdout, Log = FakeLog.new() { main() }
  expect code == 0
  expect stdout.out.utf8_lossy().lines() == [
    "plain: unfinished after 100 steps, at node 0",
    "widened: unbounded, in 6 steps",
    "narrowed: at_most(1000000), in 12 steps",
  ]
}
