import system { FakeLog, FakeStdout }

test "widening finishes, narrowing wins the bound back, and tightening keeps it" {
  var stdout = FakeStdout.new()
  code = with Console = edit stdout, Log = FakeLog.new() { main() }
  expect code == 0
  expect stdout.out.utf8_lossy().lines() == [
    "plain: unfinished after 100 steps, at node 0",
    "widened: unbounded, in 6 steps",
    "narrowed: at_most(1000000), in 12 steps",
    "two loops, narrowed: unbounded, in 15 steps",
    "two loops, tightened: at_most(1000000), in 34 steps",
  ]
}
