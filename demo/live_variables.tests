import system { FakeLog, FakeStdout }

test "step is live all round the loop, and square only until it's added" {
  var stdout = FakeStdout.new()
  code = with Console = edit stdout, Log = FakeLog.new() { main() }
  expect code == 0
  expect stdout.out.utf8_lossy().lines() == [
    "total = 0           n, step",
    "while n > 0:        n, step, total",
    "  square = n * n    n, step, total",
    "  total += square   n, square, step, total",
    "  n -= step         n, step, total",
    "return total        total",
  ]
}
