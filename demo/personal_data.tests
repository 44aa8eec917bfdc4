import system { FakeLog, FakeStdout }

test "age flows back to the orders, and no email reaches the reports" {
  var stdout = FakeStdout.new()
  code = with Console = edit stdout, Log = FakeLog.new() { main() }
  expect code == 0
  expect stdout.out.utf8_lossy().lines()
    == ["customers: email", "orders: email, age", "profiles: age, email", "reports: age"]
}
