import system { FakeLog, FakeStdout }

test "rebalancing lets the classifier catch most of the faulty parts" {
  set_time_limit(120s)
  var stdout = FakeStdout.new()
  code = with Console = edit stdout, Log = FakeLog.new() { main() }
  expect code == 0
  expect stdout.out.utf8_lossy().lines().last_items(2) == [
    "Before: 31 of 100 faulty parts caught, and 0 of 100 good ones rejected",
    "After: 89 of 100 faulty parts caught, and 2 of 100 good ones rejected",
  ]
}
