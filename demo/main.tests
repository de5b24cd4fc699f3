import system { FakeLog, FakeStdout }

test "the March correction is refused, and then applied with permission" {
  var stdout = FakeStdout.new()
  code = with Console = edit stdout, Log = FakeLog.new() { main() }
  expect code == 0
  expect stdout.out.utf8_lossy().lines() == [
    "refused: the change is dated inside version 1, which is closed",
    "with permission:",
    "update version 1: 2026-01-01 to 2026-03-10, region=East tier=basic",
    "update version 2: 2026-06-01 to open, region=West tier=gold",
    "insert version 3: 2026-03-10 to 2026-06-01, region=West tier=basic",
    "move fact 502 from version 1 to 3",
  ]
}
