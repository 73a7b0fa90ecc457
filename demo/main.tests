import system { FakeLog, FakeStdout }

test "Ada and Ben are offered different books" {
  var stdout = FakeStdout.new()
  code = with Console = edit stdout, Log = FakeLog.new() { main() }
  expect code == 0
  expect stdout.out.utf8_lossy().lines() == [
    "For Ada:",
    "  Mog (2 of 14 words) teaches mog",
    "  The Red Hat (2 of 18 words) teaches hat",
    "For Ben:",
    "  The Red Hat (3 of 18 words) teaches big, hat",
    "  Frog (2 of 16 words) teaches pond, jumped",
    "  Mog (1 of 14 words) teaches big",
  ]
}
