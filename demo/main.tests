import system { FakeLog, FakeStdout }

test "the pinned version survives the week, with each afternoon's last" {
  var stdout = FakeStdout.new()
  _ = with Console = edit stdout, Log = FakeLog.new() { main() }
  printed = stdout.out.utf8_lossy()
  for number in [13, 40, 80, 120, 160, 200] { expect printed.contains("  version {number} ") }
  expect printed.count("takes 3 reads") == 5
}
