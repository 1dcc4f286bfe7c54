import system { FakeLog, FakeStdout }

test "a one-in-a-billion bounce keeps a share, and an impossible one gets none" {
  var stdout = FakeStdout.new()
  code = with Console = edit stdout, Log = FakeLog.new() { main() }
  expect code == 0
  lines = stdout.out.utf8_lossy().lines().map(text => text.words().list().join(" "))
  expect lines[1] == "steady.example 1008 10 2 2 1 1 1024 9483981008298"
  expect lines[2] == "greylist.example 9 6 0 1 0 0 16 20189"
}
