import system { FakeLog, FakeStdout }

test "the demo uses all three methods, and survives its power cut" {
  var stdout = FakeStdout.new()
  code = with Console = edit stdout, Log = FakeLog.new() { main() }
  printed = stdout.out.utf8_lossy()
  expect code == 0
  expect printed.contains("writes: 1 patched, 3 journaled, 3 redirected")
  expect printed.contains("The power fails")
  expect printed.ends_with("just as they were: true\nThe edited row says: rebar, 45 t\n")
}
