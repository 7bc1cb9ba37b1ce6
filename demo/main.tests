import system { FakeLog, FakeStdout }

test "the demo draws every axis, with the repeated hour and the leap day" {
  var stdout = FakeStdout.new()
  code = with Console = edit stdout, Log = FakeLog.new() { main() }
  printed = stdout.out.utf8_lossy()
  expect code == 0 and not printed.contains("no labels fit")
  expect printed.contains("00:00     01:00A     01:00B     02:00")
  expect printed.contains(
    "│   Sat 6 Nov 2027    │               Sunday 7 November 2027                │"
  )
  expect printed.contains("28 Feb   29 Feb    1 Mar")
}
