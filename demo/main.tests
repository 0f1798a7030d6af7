import system { FakeLog, FakeStdout }

test "the demo's thousand turns log the table once" {
  var stdout = FakeStdout.new()
  code = with Console = edit stdout, Log = FakeLog.new() { main() }
  expect code == 0
  printed = stdout.out.utf8_lossy()
  expect printed.contains(
    "Play: 5005 writes, 1 logged, 1001 allocated, 1001 freed (1001 uncounted)"
  )
  expect printed.ends_with("counts: ace=1 (freed) (freed) (freed)\n")
}
