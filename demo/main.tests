import system { FakeLog, FakeStdout }

test "the demo moves the film between overlays and the background without a fault" {
  var stdout = FakeStdout.new()
  code = with Console = edit stdout, Log = FakeLog.new() { main() }
  printed = stdout.out.utf8_lossy()
  expect code == 0
  expect printed.contains("film on overlay 3, menu on overlay 2, cursor on overlay 1")
  expect printed.contains("film in the background, dialog in the background, cursor on overlay 1")
  expect printed.contains("which is over the budget\n  0 register writes")
}
