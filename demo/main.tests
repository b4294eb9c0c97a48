import system { FakeLog, FakeStdout }

test "only the preview is left with flaws" {
  var stdout = FakeStdout.new()
  code = with Console = edit stdout, Log = FakeLog.new() { main() }
  expect code == 0
  expect stdout.out.ends_with(
    "The schedule is intact.\nThe log is intact.\nThe preview is speckled.\n"
  )
}
