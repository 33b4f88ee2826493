import system { FakeLog, FakeStdout }

test "the demo draws a chart at two widths and refuses a third, as in README.md" {
  var stdout = FakeStdout.new()
  code = with Console = edit stdout, Log = FakeLog.new() { main() }
  expect code == 0
  expect stdout.out.utf8_lossy().trim_end() == """
    |===============               | plain
    |==============================| corded
    |               ===============| glazed
    |==   | plain
    |=====| corded
    |  ===| glazed
    that width would lose a bar or an overlap, but 2 would work
    """
}
