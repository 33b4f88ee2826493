import system { FakeLog, FakeStdout }

test "the demo shows a known order, a question and a conflict, as in README.md" {
  var stdout = FakeStdout.new()
  code = with Console = edit stdout, Log = FakeLog.new() { main() }
  expect code == 0
  expect stdout.out.utf8_lossy().trim_end() == """
    plain: 1 to 1
    corded: 0 to 1
    glazed: 0 to 0
    plain, compared with glazed: after
    the orders at [0, 1] can't all hold
    """
}
