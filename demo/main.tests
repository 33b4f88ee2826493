import system { FakeLog, FakeStdout }

test "the demo shows a timeline and both kinds of refusal" {
  var stdout = FakeStdout.new()
  code = with Console = edit stdout, Log = FakeLog.new() { main() }
  expect code == 0
  expect stdout.out.utf8_lossy().trim_end() == """
    If stamped ware was found with glazed:
      plain    ===
      corded   ======
      combed      ===
      painted     ======
      glazed         ======
      stamped           ===
    If it was found with combed:
      No timeline fits. None of these three can come between the other two:
      glazed is bypassed by stamped - combed - corded - plain
      stamped is bypassed by plain - corded - painted - glazed
      plain is bypassed by glazed - painted - combed - stamped
    If it was found with plain, and with painted:
      No timeline fits. This loop has no shortcut: corded - plain - stamped - painted - corded
    """
}
