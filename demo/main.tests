import system { FakeLog, FakeStdout }

test "the demo finds the new early return and the discount that it hides" {
  var stdout = FakeStdout.new()
  code = with Console = edit stdout, Log = FakeLog.new() { main() }
  expect code == 0
  expect stdout.out.utf8_lossy().contains("""
    Untested additions
      cart.c:4

    Indirect losses
      price.c:11-12
      price.c:10 branch 0

    Set aside as flaky
      net.c:5
    """)
}
