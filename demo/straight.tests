import system { FakeLog, FakeStdout }

test "the demo prints the rings without their straight vertices" {
  var stdout = FakeStdout.new()
  code = with Console = edit stdout, Log = FakeLog.new() { main() }
  expect code == 0
  expect stdout.out.utf8_lossy() == """
    alone: [(0, 0), (2, 0), (4, 0), (4, 4), (0, 4)]
    in the map: [(0, 0), (4, 0), (4, 4), (0, 4)]
    in the map: [(4, 0), (8, 0), (8, 4), (4, 4)]

    """
}
