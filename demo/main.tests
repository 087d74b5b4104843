import system { FakeLog, FakeStdout }

test "the demo prints what README.md shows" {
  var stdout = FakeStdout.new()
  code = with Console = edit stdout, Log = FakeLog.new() { main() }
  expect code == 0
  expect stdout.out.utf8_lossy() == """
    (6, 6) and (4, 5) became (5, 13/2), displacing 4/3
    (7, 10) and (3, 9) became (39/7, 72/7), displacing 72/37
    (7, 3) and (8, 5) became (19/2, 17/4), displacing 30/13
    (13, 5) and (12, 9) became (13, 44/5), displacing 171/64
    stopped: target_reached
    fence: [(0, 0), (6, -1), (12, 0), (13, 44/5), (39/7, 72/7), (-1, 6)]
    area: 114 before, 114 after

    """
}
