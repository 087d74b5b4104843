import system { FakeLog, FakeStdout }

test "the demo prints the shared step and both districts" {
  var stdout = FakeStdout.new()
  code = with Console = edit stdout, Log = FakeLog.new() { main() }
  expect code == 0
  expect stdout.out.utf8_lossy() == """
    (12, 12) and (24, 12) became (16, 16) in [ring 0 of polygon 0, ring 0 of polygon 1]
    stopped: target_reached
    [(0, 0), (16, 16), (36, 0), (18, 60)], of area 792
    [(0, 0), (18, -30), (36, 0), (16, 16)], of area 828

    """
}
