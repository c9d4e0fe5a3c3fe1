import system { FakeLog, FakeStdout }

test "the demo tells its story" {
  var stdout = FakeStdout.new()
  code = with Console = edit stdout, Log = FakeLog.new() { main() }
  expect code == 0
  expect stdout.out.utf8_lossy() == """
    400 ms, too long ago: refused: the time is beyond the rewind limit
    720 ms, Bo is nearly there: missed
    730 ms, half a tick later: tagged player 1 on part 0 after 7523 mm, no longer current
    1190 ms, halfway through his teleport: missed
    1790 ms, just before the door closes: tagged player 1 on part 0 after 7450 mm
    1800 ms, as it closes: blocked by door 0 after 3598 mm
    2001 ms, not yet: refused: the time is in the future

    """
}
