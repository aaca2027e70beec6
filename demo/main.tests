import system { FakeLog, FakeStdout }

test "the demo finds birds by a threshold, and then the best three in rank order" {
  var stdout = FakeStdout.new()
  code = with Console = edit stdout, Log = FakeLog.new() { main() }
  expect code == 0
  expect stdout.out.utf8_lossy() == """
    At least five of the eight clues:
      blue tit (6): small, yellow, white cheeks, wing bar, at a feeder, upside down
      goldfinch (6): small, yellow, black cap, white cheeks, wing bar, at a feeder
      great tit (7): small, yellow, black cap, white cheeks, wing bar, at a feeder, on the ground
      siskin (6): small, yellow, black cap, wing bar, at a feeder, upside down
    The best three of the 5 that live here and have no red face:
      great tit (7): small, yellow, black cap, white cheeks, wing bar, at a feeder, on the ground
      blue tit (6): small, yellow, white cheeks, wing bar, at a feeder, upside down
      chaffinch (3): small, wing bar, on the ground

    """
}
