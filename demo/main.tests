import system { FakeLog, FakeStdout }

test "the ball slows down, stops, and catches up after a stall" {
  var stdout = FakeStdout.new()
  code = with Console = edit stdout, Log = FakeLog.new() { main() }
  expect code == 0
  expect stdout.out.utf8_lossy().trim_end() == """
    Normal speed
    |o                                        | steps 1, dropped 0, then 2/5
    |  o                                      | steps 1, dropped 0, then 1/5
    |     o                                   | steps 2, dropped 0, then 1/10
    |       o                                 | steps 1, dropped 0, then 1/5
    Slow motion
    |        o                                | steps 0, dropped 0, then 23/30
    |         o                               | steps 1, dropped 0, then 1/3
    |          o                              | steps 0, dropped 0, then 9/10
    |           o                             | steps 1, dropped 0, then 7/15
    |            o                            | steps 1, dropped 0, then 1/30
    Paused
    |            o                            | steps 0, dropped 0, then 1/30
    |            o                            | steps 0, dropped 0, then 1/30
    Normal speed, after a stall
    |                   o                     | steps 4, dropped 6, then 1/30
    |                        o                | steps 3, dropped 0, then 1/30
    |                          o              | steps 1, dropped 0, then 1/30
    |                            o            | steps 1, dropped 0, then 1/30
    """
}
