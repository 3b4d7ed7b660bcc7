// Turning repeating on and off, which these tests call a switch.
import pacer { Ratio, Recording }
import ./helpers { frame, largest, new_pacer, playing, smallest }

test "turned on, a recording wraps at its length" {
  var pace = playing(7)
  expect pace.advance(34) == frame(3, Ratio(2, 5)) and pace.position() == 3
  pace.set_repeating(36, true)
  expect pace.is_repeating() and pace.settings.recording == Recording { length: 7, repeats: true }
  expect pace.advance(75) == frame(4, Ratio(1, 2), wraps: 1) and pace.position() == 0
  expect not pace.is_finished()
}

test "turned off, a recording plays on to its end and finishes" {
  var pace = playing(4, repeats: true)
  expect pace.advance(53) == frame(5, Ratio(3, 10), wraps: 1) and pace.position() == 1
  pace.set_repeating(55, false)
  expect not pace.is_repeating()
  expect pace.advance(79) == frame(2, Ratio(9, 10)) and pace.position() == 3
  expect not pace.is_finished()
  expect pace.advance(200) == frame(1, Ratio(0)) and pace.position() == 4 and pace.is_finished()
}

test "a switch during a pause leaves the speed, the pause and the fraction" {
  var pace = playing(7)
  pace.set_speed(0, Ratio(1, 2))
  expect pace.advance(50) == frame(2, Ratio(1, 2)) and pace.position() == 2
  pace.pause(52)
  pace.set_repeating(100, true)
  expect pace.advance(200) == frame(0, Ratio(3, 5)) and pace.position() == 2
  expect pace.is_paused and pace.speed == Ratio(1, 2)
  pace.resume(200)
  expect pace.advance(300) == frame(5, Ratio(3, 5), wraps: 1) and pace.position() == 0
}

test "a switch whose reading runs backwards doesn't happen" {
  var pace = playing(7)
  expect pace.advance(34) == frame(3, Ratio(2, 5))
  expect pace.set_repeating(30, true) fails :clock_ran_backwards
  expect not pace.is_repeating()
  expect pace.advance(100) == frame(4, Ratio(0)) and pace.position() == 7 and pace.is_finished()
}

test "a switch with no recording is refused, and a bad reading is reported first" {
  repeats = each(false, true)
  var pace = new_pacer()
  expect pace.set_repeating(-1, repeats) fails :clock_ran_backwards
  expect pace.set_repeating(50, repeats) fails :no_recording
  expect not pace.is_repeating()
  expect pace.advance(25) == frame(2, Ratio(1, 2))
}

test "choosing what's already chosen is harmless" {
  var pace = playing(7)
  for (now, repeats) in [(12, false), (14, true), (16, true), (18, false)] {
    pace.set_repeating(now, repeats)
  }

  expect pace.advance(25) == frame(2, Ratio(1, 2)) and pace.position() == 2
  expect pace.advance(90) == frame(5, Ratio(0)) and pace.position() == 7 and pace.is_finished()
}

test "turning it off again at the end doesn't add a lap" {
  var pace = playing(2, repeats: true)
  pace.set_repeating(25, false)
  pace.set_repeating(100, false)
  expect pace.advance(200) == frame(4, Ratio(0), wraps: 1) and pace.is_finished()
  pace.set_repeating(300, false)
  expect pace.advance(400) == frame(0, Ratio(0)) and pace.is_finished()
}

test "steps that came due before it was turned off still wrap" {
  var pace = playing(4, repeats: true)
  expect pace.advance(35) == frame(3, Ratio(1, 2))
  pace.set_repeating(53, false)
  expect not pace.is_repeating() and pace.position() == 3
  expect pace.backlog == 2 and pace.fraction() == Ratio(3, 10)
  expect pace.advance(53) == frame(2, Ratio(3, 10), wraps: 1) and pace.position() == 1
  expect pace.advance(200) == frame(3, Ratio(0)) and pace.is_finished()
}

test "turned off just as it wraps, it plays one more lap" {
  var pace = playing(4, repeats: true)
  pace.set_repeating(40, false)
  expect pace.advance(40) == frame(4, Ratio(0), wraps: 1) and pace.position() == 0
  expect pace.advance(200) == frame(4, Ratio(0)) and pace.is_finished()
}

test "a backlog of several laps comes out under the limit, or is dropped, before it stops" {
  var pace = playing(4, repeats: true, max_backlog: largest)
  pace.set_repeating(135, false)
  for position in 1..=3 {
    expect pace.advance(1000) == frame(5, Ratio(0), wraps: 1) and pace.position() == position
  }

  expect pace.advance(1000) == frame(1, Ratio(0)) and pace.is_finished()

  pace = playing(4, repeats: true)
  pace.set_repeating(135, false)
  expect pace.advance(1000) == frame(5, Ratio(0), dropped: 11, wraps: 3) and pace.is_finished()
}

test "a reset of the clock keeps the laps from before the switch" {
  var pace = playing(4, repeats: true)
  pace.set_repeating(95, false)
  pace.reset_clock(0)
  expect pace.advance(5) == frame(5, Ratio(0), dropped: 5, wraps: 2) and pace.position() == 2
  expect pace.advance(100) == frame(2, Ratio(0)) and pace.is_finished()
}

test "switched off, on and off with no frames between, it plays all the laps that came due" {
  var pace = playing(4, repeats: true, max_backlog: largest)
  for (now, repeats) in [(55, false), (105, true), (130, false)] {
    pace.set_repeating(now, repeats)
  }

  expect pace.backlog == 10 and pace.fraction() == Ratio(1, 2)
  for (steps, wraps, position) in [(5, 1, 1), (5, 1, 2), (2, 0, 4)] {
    expect not pace.is_finished()
    expect pace.advance(1000) == frame(steps, Ratio(0), wraps: wraps)
      and pace.position() == position
  }

  expect pace.is_finished()
}

test "turned on after the end, the time since the end doesn't count" {
  var pace = playing(3)
  pace.set_repeating(104, true)
  expect pace.backlog == 3 and pace.fraction() == Ratio(0)
  expect pace.advance(119) == frame(4, Ratio(1, 2), wraps: 1) and pace.position() == 1
}

test "turned on once it has finished, it wraps at once, and the next frame reports that" {
  var pace = playing(3)
  expect pace.advance(100) == frame(3, Ratio(0)) and pace.is_finished()
  pace.set_repeating(104, true)
  expect pace.position() == 0 and not pace.is_finished()
  expect pace.advance(104) == frame(0, Ratio(0), wraps: 1) and pace.position() == 0
  expect pace.advance(119) == frame(1, Ratio(1, 2)) and pace.position() == 1
}

test "a wrap that no frame has reported outlasts a refused seek and a pause" {
  var pace = playing(3)
  expect pace.advance(30) == frame(3, Ratio(0)) and pace.is_finished()
  pace.set_repeating(40, true)
  expect pace.seek(45, 4) fails :outside_recording
  pace.pause(46)
  expect pace.advance(60) == frame(0, Ratio(3, 5), wraps: 1) and pace.position() == 0
}

test "turned on and off once it has finished, it plays once more" {
  var pace = playing(3)
  expect pace.advance(100) == frame(3, Ratio(0))
  pace.set_repeating(100, true)
  pace.set_repeating(100, false)
  expect pace.position() == 0 and not pace.is_finished()
  expect pace.advance(200) == frame(3, Ratio(0), wraps: 1) and pace.is_finished()
}

test "a switch is refused for too many steps by the choice before it" {
  var pace = playing(7, repeats: true, step: Ratio(1), start: smallest)
  before = pace
  expect pace.set_repeating(largest, each(false, true)) fails :too_many_steps
  expect pace == before

  pace = playing(7, step: Ratio(1), start: smallest)
  pace.set_repeating(largest, true)
  expect pace.backlog == 7
}

test "a reading can be too far ahead until the laps from before the switch have come out" {
  var pace = playing(1 << 62, repeats: true, step: Ratio(1), start: smallest)
  pace.set_repeating(-1, false)
  expect pace.advance(largest) fails :too_many_steps
  expect pace.advance(-1) == frame(5, Ratio(0), dropped: largest - 5, wraps: 1)
  expect pace.advance(largest) == frame(1, Ratio(0)) and pace.is_finished()
}

test "a wrap that's one too many for a frame to count waits for the next" {
  var pace = playing(1, step: Ratio(1))
  _ = pace.seek(0, 1)
  pace.set_repeating(0, true)
  pace.set_repeating(largest, each(false, true))
  expect pace.advance(largest) == frame(5, Ratio(0), dropped: largest - 5, wraps: largest)
  expect pace.position() == 0 and not pace.is_finished()
  expect pace.advance(largest) == frame(0, Ratio(0), wraps: 1) and pace.position() == 0
}
