// Playing a recording that stops, and one that repeats.
import pacer { Ratio }
import ./helpers { discarded, frame, largest, playing, smallest }

test "a recording plays to its end, and stays there until a seek" {
  var pace = playing(7)
  expect pace.position() == 0
  expect pace.advance(34) == frame(3, Ratio(2, 5)) and pace.position() == 3
  expect pace.advance(69) == frame(3, Ratio(9, 10)) and pace.position() == 6
  expect not pace.is_finished()
  expect pace.advance(75) == frame(1, Ratio(0)) and pace.position() == 7
  expect pace.is_finished() and not pace.is_paused
  expect pace.advance(500) == frame(0, Ratio(0)) and pace.position() == 7
  expect pace.seek(600, 2) == discarded(0, Ratio(0))
  expect pace.advance(615) == frame(1, Ratio(1, 2)) and pace.position() == 3
  expect not pace.is_finished()
}

test "dropped steps move the position, and none is dropped past the end" {
  var pace = playing(12)
  expect pace.advance(1000) == frame(5, Ratio(0), dropped: 7)
  expect pace.position() == 12 and pace.is_finished()
}

test "waiting steps come out under the limit, and it's only finished after the last" {
  var pace = playing(12, max_backlog: largest)
  for (steps, position) in [(5, 5), (5, 10), (2, 12)] {
    expect not pace.is_finished()
    expect pace.advance(1000) == frame(steps, Ratio(0)) and pace.position() == position
  }

  expect pace.is_finished()
}

test "the position counts the dropped steps but not the waiting ones" {
  var pace = playing(100, max_backlog: 2)
  expect pace.advance(104) == frame(5, Ratio(2, 5), dropped: 3)
  expect pace.position() == 8 and pace.backlog == 2
}

test "the end may fall between two ticks" {
  var pace = playing(4, step: Ratio(2, 3))
  expect pace.advance(2) == frame(3, Ratio(0))
  expect pace.advance(3) == frame(1, Ratio(0)) and pace.is_finished()
}

test "a pause past the end holds just the steps that are left" {
  var pace = playing(3)
  pace.pause(1004)
  expect pace.backlog == 3 and pace.fraction() == Ratio(0)
  expect pace.position() == 0 and not pace.is_finished()
  expect pace.advance(2000) == frame(3, Ratio(0)) and pace.is_finished()
}

test "no reading is too far ahead of a recording that stops, but one can still run backwards" {
  var pace = playing(largest, step: Ratio(1), start: smallest)
  pace.set_speed(smallest, each(Ratio(1), Ratio(largest)))
  expect pace.advance(largest) == frame(5, Ratio(0), dropped: largest - 5)
  expect pace.position() == largest and pace.is_finished()
  expect pace.advance(0) fails :clock_ran_backwards
}

test "time past the end leaves no remainder to rule out a speed" {
  var pace = playing(1, step: Ratio(1))
  pace.set_speed(0, Ratio(1, 1 << 32))
  odd_speed = Ratio(1, (1 << 32) + 1)
  expect pace.set_speed((1 << 32) - 1, odd_speed) fails :unrepresentable_speed
  expect pace.set_speed((1 << 32) + 1, odd_speed) succeeds
}

test "a repeating recording wraps with no time lost, and counts wraps in dropped steps too" {
  var pace = playing(4, repeats: true)
  expect pace.advance(35) == frame(3, Ratio(1, 2)) and pace.position() == 3
  expect pace.advance(40) == frame(1, Ratio(0), wraps: 1) and pace.position() == 0
  expect not pace.is_finished()
  expect pace.advance(173) == frame(5, Ratio(3, 10), dropped: 8, wraps: 3)
  expect pace.position() == 1

  // Its length means its start.
  expect pace.seek(173, 4) == discarded(0, Ratio(3, 10)) and pace.position() == 0
}

test "a recording repeats on a clock that starts below 0, with a step between two ticks" {
  var pace = playing(3, repeats: true, step: Ratio(7, 2), start: -50)
  expect pace.advance(-38) == frame(3, Ratio(3, 7), wraps: 1) and pace.position() == 0
  expect pace.advance(0) == frame(5, Ratio(2, 7), dropped: 6, wraps: 3) and pace.position() == 2
}

test "waiting steps don't wrap until they come out" {
  var pace = playing(4, repeats: true, max_backlog: largest)
  expect pace.advance(130) == frame(5, Ratio(0), wraps: 1) and pace.position() == 1
  expect pace.advance(130) == frame(5, Ratio(0), wraps: 1) and pace.position() == 2
  expect pace.advance(130) == frame(3, Ratio(0), wraps: 1) and pace.position() == 1
}

test "a repeating recording of one step wraps at every step" {
  var pace = playing(1, repeats: true, step: Ratio(1))
  expect pace.advance(largest) == frame(5, Ratio(0), dropped: largest - 5, wraps: largest)
  expect pace.position() == 0 and not pace.is_finished()
}

test "a reading can be too far ahead of a recording that repeats" {
  var pace = playing(largest, repeats: true, step: Ratio(1), start: smallest)
  expect pace.advance(largest) fails :too_many_steps
  expect pace.seek(largest, each(0, -1)) fails :too_many_steps
  expect pace.position() == 0
}

test "the position and a frame's steps may add up to more than an Int holds" {
  var pace = playing(largest, repeats: true, step: Ratio(1))
  expect pace.seek(0, largest - 1) == discarded(0, Ratio(0))
  expect pace.advance(largest) == frame(5, Ratio(0), dropped: largest - 5, wraps: 1)
  expect pace.position() == largest - 1
}
