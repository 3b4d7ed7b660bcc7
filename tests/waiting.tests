// Steps that are waiting, and how to throw them away. Unless a test says otherwise, a step is 10
// ticks and the limit is 5. The backlog may be of any size.
import pacer { Count, Discarded, Frame, Pacer, Ratio, Recording, Settings }
import ./helpers { discarded, frame, largest, new_pacer, playing, smallest }

test "without a recording, a seek to 0 throws away the backlog from a stray reading" {
  var pace = new_pacer(max_backlog: largest)
  expect pace.advance(100).steps == 5 and pace.advance(3_600_000).steps == 5
  pace.reset_clock(110)
  expect pace.seek(115, 0) == discarded(359_990, Ratio(1, 2))
  expect pace.advance(127) == frame(1, Ratio(1, 5)) and pace.backlog == 0
  expect pace.position() is none and not pace.is_finished() and not pace.is_repeating()
}

test "without a recording, only a seek to 0 is accepted, and it leaves the speed and the pause" {
  var pace = new_pacer(max_backlog: largest)
  pace.set_speed(0, Ratio(1, 2))
  pace.pause(25)
  before = pace
  expect pace.seek(20, 0) fails :clock_ran_backwards
  expect pace.seek(30, each(1, -1, largest, smallest)) fails :no_recording
  expect pace.set_repeating(30, each(false, true)) fails :no_recording
  expect pace == before

  expect pace.seek(30, 0) == discarded(1, Ratio(1, 4))
  expect pace.is_paused and pace.speed == Ratio(1, 2)
  pace.resume(40)
  expect pace.advance(70) == frame(1, Ratio(1, 2))
}

test "without a recording, a seek's reading can be too far ahead, and the most that fits isn't" {
  var pace = new_pacer(step: Ratio(1), max_backlog: largest)
  pace.reset_clock(-1)
  expect pace.seek(largest, each(0, 1)) fails :too_many_steps
  expect pace.seek(largest - 1, 0) == discarded(largest, Ratio(0))
}

test "without a recording, a seek clears the remainders that ruled out a speed" {
  var pace = new_pacer(step: Ratio(1_000_000_000, 60), max_backlog: largest)
  for now, denominator in [1001, 1003, 1007] { pace.set_speed(now, Ratio(1000, denominator)) }
  expect pace.set_speed(3, Ratio(1000, 1009)) fails :unrepresentable_speed
  _ = pace.seek(3, 0)
  expect pace.set_speed(3, Ratio(1000, 1009)) succeeds
}

// Fast-forwards to position 5,000, at the reading 10,000.
fn far_behind() -> Pacer {
  var pace = playing(100_000, max_backlog: largest)
  pace.set_speed(0, Ratio(16))
  for now in 10..=10_000 by 10 { _ = pace.advance(now) }
  expect pace.position() == 5000
  pace
}

test "a pause acts behind the steps that are waiting" {
  var pace = far_behind()
  pace.pause(10_000)
  for _ in 0..2200 {
    expect pace.advance(pace.last_reading + 10) == frame(5, Ratio(0))
  }

  expect pace.advance(pace.last_reading + 10) == frame(0, Ratio(0)) and pace.position() == 16_000
}

test "after a seek to the position, a pause rests there" {
  var pace = far_behind()
  expect pace.seek(10_000, 5000) == discarded(11_000, Ratio(0))
  pace.pause(10_000)
  expect pace.advance(10_010) == frame(0, Ratio(0)) and pace.position() == 5000
}

// Makes a frame every 10 ticks, and returns their steps and their wraps.
fn play_until(edit pace: Pacer, end: Int) -> (Int, Int) {
  var steps = 0, wraps = 0
  while pace.last_reading < end {
    drawn = pace.advance(pace.last_reading + 10)
    steps += drawn.steps
    wraps += drawn.wraps
  }

  (steps, wraps)
}

test "a switch acts behind the steps that are waiting" {
  var pace = playing(100, max_backlog: largest)
  expect pace.advance(1000).steps == 5
  pace.set_repeating(1000, true)
  pace.set_repeating(1000, false)
  expect play_until(edit pace, 5000) == (195, 1) and pace.is_finished()
}

test "after a seek to the position, turning repeating on and off adds no lap" {
  var pace = playing(100, max_backlog: largest)
  expect pace.advance(1000).steps == 5
  expect pace.seek(1000, 5) == discarded(95, Ratio(0))
  pace.set_repeating(1000, true)
  pace.set_repeating(1000, false)
  expect play_until(edit pace, 1940) == (94, 0) and pace.position() == 99 and not pace.is_finished()
  expect play_until(edit pace, 1950) == (1, 0) and pace.is_finished()
}
