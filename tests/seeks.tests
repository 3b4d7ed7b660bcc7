// Seeks, and the time that they discard. Those that compare two pacers are in frame_rates.tests.
import pacer { Pacer, Ratio }
import ./helpers { discarded, frame, largest, new_pacer, playing, smallest }

// ## In a recording

test "a seek discards the backlog and the fraction, and leaves a pause as it was" {
  var pace = playing(1000, max_backlog: largest)
  expect pace.advance(234) == frame(5, Ratio(2, 5)) and pace.position() == 5
  expect pace.backlog == 18
  pace.pause(237)
  expect pace.seek(300, 6) == discarded(18, Ratio(7, 10))
  expect pace.advance(400) == frame(0, Ratio(0)) and pace.position() == 6
  expect pace.is_paused
  pace.resume(400)
  expect pace.advance(425) == frame(2, Ratio(1, 2)) and pace.position() == 8
}

test "a seek leaves a speed of zero as it was, and that isn't a pause" {
  var pace = playing(7)
  pace.set_speed(25, Ratio(0))
  expect pace.seek(100, 3) == discarded(2, Ratio(1, 2))
  expect pace.advance(500) == frame(0, Ratio(0)) and pace.position() == 3 and not pace.is_paused
  pace.set_speed(500, Ratio(3))
  expect pace.advance(505) == frame(1, Ratio(1, 2)) and pace.position() == 4
  expect pace.advance(600) == frame(3, Ratio(0)) and pace.is_finished()
}

test "seeks go frame by frame during a pause, forwards and back" {
  var pace = playing(3)
  pace.pause(0)
  for at, target in [1, 2, 3, 2, 1, 0] {
    expect pace.seek(100 * at, target) == discarded(0, Ratio(0))
    expect pace.position() == target and pace.is_finished() == (target == 3) and pace.is_paused
  }
}

test "a seek doesn't report time past the end as discarded" {
  var pace = playing(7)
  expect pace.advance(34) == frame(3, Ratio(2, 5))
  expect pace.seek(1004, 7) == discarded(4, Ratio(0)) and pace.is_finished()
  expect pace.advance(2004) == frame(0, Ratio(0))
}

test "a seek outside the recording changes nothing, and a bad reading is reported first" {
  var pace = playing(7, repeats: each(false, true))
  expect pace.advance(34) == frame(3, Ratio(2, 5))
  before = pace
  expect pace.seek(50, each(8, -1, largest, smallest)) fails :outside_recording
  expect pace.seek(30, 8) fails :clock_ran_backwards
  expect pace == before
  expect pace.advance(40) == frame(1, Ratio(0)) and pace.position() == 4
}

test "a seek clears the remainders that ruled out a speed" {
  var pace = playing(100, step: Ratio(1_000_000_000, 60))
  for now, denominator in [1001, 1003, 1007] { pace.set_speed(now, Ratio(1000, denominator)) }
  expect pace.set_speed(3, Ratio(1000, 1009)) fails :unrepresentable_speed
  _ = pace.seek(3, 0)
  expect pace.speed == Ratio(1000, 1007)
  expect pace.set_speed(3, Ratio(1000, 1009)) succeeds
}

test "a seek to the length means 0 only while repeating is on" {
  repeats = each(false, true)
  var pace = playing(4, repeats: not repeats)
  pace.set_repeating(5, repeats)
  expect pace.seek(5, 4) == discarded(0, Ratio(1, 2))
  expect pace.position() == (if repeats { 0 } else { 4 }) and pace.is_finished() == not repeats
}

test "a seek forgets the wraps that no frame has reported" {
  var pace = playing(4, repeats: true)
  pace.set_repeating(95, false)
  expect pace.seek(95, 4) == discarded(9, Ratio(1, 2)) and pace.is_finished()
  pace.set_repeating(95, true)
  expect pace.seek(95, 2) == discarded(0, Ratio(0))
  expect pace.advance(105) == frame(1, Ratio(0)) and pace.position() == 3
}

// ## Without a recording

test "a pacer without a recording has no position, never finishes and can't seek past 0" {
  var pace = new_pacer()
  expect pace.position() is none and not pace.is_finished()
  expect pace.advance(1004) == frame(5, Ratio(2, 5), dropped: 95)
  expect pace.position() is none and not pace.is_finished()

  before = pace
  expect pace.seek(1003, 0) fails :clock_ran_backwards
  expect pace.seek(1020, 1) fails :no_recording
  expect pace == before
}

test "without a recording, a seek to 0 throws away the backlog from a stray reading" {
  var pace = new_pacer(max_backlog: largest)
  expect pace.advance(100).steps == 5 and pace.advance(3_600_000).steps == 5
  pace.reset_clock(110)
  expect pace.seek(115, 0) == discarded(359_990, Ratio(1, 2))
  expect pace.advance(127) == frame(1, Ratio(1, 5)) and pace.backlog == 0
  expect pace.position() is none and not pace.is_finished() and not pace.is_repeating()
}

test "without a recording, a seek discards all that's due, whatever the limit and the backlog" {
  var pace = new_pacer()
  expect pace.seek(1234, 0) == discarded(123, Ratio(2, 5))
  expect pace.advance(1250) == frame(1, Ratio(3, 5))
}

test "without a recording, only a seek to 0 is accepted, and it leaves the speed and the pause" {
  var pace = new_pacer(max_backlog: largest)
  pace.set_speed(0, Ratio(1, 2))
  pace.pause(25)
  before = pace
  expect pace.seek(20, 0) fails :clock_ran_backwards
  expect pace.seek(30, each(1, -1, largest, smallest)) fails :no_recording
  expect pace.set_repeating(30, each(false, true)) fails :no_recording
  expect pace == before

  expect pace.seek(30, 0) == discarded(1, Ratio(1, 4))
  expect pace.is_paused and pace.speed == Ratio(1, 2)
  pace.resume(40)
  expect pace.advance(70) == frame(1, Ratio(1, 2))
}

test "without a recording, a seek's reading can be too far ahead, and the most that fits isn't" {
  var pace = new_pacer(step: Ratio(1), max_backlog: largest)
  pace.reset_clock(-1)
  expect pace.seek(largest, each(0, 1)) fails :too_many_steps
  expect pace.seek(largest - 1, 0) == discarded(largest, Ratio(0))
}

test "without a recording, a seek clears the remainders that ruled out a speed" {
  var pace = new_pacer(step: Ratio(1_000_000_000, 60), max_backlog: largest)
  for now, denominator in [1001, 1003, 1007] { pace.set_speed(now, Ratio(1000, denominator)) }
  expect pace.set_speed(3, Ratio(1000, 1009)) fails :unrepresentable_speed
  _ = pace.seek(3, 0)
  expect pace.set_speed(3, Ratio(1000, 1009)) succeeds
}

// ## Buttons act behind a backlog, unless a seek comes first

// Fast-forwards to position 5,000, at the reading 10,000.
fn far_behind() -> Pacer {
  var pace = playing(100_000, max_backlog: largest)
  pace.set_speed(0, Ratio(16))
  for now in 10..=10_000 by 10 { _ = pace.advance(now) }
  expect pace.position() == 5000
  pace
}

test "a pause acts behind the steps that are waiting" {
  var pace = far_behind()
  pace.pause(10_000)
  for _ in 0..2200 {
    expect pace.advance(pace.last_reading + 10) == frame(5, Ratio(0))
  }

  expect pace.advance(pace.last_reading + 10) == frame(0, Ratio(0)) and pace.position() == 16_000
}

test "after a seek to the position, a pause rests there" {
  var pace = far_behind()
  expect pace.seek(10_000, 5000) == discarded(11_000, Ratio(0))
  pace.pause(10_000)
  expect pace.advance(10_010) == frame(0, Ratio(0)) and pace.position() == 5000
}

// Makes a frame every 10 ticks, and returns their steps and their wraps.
fn play_until(edit pace: Pacer, end: Int) -> (Int, Int) {
  var steps = 0, wraps = 0
  while pace.last_reading < end {
    drawn = pace.advance(pace.last_reading + 10)
    steps += drawn.steps
    wraps += drawn.wraps
  }

  (steps, wraps)
}

test "a switch acts behind the steps that are waiting" {
  var pace = playing(100, max_backlog: largest)
  expect pace.advance(1000).steps == 5
  pace.set_repeating(1000, true)
  pace.set_repeating(1000, false)
  expect play_until(edit pace, 5000) == (195, 1) and pace.is_finished()
}

test "after a seek to the position, turning repeating on and off adds no lap" {
  var pace = playing(100, max_backlog: largest)
  expect pace.advance(1000).steps == 5
  expect pace.seek(1000, 5) == discarded(95, Ratio(0))
  pace.set_repeating(1000, true)
  pace.set_repeating(1000, false)
  expect play_until(edit pace, 1940) == (94, 0) and pace.position() == 99 and not pace.is_finished()
  expect play_until(edit pace, 1950) == (1, 0) and pace.is_finished()
}
