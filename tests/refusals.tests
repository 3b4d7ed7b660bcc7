// Readings that are refused, and the ways on from them. A speed, a seek or a switch that's refused
// is tested with the others of its kind.
import pacer { Ratio, Refusal }
import ./helpers { frame, largest, new_pacer, smallest }

// ## A clock that runs backwards

test "a clock that runs backwards is refused, and no time is counted twice" {
  var pace = new_pacer()
  expect pace.advance(25) == frame(2, Ratio(1, 2))
  expect pace.advance(24) fails :clock_ran_backwards
  expect pace.advance(30) == frame(1, Ratio(0))
}

test "a stray backwards reading leaves no trace, whichever call brings it" {
  var pace = new_pacer()
  expect pace.advance(14) == frame(1, Ratio(2, 5))
  expect pace.advance(3) fails :clock_ran_backwards
  expect pace.pause(13) fails :clock_ran_backwards
  expect pace.set_speed(0, Ratio(2)) fails :clock_ran_backwards
  expect pace.advance(37) == frame(2, Ratio(7, 10))
}

test "a pause or a resume that's refused doesn't happen" {
  var pace = new_pacer(start: 10)
  expect pace.pause(9) fails :clock_ran_backwards
  expect not pace.is_paused
  pace.pause(20)
  expect pace.resume(19) fails :clock_ran_backwards
  expect pace.is_paused
}

test "a clock that was reset carries on with the time that was held" {
  var pace = new_pacer(start: 1000, max_steps: 1, max_backlog: 5)
  expect pace.advance(1025) == frame(1, Ratio(1, 2))
  expect pace.advance(3) fails :clock_ran_backwards
  pace.reset_clock(3)
  expect pace.advance(4) == frame(1, Ratio(3, 5))
}

// ## Too many steps

test "a reading with too many steps is refused, and can be reached in stages" {
  var pace = new_pacer(start: -1, step: Ratio(1), max_steps: largest)
  before = pace
  expect pace.advance(largest) fails :too_many_steps
  expect pace == before
  expect pace.advance(largest - 1).steps == largest
  expect pace.advance(largest).steps == 1
}

test "the backlog counts toward a reading that has too many steps" {
  var pace = new_pacer(step: Ratio(1), max_steps: 1, max_backlog: largest)
  expect pace.advance(largest) == frame(1, Ratio(0))
  expect pace.backlog == largest - 1

  pace = new_pacer(start: -2, step: Ratio(1), max_steps: 1, max_backlog: largest)
  expect pace.advance(largest - 2) == frame(1, Ratio(0))
  expect pace.advance(largest) fails :too_many_steps
  expect pace.advance(largest - 1) == frame(1, Ratio(0))
}

test "the longest wait at the highest speed is refused without overflowing" {
  var pace = new_pacer(start: smallest, step: Ratio(1))
  pace.set_speed(smallest, Ratio(largest))
  expect pace.advance(largest) fails :too_many_steps
}

test "a tick at the highest speed can be taken once the backlog is paid" {
  var pace = new_pacer(step: Ratio(1), max_steps: largest - 1, max_backlog: largest)
  pace.set_speed(0, Ratio(largest))
  expect pace.advance(1) == frame(largest - 1, Ratio(0))
  expect pace.advance(2) fails :too_many_steps
  expect pace.advance(1) == frame(1, Ratio(0))
  expect pace.advance(2) == frame(largest - 1, Ratio(0))
}

test "a reset skips a gap that has too many steps" {
  var pace = new_pacer(step: Ratio(2))
  pace.set_speed(1, Ratio(4))
  expect pace.advance(largest - 1) fails :too_many_steps
  pace.reset_clock(largest - 1)
  expect pace.advance(largest) == frame(2, Ratio(1, 2))
}

// ## Which refusal comes first

test "a bad reading is reported before a bad speed" {
  var pace = new_pacer(step: Ratio(2))
  pace.set_speed(0, Ratio(4))
  too_fine = Ratio(1, largest)
  expect pace.set_speed(-1, too_fine) fails :clock_ran_backwards
  expect pace.set_speed(largest, too_fine) fails :too_many_steps
  expect pace.set_speed(1, too_fine) fails :unrepresentable_speed
}

// ## How they print

expect "{Refusal.clock_ran_backwards}" == "the clock reads less than it did before"
expect "{Refusal.too_many_steps}" == "more steps are due than an Int can count"
expect "{Refusal.unrepresentable_speed}" == "time can't be counted exactly at that speed"
expect "{Refusal.no_recording}" == "the pacer has no recording"
expect "{Refusal.outside_recording}" == "that position is outside the recording"
