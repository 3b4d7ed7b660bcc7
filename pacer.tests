// Frames, pauses and speeds. The other topics each have a file in tests/.
import ./tests/helpers { frame, largest, new_pacer, smallest }

// ## Steps and fractions

test "irregular readings become whole steps and a fraction" {
  var pace = new_pacer(start: 1000)
  expect pace.advance(1004) == frame(0, Ratio(2, 5))
  expect pace.advance(1010) == frame(1, Ratio(0))
  expect pace.advance(1010) == frame(0, Ratio(0))
  expect pace.advance(1047) == frame(3, Ratio(7, 10))
}

test "sixty steps a second don't drift in an hour of milliseconds" {
  var pace = new_pacer(step: Ratio(1000, 60)), total = 0
  for now in 0..=3_600_000 by 16 { total += pace.advance(now).steps }
  expect total == 216_000 and pace.fraction() == Ratio(0)
}

test "a step may be shorter than a tick" {
  var pace = new_pacer(step: Ratio(2, 5), max_steps: 9)
  expect pace.advance(1) == frame(2, Ratio(1, 2))
  expect pace.advance(2) == frame(3, Ratio(0))
}

test "one reading may span the whole range of an Int" {
  var pace = new_pacer(start: smallest, step: Ratio(2), max_steps: 1)
  expect pace.advance(largest) == frame(1, Ratio(1, 2), dropped: largest - 1)
}

// ## The limit

test "the limit drops whole steps and keeps the fraction" {
  var pace = new_pacer(max_steps: 3)
  expect pace.advance(39) == frame(3, Ratio(9, 10))
  expect pace.advance(105) == frame(3, Ratio(1, 2), dropped: 4)
  expect pace.advance(110) == frame(1, Ratio(0))
}

test "a backlog is paid off over later frames, and only what doesn't fit is dropped" {
  var pace = new_pacer(max_steps: 3, max_backlog: 4)
  expect pace.advance(95) == frame(3, Ratio(1, 2), dropped: 2)
  expect pace.backlog == 4
  expect pace.advance(100) == frame(3, Ratio(0))
  expect pace.advance(100) == frame(2, Ratio(0))
  expect pace.backlog == 0
}

// ## Pauses

test "a pause takes effect at its own reading, and the time in it doesn't count" {
  var pace = new_pacer()
  pace.pause(25)
  expect pace.advance(500) == frame(2, Ratio(1, 2))
  expect pace.advance(900) == frame(0, Ratio(1, 2))
  pace.resume(1000)
  expect pace.advance(1005) == frame(1, Ratio(0))
}

test "pausing or resuming twice is the same as doing it once" {
  var pace = new_pacer()
  pace.resume(3)
  pace.pause(7)
  pace.pause(50)
  pace.resume(100)
  pace.resume(104)
  expect pace.advance(105) == frame(1, Ratio(1, 5))
}

test "a pause between frames doesn't get around the limit" {
  var pace = new_pacer(max_steps: 3, max_backlog: 1)
  pace.pause(30)
  pace.resume(40)
  expect pace.advance(70) == frame(3, Ratio(0), dropped: 2)
}

test "the steps from before a pause come out under the limit during it" {
  var pace = new_pacer(max_backlog: 2)
  pace.pause(104)
  expect pace.advance(200) == frame(5, Ratio(2, 5), dropped: 3) and pace.backlog == 2
  expect pace.advance(300) == frame(2, Ratio(2, 5))
  expect pace.advance(400) == frame(0, Ratio(2, 5))
}

test "a pause may be of any length" {
  var pace = new_pacer(start: smallest, step: Ratio(1))
  pace.pause(smallest)
  expect pace.advance(largest) == frame(0, Ratio(0))
}

// ## Speeds

test "a speed applies from its own reading" {
  var pace = new_pacer()
  pace.set_speed(15, Ratio(1, 3))
  expect pace.advance(16) == frame(1, Ratio(8, 15))
  pace.set_speed(17, Ratio(5, 2))
  expect pace.advance(20) == frame(1, Ratio(19, 60))
}

test "a speed that's set during a pause waits for the resume" {
  var pace = new_pacer()
  pace.pause(5)
  pace.set_speed(20, Ratio(2))
  expect pace.advance(30) == frame(0, Ratio(1, 2))
  pace.resume(40)
  expect pace.advance(45) == frame(1, Ratio(1, 2))
}

test "a speed of zero holds time still" {
  var pace = new_pacer()
  pace.set_speed(5, Ratio(0))
  expect pace.advance(largest) == frame(0, Ratio(1, 2))
}

test "a speed that's too fine for the time that's held is refused, along with its reading" {
  var pace = new_pacer(step: Ratio(1))
  pace.set_speed(0, Ratio(1, 1 << 32))
  before = pace
  odd_speed = Ratio(1, (1 << 32) + 1)
  expect pace.set_speed(1, odd_speed) fails :unrepresentable_speed
  expect pace == before

  // At this reading, the first speed has left no remainder.
  pace.set_speed(1 << 32, odd_speed)
  expect pace.advance((1 << 32) + 1) == frame(1, odd_speed)
}

test "the finest and the fastest speeds are just those that fit" {
  var pace = new_pacer()
  pace.set_speed(0, Ratio(1, largest / 10))
  expect pace.set_speed(0, Ratio(1, largest / 10 + 1)) fails :unrepresentable_speed

  pace = new_pacer(step: Ratio(10, 3), max_steps: 1)
  pace.set_speed(0, Ratio(largest / 3))
  expect pace.set_speed(0, Ratio(largest / 3 + 1)) fails :unrepresentable_speed
}

test "a step and a speed that are both given to nine places work together" {
  var pace = new_pacer(step: Ratio(16_666_666_667, 1_000_000_000))
  pace.set_speed(0, Ratio(333_333_333, 1_000_000_000))
  expect pace.advance(100) == frame(1, Ratio(16_666_666_633, 16_666_666_667))
  pace.set_speed(100, Ratio(1))
  expect pace.advance(120) == frame(2, Ratio(3_333_333_299, 16_666_666_667))
}

test "half speed is accepted when a tick is an even number of very short steps" {
  var pace = new_pacer(step: Ratio(1, 1 << 62), max_steps: largest)
  pace.set_speed(0, Ratio(1, 2))
  expect pace.advance(1) == frame(1 << 61, Ratio(0))
}

test "a speed that would leave no way back to normal speed is refused" {
  var pace = new_pacer(step: Ratio(1, 4), max_steps: 1)
  expect pace.set_speed(0, Ratio(1, largest)) fails :unrepresentable_speed
}

test "a slider in thousandths is never refused, on a nanosecond clock" (moves: List<(u32, u16)>) {
  var pace = new_pacer(step: Ratio(1_000_000_000, 60))
  for (wait, thousandths) in moves {
    pace.set_speed(pace.last_reading + wait, Ratio(thousandths, 1000))
    expect 1000 % pace.scale == 0
  }
}
