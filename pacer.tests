const largest = Int.max_value()
const smallest = Int.min_value()

fn pacer_at(now: Int, step: Positive, max_steps: Positive = 100, max_backlog: Count = 0) -> Pacer {
  Pacer(now, Settings { step: Ratio(step), max_steps, max_backlog })
}

fn frame(steps: Count, fraction: Ratio, dropped: Count = 0) -> Frame {
  Frame { steps, dropped, fraction }
}

test "irregular readings become whole steps and a fraction" {
  var pacer = pacer_at(1000, step: 10)
  expect pacer.advance(1004) == frame(0, Ratio(2, 5))
  expect pacer.advance(1010) == frame(1, Ratio(0))
  expect pacer.advance(1010) == frame(0, Ratio(0))
  expect pacer.advance(1047) == frame(3, Ratio(7, 10))
}

test "sixty steps a second don't drift in an hour of milliseconds" {
  var pacer = Pacer(0, Settings { step: Ratio(1000, 60), max_steps: 5 }), total = 0
  for now in 0..=3_600_000 by 16 { total += pacer.advance(now).steps }
  expect total == 216_000 and pacer.fraction() == Ratio(0)
}

test "a step may be shorter than a tick" {
  var pacer = Pacer(0, Settings { step: Ratio(2, 5), max_steps: 9 })
  expect pacer.advance(1) == frame(2, Ratio(1, 2))
  expect pacer.advance(2) == frame(3, Ratio(0))
}

test "the limit drops whole steps and keeps the fraction" {
  var pacer = pacer_at(0, step: 10, max_steps: 3)
  expect pacer.advance(39) == frame(3, Ratio(9, 10))
  expect pacer.advance(105) == frame(3, Ratio(1, 2), dropped: 4)
  expect pacer.advance(110) == frame(1, Ratio(0))
}

test "a clock that runs backwards is refused, and no time is counted twice" {
  var pacer = pacer_at(0, step: 10)
  expect pacer.advance(25) == frame(2, Ratio(1, 2))
  expect pacer.advance(24) fails :clock_ran_backwards
  expect pacer.advance(30) == frame(1, Ratio(0))
}

test "one reading may span the whole range of an Int" {
  var pacer = pacer_at(smallest, step: 2, max_steps: 1)
  expect pacer.advance(largest) == frame(1, Ratio(1, 2), dropped: largest - 1)
}

test "a reading with too many steps is refused, and can be reached in stages" {
  var pacer = pacer_at(-1, step: 1, max_steps: largest)
  before = pacer
  expect pacer.advance(largest) fails :too_many_steps
  expect pacer == before
  expect pacer.advance(largest - 1).steps == largest
  expect pacer.advance(largest).steps == 1
}

test "a backlog is paid off over later frames, and only what doesn't fit is dropped" {
  var pacer = pacer_at(0, step: 10, max_steps: 3, max_backlog: 4)
  expect pacer.advance(95) == frame(3, Ratio(1, 2), dropped: 2)
  expect pacer.backlog == 4
  expect pacer.advance(100) == frame(3, Ratio(0))
  expect pacer.advance(100) == frame(2, Ratio(0))
  expect pacer.backlog == 0
}

test "the backlog counts toward a reading that has too many steps" {
  var pacer = pacer_at(0, step: 1, max_steps: 1, max_backlog: largest)
  expect pacer.advance(largest) == frame(1, Ratio(0))
  expect pacer.backlog == largest - 1

  pacer = pacer_at(-2, step: 1, max_steps: 1, max_backlog: largest)
  expect pacer.advance(largest - 2) == frame(1, Ratio(0))
  expect pacer.advance(largest) fails :too_many_steps
  expect pacer.advance(largest - 1) == frame(1, Ratio(0))
}

test "a pause takes effect at its own reading, and the time in it doesn't count" {
  var pacer = pacer_at(0, step: 10)
  pacer.pause(25)
  expect pacer.advance(500) == frame(2, Ratio(1, 2))
  expect pacer.advance(900) == frame(0, Ratio(1, 2))
  pacer.resume(1000)
  expect pacer.advance(1005) == frame(1, Ratio(0))
}

test "pausing or resuming twice is the same as doing it once" {
  var pacer = pacer_at(0, step: 10)
  pacer.resume(3)
  pacer.pause(7)
  pacer.pause(50)
  pacer.resume(100)
  pacer.resume(104)
  expect pacer.advance(105) == frame(1, Ratio(1, 5))
}

test "a pause between frames doesn't get around the limit" {
  var pacer = pacer_at(0, step: 10, max_steps: 3, max_backlog: 1)
  pacer.pause(30)
  pacer.resume(40)
  expect pacer.advance(70) == frame(3, Ratio(0), dropped: 2)
}

test "a pause or a resume that's refused doesn't happen" {
  var pacer = pacer_at(10, step: 10)
  expect pacer.pause(9) fails :clock_ran_backwards
  expect not pacer.is_paused
  pacer.pause(20)
  expect pacer.resume(19) fails :clock_ran_backwards
  expect pacer.is_paused
}

test "a pause may be of any length" {
  var pacer = pacer_at(smallest, step: 1)
  pacer.pause(smallest)
  expect pacer.advance(largest) == frame(0, Ratio(0))
}

test "a speed applies from its own reading" {
  var pacer = pacer_at(0, step: 10)
  pacer.set_speed(15, Ratio(1, 3))
  expect pacer.advance(16) == frame(1, Ratio(8, 15))
  pacer.set_speed(17, Ratio(5, 2))
  expect pacer.advance(20) == frame(1, Ratio(19, 60))
}

test "a speed that's set during a pause waits for the resume" {
  var pacer = pacer_at(0, step: 10)
  pacer.pause(5)
  pacer.set_speed(20, Ratio(2))
  expect pacer.advance(30) == frame(0, Ratio(1, 2))
  pacer.resume(40)
  expect pacer.advance(45) == frame(1, Ratio(1, 2))
}

test "a speed of zero holds time still" {
  var pacer = pacer_at(0, step: 10)
  pacer.set_speed(5, Ratio(0))
  expect pacer.advance(largest) == frame(0, Ratio(1, 2))
}

test "a speed that's too fine for the time that's held is refused, along with its reading" {
  var pacer = pacer_at(0, step: 1)
  pacer.set_speed(0, Ratio(1, 1 << 32))
  before = pacer
  odd_speed = Ratio(1, (1 << 32) + 1)
  expect pacer.set_speed(1, odd_speed) fails :unrepresentable_speed
  expect pacer == before

  // At this reading, the first speed has left no remainder.
  pacer.set_speed(1 << 32, odd_speed)
  expect pacer.advance((1 << 32) + 1) == frame(1, odd_speed)
}

test "the finest and the fastest speeds are just those that fit" {
  var pacer = pacer_at(0, step: 10)
  pacer.set_speed(0, Ratio(1, largest / 10))
  expect pacer.set_speed(0, Ratio(1, largest / 10 + 1)) fails :unrepresentable_speed

  pacer = Pacer(0, Settings { step: Ratio(10, 3), max_steps: 1 })
  pacer.set_speed(0, Ratio(largest / 3))
  expect pacer.set_speed(0, Ratio(largest / 3 + 1)) fails :unrepresentable_speed
}

test "a step and a speed that are both given to nine places work together" {
  var pacer = Pacer(0, Settings { step: Ratio(16_666_666_667, 1_000_000_000), max_steps: 5 })
  pacer.set_speed(0, Ratio(333_333_333, 1_000_000_000))
  expect pacer.advance(100) == frame(1, Ratio(16_666_666_633, 16_666_666_667))
  pacer.set_speed(100, Ratio(1))
  expect pacer.advance(120) == frame(2, Ratio(3_333_333_299, 16_666_666_667))
}

test "half speed is accepted when a tick is an even number of very short steps" {
  var pacer = Pacer(0, Settings { step: Ratio(1, 1 << 62), max_steps: largest })
  pacer.set_speed(0, Ratio(1, 2))
  expect pacer.advance(1) == frame(1 << 61, Ratio(0))
}

test "a speed that would leave no way back to normal speed is refused" {
  var pacer = Pacer(0, Settings { step: Ratio(1, 4), max_steps: 1 })
  expect pacer.set_speed(0, Ratio(1, largest)) fails :unrepresentable_speed
}

test "the longest wait at the highest speed is refused without overflowing" {
  var pacer = pacer_at(smallest, step: 1)
  pacer.set_speed(smallest, Ratio(largest))
  expect pacer.advance(largest) fails :too_many_steps
}

test "a bad reading is reported before a bad speed" {
  var pacer = pacer_at(0, step: 2)
  pacer.set_speed(0, Ratio(4))
  too_fine = Ratio(1, largest)
  expect pacer.set_speed(-1, too_fine) fails :clock_ran_backwards
  expect pacer.set_speed(largest, too_fine) fails :too_many_steps
  expect pacer.set_speed(1, too_fine) fails :unrepresentable_speed
}

test "a tick at the highest speed can be taken once the backlog is paid" {
  var pacer = pacer_at(0, step: 1, max_steps: largest - 1, max_backlog: largest)
  pacer.set_speed(0, Ratio(largest))
  expect pacer.advance(1) == frame(largest - 1, Ratio(0))
  expect pacer.advance(2) fails :too_many_steps
  expect pacer.advance(1) == frame(1, Ratio(0))
  expect pacer.advance(2) == frame(largest - 1, Ratio(0))
}

test "a slider in thousandths is never refused, on a nanosecond clock" (moves: List<(u32, u16)>) {
  var pacer = Pacer(0, Settings { step: Ratio(1_000_000_000, 60), max_steps: 5 })
  for (wait, thousandths) in moves {
    pacer.set_speed(pacer.last_reading + wait, Ratio(thousandths, 1000))
    expect 1000 % pacer.scale == 0
  }
}

test "a clock that was reset carries on with the time that was held" {
  var pacer = pacer_at(1000, step: 10, max_steps: 1, max_backlog: 5)
  expect pacer.advance(1025) == frame(1, Ratio(1, 2))
  expect pacer.advance(3) fails :clock_ran_backwards
  pacer.reset_clock(3)
  expect pacer.advance(4) == frame(1, Ratio(3, 5))
}

test "a reset skips a gap that has too many steps" {
  var pacer = pacer_at(0, step: 2)
  pacer.set_speed(1, Ratio(4))
  expect pacer.advance(largest - 1) fails :too_many_steps
  pacer.reset_clock(largest - 1)
  expect pacer.advance(largest) == frame(2, Ratio(1, 2))
}

test "a stray backwards reading leaves no trace, whichever call brings it" {
  var pacer = pacer_at(0, step: 10)
  expect pacer.advance(14) == frame(1, Ratio(2, 5))
  expect pacer.advance(3) fails :clock_ran_backwards
  expect pacer.pause(13) fails :clock_ran_backwards
  expect pacer.set_speed(0, Ratio(2)) fails :clock_ran_backwards
  expect pacer.advance(37) == frame(2, Ratio(7, 10))
}

test "pacers that are read often and seldom agree once both have advanced to the same reading" {
  var often = pacer_at(0, step: 10), seldom = pacer_at(0, step: 10)
  expect often.advance(27) == frame(2, Ratio(7, 10))

  // Their last call is the same, but not their last reading.
  expect often.advance(15) fails :clock_ran_backwards
  expect seldom.advance(15) == frame(1, Ratio(1, 2))

  // Now their last reading is the same, but one has a step that it hasn't issued.
  often.pause(28)
  seldom.pause(28)
  expect often.advance(30) == frame(0, Ratio(4, 5))
  expect seldom.advance(30) == frame(1, Ratio(4, 5))
}

// These three are where `extra_readings_change_nothing` stops, and show that it has to.
test "an extra reading makes a pause that's dated before it run backwards" {
  var often = pacer_at(0, step: 10), seldom = pacer_at(0, step: 10)
  expect often.advance(20) == frame(2, Ratio(0))
  expect often.pause(15) fails :clock_ran_backwards
  expect seldom.pause(15) succeeds
}

test "an extra reading can save a pause from having too many steps" {
  var often = pacer_at(-1, step: 1), seldom = pacer_at(-1, step: 1)
  expect often.advance(0) == frame(1, Ratio(0))
  expect often.pause(largest) succeeds
  expect seldom.pause(largest) fails :too_many_steps
}

test "a reset forgets the time since the last reading, so an extra one saves some" {
  var often = pacer_at(100, step: 10), seldom = pacer_at(100, step: 10)
  expect often.advance(104) == frame(0, Ratio(2, 5))
  often.reset_clock(0)
  seldom.reset_clock(0)
  expect often.advance(1) == frame(0, Ratio(1, 2))
  expect seldom.advance(1) == frame(0, Ratio(1, 10))
}

test "a reset during a pause loses nothing, however often the clock was read" {
  var often = pacer_at(100, step: 10)
  often.pause(104)
  var seldom = copy often
  expect often.advance(200) == frame(0, Ratio(2, 5))
  often.reset_clock(0)
  seldom.reset_clock(0)
  expect often == seldom
}

// Each stretch is a wait, a speed for after it, and whether to pause then.
type Stretch { ticks: u8, speed: (u8, u8), pauses: Bool }

// The speeds have enough different denominators for some to be refused.
test "reading at every tick or only at the end gives the same steps and refusals" (
  stretches: List<Stretch>,
  step: (u8, u8),
) {
  settings = Settings { step: Ratio(Int(step.0) + 1, Int(step.1) + 1), max_steps: largest }
  var often = Pacer(0, settings), seldom = Pacer(0, settings), now = 0, total = 0
  for stretch in stretches {
    for _ in 0..stretch.ticks {
      now += 1
      total += often.advance(now).steps
    }

    expect end_stretch(edit often, now, stretch) == end_stretch(edit seldom, now, stretch)
  }

  expect seldom.advance(now) == frame(total, often.fraction())
}

// Returns whether the speed was accepted.
fn end_stretch(edit pacer: Pacer, now: Int, stretch: Stretch) -> Bool {
  if stretch.pauses { pacer.pause(now) } else { pacer.resume(now) }
  speed = Ratio(stretch.speed.0, Int(stretch.speed.1) + 1)
  pacer.set_speed(now, speed) catch :unrepresentable_speed { return false }
  true
}
