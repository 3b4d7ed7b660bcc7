// Two pacers get the same calls, but one is read often and the other seldom.
import pacer { Discarded, Pacer, Positive, Ratio, Recording, Settings }
import ./helpers { discarded, frame, largest, new_pacer, playing }

// ## They agree

test "pacers that are read often and seldom agree once both have advanced to the same reading" {
  var often = new_pacer(), seldom = new_pacer()
  expect often.advance(27) == frame(2, Ratio(7, 10))

  // Their last call is the same, but not their last reading.
  expect often.advance(15) fails :clock_ran_backwards
  expect seldom.advance(15) == frame(1, Ratio(1, 2))

  // Now their last reading is the same, but one has a step that it hasn't issued.
  often.pause(28)
  seldom.pause(28)
  expect often.advance(30) == frame(0, Ratio(4, 5))
  expect seldom.advance(30) == frame(1, Ratio(4, 5))
}

test "a reset during a pause loses nothing, however often the clock was read" {
  var often = new_pacer(start: 100)
  often.pause(104)
  var seldom = copy often
  expect often.advance(200) == frame(0, Ratio(2, 5))
  often.reset_clock(0)
  seldom.reset_clock(0)
  expect often == seldom
}

test "steps that one pacer issues before a seek are discarded by one that's read less often" {
  var often = playing(7)
  often.set_speed(0, Ratio(2, 3))
  var seldom = copy often
  expect often.advance(20).steps == 1 and often.advance(45).steps == 2
  expect often.seek(50, 1) == discarded(0, Ratio(1, 3))
  expect seldom.seek(50, 1) == discarded(3, Ratio(1, 3))
  expect often.advance(70) == frame(1, Ratio(1, 3)) and often.position() == 2
  expect seldom.advance(70) == frame(1, Ratio(1, 3)) and seldom.position() == 2
}

test "without a recording, a seek discards the steps that more frames would have issued" {
  var often = new_pacer(max_backlog: largest), seldom = new_pacer(max_backlog: largest)
  expect often.advance(12).steps == 1 and often.advance(31).steps == 2
  expect often.seek(47, 0) == discarded(1, Ratio(7, 10))
  expect seldom.seek(47, 0) == discarded(4, Ratio(7, 10))
  expect often.advance(70) == frame(2, Ratio(3, 10))
  expect seldom.advance(70) == frame(2, Ratio(3, 10))
}

// Each stretch is a wait, a speed for after it, and whether to pause then.
type Stretch { ticks: u8, speed: (u8, u8), pauses: Bool }

// The speeds have enough different denominators for some to be refused.
test "reading at every tick or only at the end gives the same steps and refusals" (
  stretches: List<Stretch>,
  step: (u8, u8),
) {
  settings = Settings { step: Ratio(Int(step.0) + 1, Int(step.1) + 1), max_steps: largest }
  var often = Pacer(0, settings), seldom = Pacer(0, settings), now = 0, total = 0
  for stretch in stretches {
    for _ in 0..stretch.ticks {
      now += 1
      total += often.advance(now).steps
    }

    expect end_stretch(edit often, now, stretch) == end_stretch(edit seldom, now, stretch)
  }

  expect seldom.advance(now) == frame(total, often.fraction())
}

// Returns whether the speed was accepted.
fn end_stretch(edit pace: Pacer, now: Int, stretch: Stretch) -> Bool {
  if stretch.pauses { pace.pause(now) } else { pace.resume(now) }
  speed = Ratio(stretch.speed.0, Int(stretch.speed.1) + 1)
  pace.set_speed(now, speed) catch :unrepresentable_speed { return false }
  true
}

type Short = Int where 1 <= it <= 40

// What to do after a wait. A target is taken modulo the number of positions.
type Control = pause | resume | set_speed(u8) | set_repeating(Bool) | seek(u8)

// Returns the time that was discarded.
fn apply(edit pace: Pacer, now: Int, control: Control, length: Positive) -> Discarded {
  match control {
    :pause => pace.pause(now)
    :resume => pace.resume(now)
    :set_speed(speed) => pace.set_speed(now, Ratio(speed, 60))
    :set_repeating(repeats) => pace.set_repeating(now, repeats)
    :seek(target) => return pace.seek(now, target % (length + 1))
  }

  discarded(0, Ratio(0))
}

test "reading at every tick or only at the end gives the same replay" (
  controls: List<(u8, Control)>,
  length: Short,
  repeats: Bool,
) {
  recording = Recording { length, repeats }
  settings = Settings { step: Ratio(22, 3), max_steps: largest, recording }
  var often = Pacer(0, settings), seldom = Pacer(0, settings)
  var now = 0, often_total = 0, seldom_total = 0
  for (wait, control) in controls {
    for _ in 0..wait {
      now += 1
      often_total += often.advance(now).steps
    }

    first = apply(edit often, now, control, length)
    second = apply(edit seldom, now, control, length)
    expect first.fraction == second.fraction
    often_total += first.steps
    seldom_total += second.steps
  }

  expect seldom_total + seldom.advance(now).steps == often_total
  expect seldom.position() == often.position() and seldom.fraction() == often.fraction()
}

type Wait = Int where 0 <= it <= 40
type VeryShort = Int where 1 <= it <= 6

test "reading at every tick or only at the end gives the same steps and wraps" (
  switches: List<(Wait, Bool)>,
  recording: (VeryShort, Bool),
) {
  settings = Settings {
    step: Ratio(3),
    max_steps: largest,
    recording: Recording { length: recording.0, repeats: recording.1 },
  }

  var often = Pacer(0, settings), seldom = Pacer(0, settings), now = 0, steps = 0, wraps = 0
  for (wait, repeats) in switches {
    now += wait
    for tick in often.last_reading..=now {
      drawn = often.advance(tick)
      steps += drawn.steps
      wraps += drawn.wraps
    }

    often.set_repeating(now, repeats)
    seldom.set_repeating(now, repeats)
  }

  last = often.advance(now + 20)
  expect seldom.advance(now + 20)
    == frame(steps + last.steps, last.fraction, wraps: wraps + last.wraps)
  expect seldom.position() == often.position() and seldom.is_finished() == often.is_finished()
}

// ## They part, in the cases that `extra_readings_change_nothing` has to leave out

test "an extra reading makes a pause that's dated before it run backwards" {
  var often = new_pacer(), seldom = new_pacer()
  expect often.advance(20) == frame(2, Ratio(0))
  expect often.pause(15) fails :clock_ran_backwards
  expect seldom.pause(15) succeeds
}

test "an extra reading makes a seek that's dated before it run backwards" {
  var often = playing(7), seldom = playing(7)
  expect often.advance(20) == frame(2, Ratio(0))
  expect often.seek(15, 0) fails :clock_ran_backwards
  expect seldom.seek(15, 0) == discarded(1, Ratio(1, 2))
}

test "an extra reading makes a switch that's dated before it run backwards" {
  var often = playing(7), seldom = playing(7)
  expect often.advance(20) == frame(2, Ratio(0))
  expect often.set_repeating(15, true) fails :clock_ran_backwards
  expect seldom.set_repeating(15, true) succeeds
}

test "an extra reading can save a pause from having too many steps" {
  var often = new_pacer(start: -1, step: Ratio(1)), seldom = new_pacer(start: -1, step: Ratio(1))
  expect often.advance(0) == frame(1, Ratio(0))
  expect often.pause(largest) succeeds
  expect seldom.pause(largest) fails :too_many_steps
}

test "an extra reading can save a seek from having too many steps" {
  var often = playing(7, repeats: true, step: Ratio(1), start: -1)
  var seldom = copy often
  expect often.advance(0) == frame(1, Ratio(0))
  expect often.seek(largest, 0) == discarded(largest, Ratio(0))
  expect seldom.seek(largest, 0) fails :too_many_steps
}

test "an extra reading can save a switch from having too many steps" {
  var often = playing(7, repeats: true, step: Ratio(1), start: -1)
  var seldom = copy often
  expect often.advance(0) == frame(1, Ratio(0))
  expect often.set_repeating(largest, false) succeeds
  expect seldom.set_repeating(largest, false) fails :too_many_steps
}

test "a reset forgets the time since the last reading, so an extra one saves some" {
  var often = new_pacer(start: 100), seldom = new_pacer(start: 100)
  expect often.advance(104) == frame(0, Ratio(2, 5))
  often.reset_clock(0)
  seldom.reset_clock(0)
  expect often.advance(1) == frame(0, Ratio(1, 2))
  expect seldom.advance(1) == frame(0, Ratio(1, 10))
}
