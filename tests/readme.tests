// That README.md's examples give their answers, its warnings are real, and its advice works.
import pacer { Frame, Pacer, Ratio, Recording, Settings }
import ./helpers { largest, new_pacer, playing }

test "the example gives the answers in its comments" {
  var pace = Pacer(0, Settings { step: Ratio(1000, 60), max_steps: 5 })
  expect pace.advance(40) == Frame { steps: 2, dropped: 0, fraction: Ratio(2, 5) }

  pace.set_speed(40, Ratio(1, 4))
  pace.pause(90)
  pace.resume(5000)
  expect pace.advance(5010) == Frame { steps: 1, dropped: 0, fraction: Ratio(3, 10) }
  expect pace.advance(6010) == Frame { steps: 5, dropped: 10, fraction: Ratio(3, 10) }
}

test "the loop button gives the answers in its comments" {
  var pace =
    Pacer(0, Settings { step: Ratio(10), max_steps: 5, recording: Recording { length: 4 } })
  pace.set_repeating(12, not pace.is_repeating())
  expect pace.advance(53) == Frame { steps: 5, dropped: 0, fraction: Ratio(3, 10), wraps: 1 }
  expect pace.is_repeating() and pace.position() == 1

  pace.set_repeating(55, not pace.is_repeating())
  expect pace.advance(200) == Frame { steps: 3, dropped: 0, fraction: Ratio(0) }
  expect not pace.is_repeating() and pace.position() == 4 and pace.is_finished()
}

test "the cure for buttons that seem dead works, with or without a recording" {
  recording: Recording? = each(Recording { length: 100 }, none)
  var pace = new_pacer(max_backlog: largest, recording: recording)
  _ = pace.advance(230)
  now = 234
  _ = pace.seek(now, pace.position() else 0)
  pace.pause(now)
  expect pace.advance(1000) == Frame { steps: 0, dropped: 0, fraction: Ratio(0) }
  expect pace.position() == recording.map(_ => 5)
}

test "making a frame before drawing gives the right picture after a pause" {
  var pace = playing(7)
  expect pace.advance(39) == Frame { steps: 3, dropped: 0, fraction: Ratio(9, 10) }
  expect pace.position() == 3

  // Drawing now would jump back.
  pace.pause(41)
  expect pace.position() == 3 and pace.fraction() == Ratio(1, 10)

  expect pace.advance(41) == Frame { steps: 1, dropped: 0, fraction: Ratio(1, 10) }
  expect pace.position() == 4
  expect pace.advance(90) == Frame { steps: 0, dropped: 0, fraction: Ratio(1, 10) }
  expect pace.position() == 4
}

test "a fraction that's just under 1 can round to a float of 1" {
  var pace = new_pacer(step: Ratio(1_000_000_000))
  pace.set_speed(999_999_999, Ratio(999_999_999, 1_000_000_000))
  frame = pace.advance(1_000_000_000)
  expect frame.steps == 0 and frame.fraction == Ratio(10.pow(18) - 1, 10.pow(18))
  expect frame.fraction.to_float() == 1.0
}

test "a pause that's dated before the last frame can be made again at the last reading" {
  var pace = new_pacer()
  expect pace.advance(25).steps == 2
  expect pace.pause(24) fails :clock_ran_backwards
  pace.pause(pace.last_reading)
  expect pace.advance(1000) == Frame { steps: 0, dropped: 0, fraction: Ratio(1, 2) }
}

type Cure = skip | reset

// Makes a frame at each reading, with steps of 10 ticks. Returns all their steps, and the fraction.
fn play_through(readings: [Int], cure: Cure) -> (Int, Ratio) {
  var pace = new_pacer(max_backlog: largest)
  var steps = 0
  for now in readings {
    frame = pace.advance(now) catch :clock_ran_backwards {
      if cure is :reset { pace.reset_clock(now) }
      continue
    }

    steps += frame.steps
  }

  expect pace.backlog == 0
  (steps, pace.fraction())
}

test "skipping suits a clock that jitters, and a reset counts its slips twice" {
  expect play_through([10, 7, 20, 17, 30], :skip) == (3, Ratio(0))
  expect play_through([10, 7, 20, 17, 30], :reset) == (3, Ratio(3, 5))

  var jittery = List<Int>()
  for now in 10..=10_000 by 10 { jittery.extend([now, now - 3]) }
  expect play_through(jittery, :skip) == (1000, Ratio(0))
  expect play_through(jittery, :reset) == (1299, Ratio(7, 10))
}

// It's never more than a frame's steps, so that none are left waiting.
type Move = Int where -50 <= it <= 50

test "skipping counts up to the highest reading, and resetting counts every move forward" (
  moves: List<Move>,
) {
  var readings = List<Int>(), now = 0
  for move in moves {
    now += move
    readings.push(now)
  }

  highest = max(readings.max() else 0, 0)
  forward = moves.sum(move => max(move, 0))
  expect play_through(readings, :skip) == (highest / 10, Ratio(highest % 10, 10))
  expect play_through(readings, :reset) == (forward / 10, Ratio(forward % 10, 10))
}

test "four unrelated speeds can leave no room for a fifth, even an hour later" {
  var pace = new_pacer(step: Ratio(1_000_000_000, 60))
  for denominator in [1001, 1003, 1007, 1009] {
    pace.set_speed(pace.last_reading, Ratio(1000, denominator))
    _ = pace.advance(pace.last_reading + 16_000_019)
  }

  pace.set_speed(pace.last_reading, Ratio(1))
  _ = pace.advance(pace.last_reading + 3_600_000_000_000)
  expect pace.set_speed(pace.last_reading, Ratio(999, 1000)) fails :unrepresentable_speed
}
