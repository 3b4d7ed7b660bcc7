// How the calls count time, in parts of a step, and how steps move through a recording.
part of pacer

fn Pacer.parts_per_step(self) -> Positive { @settings.step.numerator * @scale }

// A step's parts have to fit in an Int. So does the rate at normal speed, whatever the speed is
// now, so that there's always a way back to it.
fn finest_scale(step: Ratio) -> Int { Int.max_value() / max(step.numerator, step.denominator) }

// Adds the time since the last reading to the time that's held, up to where the recording stops.
// Every call that can be refused starts here, so it refuses just the readings that `advance` does.
// Without `inline`, a frame takes about a quarter longer.
inline fn Pacer.accrue(edit self, now: Int) fails Refusal {
  claim succeeds == ((old self).refusal_of(:advance, now) is none)
  claim if fails refusal { refusal == (old self).refusal_of(:advance, now) }
  claim if succeeds { is_accounted_for(old self, self, now, released: 0) } by {
    if succeeds { accruing_adds_up(old self, self, now) }
  }

  if now < @last_reading { fail :clock_ran_backwards }

  ticks = if @is_paused { 0 } else { i128(now) - @last_reading }

  proof readable_in_parts(self, now)

  // Two readings are less than 2^64 apart and the rate is below 2^63, so this fits.
  parts = @parts + ticks * @rate
  due = @backlog + parts / @parts_per_step()
  if @steps_to_end() is some(left) and due >= left {
    proof readable_at_end(self, now, left)
    @backlog = Int.of(left) else fail :too_many_steps
    @parts = 0
  } else {
    @backlog = Int.of(due) else fail :too_many_steps
    @parts = Int(parts % @parts_per_step())
  }

  @last_reading = now
}

// Changes to the coarsest scale that suits both the time that's held and the new speed.
fn Pacer.rescale(edit self, speed: Ratio) fails Refusal {
  claim @held().equals((old self).held())
  claim succeeds == is_representable(@settings.step, (old self).held(), speed)
  claim if speed.exact().equals(whole(1)) { succeeds }
  claim succeeds or fails :unrepresentable_speed

  proof if speed.exact().equals(whole(1)) { ratio.has_least_denominator(speed, whole(1)) }

  // Reducing first forgets the denominators of earlier speeds, unless they've left a remainder.
  held = Ratio(@parts, @scale)

  // On a scale of 1, a tick is worth `speed.numerator` times this many parts.
  unit = Ratio(@settings.step.denominator, speed.denominator)

  // The new scale is the least common multiple of the two denominators.
  factors = Ratio(held.denominator, unit.denominator)
  proof only_the_least_scale_matters(self, speed, held, unit, factors)
  scale = held.denominator.checked_mul(factors.denominator) else fail :unrepresentable_speed
  if scale > finest_scale(@settings.step) { fail :unrepresentable_speed }

  rate = (unit.numerator * factors.numerator).checked_mul(speed.numerator)
    else fail :unrepresentable_speed
  prove held.numerator * factors.denominator < @settings.step.numerator * scale
  self = Pacer { ..self, speed, scale, rate, parts: held.numerator * factors.denominator }
}

// How many more steps come out before the recording stops, or none if nothing will stop.
fn Pacer.steps_to_end(self) -> i128? {
  recording = try @settings.recording
  if recording.repeats { return none }

  to_next_end = recording.length - @playhead
  if @laps_left == 0 { to_next_end } else { to_next_end + i128(@laps_left) * recording.length }
}

// Takes steps out of the backlog, and moves the position on by them. Returns the wraps for their
// frame to report.
inline fn Pacer.release(edit self, steps: Count) -> Count {
  proved require steps <= @backlog

  @backlog -= steps
  Recording { length, repeats } = @settings.recording else return 0

  var wraps = 0
  if steps < length - @playhead or (not repeats and @laps_left == 0) {
    @playhead += steps
  } else {
    // The sum needn't fit in an Int until it's wrapped.
    reach = i128(@playhead) + steps
    wraps = Int(reach / length)
    if not repeats {
      wraps = min(wraps, @laps_left)
      @laps_left -= wraps
    }

    @playhead = Int(reach - i128(wraps) * length)
  }

  // If the count has no room for an early wrap, that waits for the next frame.
  if @has_early_wrap and wraps < Int.max_value() {
    @has_early_wrap = false
    wraps += 1
  }

  wraps
}
