// Why each kind of change to a pacer keeps its time accounted for.
part of pacer

spec fn Pacer.parts_held(self) -> Int { @backlog * @settings.step.numerator * @scale + @parts }

// The parts that would be held at `now` if nothing stopped.
spec fn Pacer.parts_by(self, now: Int) -> Int {
  @parts_held() + (if @is_paused { 0 } else { now - @last_reading }) * @rate
}

// The parts that would be held at `now`.
spec fn Pacer.parts_at(self, now: Int) -> Int {
  if @settings.recording is some(recording) and not recording.repeats {
    return min(
      @parts_by(now),
      (recording.length - @into_last_lap()) * @settings.step.numerator * @scale,
    )
  }

  @parts_by(now)
}

proof fn accruing_adds_up(before: Pacer, after: Pacer, now: Int) {
  require after.settings == before.settings, after.scale == before.scale, after.last_reading == now
  require after.parts_held() == before.parts_at(now)
  claim is_accounted_for(before, after, now, released: 0)

  spec step = before.settings.step.exact()
  if before.settings.recording is some(recording) and not recording.repeats {
    spec left = recording.length - before.into_last_lap()
    compares_in_parts(before, now, left)
    if before.parts_by(now) >= left * step.top * before.scale { holds_whole_steps(after, left) }
  }

  if before.parts_at(now) == before.parts_by(now) {
    spec total = before.held().plus(before.earned_by(now))
    prove after.held().equals(total)
  }

  exact.add_no_steps(after.held(), step)
}

proof fn holds_whole_steps(subject: Pacer, steps: Int) {
  require subject.parts_held() == steps * subject.settings.step.numerator * subject.scale
  claim subject.held().equals(whole(steps).times(subject.settings.step.exact()))
}

proof fn holds_at_most(subject: Pacer, steps: Int) {
  spec step = subject.settings.step

  require subject.backlog + min(subject.parts, 1) <= steps

  claim subject.held().is_at_most(whole(steps).times(step.exact()))

  prove subject.parts_held() <= steps * step.numerator * subject.scale
}

proof fn discarding_adds_up(before: Pacer, accrued: Pacer, now: Int) {
  spec step = before.settings.step.exact()
  spec discarded = whole(accrued.backlog).plus(accrued.fraction().exact()).times(step)

  require is_accounted_for(before, accrued, now, released: 0)

  claim discarded.equals(before.held_at(now))

  exact.add_no_steps(accrued.held(), step)
  exact.transitive(accrued.held(), accrued.held().plus(whole(0).times(step)), before.held_at(now))
}

proof fn rescaling_adds_up(before: Pacer, accrued: Pacer, after: Pacer, now: Int) {
  require is_accounted_for(before, accrued, now, released: 0)
  require after.held().equals(accrued.held())
  require after.settings == accrued.settings, after.last_reading == now
  claim is_accounted_for(before, after, now, released: 0)

  spec nothing = whole(0).times(before.settings.step.exact())
  exact.add_to_both(after.held(), accrued.held(), nothing)
}

internal proof fn readable_in_parts(start: Pacer, now: Int) {
  spec too_many = (1 << 63) * start.settings.step.numerator * start.scale

  require now >= start.last_reading

  claim start.can_read(now) == (start.parts_at(now) < too_many)

  compares_in_parts(start, now, 1 << 63)
  if start.settings.recording is some(recording) and not recording.repeats {
    spec left = recording.length - start.into_last_lap()
    spec step = start.settings.step
    compares_in_parts(start, now, left)
    if start.parts_by(now) < left * step.numerator * start.scale {
      // The end cuts nothing off.
      prove start.held_at(now) == start.held().plus(start.earned_by(now))
    } else {
      // It holds just the steps that are left.
      prove start.held_at(now) == whole(left).times(step.exact())
      exact.ints_keep_order_when_scaled(left, 1 << 63, step.numerator * start.scale)
      exact.ints_keep_order_when_scaled(left, 1 << 63, step.numerator * step.denominator)
      prove start.can_read(now) == (left < 1 << 63)
    }
  }
}

// Once the end is due, only the steps that are left before it can be too many.
proof fn readable_at_end(start: Pacer, now: Int, left: Int) {
  spec per_step = start.settings.step.numerator * start.scale

  require now >= start.last_reading, start.parts_by(now) >= left * per_step
  require start.settings.recording is some(recording)
    and not recording.repeats
    and left == recording.length - start.into_last_lap()

  claim start.can_read(now) == (left < 1 << 63)

  readable_in_parts(start, now)
}

proof fn compares_in_parts(start: Pacer, now: Int, steps: Int) {
  spec step = start.settings.step
  spec total = start.held().plus(start.earned_by(now))

  claim total.is_less_than(whole(steps).times(step.exact()))
    == (start.parts_by(now) < steps * step.numerator * start.scale)

  // Both sides of the comparison are counts of parts, times the same factor.
  spec factor = start.speed.denominator * step.denominator
  spec limit = whole(steps).times(step.exact())
  spec parts = steps * step.numerator * start.scale
  prove total.top == start.parts_by(now) * start.speed.denominator
    and total.top * limit.bottom == start.parts_by(now) * factor
    and limit.top * total.bottom == parts * factor

  // That factor is positive, so it doesn't change which is less.
  exact.ints_keep_order_when_scaled(start.parts_by(now), parts, factor)
}
