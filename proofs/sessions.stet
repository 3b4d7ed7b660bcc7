// How the claims about single calls add up over a session.
part of proved

proof fn starts_to_follow(subject: Pacer, line: Timeline) {
  require subject.settings == line.settings, subject.is_paused == line.is_paused
  require subject.speed.exact() == line.speed, subject.last_reading == line.reading
  require subject.played() == line.start, subject.held().equals(whole(0)), line.time == whole(0)
  require subject.owed() == 0, line.laps == 0
  claim follows(subject, line, Tally {})

  prove line.counted_by(line.reading).top == 0
}

// A pacer that follows a timeline would still agree with it at any later reading.
proof fn looks_ahead(subject: Pacer, line: Timeline, tally: Tally, now: Int) {
  spec settings = line.settings

  require follows(subject, line, tally), now >= subject.last_reading

  claim with_steps(subject.held_at(now), tally.released, settings).equals(line.counted_by(now))

  spec last = subject.last_reading
  spec earned = subject.earned_by(now)
  spec uncut = with_steps(subject.held().plus(earned), tally.released, settings)
  spec so_far = line.counted_by(last)
  time_adds_up(line, last, now)
  exact.swap_terms(subject.held(), earned, whole(tally.released).times(settings.step.exact()))
  exact.add_to_both(accounted(subject, tally.released), so_far, earned)
  prove uncut.equals(so_far.plus(earned))
  if settings.recording is some(recording) and not recording.repeats {
    spec step = settings.step.exact()
    spec end = whole(recording.length - line.into_last_lap()).times(step)
    spec ahead = with_steps(subject.held_at(now), tally.released, settings)

    // The pacer is as many steps nearer to the end as it has released.
    prove subject.into_last_lap() == line.into_last_lap() + tally.released
    exact.shift_limit(
      subject.held().plus(earned),
      recording.length - subject.into_last_lap(),
      tally.released,
      step,
    )
    prove ahead.equals(uncut.at_most(end))

    // The pacer cut its time at the last reading as well, and the timeline only cuts it now.
    exact.limit_twice(line.time_at(last), earned, end)
    exact.transitive(
      ahead,
      so_far.plus(earned).at_most(end),
      line.time_at(last).plus(earned).at_most(end),
    )
    exact.limit_both(line.time_at(last).plus(earned), line.time_at(now), end)
  } else {
    exact.transitive(uncut, so_far.plus(earned), line.time_at(now))
  }
}

proof fn time_adds_up(line: Timeline, last: Int, now: Int) {
  spec ticks = if line.is_paused { 0 } else { now - last }

  require line.time.bottom > 0, line.speed.bottom > 0

  claim line.time_at(last).plus(whole(ticks).times(line.speed)).equals(line.time_at(now))
}

// A pacer that takes a reading, and accounts for its time, agrees with the timeline there.
proof fn agrees_after_a_reading(
  before: Pacer,
  after: Pacer,
  line: Timeline,
  tally: Tally,
  now: Int,
  released: Int,
) {
  require follows(before, line, tally), now >= before.last_reading
  require is_accounted_for(before, after, now, released)
  claim accounted(after, tally.released + released).equals(line.counted_by(now))

  spec step = before.settings.step.exact()
  spec released_time = whole(tally.released).times(step)
  spec left = accounted(after, tally.released + released)
  looks_ahead(before, line, tally, now)
  exact.add_steps_in_two_lots(after.held(), released, tally.released, step)
  exact.add_to_both(accounted(after, released), before.held_at(now), released_time)
  exact.transitive(
    left,
    accounted(after, released).plus(released_time),
    before.held_at(now).plus(released_time),
  )
}

// A timeline that begins again from what another had at `last` counts the same time there.
proof fn timeline_restarts_with_the_same_time(
  time: Exact,
  line: Timeline,
  last: Int,
  next: Timeline,
) {
  require time.equals(line.counted_by(last)),
    line.time.bottom > 0,
    line.speed.bottom > 0,
    next.speed.bottom > 0
  require next.settings == line.settings, next.start == line.start, next.laps == line.laps
  require next.time == line.time_at(last)
  claim time.equals(next.counted_by(next.reading))

  prove next.time.equals(next.time_at(next.reading))
}

proof fn follows_a_switch(
  before: Pacer,
  after: Pacer,
  line: Timeline,
  tally: Tally,
  now: Int,
  repeats: Bool,
) {
  spec next = line.switched(now, repeats)

  require follows(before, line, tally), now >= before.last_reading
  require has_switched(before, after, now, repeats)
  require after.is_paused == before.is_paused, after.speed == before.speed

  claim follows(after, next, tally)

  spec step = line.settings.step.exact()
  spec released_time = whole(tally.released).times(step)
  spec total = accounted(after, tally.released)
  looks_ahead(before, line, tally, now)
  exact.add_to_both(after.held(), before.held_at(now), released_time)
  exact.transitive(total, before.held_at(now).plus(released_time), next.time)
  prove next.time.equals(next.time_at(now))
  if after.settings.recording is some(recording) and not repeats {
    // Both count the same whole steps by now, so they agree on which lap is the last.
    exact.in_steps(
      after.held(),
      after.backlog,
      after.fraction().exact(),
      tally.released,
      step,
      next.time,
    )
    exact.counts_whole_units(
      tally.released + after.backlog,
      after.fraction().exact(),
      step,
      next.time,
    )
    if before.is_repeating() {
      exact.laps_add_up(after.played() + after.backlog, tally.wraps, recording.length)
    }

    prove tally.wraps + after.owed() == next.laps

    // What `position` claims shows that none of the time so far is past the new end.
    spec left = recording.length - after.into_last_lap()
    prove after.position() is not none
    prove left + tally.released == recording.length - next.into_last_lap()
    exact.within_limit(after.held(), left, tally.released, step, next.time_at(now))
  }
}

proof fn keeps_following(
  before: Pacer,
  after: Pacer,
  line: Timeline,
  tally: Tally,
  event: Event,
  outcome: Outcome,
) {
  spec next = line.after(event, before.last_reading)

  require follows(before, line, tally), has_taken(before, after, event, outcome)

  claim follows(after, next, tally.after(event, outcome))

  if event.call is :seek(_) {
    starts_to_follow(after, next)
  } else if event.call is :reset_clock {
    timeline_restarts_with_the_same_time(
      accounted(after, tally.released),
      line,
      before.last_reading,
      next,
    )
  } else if event.call is :set_repeating(repeats) {
    follows_a_switch(before, after, line, tally, event.now, repeats)
  } else if event.call is :advance {
    agrees_after_a_reading(before, after, line, tally, event.now, outcome.released)
  } else {
    agrees_after_a_reading(before, after, line, tally, event.now, 0)
    timeline_restarts_with_the_same_time(accounted(after, tally.released), line, event.now, next)
  }
}

proof fn discards_the_rest(
  subject: Pacer,
  line: Timeline,
  tally: Tally,
  now: Int,
  discarded: Discarded,
) {
  spec settings = line.settings
  spec time = discarded.time(settings.step)

  require follows(subject, line, tally),
    now >= subject.last_reading,
    time.equals(subject.held_at(now))

  claim with_steps(time, tally.released, settings).equals(line.counted_by(now))

  spec released_time = whole(tally.released).times(settings.step.exact())
  looks_ahead(subject, line, tally, now)
  exact.add_to_both(time, subject.held_at(now), released_time)
}

proof fn same_speeds_when_empty(a: Pacer, b: Pacer, speed: Ratio) {
  spec now = a.last_reading

  require a.settings == b.settings, b.last_reading == now
  require a.held().equals(whole(0)), b.held().equals(whole(0))

  claim a.can_read(now) and b.can_read(now)
  claim a.can_represent(now, speed) == b.can_represent(now, speed)

  prove a.held_at(now).top == 0 and b.held_at(now).top == 0
  pacer.same_speeds(a.settings.step, a.held_at(now), b.held_at(now), 0, speed)
}

// Until a step comes out, a pacer still holds any fraction of one that it held before.
proof fn still_holds(fraction: Exact, before: Pacer, after: Pacer, now: Int) {
  spec step = before.settings.step.exact()

  require now >= before.last_reading, after.settings.step == before.settings.step
  require accounted(after, 0).equals(before.held_at(now))
    or after.held().equals(before.held_at(now))
  require fraction.times(step).is_at_most(before.held())

  claim fraction.times(step).is_at_most(after.held())

  // What `position` claims shows that none of what it held is past the end.
  prove (before.position() is none) == (before.settings.recording is none)
  prove before.held().is_at_most(before.held_at(now))
  prove after.held().equals(before.held_at(now))
}

proof fn holds_its_fraction(subject: Pacer) {
  spec step = subject.settings.step.exact()
  spec fraction = subject.fraction().exact()

  claim fraction.times(step).is_at_most(subject.held())
}

proof fn shows_what_it_holds(fraction: Exact, subject: Pacer) {
  spec step = subject.settings.step.exact()

  require subject.backlog == 0, fraction.bottom > 0
  require fraction.times(step).is_at_most(subject.held())

  claim fraction.is_at_most(subject.fraction().exact())

  spec shown = subject.fraction().exact()
  exact.fractions_keep_order_when_scaled(fraction, shown, step)
}
