// Why two pacers that follow one timeline agree, however often each is read.
part of proved

proof fn both_keep_following(
  before: (Pacer, Pacer),
  after: (Pacer, Pacer),
  log: PairLog,
  entry: Entry,
  first: Outcome,
  second: Outcome,
) {
  spec event = entry.event()
  spec next = log.after(entry, first, second, last: before.0.last_reading)

  require both_follow(before.0, before.1, log), has_tried(before.0, after.0, event, first)
  require if entry is :shared(_) {
    has_tried(before.1, after.1, event, second)
  } else {
    identical(after.1, before.1) and second == Outcome {}
  }

  // They haven't parted.
  require event.call is :advance or (first.refusal is none) == (second.refusal is none)
  require if event.call is :reset_clock {
    before.0.last_reading == before.1.last_reading or before.0.is_paused
  }

  claim both_follow(after.0, after.1, next)
  claim first.discarded?.fraction == second.discarded?.fraction

  if first.discarded is some(one) and second.discarded is some(other) {
    discard_alike(
      before.0, log.often_tally, one, before.1, log.seldom_tally, other, log.line, event.now,
    )
  }

  if first.refusal is none {
    keeps_following(before.0, after.0, log.line, log.often_tally, event, first)
  }

  if entry is :shared(_) and second.refusal is none {
    keeps_following(before.1, after.1, log.line, log.seldom_tally, event, second)
  }
}

// At any reading, the times that they'd hold differ by whole steps, which suit every scale.
proof fn agree_on_speeds(a: Pacer, b: Pacer, log: PairLog, event: Event) {
  spec now = event.now

  require both_follow(a, b, log)

  claim if event.call is :set_speed(speed) and now >= max(a.last_reading, b.last_reading) {
    a.can_represent(now, speed) == b.can_represent(now, speed)
  }

  if event.call is :set_speed(speed) and now >= max(a.last_reading, b.last_reading) {
    spec step = log.line.settings.step
    looks_ahead(a, log.line, log.often_tally, now)
    looks_ahead(b, log.line, log.seldom_tally, now)
    exact.move_steps_across(
      a.held_at(now),
      log.often_tally.released,
      b.held_at(now),
      log.seldom_tally.released,
      step.exact(),
    )
    pacer.same_speeds(
      step,
      a.held_at(now),
      b.held_at(now),
      log.seldom_tally.released - log.often_tally.released,
      speed,
    )
  }
}

proof fn discard_alike(
  a: Pacer,
  a_tally: Tally,
  from_a: Discarded,
  b: Pacer,
  b_tally: Tally,
  from_b: Discarded,
  line: Timeline,
  now: Int,
) {
  spec step = line.settings.step

  require follows(a, line, a_tally), now >= a.last_reading, from_a.time(step).equals(a.held_at(now))
  require follows(b, line, b_tally), now >= b.last_reading, from_b.time(step).equals(b.held_at(now))
  require from_a.fraction.numerator < from_a.fraction.denominator
  require from_b.fraction.numerator < from_b.fraction.denominator

  claim a_tally.released + from_a.steps == b_tally.released + from_b.steps
  claim from_a.fraction == from_b.fraction

  discards_the_rest(a, line, a_tally, now, from_a)
  discards_the_rest(b, line, b_tally, now, from_b)
  exact.in_steps(
    from_a.time(step),
    from_a.steps,
    from_a.fraction.exact(),
    a_tally.released,
    step.exact(),
    line.counted_by(now),
  )
  exact.in_steps(
    from_b.time(step),
    from_b.steps,
    from_b.fraction.exact(),
    b_tally.released,
    step.exact(),
    line.counted_by(now),
  )
  ratio.same_time_same_steps(
    a_tally.released + from_a.steps,
    from_a.fraction,
    b_tally.released + from_b.steps,
    from_b.fraction,
    step,
    line.counted_by(now),
  )
}

proof fn level_pacers_agree(a: Pacer, b: Pacer, log: PairLog) {
  require both_follow(a, b, log), a.last_reading == b.last_reading
  claim log.often_tally.released + a.backlog == log.seldom_tally.released + b.backlog
  claim a.fraction() == b.fraction()
  claim if a.backlog == b.backlog { a.position() == b.position() }

  spec step = log.line.settings.step
  spec time = log.line.counted_by(a.last_reading)
  exact.in_steps(
    a.held(),
    a.backlog,
    a.fraction().exact(),
    log.often_tally.released,
    step.exact(),
    time,
  )
  exact.in_steps(
    b.held(),
    b.backlog,
    b.fraction().exact(),
    log.seldom_tally.released,
    step.exact(),
    time,
  )
  ratio.same_time_same_steps(
    log.often_tally.released + a.backlog,
    a.fraction(),
    log.seldom_tally.released + b.backlog,
    b.fraction(),
    step,
    time,
  )
  if log.line.settings.recording is some(recording) and a.backlog == b.backlog {
    // Their positions are whole laps apart, and both are in the recording.
    spec laps = log.seldom_tally.wraps + b.early_wraps() - log.often_tally.wraps - a.early_wraps()
    prove (a.position() else 0) - (b.position() else 0) == laps * recording.length
    prove laps == 0
  }
}
