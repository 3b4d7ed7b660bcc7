// How the claims about single calls add up over a session.
part of proved

proof fn carry_forward(
  before: Pacer,
  after: Pacer,
  now: Int,
  earlier: Int,
  released: Int,
  total: Exact,
) {
  require is_accounted_for(before, after, now, released)
  require accounted(before, earlier).equals(total)
  claim accounted(after, earlier + released).equals(total.plus(before.earned_by(now)))

  spec step = before.settings.step.exact()
  spec earned = before.earned_by(now)
  spec paid = whole(earlier).times(step)
  spec left = accounted(after, earlier + released)
  spec middle = before.held().plus(earned).plus(paid)
  split_payment(after.held(), released, earlier, step)
  exact.add_to_both(accounted(after, released), before.held().plus(earned), paid)
  exact.transitive(left, accounted(after, released).plus(paid), middle)
  exact.swap_terms(before.held(), earned, paid)

  // After the swap, the first two terms are the old total.
  exact.add_to_both(accounted(before, earlier), total, earned)
}

proof fn split_payment(time: Exact, first: Int, second: Int, unit: Exact) {
  require time.bottom > 0, unit.bottom > 0
  claim time.plus(whole(first + second).times(unit))
    .equals(time.plus(whole(first).times(unit)).plus(whole(second).times(unit)))
}

// Whether `behind` would account for the same time as `ahead` if it took the same last reading.
spec fn would_draw_level(ahead: Pacer, ahead_total: Int, behind: Pacer, behind_total: Int) -> Bool {
  caught_up = accounted(behind, behind_total).plus(behind.earned_by(ahead.last_reading))
  ahead.settings == behind.settings and accounted(ahead, ahead_total).equals(caught_up)
}

spec fn keeps_pace(ahead: Pacer, ahead_total: Int, behind: Pacer, behind_total: Int) -> Bool {
  ahead.speed == behind.speed
    and ahead.is_paused == behind.is_paused
    and would_draw_level(ahead, ahead_total, behind, behind_total)
}

proof fn start_level(a: Pacer, a_total: Int, b: Pacer, b_total: Int) {
  require a.settings == b.settings, a.last_reading == b.last_reading
  require accounted(a, a_total).equals(accounted(b, b_total))
  claim would_draw_level(a, a_total, b, b_total)

  spec time = accounted(b, b_total)
  prove time.equals(time.plus(b.earned_by(a.last_reading)))
}

proof fn run_ahead(
  before: Pacer,
  after: Pacer,
  earlier: Int,
  released: Int,
  behind: Pacer,
  behind_total: Int,
) {
  require keeps_pace(before, earlier, behind, behind_total)
  require is_accounted_for(before, after, after.last_reading, released)
  claim would_draw_level(after, earlier + released, behind, behind_total)

  spec now = after.last_reading
  level_at(before, earlier, behind, behind_total, now)
  carry_forward(before, after, now, earlier, released, accounted(before, earlier))
}

proof fn catch_up(
  ahead: Pacer,
  ahead_total: Int,
  before: Pacer,
  after: Pacer,
  earlier: Int,
  released: Int,
) {
  require would_draw_level(ahead, ahead_total, before, earlier)
  require is_accounted_for(before, after, ahead.last_reading, released)
  claim would_draw_level(ahead, ahead_total, after, earlier + released)

  spec time = accounted(before, earlier)
  carry_forward(before, after, ahead.last_reading, earlier, released, time)
  start_level(ahead, ahead_total, after, earlier + released)
}

proof fn either_way_round(a: Pacer, a_total: Int, b: Pacer, b_total: Int) {
  require keeps_pace(a, a_total, b, b_total)
  claim keeps_pace(b, b_total, a, a_total)

  level_at(a, a_total, b, b_total, b.last_reading)
  spec time = accounted(b, b_total)
  prove time.equals(time.plus(b.earned_by(b.last_reading)))
}

// Pacers that keep pace would account for the same time at any reading.
proof fn level_at(a: Pacer, a_total: Int, b: Pacer, b_total: Int, now: Int) {
  require keeps_pace(a, a_total, b, b_total)
  claim accounted(a, a_total)
    .plus(a.earned_by(now))
    .equals(accounted(b, b_total).plus(b.earned_by(now)))

  spec time = accounted(b, b_total)
  spec so_far = time.plus(b.earned_by(a.last_reading))
  spec first = if b.is_paused { 0 } else { a.last_reading - b.last_reading }
  spec second = if b.is_paused { 0 } else { now - a.last_reading }
  exact.add_to_both(accounted(a, a_total), so_far, a.earned_by(now))
  split_payment(time, first, second, b.speed.exact())
  exact.transitive(
    accounted(a, a_total).plus(a.earned_by(now)),
    so_far.plus(a.earned_by(now)),
    time.plus(b.earned_by(now)),
  )
}

// Each pacer has taken the reading or been left as it was, or else both were reset while level or
// paused.
proof fn both_move_on(
  a: Pacer,
  next_a: Pacer,
  a_total: Int,
  a_released: Int,
  b: Pacer,
  next_b: Pacer,
  b_total: Int,
  b_released: Int,
) {
  spec a_moved = is_accounted_for(a, next_a, next_a.last_reading, a_released)
  spec b_moved = is_accounted_for(b, next_b, next_b.last_reading, b_released)
  spec a_stayed = a_released == 0 and identical(a, next_a)
  spec b_stayed = b_released == 0 and identical(b, next_b)
  spec are_level = next_a.last_reading == next_b.last_reading
  spec were_reset = (a.last_reading == b.last_reading or a.is_paused)
    and are_level
    and next_a.settings == a.settings
    and next_b.settings == b.settings
    and accounted(next_a, a_total + a_released) == accounted(a, a_total)
    and accounted(next_b, b_total + b_released) == accounted(b, b_total)

  require keeps_pace(a, a_total, b, b_total)
  require next_a.speed == next_b.speed, next_a.is_paused == next_b.is_paused
  require (a_moved and b_moved and are_level)
    or (a_moved and b_stayed)
    or (a_stayed and b_moved)
    or (a_stayed and b_stayed)
    or were_reset

  claim keeps_pace(next_a, a_total + a_released, next_b, b_total + b_released)

  if a_moved and b_moved and are_level {
    run_ahead(a, next_a, a_total, a_released, b, b_total)
    catch_up(next_a, a_total + a_released, b, next_b, b_total, b_released)
  } else if a_moved and b_stayed {
    run_ahead(a, next_a, a_total, a_released, b, b_total)
  } else if a_stayed and b_moved {
    run_ahead(b, next_b, b_total, b_released, a, a_total)
    either_way_round(next_b, b_total + b_released, a, a_total)
  } else if were_reset {
    spec time = accounted(b, b_total)
    exact.transitive(accounted(a, a_total), time.plus(b.earned_by(a.last_reading)), time)
    start_level(next_a, a_total + a_released, next_b, b_total + b_released)
  }
}

// At any reading, the times that they'd hold differ by whole steps, which suit every scale.
proof fn agree_on_speeds(a: Pacer, a_total: Int, b: Pacer, b_total: Int, event: Event) {
  require keeps_pace(a, a_total, b, b_total)
  claim if event.call is :set_speed(speed) {
    a.can_represent(event.now, speed) == b.can_represent(event.now, speed)
  }

  if event.call is :set_speed(speed) {
    spec step = a.settings.step
    spec a_held = a.held().plus(a.earned_by(event.now))
    spec b_held = b.held().plus(b.earned_by(event.now))
    level_at(a, a_total, b, b_total, event.now)
    exact.swap_terms(a.held(), a.earned_by(event.now), whole(a_total).times(step.exact()))
    exact.swap_terms(b.held(), b.earned_by(event.now), whole(b_total).times(step.exact()))
    move_payment(a_held, a_total, b_held, b_total, step.exact())
    pacer.same_speeds(step, a_held, b_held, b_total - a_total, speed)
  }
}

proof fn move_payment(a: Exact, m: Int, b: Exact, n: Int, unit: Exact) {
  require a.bottom > 0, b.bottom > 0, unit.bottom > 0
  require a.plus(whole(m).times(unit)).equals(b.plus(whole(n).times(unit)))
  claim a.equals(b.plus(whole(n - m).times(unit)))
}

// There's only one way to split a time into whole steps and a fraction that's less than 1.
proof fn same_time_same_steps(a: Pacer, a_total: Int, b: Pacer, b_total: Int) {
  require a.last_reading == b.last_reading, would_draw_level(a, a_total, b, b_total)
  claim a_total + a.backlog == b_total + b.backlog
  claim a.fraction().exact().equals(b.fraction().exact())

  spec step = a.settings.step.exact()
  spec a_steps = whole(a_total + a.backlog).plus(a.fraction().exact())
  spec b_steps = whole(b_total + b.backlog).plus(b.fraction().exact())
  spec time = accounted(b, b_total)
  exact.transitive(accounted(a, a_total), time.plus(b.earned_by(a.last_reading)), time)

  // Write both times as a number of steps, and then divide by the step.
  in_steps(a, a_total)
  in_steps(b, b_total)
  exact.transitive(a_steps.times(step), accounted(a, a_total), accounted(b, b_total))
  exact.cancel(a_steps, b_steps, step)
  exact.one_whole_part(
    a_total + a.backlog,
    a.fraction().exact(),
    b_total + b.backlog,
    b.fraction().exact(),
  )
}

proof fn in_steps(subject: Pacer, total: Int) {
  spec step = subject.settings.step.exact()
  spec fraction = subject.fraction().exact()

  claim accounted(subject, total).equals(whole(total + subject.backlog).plus(fraction).times(step))
}
