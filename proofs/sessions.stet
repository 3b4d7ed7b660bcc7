// How the claims about single calls add up over a session.
part of proved

proof fn carry_forward(
  before: Pacer,
  after: Pacer,
  now: Int,
  earlier: Int,
  released: Int,
  total: Exact,
) {
  require is_accounted_for(before, after, now, released)
  require accounted(before, earlier).equals(total)
  claim accounted(after, earlier + released).equals(total.plus(before.earned_by(now)))

  spec step = before.settings.step.exact()
  spec earned = before.earned_by(now)
  spec paid = whole(earlier).times(step)
  spec left = accounted(after, earlier + released)
  spec middle = before.held().plus(earned).plus(paid)
  split_payment(after.held(), released, earlier, step)
  exact.add_to_both(accounted(after, released), before.held().plus(earned), paid)
  exact.transitive(left, accounted(after, released).plus(paid), middle)
  exact.swap_terms(before.held(), earned, paid)

  // After the swap, the first two terms are the old total.
  exact.add_to_both(accounted(before, earlier), total, earned)
}

proof fn split_payment(time: Exact, first: Int, second: Int, unit: Exact) {
  require time.bottom > 0, unit.bottom > 0
  claim time.plus(whole(first + second).times(unit))
    .equals(time.plus(whole(first).times(unit)).plus(whole(second).times(unit)))
}

// Whether `behind` would account for the same time as `ahead` if it took the same last reading.
spec fn would_draw_level(ahead: Pacer, ahead_total: Int, behind: Pacer, behind_total: Int) -> Bool {
  caught_up = accounted(behind, behind_total).plus(behind.earned_by(ahead.last_reading))
  ahead.settings == behind.settings and accounted(ahead, ahead_total).equals(caught_up)
}

spec fn keeps_pace(ahead: Pacer, ahead_total: Int, behind: Pacer, behind_total: Int) -> Bool {
  ahead.speed == behind.speed
    and ahead.is_paused == behind.is_paused
    and would_draw_level(ahead, ahead_total, behind, behind_total)
}

proof fn start_level(a: Pacer, a_total: Int, b: Pacer, b_total: Int) {
  require a.settings == b.settings, a.last_reading == b.last_reading
  require accounted(a, a_total).equals(accounted(b, b_total))
  claim would_draw_level(a, a_total, b, b_total)

  spec time = accounted(b, b_total)
  prove time.equals(time.plus(b.earned_by(a.last_reading)))
}

proof fn run_ahead(
  before: Pacer,
  after: Pacer,
  earlier: Int,
  released: Int,
  behind: Pacer,
  behind_total: Int,
) {
  require keeps_pace(before, earlier, behind, behind_total)
  require is_accounted_for(before, after, after.last_reading, released)
  claim would_draw_level(after, earlier + released, behind, behind_total)

  spec now = after.last_reading
  spec time = accounted(behind, behind_total)
  spec so_far = time.plus(behind.earned_by(before.last_reading))
  carry_forward(before, after, now, earlier, released, so_far)
  spec first = if behind.is_paused { 0 } else { before.last_reading - behind.last_reading }
  spec second = if behind.is_paused { 0 } else { now - before.last_reading }
  split_payment(time, first, second, behind.speed.exact())
  exact.transitive(
    accounted(after, earlier + released),
    so_far.plus(before.earned_by(now)),
    time.plus(behind.earned_by(now)),
  )
}

proof fn catch_up(
  ahead: Pacer,
  ahead_total: Int,
  before: Pacer,
  after: Pacer,
  earlier: Int,
  released: Int,
) {
  require would_draw_level(ahead, ahead_total, before, earlier)
  require is_accounted_for(before, after, ahead.last_reading, released)
  claim would_draw_level(ahead, ahead_total, after, earlier + released)

  spec time = accounted(before, earlier)
  carry_forward(before, after, ahead.last_reading, earlier, released, time)
  start_level(ahead, ahead_total, after, earlier + released)
}

// There's only one way to split a time into whole steps and a fraction that's less than 1.
proof fn same_time_same_steps(a: Pacer, a_total: Int, b: Pacer, b_total: Int) {
  require a.last_reading == b.last_reading, would_draw_level(a, a_total, b, b_total)
  claim a_total + a.backlog == b_total + b.backlog
  claim a.fraction().exact().equals(b.fraction().exact())

  spec step = a.settings.step.exact()
  spec a_steps = whole(a_total + a.backlog).plus(a.fraction().exact())
  spec b_steps = whole(b_total + b.backlog).plus(b.fraction().exact())
  spec time = accounted(b, b_total)
  exact.transitive(accounted(a, a_total), time.plus(b.earned_by(a.last_reading)), time)

  // Write both times as a number of steps, and then divide by the step.
  in_steps(a, a_total)
  in_steps(b, b_total)
  exact.transitive(a_steps.times(step), accounted(a, a_total), accounted(b, b_total))
  exact.cancel(a_steps, b_steps, step)
  exact.one_whole_part(
    a_total + a.backlog,
    a.fraction().exact(),
    b_total + b.backlog,
    b.fraction().exact(),
  )
}

proof fn in_steps(subject: Pacer, total: Int) {
  spec step = subject.settings.step.exact()
  spec fraction = subject.fraction().exact()

  claim accounted(subject, total).equals(whole(total + subject.backlog).plus(fraction).times(step))
}
