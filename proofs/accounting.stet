// Why each kind of change to a pacer keeps its time accounted for.
part of pacer

spec fn Pacer.parts_held(self) -> Int { @backlog * @settings.step.numerator * @scale + @parts }

proof fn accruing_adds_up(before: Pacer, after: Pacer, now: Int) {
  spec ticks = if before.is_paused { 0 } else { now - before.last_reading }

  require after.settings == before.settings, after.scale == before.scale, after.last_reading == now
  require after.parts_held() == before.parts_held() + ticks * before.rate

  claim is_accounted_for(before, after, now, released: 0)

  spec total = before.held().plus(before.earned_by(now))
  prove total.top == after.held().top * before.speed.denominator
  prove after.held().equals(total)
  paying_nothing(after.held(), before.settings.step.exact())
}

proof fn rescaling_adds_up(before: Pacer, accrued: Pacer, after: Pacer, now: Int) {
  require is_accounted_for(before, accrued, now, released: 0)
  require after.held().equals(accrued.held())
  require after.settings == accrued.settings, after.last_reading == now
  claim is_accounted_for(before, after, now, released: 0)

  spec nothing = whole(0).times(before.settings.step.exact())
  exact.add_to_both(after.held(), accrued.held(), nothing)
}

proof fn paying_nothing(time: Exact, step: Exact) {
  require time.bottom > 0, step.bottom > 0
  claim time.plus(whole(0).times(step)).equals(time)
}

internal proof fn readable_in_parts(start: Pacer, now: Int) {
  spec step = start.settings.step
  spec ticks = if start.is_paused { 0 } else { now - start.last_reading }
  spec parts = start.parts_held() + ticks * start.rate

  require now >= start.last_reading

  claim start.can_read(now) == (parts < (1 << 63) * step.numerator * start.scale)

  scaling_keeps_order(
    parts,
    (1 << 63) * step.numerator * start.scale,
    start.speed.denominator * step.denominator,
  )
}

internal proof fn scaling_keeps_order(a: Int, b: Int, factor: Int) {
  require factor > 0
  claim (a < b) == (a * factor < b * factor)
}
