// Why speeds from one scale leave only remainders that are on that scale.
part of proved

spec fn keeps_to_scale(scale: Int, subject: Pacer) -> Bool {
  is_on_scale(scale, subject.settings.step, subject.speed.exact())
    and is_on_scale(scale, subject.settings.step, subject.held())
}

proof fn earns_on_scale(scale: Int, subject: Pacer, now: Int) {
  spec step = subject.settings.step

  require keeps_to_scale(scale, subject)

  claim is_on_scale(scale, step, subject.held_at(now))

  spec ticks = if subject.is_paused { 0 } else { now - subject.last_reading }
  spec per_tick = scale * step.denominator * subject.speed.numerator / subject.speed.denominator
  exact.whole_after_adding(
    scale * step.denominator,
    subject.held(),
    subject.earned_by(now),
    ticks * per_tick,
  )

  // A recording's end is a whole number of steps away.
  if subject.settings.recording is some(recording) {
    spec left = recording.length - subject.into_last_lap()
    exact.whole_if_equal(
      whole(scale * step.denominator).times(whole(left).times(step.exact())),
      scale * left * step.numerator,
    )
  }
}

proof fn stays_on_scale(scale: Int, before: Pacer, after: Pacer, now: Int, released: Int) {
  require keeps_to_scale(scale, before), after.settings.step == before.settings.step
  require accounted(after, released).equals(before.held_at(now))
  claim is_on_scale(scale, after.settings.step, after.held())

  // The time that's earned is on the scale, and so are the whole steps that are taken from it.
  earns_on_scale(scale, before, now)
  pacer.same_scales(scale, before.settings.step, before.held_at(now), after.held(), released)
}

proof fn accepts_what_fits(scale: Int, subject: Pacer, now: Int, speed: Ratio) {
  require scale >= 1, keeps_to_scale(scale, subject)
  require is_on_scale(scale, subject.settings.step, speed.exact())
  claim if fits(scale, subject.settings.step, speed) { subject.can_represent(now, speed) }

  // The time that would be held at `now` is on the scale too.
  if fits(scale, subject.settings.step, speed) { earns_on_scale(scale, subject, now) }
}
