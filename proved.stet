// Laws about whole sessions. Each is a function that makes the real calls, and it's only here to be
// proved. The package's users can't import it.

// A law says nothing about a session that panics.
must not panic

import ./exact { Exact, whole }
import ./pacer {
  Count, Pacer, Positive, Ratio, Refusal, Settings, fits, is_accounted_for, is_on_scale,
}
import ./ratio

part proofs/scales, proofs/sessions

pub type Call = advance | pause | resume | set_speed(Ratio) | reset_clock
pub data Event { now: Int, call: Call }

// The time that a pacer holds, plus that of the steps that it has issued or dropped so far.
spec fn accounted(subject: Pacer, released: Int) -> Exact {
  subject.held().plus(whole(released).times(subject.settings.step.exact()))
}

// Makes any calls at all, and carries on past those that are refused. Beside the pacer, it keeps
// its own record of the clock, the pauses and the speeds.
pub fn all_time_is_accounted_for(
  start: Int,
  settings: Settings,
  events: [Event],
) -> ProofOnly<Bool> {
  claim result

  var subject = Pacer(start, settings)
  spec var last = start, is_paused = false, speed = subject.speed
  spec var scaled_time = whole(0), released = 0
  for event in events {
    invariant subject.settings == settings and subject.last_reading == last
    invariant subject.is_paused == is_paused and subject.speed == speed
    invariant accounted(subject, released).equals(scaled_time)

    spec before = subject
    steps = make_call(edit subject, event) catch _ { continue }
    if event.call is not :reset_clock {
      spec earned = whole(if is_paused { 0 } else { event.now - last }).times(speed.exact())
      proof carry_forward(before, subject, event.now, released, steps, scaled_time)
      spec scaled_time = scaled_time.plus(earned)
    }

    spec released += steps
    spec last = event.now
    spec is_paused = event.call is :pause or (is_paused and event.call is not :resume)
    spec speed = if event.call is :set_speed(chosen) { chosen } else { speed }
  }

  proof_only(accounted(subject, released).equals(scaled_time))
}

pub type Entry = extra_reading(Int) | shared(Event)

// Two pacers get the same calls, but one is also read in between, and both carry on past those that
// are refused. If they end on the same reading, they have the same fraction, and the same total of
// steps issued, dropped and waiting. Until the limit bites, an `advance` leaves none dropped or
// waiting. The two early returns are the only ways for them to part.
pub fn extra_readings_change_nothing(
  start: Int,
  settings: Settings,
  entries: [Entry],
) -> ProofOnly<Bool> {
  claim result

  var often = Pacer(start, settings), seldom = Pacer(start, settings)
  spec var often_total = 0, seldom_total = 0
  proof start_level(often, 0, seldom, 0)
  for entry in entries {
    invariant keeps_pace(often, often_total, seldom, seldom_total)

    event = match entry {
      :extra_reading(now) => Event { now, call: :advance }
      :shared(event) => event
    }

    // A reset forgets the time since the last reading, so an extra one just before it does matter.
    // During a pause, that time wouldn't have counted anyway.
    is_apart = often.last_reading != seldom.last_reading
    if event.call is :reset_clock and is_apart and not often.is_paused { return proof_only(true) }

    spec often_before = often
    spec seldom_before = seldom
    first = attempt(edit often, event)
    second = if entry is :shared(_) { attempt(edit seldom, event) } else { Outcome {} }

    // Only one of them has paused, resumed or changed speed. That's because the other couldn't take
    // the reading, and never because it couldn't represent the speed.
    if event.call is not :advance and (first.refusal is none) != (second.refusal is none) {
      proof agree_on_speeds(often_before, often_total, seldom_before, seldom_total, event)
      return proof_only((first.refusal else second.refusal) != :unrepresentable_speed)
    }

    proof both_move_on(
      often_before, often, often_total, first.released, seldom_before, seldom, seldom_total,
      second.released,
    )
    spec often_total += first.released
    spec seldom_total += second.released
  }

  spec same_steps = often_total + often.backlog == seldom_total + seldom.backlog
  spec same_fraction = often.fraction().exact().equals(seldom.fraction().exact())
  spec is_level = often.last_reading == seldom.last_reading
  proof if is_level {
    same_time_same_steps(often, often_total, seldom, seldom_total)
  }

  proof_only(if is_level { same_steps and same_fraction } else { true })
}

// If all of a session's speeds can be written over one denominator, then whether a speed fits on
// that scale is all that can stand in its way, however many came before it.
pub fn speeds_from_one_scale_never_pile_up(
  start: Int,
  settings: Settings,
  scale: Positive,
  events: [Event],
) -> ProofOnly<Bool> {
  proved require every event in events {
    if event.call is :set_speed(speed) { is_on_scale(scale, settings.step, speed.exact()) }
  }

  claim result

  var subject = Pacer(start, settings)
  spec var refused_what_fits = false
  for event in events {
    invariant subject.settings == settings and keeps_to_scale(scale, subject)

    spec before = subject
    steps = make_call(edit subject, event) catch refusal {
      if refusal is :unrepresentable_speed and event.call is :set_speed(speed) {
        proof accepts_what_fits(scale, before, event.now, speed)
        spec refused_what_fits = refused_what_fits or fits(scale, settings.step, speed)
      }

      continue
    }

    proof if event.call is not :reset_clock {
      stays_on_scale(scale, before, subject, event.now, steps)
    }
  }

  proof_only(not refused_what_fits)
}

// What that law asks of a speed that's written as Ratio(n, scale).
pub proof fn one_denominator_is_one_scale(n: Count, scale: Positive, step: Ratio) {
  claim is_on_scale(scale, step, Ratio(n, scale).exact())
  claim fits(scale, step, Ratio(n, scale))
    == (max(step.numerator * scale, max(step.denominator * scale, step.denominator * n))
      <= Int.max_value())

  spec speed = Ratio(n, scale)
  pacer.scaling_keeps_order(Int.max_value(), step.denominator * n, speed.denominator)
}

// If any pacer at all can hold this time at some speed, then this one can change to that speed. It
// doesn't use the rule for speeds, so it shows that the rule asks for no more than it needs to.
pub fn no_speed_is_refused_needlessly(edit subject: Pacer, now: Int, other: Pacer) {
  proved require subject.can_read(now), other.settings == subject.settings
  proved require subject.held().plus(subject.earned_by(now)).equals(other.held())
  claim succeeds

  spec time = subject.held().plus(subject.earned_by(now))
  proof pacer.represents_its_own_speed(other)
  proof pacer.same_speeds(other.settings.step, time, other.held(), 0, other.speed)
  subject.set_speed(now, other.speed)
}

// Whatever has happened to a pacer, it can go back to normal speed, however that's written.
pub fn normal_speed_is_always_open(edit subject: Pacer, n: Positive) {
  claim succeeds and subject.speed == Ratio(1)

  proof pacer.readable_in_parts(subject, subject.last_reading)
  proof ratio.equal_values_are_equal_ratios(Ratio(n, n), Ratio(1))
  subject.set_speed(subject.last_reading, Ratio(n, n))
}

data Outcome { released: Int = 0, refusal: Refusal? = none }

fn attempt(edit subject: Pacer, event: Event) -> Outcome {
  released = make_call(edit subject, event) catch refusal { return Outcome { refusal } }
  Outcome { released }
}

spec fn accepts(subject: Pacer, event: Event) -> Bool {
  match event.call {
    :advance | :pause | :resume => subject.can_read(event.now)
    :set_speed(speed) => subject.can_read(event.now) and subject.can_represent(event.now, speed)
    :reset_clock => true
  }
}

// Returns how many steps were issued or dropped.
fn make_call(edit subject: Pacer, event: Event) -> Int {
  claim succeeds == accepts(old subject, event)
  claim if fails refusal { refusal == (old subject).reason_to_refuse(event.now) }
  claim if fails { identical(subject, old subject) }
  claim if succeeds and event.call is not :reset_clock {
    is_accounted_for(old subject, subject, event.now, result)
  }

  match event.call {
    :advance => {
      frame = subject.advance(event.now)
      return frame.steps + frame.dropped
    }
    :pause => subject.pause(event.now)
    :resume => subject.resume(event.now)
    :set_speed(speed) => subject.set_speed(event.now, speed)
    :reset_clock => subject.reset_clock(event.now)
  }

  0
}
