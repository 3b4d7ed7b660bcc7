// Laws about whole sessions. Each is a function that makes the real calls, and it's only here to be
// proved. The package's users can't import it.

// A law says nothing about a session that panics.
must not panic

import ./exact { Exact, whole }
import ./pacer {
  Call, Count, Discarded, Frame, Pacer, Positive, Ratio, Refusal, Settings, fits, has_moved,
  has_switched, is_accounted_for, is_on_scale,
}
import ./ratio

// laws/ has what the laws are written with, and proofs/ has the reasons why they hold.
part laws/calls, laws/pairs, laws/timeline, proofs/pairs, proofs/scales, proofs/sessions

// ## Time

// Makes any calls at all, and carries on past those that are refused. The time that counts is then
// the time that's held, plus what was issued, dropped or discarded. The position is the last seek's
// target, or 0, plus the steps issued and dropped since, less the length for each wrap. That
// includes one that a switch has made at the end, and that a frame has yet to report.
pub fn all_time_is_accounted_for(
  start: Int,
  settings: Settings,
  events: [Event],
) -> ProofOnly<Bool> {
  claim result

  var subject = Pacer(start, settings)
  spec var last = start, line = first_timeline(start, settings), tally = Tally {}

  // Up to the last seek: the time that counted, and the time that was issued, dropped or discarded.
  spec var counted = whole(0), spent = whole(0)
  proof starts_to_follow(subject, line)
  for event in events {
    invariant line.settings.switched(false) == settings.switched(false)
    invariant subject.last_reading == last
    invariant follows(subject, line, tally)  // This covers the time since the last seek.
    invariant spent.equals(counted)          // This covers the time before it.

    spec before = subject
    outcome = make_call(edit subject, event) catch _ { continue }
    proof keeps_following(before, subject, line, tally, event, outcome)
    if outcome.discarded is some(discarded) {
      spec reported = with_steps(discarded.time(settings.step), tally.released, settings)
      proof discards_the_rest(before, line, tally, event.now, discarded)
      proof exact.add_equals(spent, counted, reported, line.counted_by(event.now))
      spec spent = spent.plus(reported)
      spec counted = counted.plus(line.counted_by(event.now))
    }

    spec line = line.after(event, last)
    spec tally = tally.after(event, outcome)
    spec last = event.now
  }

  spec since_seek = accounted(subject, tally.released)
  spec time_adds_up = spent.plus(since_seek).equals(counted.plus(line.counted_by(last)))
  spec position_adds_up = if settings.recording is some(recording) {
    subject.position() is some(position)
      and position
        == line.start + tally.released - (tally.wraps + subject.early_wraps()) * recording.length
  } else {
    subject.position() is none and tally.wraps == 0
  }

  proof_only(time_adds_up and position_adds_up)
}

// ## Reading often or seldom

// Two pacers get the same calls, but one is also read in between, and both carry on past those that
// are refused. Unless they part in one of the two ways that are numbered below, each seek discards
// the same fraction from both, and they agree whenever they end on the same reading.
pub fn extra_readings_change_nothing(
  start: Int,
  settings: Settings,
  entries: [Entry],
) -> ProofOnly<Bool> {
  claim result

  var often = Pacer(start, settings), seldom = Pacer(start, settings)
  spec var log = PairLog { line: first_timeline(start, settings) }
  proof starts_to_follow(often, log.line)
  for entry in entries {
    invariant both_follow(often, seldom, log)

    // 1. A reset forgets the time since the last reading, so an extra one just before it does
    // matter. During a pause, that time wouldn't have counted anyway.
    event = entry.event()
    is_apart = often.last_reading != seldom.last_reading
    if event.call is :reset_clock and is_apart and not often.is_paused { return proof_only(true) }

    spec before = (often, seldom)
    first = attempt(edit often, event)
    second = if entry is :shared(_) { attempt(edit seldom, event) } else { Outcome {} }

    // 2. Only one of them has paused, resumed, changed speed, switched or made a seek. That's
    // because the other couldn't take the reading, and never because of the speed or the target.
    if event.call is not :advance and (first.refusal is none) != (second.refusal is none) {
      proof agree_on_speeds(before.0, before.1, log, event)
      refusal = first.refusal else second.refusal
      return proof_only(refusal == :clock_ran_backwards or refusal == :too_many_steps)
    }

    proof both_keep_following(before, (often, seldom), log, entry, first, second)
    if first.discarded?.fraction != second.discarded?.fraction { return proof_only(false) }
    spec log = log.after(entry, first, second, last: before.0.last_reading)
  }

  proof if often.last_reading == seldom.last_reading { level_pacers_agree(often, seldom, log) }
  proof_only(often.last_reading != seldom.last_reading or agree(often, seldom, log))
}

// They have the same fraction, and the same total of steps issued, dropped, discarded and waiting.
// If as many are waiting in each, they have the same position too. Until the limit bites, an
// `advance` leaves none dropped or waiting.
spec fn agree(often: Pacer, seldom: Pacer, log: PairLog) -> Bool {
  often.fraction().exact().equals(seldom.fraction().exact())
    and log.often_total + often.backlog == log.seldom_total + seldom.backlog
    and (often.position() == seldom.position() or often.backlog != seldom.backlog)
}

// ## Recordings

// Makes any calls at all, and draws at the position plus the fraction after each frame. That's
// never behind where the last frame or seek left it, unless the frame reports a wrap.
pub fn frames_never_go_back(start: Int, settings: Settings, events: [Event]) -> ProofOnly<Bool> {
  proved require settings.recording is not none
  claim result

  var subject = Pacer(start, settings)
  spec var position = 0, fraction = whole(0), went_back = false
  for event in events {
    invariant not went_back and subject.settings.recording is not none
    invariant position <= subject.played() and 0 <= fraction.top < fraction.bottom

    // The fraction that was shown is still held, so the next frame has a step or no less of one.
    invariant fraction.times(subject.settings.step.exact()).is_at_most(subject.held())

    spec before = subject
    if event.call is :advance {
      frame = subject.advance(event.now) catch _ { continue }
      spec shown = whole(subject.position() else 0).plus(frame.fraction.exact())
      proof if frame.steps == 0 {
        still_holds(fraction, before, subject, event.now)
        shows_what_it_holds(fraction, subject)
      }

      proof if frame.wraps == 0 {
        exact.ordered_by_parts(position, fraction, subject.played(), frame.fraction.exact())
      }

      spec went_back = frame.wraps == 0 and not whole(position).plus(fraction).is_at_most(shown)
    } else {
      _ = make_call(edit subject, event) catch _ { continue }
      proof if event.call is not :seek(_) and event.call is not :reset_clock {
        still_holds(fraction, before, subject, event.now)
      }
    }

    if event.call is :advance | :seek(_) {
      spec position = subject.position() else 0
      spec fraction = subject.fraction().exact()
      proof holds_its_fraction(subject)
    }
  }

  proof_only(not went_back)
}

// Choosing what's already chosen has the same answer and the same effect as pausing a paused pacer,
// or resuming one that's running.
pub fn choosing_again_is_harmless(subject: Pacer, now: Int) -> ProofOnly<Bool> {
  proved require subject.settings.recording is not none
  claim result

  var switched = copy subject, other = copy subject
  first = attempt(edit switched, Event { now, call: :set_repeating(subject.is_repeating()) })
  second =
    attempt(edit other, Event { now, call: if subject.is_paused { :pause } else { :resume } })
  proof_only(first.refusal == second.refusal and identical(switched, other))
}

// Without a switch, a pacer keeps its settings, owes no wraps and makes none ahead of a frame. So
// the allowances that the other claims make for those never apply to it.
pub fn only_a_switch_puts_wraps_off(
  start: Int,
  settings: Settings,
  events: [Event],
) -> ProofOnly<Bool> {
  proved require every event in events { event.call is not :set_repeating(_) }
  claim result

  var subject = Pacer(start, settings)
  for event in events {
    invariant subject.settings == settings and subject.owed() == 0 and subject.early_wraps() == 0

    _ = attempt(edit subject, event)
  }

  proof_only(subject.settings == settings and subject.owed() == 0 and subject.early_wraps() == 0)
}

// ## Speeds

// If all of a session's speeds can be written over one denominator, then whether a speed fits on
// that scale is all that can stand in its way, however many came before it.
pub fn speeds_from_one_scale_never_pile_up(
  start: Int,
  settings: Settings,
  scale: Positive,
  events: [Event],
) -> ProofOnly<Bool> {
  proved require every event in events {
    if event.call is :set_speed(speed) { is_on_scale(scale, settings.step, speed.exact()) }
  }

  claim result

  var subject = Pacer(start, settings)
  spec var refused_what_fits = false
  for event in events {
    invariant subject.settings.step == settings.step and keeps_to_scale(scale, subject)

    spec before = subject
    outcome = make_call(edit subject, event) catch refusal {
      if refusal is :unrepresentable_speed and event.call is :set_speed(speed) {
        proof accepts_what_fits(scale, before, event.now, speed)
        spec refused_what_fits = refused_what_fits or fits(scale, settings.step, speed)
      }

      continue
    }

    proof if event.call is not :seek(_) and event.call is not :reset_clock {
      stays_on_scale(scale, before, subject, event.now, outcome.released)
    }
  }

  proof_only(not refused_what_fits)
}

// What that law asks of a speed that's written as Ratio(n, scale).
pub proof fn one_denominator_is_one_scale(n: Count, scale: Positive, step: Ratio) {
  claim is_on_scale(scale, step, Ratio(n, scale).exact())
  claim fits(scale, step, Ratio(n, scale))
    == (max(step.numerator * scale, max(step.denominator * scale, step.denominator * n))
      <= Int.max_value())

  spec speed = Ratio(n, scale)
  exact.ints_keep_order_when_scaled(Int.max_value(), step.denominator * n, speed.denominator)
}

// If any pacer with the same settings can hold this time at some speed, then this one can change to
// that speed, whatever its history. Every pacer keeps room to return to normal speed, so a speed
// that would only fit without that room is still refused.
pub fn no_speed_is_refused_needlessly(edit subject: Pacer, now: Int, other: Pacer) {
  proved require subject.can_read(now), other.settings == subject.settings
  proved require subject.held_at(now).equals(other.held())
  claim succeeds

  spec time = subject.held_at(now)
  proof pacer.represents_its_own_speed(other)
  proof pacer.same_speeds(other.settings.step, time, other.held(), 0, other.speed)
  subject.set_speed(now, other.speed)
}

// Whatever has happened to a pacer, it can go back to normal speed, however that's written.
pub fn normal_speed_is_always_open(edit subject: Pacer, n: Positive) {
  claim succeeds and subject.speed == Ratio(1)

  proof pacer.readable_in_parts(subject, subject.last_reading)
  proof ratio.equal_values_are_equal_ratios(Ratio(n, n), Ratio(1))
  subject.set_speed(subject.last_reading, Ratio(n, n))
}

// Whatever remainders have piled up, a seek leaves a pacer as open to speeds as a new one.
pub fn a_seek_clears_the_way_for_speeds(
  edit subject: Pacer,
  now: Int,
  target: Int,
  speed: Ratio,
) -> Bool {
  claim result

  var fresh = Pacer(now, subject.settings)
  _ = subject.seek(now, target) catch _ { return true }
  proof same_speeds_when_empty(subject, fresh, speed)
  event = Event { now, call: :set_speed(speed) }
  attempt(edit subject, event).refusal == attempt(edit fresh, event).refusal
}

// ## Throwing a backlog away

// Any pacer can throw away all that's waiting without moving, by a seek to its position, or to 0 if
// it has none. That works at its last reading, and at any other that a frame could take.
pub fn what_is_held_can_always_be_thrown_away(edit subject: Pacer, now: Int) {
  proved require now == subject.last_reading or subject.can_read(now)
  claim succeeds and subject.backlog == 0 and subject.fraction().numerator == 0
  claim subject.position() == (old subject).position()

  proof pacer.readable_in_parts(subject, subject.last_reading)
  _ = subject.seek(now, subject.position() else 0)
}

// However many steps were waiting, a seek to the position and a pause bring it to rest there.
pub fn a_seek_and_a_pause_stop_it_at_once(edit subject: Pacer, now: Int, later: Int) -> Frame {
  proved require subject.can_read(now), later >= now
  claim succeeds and result.steps + result.dropped + result.wraps == 0
  claim subject.position() == (old subject).position() and subject.fraction().numerator == 0

  _ = subject.seek(now, subject.position() else 0)
  subject.pause(now)
  subject.advance(later)
}

// After a seek to the position, no buttons that are pressed at that reading have any time or any
// wraps ahead of them. A finished recording is left out, since turning repeating on wraps it.
pub fn buttons_wait_for_nothing_after_a_seek(edit subject: Pacer, now: Int, buttons: [Call]) {
  proved require subject.can_read(now), not subject.is_finished()
  proved require every call in buttons {
    call is :pause | :resume | :set_speed(_) | :set_repeating(_)
  }

  claim succeeds and subject.held().equals(whole(0)) and subject.owed() == 0
  claim subject.position() == (old subject).position()

  _ = subject.seek(now, subject.position() else 0)
  for call in buttons {
    invariant subject.last_reading == now and subject.position() == (old subject).position()
    invariant subject.backlog == 0 and subject.fraction().numerator == 0 and subject.owed() == 0
    invariant subject.early_wraps() == 0 and not subject.is_finished()

    _ = attempt(edit subject, Event { now, call })
  }
}
