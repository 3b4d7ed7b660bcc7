// Lets a law make any of the pacer's calls, and says what each one does.
part of proved

pub data Event { now: Int, call: Call }

// `released` is how many steps were issued or dropped.
data Outcome {
  released: Int = 0,
  wraps: Int = 0,
  discarded: Discarded? = none,
  refusal: Refusal? = none,
}

fn make_call(edit subject: Pacer, event: Event) -> Outcome {
  claim succeeds == ((old subject).refusal_of(event.call, event.now) is none)
  claim if fails refusal { refusal == (old subject).refusal_of(event.call, event.now) }
  claim if fails { identical(subject, old subject) }
  claim if succeeds {
    result.refusal is none and has_taken(old subject, subject, event, result)
  }

  match event.call {
    :advance => {
      frame = subject.advance(event.now)
      return Outcome { released: frame.steps + frame.dropped, wraps: frame.wraps }
    }
    :pause => subject.pause(event.now)
    :resume => subject.resume(event.now)
    :set_speed(speed) => subject.set_speed(event.now, speed)
    :set_repeating(repeats) => subject.set_repeating(event.now, repeats)
    :seek(target) => return Outcome { discarded: subject.seek(event.now, target) }
    :reset_clock => subject.reset_clock(event.now)
  }

  Outcome {}
}

fn attempt(edit subject: Pacer, event: Event) -> Outcome {
  make_call(edit subject, event) catch refusal { Outcome { refusal } }
}

// What the claims about a call say of one that was accepted.
spec fn has_taken(before: Pacer, after: Pacer, event: Event, outcome: Outcome) -> Bool {
  is_paused = event.call is :pause or (before.is_paused and event.call is not :resume)
  speed = if event.call is :set_speed(chosen) { chosen } else { before.speed }
  has_moved_on = match event.call {
    :seek(target) => outcome.discarded is some(discarded)
      and discarded.time(before.settings.step).equals(before.held_at(event.now))
      and discarded.fraction.numerator < discarded.fraction.denominator
      and after.held().equals(whole(0))
      and after.played() == before.settings.landing_for(target)
      and after.owed() == 0
    :set_repeating(repeats) => has_switched(before, after, event.now, repeats)
    :reset_clock => after.held() == before.held() and has_moved(before, after, 0, 0)
    else => is_accounted_for(before, after, event.now, outcome.released)
      and has_moved(before, after, outcome.released, outcome.wraps)
  }

  has_moved_on
    and outcome.released >= 0
    and outcome.wraps >= 0
    and (event.call is :set_repeating(_) or after.settings == before.settings)
    and (event.call is :set_repeating(_) or after.early_wraps() <= before.early_wraps())
    and after.last_reading == event.now
    and after.is_paused == is_paused
    and after.speed == speed
    and (event.call is :reset_clock or event.now >= before.last_reading)
    and (event.call is :advance or (outcome.released == 0 and outcome.wraps == 0))
    and (event.call is :seek(_) or outcome.discarded is none)
}

// What `attempt` leaves, whether or not the call was accepted.
spec fn has_tried(before: Pacer, after: Pacer, event: Event, outcome: Outcome) -> Bool {
  if outcome.refusal is none { return has_taken(before, after, event, outcome) }
  identical(after, before) and outcome == Outcome { refusal: outcome.refusal }
}
