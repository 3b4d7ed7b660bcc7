// Laws about whole sessions. Each is a function that makes the real calls, and it's only here to be
// proved. The package's users can't import it.
import ./exact { Exact, whole }
import ./pacer { Pacer, Ratio, Settings, is_accounted_for }

part proofs/sessions

pub type Call = advance | pause | resume | set_speed(Ratio) | reset_clock
pub data Event { now: Int, call: Call }

// The time that a pacer holds, plus that of the steps that it has issued or dropped so far.
spec fn accounted(subject: Pacer, released: Int) -> Exact {
  subject.held().plus(whole(released).times(subject.settings.step.exact()))
}

// Makes any calls at all, and carries on past those that are refused. Beside the pacer, it keeps
// its own record of the clock, the pauses and the speeds.
pub fn all_time_is_accounted_for(
  start: Int,
  settings: Settings,
  events: [Event],
) -> ProofOnly<Bool> {
  claim result

  var subject = Pacer(start, settings)
  spec var last = start, is_paused = false, speed = subject.speed
  spec var scaled_time = whole(0), released = 0
  for event in events {
    invariant subject.settings == settings and subject.last_reading == last
    invariant subject.is_paused == is_paused and subject.speed == speed
    invariant accounted(subject, released).equals(scaled_time)

    spec before = subject
    steps = make_call(edit subject, event) catch _ { continue }
    if event.call is not :reset_clock {
      spec earned = whole(if is_paused { 0 } else { event.now - last }).times(speed.exact())
      proof carry_forward(before, subject, event.now, released, steps, scaled_time)
      spec scaled_time = scaled_time.plus(earned)
    }

    spec released += steps
    spec last = event.now
    spec is_paused = event.call is :pause or (is_paused and event.call is not :resume)
    spec speed = if event.call is :set_speed(chosen) { chosen } else { speed }
  }

  proof_only(accounted(subject, released).equals(scaled_time))
}

// Returns how many steps were issued or dropped.
fn make_call(edit subject: Pacer, event: Event) -> Int {
  claim if fails { identical(subject, old subject) }
  claim if succeeds and event.call is not :reset_clock {
    is_accounted_for(old subject, subject, event.now, result)
  }

  match event.call {
    :advance => {
      frame = subject.advance(event.now)
      return frame.steps + frame.dropped
    }
    :pause => subject.pause(event.now)
    :resume => subject.resume(event.now)
    :set_speed(speed) => subject.set_speed(event.now, speed)
    :reset_clock => subject.reset_clock(event.now)
  }

  0
}
