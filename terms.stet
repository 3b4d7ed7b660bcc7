// The terms that the claims are written in. None of this is compiled. Times are in ticks.
part of pacer

// ## Time

// The time that's held, which is the backlog and the fraction.
pub spec fn Pacer.held(self) -> Exact {
  Exact {
    top: @backlog * @settings.step.numerator * @scale + @parts,
    bottom: @settings.step.denominator * @scale,
  }
}

// The unpaused time from the last reading to `now`, scaled by the speed.
pub spec fn Pacer.earned_by(self, now: Int) -> Exact {
  whole(if @is_paused { 0 } else { now - @last_reading }).times(@speed.exact())
}

// The time that would be held at `now`.
pub spec fn Pacer.held_at(self, now: Int) -> Exact {
  @settings.cut_at_end(@held().plus(@earned_by(now)), start: @into_last_lap())
}

// What's left of a time that runs from the position `start`, without any past a stopping
// recording's end.
pub spec fn Settings.cut_at_end(self, time: Exact, start: Int) -> Exact {
  if @recording is some(recording) and not recording.repeats {
    return time.at_most(whole(recording.length - start).times(@step.exact()))
  }

  time
}

pub spec fn Discarded.time(self, step: Ratio) -> Exact {
  whole(@steps).plus(@fraction.exact()).times(step.exact())
}

// ## Recordings

// How many wraps the position has made ahead of the frame that will report them.
pub spec fn Pacer.early_wraps(self) -> Int {
  if @has_early_wrap { 1 } else { 0 }
}

// The position as it would be if it only made the wraps that frames have reported. So it's a length
// ahead of the real one while there's an early wrap.
pub spec fn Pacer.played(self) -> Int {
  if @has_early_wrap { @playhead + @settings.steps_in(laps: 1) } else { @playhead }
}

// How many wraps frames will report before the recording stops, counting an early one. While it
// repeats there's no stop to count up to, so this is 0, even if there's an early wrap.
pub spec fn Pacer.owed(self) -> Int {
  if @settings.stops() { @laps_left + @early_wraps() } else { 0 }
}

// The position, counted from the start of the lap that it stops in. It's negative before that lap.
pub spec fn Pacer.into_last_lap(self) -> Int { @playhead - @settings.steps_in(@laps_left) }

pub spec fn Settings.steps_in(self, laps: Int) -> Int {
  if @recording is some(recording) { laps * recording.length } else { 0 }
}

pub spec fn Settings.switched(self, repeats: Bool) -> Settings {
  recording = @recording else return self
  Settings { ..self, recording: Recording { length: recording.length, repeats } }
}

pub spec fn Settings.stops(self) -> Bool { @recording is some(recording) and not recording.repeats }

// The position after a seek to `target`.
pub spec fn Settings.landing_for(self, target: Int) -> Int {
  if @recording is some(recording) and recording.repeats {
    target % recording.length
  } else {
    target
  }
}

// ## Refusals

// Names a call, for claims.
pub type Call =
  | advance
  | pause
  | resume
  | set_speed(Ratio)
  | set_repeating(Bool)
  | seek(Int)
  | reset_clock

// Why a call at `now` is refused, or none if it's accepted. This is the table in README.md, row by
// row. A reset can't be refused.
pub spec fn Pacer.refusal_of(self, call: Call, now: Int) -> Refusal? {
  match call {
    :reset_clock => none
    _ if now < @last_reading => :clock_ran_backwards
    _ if not @can_read(now) => :too_many_steps
    :set_speed(speed) if not @can_represent(now, speed) => :unrepresentable_speed
    :set_repeating(_) if @settings.recording is none => :no_recording
    :seek(target) if @settings.recording is none and target != 0 => :no_recording
    :seek(target) if not @settings.can_seek_to(target) => :outside_recording
    else => none
  }
}

// Whether a reading isn't earlier than the last, and leaves fewer than 2^63 steps due.
pub spec fn Pacer.can_read(self, now: Int) -> Bool {
  too_long = whole(1 << 63).times(@settings.step.exact())
  now >= @last_reading and @held_at(now).is_less_than(too_long)
}

pub spec fn Settings.can_seek_to(self, target: Int) -> Bool {
  if @recording is some(recording) { 0 <= target <= recording.length } else { target == 0 }
}

// Whether a speed can be represented along with the time that would be held at `now`.
pub spec fn Pacer.can_represent(self, now: Int, speed: Ratio) -> Bool {
  is_representable(@settings.step, @held_at(now), speed)
}

// The rule for speeds, as README.md gives it. If any common denominator fits, so does the least.
pub spec fn is_representable(step: Ratio, held: Exact, speed: Ratio) -> Bool {
  opaque
  any n: Int {
    n >= 1
      and is_on_scale(n, step, speed.exact())
      and is_on_scale(n, step, held)
      and fits(n, step, speed)
  }
}

// Whether a time is a whole number of parts on the scale n. A speed is the time that a tick earns.
pub spec fn is_on_scale(n: Int, step: Ratio, time: Exact) -> Bool {
  whole(n * step.denominator).times(time).is_whole()
}

// With a step of a/b, whether a×n, b×n and b×n×speed all fit in an Int.
pub spec fn fits(n: Int, step: Ratio, speed: Ratio) -> Bool {
  step.numerator * n <= Int.max_value()
    and step.denominator * n <= Int.max_value()
    and step.denominator * n * speed.numerator <= Int.max_value() * speed.denominator
}

// ## What an accepted call does

// Whether a call took the reading `now`, and all the time that counts by then is either still held
// or among the `released` steps, which were issued or dropped.
pub spec fn is_accounted_for(before: Pacer, after: Pacer, now: Int, released: Int) -> Bool {
  released_time = whole(released).times(before.settings.step.exact())
  after.last_reading == now
    and after.settings == before.settings
    and after.held().plus(released_time).equals(before.held_at(now))
}

// Whether the position has gone on by `steps`, less the length for each wrap.
pub spec fn has_moved(before: Pacer, after: Pacer, steps: Int, wraps: Int) -> Bool {
  recording = before.settings.recording else return wraps == 0
  after.played() == before.played() + steps - wraps * recording.length
    and after.owed() == if recording.repeats { 0 } else { before.owed() - wraps }
}

// Whether a switch took the reading `now`, and holds all the time that counted by then. If it ended
// the repeats, it owes a wrap for each end that the steps that are due reach.
pub spec fn has_switched(before: Pacer, after: Pacer, now: Int, repeats: Bool) -> Bool {
  recording = before.settings.recording else return false
  ends_reached = (after.played() + after.backlog) / recording.length
  after.last_reading == now
    and after.settings == before.settings.switched(repeats)
    and after.held().equals(before.held_at(now))
    and after.played() == before.played()
    and after.owed()
      == if repeats { 0 } else if recording.repeats { ends_reached } else { before.owed() }
}
