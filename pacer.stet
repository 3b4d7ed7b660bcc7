// Turns irregular clock readings into whole simulation steps and a fraction of the next.
//
// Nothing is ever rounded. The pacer cuts a step into so many equal parts that each tick of the
// clock is worth a whole number of them, and counts the parts. A new speed may need a finer cut.

pub module

must not panic

// The types and the calls are here. counting.stet has their helpers, and terms.stet defines the
// terms that their claims use.
part counting, terms, retired_terms, proofs/accounting, proofs/speeds

import ./divisors
import ./exact { whole }
import ./ratio

pub type Exact = exact.Exact  // Only claims use this one.
pub type Ratio = ratio.Ratio
pub type Count = ratio.Count
pub type Positive = ratio.Positive

// Something to play from its start.
pub data Recording {
  // How many steps it has.
  length: Positive,
  // Whether it goes back to its start when it reaches its end. Otherwise it stops there.
  // `set_repeating` changes this in a pacer's own settings.
  repeats: Bool = false,
}

pub data Settings {
  // The length of a step in ticks. For 60 steps a second on a millisecond clock, it's
  // Ratio(1000, 60).
  step: Ratio,
  // The catch-up limit, which is the most steps that one frame may have.
  max_steps: Positive,
  // How many steps over the limit may carry over to later frames. The rest are dropped. A pause, a
  // speed and `set_repeating` all act behind the steps that are waiting, unless a seek discards
  // those.
  max_backlog: Count = 0,
  // Without one, the pacer has no position and never ends.
  recording: Recording? = none,
} where step.numerator >= 1

// What to do about a reading.
pub data Frame {
  // How many steps to simulate now.
  steps: Count,
  // How many steps' worth of time the limit has just thrown away.
  dropped: Count,
  // How much of the next step has elapsed. It's less than 1.
  fraction: Ratio,
  // How many times a repeating recording went back to its start, in dropped steps too.
  wraps: Count = 0,
}

// The time that a seek threw away.
pub data Discarded {
  // The whole steps that were due.
  steps: Count,
  // How much of the next had elapsed. It's less than 1.
  fraction: Ratio,
}

// A call that fails with one of these has changed nothing.
pub type Refusal =
  | clock_ran_backwards
  | too_many_steps
  | unrepresentable_speed
  | no_recording
  | outside_recording

pub Refusal is Shown {
  fn text(self) -> Text {
    match self {
      :clock_ran_backwards => "the clock reads less than it did before"
      :too_many_steps => "more steps are due than an Int can count"
      :unrepresentable_speed => "time can't be counted exactly at that speed"
      :no_recording => "the pacer has no recording"
      :outside_recording => "that position is outside the recording"
    }
  }
}

pub type Pacer {
  pub readonly settings: Settings,
  pub readonly last_reading: Int,
  pub readonly is_paused: Bool,
  pub readonly speed: Ratio,
  // The whole steps that are due and haven't been issued.
  pub readonly backlog: Count,
  // A step has `settings.step.numerator * scale` parts.
  scale: Positive,
  // How many parts an unpaused tick is worth at the current speed.
  rate: Count,
  // How many parts of the next step have elapsed.
  parts: Count,
  // The position, or 0 if there's no recording. It wraps as steps come out in a frame, which
  // reports those wraps itself. So steps that are waiting have made no wraps yet, even if they
  // reach the end.
  playhead: Count,
  // Whether the position has made a wrap that no frame has reported. That happens when repeating is
  // turned on for a finished recording, which wraps with no step and no frame.
  has_early_wrap: Bool,
  // How many more times the position wraps before the recording stops. It's 0 unless repeating was
  // turned off while the steps that were waiting already reached the end.
  laps_left: Count,
}
  claim @parts < @settings.step.numerator * @scale
  claim @rate * @speed.denominator == @settings.step.denominator * @scale * @speed.numerator
  claim @scale <= finest_scale(@settings.step)

  // The position is only at the length when the recording has finished.
  claim if @settings.recording is some(recording) {
    @playhead < recording.length
      or (@playhead == recording.length and not recording.repeats and @laps_left == 0)
  }

  // The position stays at 0 until a frame reports an early wrap, so there's never a second one.
  claim if @has_early_wrap { @settings.recording is not none and @playhead == 0 }

  claim if @settings.recording is some(recording) and not recording.repeats {
    // Where the waiting steps take the position, and where it stops, if it's never wrapped.
    reach = @playhead + @backlog
    end = (@laps_left + 1) * recording.length

    // Only steps that came due while it repeated can wrap, so those that are waiting already reach
    // the last lap. No time counts past the end, so once they reach that, not even a part is held.
    @laps_left * recording.length <= reach and (reach < end or (reach == end and @parts == 0))
  } else {
    @laps_left == 0
  }

// Starts counting from the reading `now`, unpaused and at normal speed.
pub fn Pacer.new(now: Int, settings: Settings) -> Pacer {
  claim result.settings == settings and result.last_reading == now and not result.is_paused
  claim result.speed.exact().equals(whole(1)) and result.held().equals(whole(0))
  claim result.played() == 0 and result.position() == settings.recording.map(_ => 0)

  Pacer {
    settings,
    last_reading: now,
    is_paused: false,
    speed: Ratio(1),
    backlog: 0,
    scale: 1,
    rate: settings.step.denominator,
    parts: 0,
    playhead: 0,
    has_early_wrap: false,
    laps_left: 0,
  }
}

// How much of the next step had elapsed at the last reading. After a pause, resume, change of speed
// or `set_repeating`, whole steps may be waiting before it, so call `advance` before drawing with
// it.
pub fn Pacer.fraction(self) -> Ratio {
  claim result.numerator < result.denominator
  claim @held().equals(whole(@backlog).plus(result.exact()).times(@settings.step.exact()))

  Ratio(@parts, @parts_per_step())
}

// How many steps into the recording the last frame or seek ended, or none if there's no recording.
// Steps that are still waiting don't count.
pub fn Pacer.position(self) -> Count? {
  claim (result is none) == (@settings.recording is none)
  claim if @settings.recording is some(recording) and result is some(position) {
    position == @played() - @early_wraps() * recording.length
      and position <= recording.length
      and if recording.repeats {
        position < recording.length
      } else {
        @held().is_at_most(whole(recording.length - @into_last_lap()).times(@settings.step.exact()))
      }
  }

  recording = try @settings.recording
  proof if not recording.repeats { holds_at_most(self, recording.length - @into_last_lap()) }

  @playhead
}

// Whether there's a recording, and the last choice was for it to repeat.
pub fn Pacer.is_repeating(self) -> Bool {
  claim if @settings.recording is none { not result }

  @settings.recording is some(recording) and recording.repeats
}

// Whether the position has reached the recording's length, which it never does on one that repeats.
pub fn Pacer.is_finished(self) -> Bool {
  claim result == (@settings.recording is some(recording) and @position() == recording.length)
  claim if result {
    @settings.stops() and @backlog == 0 and @fraction().numerator == 0
  }

  @steps_to_end() == 0
}

// Takes a reading, and issues the steps that are due, up to the limit.
pub fn Pacer.advance(edit self, now: Int) -> Frame fails Refusal {
  // Refusals. The table decides, and a refused call changes nothing.
  claim succeeds == ((old self).refusal_of(:advance, now) is none)
  claim if fails refusal { refusal == (old self).refusal_of(:advance, now) }
  claim if fails { identical(self, old self) }

  // No getting stuck. Advancing in stages always works, since one tick is never too many without a
  // backlog. And no reading is too far ahead of a recording that stops, once it owes no wraps.
  claim if now == old @last_reading or (now == old @last_reading + 1 and old @backlog == 0) {
    succeeds
  }

  claim if @settings.stops() and (old self).owed() == 0 and now >= old @last_reading { succeeds }

  // Time. It's all accounted for, and a pause neither makes new steps nor moves the picture.
  claim @speed == old @speed and @is_paused == old @is_paused
  claim if succeeds { result.fraction == @fraction() }
  claim if succeeds {
    is_accounted_for(old self, self, now, result.steps + result.dropped)
  }

  claim if succeeds and @is_paused {
    result.steps + result.dropped + @backlog == old @backlog
      and result.fraction == (old self).fraction()
  }

  // The limit. Nothing is put off unless the frame is full, or dropped unless the backlog is full
  // too, so a replay loses nothing.
  claim if succeeds {
    result.steps <= @settings.max_steps and @backlog <= @settings.max_backlog
  }

  claim if succeeds and @backlog + result.dropped > 0 { result.steps == @settings.max_steps }
  claim if succeeds and result.dropped > 0 { @backlog == @settings.max_backlog }
  claim if succeeds and @settings.max_backlog == Int.max_value() { result.dropped == 0 }

  // The position. It moves on by the steps that come out, and the frame reports every wrap that it
  // has made, if the count has room.
  claim if succeeds {
    has_moved(old self, self, result.steps + result.dropped, result.wraps)
  }

  claim @early_wraps() <= (old self).early_wraps()
  claim if succeeds and result.wraps < Int.max_value() { @early_wraps() == 0 }

  @accrue(now)

  steps = min(@backlog, @settings.max_steps)
  excess = @backlog - steps
  dropped = excess - min(excess, @settings.max_backlog)
  wraps = @release(steps + dropped)
  Frame { steps, dropped, fraction: @fraction(), wraps }
}

// Stops counting time from `now`. Steps that came due before then are still issued by `advance`.
pub fn Pacer.pause(edit self, now: Int) fails Refusal {
  claim succeeds == ((old self).refusal_of(:pause, now) is none)
  claim if fails refusal { refusal == (old self).refusal_of(:pause, now) }
  claim if succeeds { @is_paused and @speed == old @speed } else { identical(self, old self) }
  claim if succeeds { is_accounted_for(old self, self, now, released: 0) }
  claim @position() == (old self).position()

  @accrue(now)
  @is_paused = true
}

// Counts time again from `now`.
pub fn Pacer.resume(edit self, now: Int) fails Refusal {
  claim succeeds == ((old self).refusal_of(:resume, now) is none)
  claim if fails refusal { refusal == (old self).refusal_of(:resume, now) }
  claim if succeeds { not @is_paused and @speed == old @speed } else { identical(self, old self) }
  claim if succeeds { is_accounted_for(old self, self, now, released: 0) }
  claim @position() == (old self).position()

  @accrue(now)
  @is_paused = false
}

// Counts each tick after `now` as `speed` ticks. A paused pacer stays paused, and resumes at this
// speed.
pub fn Pacer.set_speed(edit self, now: Int, speed: Ratio) fails Refusal {
  claim succeeds == ((old self).refusal_of(:set_speed(speed), now) is none)
  claim if fails refusal { refusal == (old self).refusal_of(:set_speed(speed), now) }
  claim if fails { identical(self, old self) }
  claim if (old self).can_read(now) and speed.exact().equals(whole(1)) { succeeds }
  claim if succeeds { @speed == speed and @is_paused == old @is_paused }
  claim if succeeds { is_accounted_for(old self, self, now, released: 0) }
  claim @position() == (old self).position()

  // Either call may be refused, so they work on a copy.
  var next = self
  next.accrue(now)
  spec accrued = next
  proof same_speeds_once_accrued(self, accrued, now, speed)
  next.rescale(speed)
  proof rescaling_adds_up(self, accrued, next, now)
  self = next
}

// Chooses whether the recording wraps at the ends that it reaches after `now`. If it's turned off,
// steps that came due before then still wrap as `advance` issues them. The claims call this a
// switch.
pub fn Pacer.set_repeating(edit self, now: Int, repeats: Bool) fails Refusal {
  claim succeeds == ((old self).refusal_of(:set_repeating(repeats), now) is none)
  claim if fails refusal {
    refusal == (old self).refusal_of(:set_repeating(repeats), now)
  }

  claim if fails { identical(self, old self) }
  claim @speed == old @speed and @is_paused == old @is_paused
  claim if succeeds {
    @is_repeating() == repeats and has_switched(old self, self, now, repeats)
  }

  // The picture only jumps if a finished recording has to wrap.
  claim if succeeds and repeats and (old self).is_finished() {
    @position() == 0
  } else {
    @position() == (old self).position()
  }

  // A bad reading is reported before a missing recording, so this works on a copy.
  var accrued = copy self
  accrued.accrue(now)
  recording = @settings.recording else fail :no_recording

  laps_left = if repeats {
    0
  } else if recording.repeats {
    Int((i128(@playhead) + accrued.backlog) / recording.length)
  } else {
    @laps_left
  }

  settings = Settings { ..@settings, recording: Recording { ..recording, repeats } }
  self = if repeats and @is_finished() {
    Pacer { ..accrued, settings, playhead: 0, has_early_wrap: true }
  } else {
    Pacer { ..accrued, settings, laps_left }
  }
}

// Jumps to a position from 0 to the recording's length, and discards all the time that's held at
// `now`. If the recording repeats, its length means 0. If there's no recording, the only target is
// 0, and it just discards.
pub fn Pacer.seek(edit self, now: Int, target: Int) -> Discarded fails Refusal {
  claim succeeds == ((old self).refusal_of(:seek(target), now) is none)
  claim if fails refusal { refusal == (old self).refusal_of(:seek(target), now) }
  claim if fails { identical(self, old self) }
  claim @settings == old @settings and @speed == old @speed and @is_paused == old @is_paused
  claim if succeeds {
    @last_reading == now
      and @played() == @settings.landing_for(target)
      and @position() == @settings.recording.map(_ => @played())
      and @owed() == 0
  }

  claim if succeeds {
    @backlog == 0 and @fraction().numerator == 0 and @held().equals(whole(0))
  }

  claim if succeeds { result.time(@settings.step).equals((old self).held_at(now)) }
  claim if succeeds { result.fraction.numerator < result.fraction.denominator }

  // A bad reading is reported before a bad target, so this works on a copy.
  var accrued = copy self
  accrued.accrue(now)
  playhead = if @settings.recording is some(recording) {
    if not 0 <= target <= recording.length { fail :outside_recording }
    if recording.repeats and target == recording.length { 0 } else { target }
  } else {
    if target != 0 { fail :no_recording }
    0
  }

  proof discarding_adds_up(self, accrued, now)
  self = Pacer { ..accrued, backlog: 0, parts: 0, playhead, has_early_wrap: false, laps_left: 0 }
  Discarded { steps: accrued.backlog, fraction: accrued.fraction() }
}

// Carries on from a clock that has been reset or replaced, as if `now` were the same moment as the
// last reading. This is the way on from `clock_ran_backwards` when the clock won't catch up. If it
// will, skip the frame instead, or the time that it went back counts twice.
pub fn Pacer.reset_clock(edit self, now: Int) {
  claim identical(self, Pacer { ..old self, last_reading: now })
  claim @can_read(now) by { readable_in_parts(self, now) }

  @last_reading = now
}
