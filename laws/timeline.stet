// What the laws check a pacer against. It counts time in its own way, so keep it apart from the
// pacer's code.
part of proved

// A record of a session since its last seek, or its start, which is kept without asking the pacer.
spec data Timeline {
  settings: Settings,
  // The position that it began at.
  start: Int,
  // How many times it wraps before it stops, if it's going to.
  laps: Int,
  // The unpaused time up to `reading`, scaled by the speed then in force. Since the last switch of
  // repeating, it ignores the end.
  time: Exact,
  reading: Int,
  is_paused: Bool,
  speed: Exact,
}

spec fn first_timeline(now: Int, settings: Settings) -> Timeline {
  Timeline {
    settings,
    start: 0,
    laps: 0,
    time: whole(0),
    reading: now,
    is_paused: false,
    speed: whole(1),
  }
}

spec fn Timeline.time_at(self, now: Int) -> Exact {
  @time.plus(whole(if @is_paused { 0 } else { now - @reading }).times(@speed))
}

// The time up to `now`, less any past a stopping recording's end.
spec fn Timeline.counted_by(self, now: Int) -> Exact {
  @settings.cut_at_end(@time_at(now), @into_last_lap())
}

spec fn Timeline.into_last_lap(self) -> Int { @start - @settings.steps_in(@laps) }

// Time that had passed the end by `now` never counts. If the recording was repeating, then the lap
// that `now` falls in may be its last.
spec fn Timeline.switched(self, now: Int, repeats: Bool) -> Timeline {
  time = @counted_by(now)
  laps = if @settings.recording is some(recording) and recording.repeats {
    (@start + time.count_of(@settings.step.exact())) / recording.length
  } else {
    @laps
  }

  Timeline { ..self, settings: @settings.switched(repeats), laps, time, reading: now }
}

// Records a call that was accepted. `last` is the reading before it, which only a reset looks at.
spec fn Timeline.after(self, event: Event, last: Int) -> Timeline {
  later = Timeline { ..self, time: @time_at(event.now), reading: event.now }
  match event.call {
    :advance => self
    :pause => Timeline { ..later, is_paused: true }
    :resume => Timeline { ..later, is_paused: false }
    :set_speed(speed) => Timeline { ..later, speed: speed.exact() }
    :set_repeating(repeats) => @switched(event.now, repeats)
    :seek(target) => Timeline {
      ..later,
      start: @settings.landing_for(target),
      laps: 0,
      time: whole(0),
    }
    :reset_clock => Timeline { ..later, time: @time_at(last) }
  }
}

// The steps that frames have issued or dropped since the last seek, and the wraps that they report.
spec data Tally { released: Int = 0, wraps: Int = 0 }

spec fn Tally.after(self, event: Event, outcome: Outcome) -> Tally {
  if event.call is :seek(_) { return Tally {} }
  Tally { released: @released + outcome.released, wraps: @wraps + outcome.wraps }
}

// A time, plus that of some whole steps.
spec fn with_steps(time: Exact, steps: Int, settings: Settings) -> Exact {
  time.plus(whole(steps).times(settings.step.exact()))
}

// The time that a pacer holds, plus that of the steps that it has issued or dropped.
spec fn accounted(subject: Pacer, released: Int) -> Exact {
  with_steps(subject.held(), released, subject.settings)
}

// Whether a pacer and the tally of its frames agree with a timeline.
spec fn follows(subject: Pacer, line: Timeline, tally: Tally) -> Bool {
  subject.settings == line.settings
    and subject.is_paused == line.is_paused
    and subject.speed.exact() == line.speed
    and line.time.bottom > 0
    and tally.released >= 0
    and tally.wraps >= 0
    and is_placed(subject, line, tally)
    and accounted(subject, tally.released).equals(line.counted_by(subject.last_reading))
}

spec fn is_placed(subject: Pacer, line: Timeline, tally: Tally) -> Bool {
  recording = subject.settings.recording else return tally.wraps == 0
  subject.played() == line.start + tally.released - tally.wraps * recording.length
    and (recording.repeats or tally.wraps + subject.owed() == line.laps)
}
