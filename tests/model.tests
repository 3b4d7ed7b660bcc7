// Compares the pacer with a plain model, which keeps time in ticks, as fractions of any size.
import pacer { Count, Frame, Pacer, Positive, Ratio, Recording, Refusal, Settings }
import ./fractions { Fraction, fraction, lcm, nat }

type Model {
  step: Fraction,
  max_steps: Int,
  max_backlog: Int,
  recording: Recording?,
  position: Int?,
  // How many more steps come out before it stops, if it's going to.
  steps_left: i128?,
  // The wraps since the last frame or seek.
  wraps: i128 = 0,
  last_reading: Int,
  is_paused: Bool = false,
  speed: Fraction = fraction(1),
  held: Fraction = fraction(0),
}

type Call =
  | advance
  | pause
  | resume
  | set_speed(Ratio)
  | set_repeating(Bool)
  | seek(Int)
  | reset_clock

type Answer = done | frame(Int, Int, Fraction, Int) | discarded(Int, Fraction) | refused(Refusal)

fn exact(ratio: Ratio) -> Fraction { fraction(ratio.numerator, ratio.denominator) }

fn Model.answer(edit self, now: Int, call: Call) -> Answer {
  var held = @held
  if call is not :reset_clock {
    if now < @last_reading { return :refused(:clock_ran_backwards) }
    if not @is_paused {
      held = held.plus(fraction(i128(now) - @last_reading).times(@speed))
    }
  }

  if @steps_left is some(left) { held = held.at_most(fraction(left).times(@step)) }

  due = held.over(@step).floor() else return :refused(:too_many_steps)
  if call is :set_speed(speed) and not can_represent(@step, held, exact(speed)) {
    return :refused(:unrepresentable_speed)
  }

  if call is :seek(target) and target != 0 and @recording is none { return :refused(:no_recording) }
  if call is :seek(target) and @recording is some(recording) {
    if target < 0 or target > recording.length { return :refused(:outside_recording) }
    @position = if recording.repeats { target % recording.length } else { target }
    @steps_left = if recording.repeats { none } else { recording.length - target }
    @wraps = 0
  }

  if call is :set_repeating(_) and @recording is none { return :refused(:no_recording) }

  @held = held
  @last_reading = now
  match call {
    :advance => return @issue(due)
    :pause => @is_paused = true
    :resume => @is_paused = false
    :set_speed(speed) => @speed = exact(speed)
    :set_repeating(repeats) => @switch(repeats, due)
    :seek(_) => {
      @held = fraction(0)
      return :discarded(due, held.over(@step).minus(fraction(due)))
    }
    :reset_clock => {}
  }

  :done
}

fn Model.issue(edit self, due: Int) -> Answer {
  steps = min(due, @max_steps)
  dropped = max(due - steps - @max_backlog, 0)
  progress = @held.over(@step).minus(fraction(due))
  @held = @held.minus(fraction(steps + dropped).times(@step))
  @move_on(steps + dropped)
  wraps = Int.of(@wraps) else Int.max_value()
  @wraps -= wraps
  :frame(steps, dropped, progress, wraps)
}

fn Model.switch(edit self, repeats: Bool, due: Int) {
  recording = @recording else panic("it has a recording")
  if repeats == recording.repeats { return }

  @recording = Recording { length: recording.length, repeats }
  if repeats {
    @steps_left = none
    @move_on(0)
  } else {
    // It plays on to the end from where it would be if the steps that are due had come out.
    var caught_up = copy self
    caught_up.move_on(due)
    position = caught_up.position else panic("a recording has a position")
    @steps_left = i128(due) + recording.length - position
  }
}

// It wraps at every end but the one where it stops.
fn Model.move_on(edit self, steps: Int) {
  recording = @recording else return
  position = @position else panic("a recording has a position")
  to_end = recording.length - position
  @steps_left = @steps_left.map(left => left - steps)
  if steps < to_end {
    @position = position + steps
  } else if @steps_left == 0 {
    @position = recording.length
    @wraps += (steps - to_end) / recording.length
  } else {
    @position = (steps - to_end) % recording.length
    @wraps += i128(1) + (steps - to_end) / recording.length
  }
}

// Cuts a step into the fewest parts that can count the time held, and a tick at this speed and at
// normal speed. The step and both ticks have to fit in an Int.
fn can_represent(step: Fraction, held: Fraction, speed: Fraction) -> Bool {
  var parts = nat(1)
  for time in [held, speed, fraction(1)] { parts = lcm(parts, time.over(step).bottom) }

  part = step.over(Fraction { top: parts, bottom: nat(1) })
  [step, speed, fraction(1)].all(time => time.over(part).floor() is not none)
}

fn make_call(edit subject: Pacer, now: Int, call: Call) -> Answer {
  match call {
    :advance => {
      Frame { steps, dropped, fraction: progress, wraps } = subject.advance(now)
      return :frame(steps, dropped, exact(progress), wraps)
    }
    :pause => subject.pause(now)
    :resume => subject.resume(now)
    :set_speed(speed) => subject.set_speed(now, speed)
    :set_repeating(repeats) => subject.set_repeating(now, repeats)
    :seek(target) => {
      discarded = subject.seek(now, target)
      return :discarded(discarded.steps, exact(discarded.fraction))
    }
    :reset_clock => subject.reset_clock(now)
  }

  :done
}

fn compare(start: Int, settings: Settings, calls: [(Int, Call)]) {
  var subject = Pacer(start, settings)
  var model = Model {
    step: exact(settings.step),
    max_steps: settings.max_steps,
    max_backlog: settings.max_backlog,
    recording: settings.recording,
    position: settings.recording.map(_ => 0),
    steps_left: if settings.recording is some(Recording { length, repeats: false }) {
      length
    } else {
      none
    },
    last_reading: start,
  }

  for (now, call) in calls {
    before = subject
    answer = make_call(edit subject, now, call) catch refusal { Answer.refused(refusal) }
    expect answer == model.answer(now, call)
    if answer is :refused(_) { expect subject == before }

    expect fraction(subject.backlog).plus(exact(subject.fraction())).times(model.step) == model.held
    expect subject.is_paused == model.is_paused and exact(subject.speed) == model.speed
    expect subject.last_reading == model.last_reading and subject.position() == model.position
    expect subject.is_repeating() == (model.recording?.repeats else false)
    expect subject.is_finished()
      == (model.recording is some(recording) and model.position == recording.length)
  }
}

type Few = Int where 0 <= it <= 12
type Several = Int where 1 <= it <= 12
type Wait = Int where -3 <= it <= 60

// Tests can't generate a Ratio, so an action comes with the two numbers that a speed needs.
type Action = advance | pause | resume | set_speed | set_repeating(Bool) | seek(Int) | reset_clock

table call_for(action: Action, speed: Ratio) -> Call {
  :advance                | _ => :advance
  :pause                  | _ => :pause
  :resume                 | _ => :resume
  :set_speed              | _ => :set_speed(speed)
  :set_repeating(repeats) | _ => :set_repeating(repeats)
  :seek(target)           | _ => :seek(target)
  :reset_clock            | _ => :reset_clock
}

// Each action comes at the reading that it gives.
fn calls_at_readings(actions: [(Int, Action, Count, Positive)]) -> List<(Int, Call)> {
  actions.map(((now, action, above, below)) => { (now, call_for(action, Ratio(above, below))) })
}

// Each action comes after the wait that it gives, on a clock that starts at 0.
fn calls_after_waits(actions: [(Wait, Action, Few, Several)]) -> List<(Int, Call)> {
  var now = 0, calls = List<(Int, Call)>()
  for (wait, action, above, below) in actions {
    now += wait
    calls.push((now, call_for(action, Ratio(above, below))))
  }

  calls
}

// A target that's drawn freely is seldom in a short recording, so this moves each to one that's
// inside or just outside.
fn with_seeks_near(length: Count, calls: [(Int, Call)]) -> List<(Int, Call)> {
  calls.map(((now, call)) => {
    (now, if call is :seek(target) { Call.seek(target.floor_mod(length + 3) - 1) } else { call })
  })
}

test "it agrees with the model in everyday use" (
  step: (Several, Several),
  max_steps: Several,
  max_backlog: Few,
  actions: List<(Wait, Action, Few, Several)>,
) {
  calls = calls_after_waits(actions)
  compare(0, Settings { step: Ratio(step.0, step.1), max_steps, max_backlog }, calls)
}

test "it agrees with the model on numbers of any size" (
  start: Int,
  step: (Positive, Positive),
  max_steps: Positive,
  max_backlog: Count,
  actions: List<(Int, Action, Count, Positive)>,
  is_in_order: Bool,
) {
  var calls = calls_at_readings(actions)

  // Most readings would run backwards if they were never sorted.
  if is_in_order { calls.sort_by(((now, _)) => now) }
  compare(start, Settings { step: Ratio(step.0, step.1), max_steps, max_backlog }, calls)
}

type Short = Int where 1 <= it <= 40

test "it agrees with the model on a short recording" (
  step: (Several, Several),
  max_steps: Several,
  max_backlog: Few,
  length: Short,
  repeats: Bool,
  actions: List<(Wait, Action, Few, Several)>,
) {
  calls = with_seeks_near(length, calls_after_waits(actions))
  recording = Recording { length, repeats }
  compare(0, Settings { step: Ratio(step.0, step.1), max_steps, max_backlog, recording }, calls)
}

test "it agrees with the model on seeks to 0 and next to it, with no recording" (
  step: (Several, Several),
  max_steps: Several,
  max_backlog: Count,
  actions: List<(Wait, Action, Few, Several)>,
) {
  calls = with_seeks_near(length: 0, calls: calls_after_waits(actions))
  compare(0, Settings { step: Ratio(step.0, step.1), max_steps, max_backlog }, calls)
}

// A lap is 4 ticks, so the calls come at the same reading, exactly at an end, and past one.
test "it agrees with the model on every short series of switches and frames" {
  recording = Recording { length: 2, repeats: each(false, true) }
  settings = Settings { step: Ratio(2), max_steps: 2, max_backlog: each(0, 9), recording }
  choices: List<Call> = [:advance, :set_repeating(false), :set_repeating(true)]
  for series in 0..9.pow(3) {
    var now = 0, calls = List<(Int, Call)>()
    for place in 0..3 {
      digit = series / 9.pow(place) % 9
      now += [0, 4, 7][digit / 3]
      calls.push((now, choices[digit % 3]))
    }

    compare(0, settings, calls + [(now, :advance), (now + 9, :advance)])
  }
}

test "it agrees with the model on a recording of any size" (
  start: Int,
  step: (Positive, Positive),
  max_steps: Positive,
  max_backlog: Count,
  recording: Recording,
  actions: List<(Int, Action, Count, Positive)>,
) {
  calls = calls_at_readings(actions.sorted_by(action => action.0))
  compare(start, Settings { step: Ratio(step.0, step.1), max_steps, max_backlog, recording }, calls)
}

test "it agrees with the model as the remainders of many speeds pile up" {
  var calls = List<(Int, Call)>()
  for n in 1..=200 {
    calls.push((n * 16_000_019, :set_speed(Ratio(1, n))))
    calls.push((n * 16_000_019 + 7, :advance))
  }

  compare(0, Settings { step: each(Ratio(1), Ratio(1_000_000_000, 60)), max_steps: 5 }, calls)
}

// Numbers that are drawn freely seldom have a large factor in common, so these are built from some.
type Factored { twos: Int where 0 <= it <= 40, threes: Few, rest: Several }

fn Factored.value(self) -> Positive { 2.pow(@twos) * 3.pow(@threes) * @rest }

test "it agrees with the model when the step and the speeds share large factors" (
  step: (Factored, Factored),
  speeds: List<(Few, Factored, Factored)>,
) {
  var now = 0, calls = List<(Int, Call)>()
  for (wait, above, below) in speeds {
    calls.push((now, :set_speed(Ratio(above.value(), below.value()))))
    now += wait
    calls.push((now, :advance))
  }

  compare(0, Settings { step: Ratio(step.0.value(), step.1.value()), max_steps: 5 }, calls)
}
