// What the tests share. Unless a test says otherwise, the clock starts at 0, a step is 10 ticks,
// the limit is 5, and no backlog carries over.
import pacer { Count, Discarded, Frame, Pacer, Positive, Ratio, Recording, Settings }

pub const largest = Int.max_value()
pub const smallest = Int.min_value()

pub fn new_pacer(
  start: Int = 0,
  step: Ratio = Ratio(10),
  max_steps: Positive = 5,
  max_backlog: Count = 0,
  recording: Recording? = none,
) -> Pacer {
  Pacer(start, Settings { step, max_steps, max_backlog, recording })
}

// A pacer that has a recording.
pub fn playing(
  length: Positive,
  repeats: Bool = false,
  max_backlog: Count = 0,
  step: Ratio = Ratio(10),
  start: Int = 0,
) -> Pacer {
  new_pacer(start, step, max_backlog: max_backlog, recording: Recording { length, repeats })
}

pub fn frame(steps: Count, fraction: Ratio, dropped: Count = 0, wraps: Count = 0) -> Frame {
  Frame { steps, dropped, fraction, wraps }
}

pub fn discarded(steps: Count, fraction: Ratio) -> Discarded { Discarded { steps, fraction } }
