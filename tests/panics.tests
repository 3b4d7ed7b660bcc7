// A number that's out of range is the caller's mistake, and panics.
import pacer { Count, Positive, Ratio, Recording, Settings }
import sim
import tasks

// Builds settings from numbers that nothing has checked.
fn panics_on(
  above: Int = 1,
  below: Int = 1,
  max_steps: Int = 1,
  max_backlog: Int = 0,
  length: Int = 1,
) -> Bool {
  sim.allow_panics(1)
  _ = tasks.isolated(() => Settings {
    step: Ratio(above, below),
    max_steps,
    max_backlog,
    recording: Recording { length },
  }) catch stop {
    return stop.reason is :panic
  }

  false
}

test "a step of zero is rejected, but the shortest one isn't" {
  expect panics_on(above: 0)
  expect not panics_on(above: 1, below: Int.max_value())
}

test "a number outside its type's range is rejected" {
  expect not panics_on(above: 1, below: 1, max_steps: 1, max_backlog: 0)
  expect panics_on(above: -1)
  expect panics_on(below: each(0, -1))
  expect panics_on(max_steps: 0)
  expect panics_on(max_backlog: -1)
}

test "a recording with no steps is rejected, but the longest one isn't" {
  expect panics_on(length: each(0, -1))
  expect not panics_on(length: Int.max_value())
}

expect Count.of(0) == 0 and Count.of(-1) is none
expect Positive.of(1) == 1 and Positive.of(0) is none
