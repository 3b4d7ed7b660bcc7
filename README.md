# pacer
This Stet package lets a game or a replay move in steps of a fixed length, however unevenly its frames
come. You tell a pacer what the clock reads, and it answers with how many whole steps to simulate and
what fraction of the next one has elapsed. A game can drive its physics with the steps and smooth its
drawing with the fraction, and a viewer can replay a recording in slow motion.

Nothing is rounded, so it never drifts, and it's [proved](#whats-proved) that no time is lost or
invented. It reads no clock itself: you pass in readings, as Ints, in ticks of any length.

## Getting started
In your project, run `stet add DIR local/pacer`, where DIR is this folder. Then save this program as
src/main.stet, and run it with `stet run src/main.stet`. Its comments show what it prints.

```stet
import local/pacer { Pacer, Ratio, Settings }

fn main() {
  // The clock counts milliseconds and reads 0. Run 60 steps a second, and at most 5 in a frame.
  var pace = Pacer(0, Settings { step: Ratio(1000, 60), max_steps: 5 })

  var frame = pace.advance(40)
  Console.print("{frame.steps} steps and {frame.fraction}")  // 2 steps and 2/5

  pace.set_speed(40, Ratio(1, 4))
  pace.pause(90)
  pace.resume(5000)
  frame = pace.advance(5010)
  Console.print("{frame.steps} steps and {frame.fraction}")  // 1 steps and 3/10

  frame = pace.advance(6010)
  Console.print("{frame.steps} steps, {frame.dropped} dropped")  // 5 steps, 10 dropped
}
```

In each frame, call `advance`, simulate `frame.steps` steps, and draw `frame.fraction.to_float()` of
the way between your last two states. The fraction is always less than 1, but its float is rounded,
and can be 1.0. To watch such a loop on the real clock, run `stet run demo/main.stet` in this folder.

`max_steps` is the catch-up limit. Steps over it are dropped, as in the last frame above, unless
[`max_backlog`](#settings) lets them wait for later frames. The steps that are waiting are the
*backlog*, and the backlog plus the fraction is the *time held*.

## Playing a recording
Give the settings a `Recording`, with its `length` in steps, and `repeats: true` if it shouldn't stop
at its end. This viewer, which is [demo/viewer.stet](demo/viewer.stet), draws at the position plus the
fraction:

```stet
import local/pacer { Pacer, Ratio, Recording, Settings }

// Where a ball was at the start, and after each of 6 steps.
const columns = [0.0, 12.0, 20.0, 24.0, 20.0, 12.0, 0.0]

fn milliseconds() -> Int { Clock.monotonic_micros() / 1000 }

// Draws at the position plus the fraction.
fn draw(position: Int, fraction: Ratio) {
  var x = columns[position]

  // At the end there's no next column, and the fraction is 0.
  if fraction != Ratio(0) { x += (columns[position + 1] - x) * fraction.to_float() }

  track = "{" ".repeat(x.to_int_clamped(0, 24))}o".pad_end(25)
  Console.print("|{track}| {position} + {fraction}")
}

fn play_to_end(edit pace: Pacer) {
  while not pace.is_finished() {
    _ = Timer.sleep(75ms)
    frame = pace.advance(milliseconds())
    draw(pace.position() else panic("it has a recording"), frame.fraction)
  }
}

fn main() {
  recording = Recording { length: columns.size - 1 }
  var pace = Pacer(milliseconds(), Settings { step: Ratio(100), max_steps: 5, recording })
  play_to_end(edit pace)

  Console.print("The last two steps again, at half speed")
  _ = pace.seek(milliseconds(), 4)
  pace.set_speed(milliseconds(), Ratio(1, 2))
  play_to_end(edit pace)
}
```

**After `pause`, `resume`, `set_speed` or `set_repeating`, make a frame before drawing, even while
paused.** The same reading will do. Those calls move the fraction on, but leave whole steps waiting for
a frame, so without one the picture can jump back.

- **The position** starts at 0. A frame moves it on by the steps issued and dropped, and not by those
  still waiting. The dropped steps are the oldest, so a frame's steps end at the position.
- **If it stops,** time counts up to the moment that the last step comes due. After that it counts for
  nothing, the fraction is 0, and no reading is too far ahead. Waiting steps still come out under the
  limit. Finishing doesn't pause it, so it plays on after a seek.
- **If it repeats,** the position wraps to 0 on reaching the length, with no time lost. `frame.wraps`
  says how many times, counting dropped steps too. It never finishes.
- **A seek** goes to any position from 0 to the length, which means 0 if it repeats. It counts the time
  up to its reading, and then discards all that's held, so there's no backlog and the fraction is 0. It
  leaves the speed and the pause as they were. Discarded steps never move the position or wrap.
- **Without a recording,** a seek to 0 discards in just the same way, so any pacer can throw its backlog
  away. There's still no position, and any other target is refused.

## Turning repeating on and off
A call of `set_repeating` turns repeating on or off, and this page calls that a *switch*. For a loop
button, make one when it's pressed, and draw the button from `is_repeating()`:

```stet
var pace = Pacer(0, Settings { step: Ratio(10), max_steps: 5, recording: Recording { length: 4 } })
pace.set_repeating(12, not pace.is_repeating())  // On
_ = pace.advance(53)  // 5 steps and 1 wrap, to position 1 and 3/10
pace.set_repeating(55, not pace.is_repeating())  // Off
_ = pace.advance(200)  // 3 steps, to position 4, where it's finished
```

Like a pause, the switch takes effect at its reading, and issues and drops no steps. It leaves the
speed, the pause and the fraction as they are at that reading, and it works while paused. A seek goes
by your last choice, which is also in `settings.recording`.

- **Turned on,** it wraps at its length from then on. Time that had already passed the end still counts
  for nothing. If it had finished, the position wraps to 0 at once, and the next frame reports that
  wrap, unless a seek comes first.
- **Turned off,** it plays to the end of the lap that the switch's reading falls in, and finishes there.
  Steps that came due before the switch still wrap, even for many laps, so a later frame can have
  `wraps`, and until then a reading can still be `too_many_steps` ahead. If the switch's reading is
  exactly at an end, it has just wrapped, and has a whole lap to go.

## Calls
| Call | What it does |
|-|-|
| `Pacer(now, settings)` | Starts counting from `now`, unpaused and at normal speed. |
| `advance(now)` | Returns a `Frame`: the `steps` to simulate, the steps just `dropped`, the `fraction` of the next, and a recording's `wraps`. |
| `pause(now)`, `resume(now)` | Stops or starts counting time at `now`. Doing either twice is harmless. |
| `set_speed(now, speed)` | Scales the time after `now` by a `Ratio`, from zero up. Zero holds time still, though it isn't a pause. A paused pacer stays paused. |
| `set_repeating(now, repeats)` | Turns repeating on or off at `now`. Choosing what's already chosen is harmless. |
| `seek(now, target)` | Jumps to a position. With no recording, the target has to be 0. Returns the time that it `Discarded`, as whole `steps` and a `fraction` of one. |
| `reset_clock(now)` | Carries on from a clock that was reset, as if `now` were the moment of the last reading. |
| `backlog`, `fraction()` | The time that's held: whole steps that are due, and part of the next. |
| `position()` | How many steps into the recording it is, or none if there's no recording. |
| `is_finished()` | Whether the position equals the recording's length. |
| `is_repeating()` | Whether there's a recording, and you last chose for it to repeat. |
| `settings`, `last_reading`, `is_paused`, `speed` | Can be read. |

Only `advance` issues or drops steps. `pause`, `resume`, `set_speed` and `set_repeating` hold the time
up to their reading, so steps that came due before a pause are still issued during it.

`Ratio(numerator, denominator = 1)` is an exact fraction in lowest terms, and you can read both
fields. It takes a `Count` (0 or more) and a `Positive` (1 or more). A number outside its type's range
is a mistake that panics, as is a step of zero, so check numbers from outside with `Count.of(n)` or
`Positive.of(n)`.

## Settings
| Field | Meaning |
|-|-|
| `step` | The length of a step in ticks, as a `Ratio` above zero. |
| `max_steps` | The catch-up limit: the most steps in one frame. |
| `max_backlog` | How many steps over the limit may carry over to later frames. The default is 0, which suits a game. To lose nothing, as in a replay, use `Int.max_value()`, but see the warning below. |
| `recording` | A `Recording` to play, whose `length` is a `Positive`. The default is none. |

Only whole steps are dropped, so the limit never moves the fraction. The time that was dropped is
`frame.dropped` times `step`.

**A large backlog can make your buttons seem dead.** A pause, a change of speed and a switch of
repeating all act behind the steps that are waiting. So after fast-forwarding, a paused replay can play
on for thousands of frames, and a double click on the loop button can add a whole lap. If you no longer
want those steps, seek to the position first, or to 0 if there's no recording:

```stet
_ = pace.seek(now, pace.position() else 0)
pace.pause(now)  // Or `set_speed`, or `set_repeating`
```

That loses the fraction too, so the picture goes back to the last whole step.

## Refusals
`advance`, `pause`, `resume`, `set_speed`, `set_repeating` and `seek` can fail with a `Refusal`, and
then nothing has changed. If several apply, you get the first in this table.

| Refusal | When | What to do |
|-|-|-|
| `clock_ran_backwards` | The reading is less than the last one. | If the clock will catch up, skip the frame. Call `reset_clock` only if it won't. Resetting a clock that jitters counts each slip twice, so your game runs fast. Skipping for one that was set back freezes your game until it reaches `last_reading` again. |
| `too_many_steps` | 2^63 or more steps would be due. | Advance in stages, or call `reset_clock` to skip the gap. |
| `unrepresentable_speed` | Counting exactly would need numbers too large for an Int. | Keep the speed that you have, or choose a simpler one. |
| `no_recording` | It's a `set_repeating`, or a `seek` to anything but 0, and the pacer has no recording. | Start a pacer that has one. To throw a backlog away, seek to 0. |
| `outside_recording` | A seek's target is below 0 or above the length. | Choose a target from 0 to the length. |

A `pause`, `resume`, `set_speed`, `set_repeating` or `seek` that's refused hasn't happened, so don't
just skip it. If its reading ran backwards, as an input event's timestamp can, make the call again at
`last_reading`.

The exact rule for speeds is this. Let the step be a/b in lowest terms, and let N be the least common
denominator of b×speed and b×(the ticks held). The speed is refused if a×N, b×N or b×N×speed doesn't
fit in an Int.

Each speed can leave a remainder in the time that's held, and running at normal speed doesn't clear
it. At 60 steps a second on a nanosecond clock, four unrelated denominators near 1000 can be enough
for a fifth to be refused. **Take all your speeds from one scale,** such as `Ratio(n, 1000)`, and N
never grows past it. Normal speed can always be represented. A seek clears the remainders, and so does
reaching the end of a recording that stops.

## What's proved
The compiler proves these for every setting, recording, reading, speed and target.
[The details](#whats-proved-in-detail) give the exact terms and the exceptions.

- No time is lost or invented. All the time that counts is issued as steps, still held, or reported as
  dropped or discarded.
- Until the limit bites, reading the clock often or seldom gives the same position, the same fraction,
  and the same total of steps issued and discarded. The exceptions come from a call that's refused for
  its reading, and from resetting the clock.
- A frame never has more steps than your limit, and its fraction is at least 0 and less than 1.
- The position never leaves the recording.
- A call is refused just when the table of refusals says so, and then it changes nothing.
- You can always go back to normal speed, and you can always throw a backlog away.
- No call panics, given arguments that fit their types.

## What's only tested
Tests, and no proofs, cover the examples above and the demos, what each cure for a backwards clock
costs, how a `Refusal` or a `Ratio` prints, and how a `Ratio` converts to a float. They also compare the
pacer with a plain model on fractions of any size, for small and huge numbers.

That a step is above zero, and that a `Count` or a `Positive` is in range, is checked as your program
runs. Tests show that each of those mistakes panics.

To check it all yourself, run `stet prove --thorough` and `stet test --thorough` in this folder.

## What's proved, in detail
**Time and frames**
- No time is lost or invented. Over any series of calls, the time that counts equals the steps issued
  plus the time held, dropped and discarded by seeks. What counts is unpaused time, scaled by the speed
  then in force, up to the end of a recording that stops.
- `reset_clock` changes nothing but the last reading, so the gap that it skips never counts.
- A frame has at most `max_steps`, and leaves at most `max_backlog`. No step is put off unless the
  frame is full, and none is dropped unless the backlog is full too. With a `max_backlog` of
  `Int.max_value()`, none is ever dropped.
- During a pause, `advance` only deals with steps that were already due, and the fraction stays put.
- The fraction is at least 0 and less than 1.

**Reading often or seldom.** Give two pacers the same calls, and one of them extra calls of `advance`
in between. Some of the calls may be refused.
- Whenever they have the same `last_reading`, they have the same fraction, and their steps issued,
  waiting, dropped and discarded add up to the same sum. If they have the same backlog, they have the
  same position too.
- So after a frame at the same reading, they have the same position, and the same sum of steps issued
  and discarded, unless the limit dropped some or is holding some back.
- Each seek discards the same fraction from both, and they agree on which speeds can be represented.

Only the sums have to match. A seek may discard steps from one that the other has already issued, and
then their counts of wraps can differ too. And an extra reading can part them for good, in just two ways:
- Only one of them can take the reading of a `pause`, `resume`, `set_speed`, `set_repeating` or
  `seek`. Either it's dated before the extra reading, or the extra one saved it from `too_many_steps`.
- They have different last readings at a `reset_clock` while unpaused, so they skip different gaps.

**Recordings**
- The position is where the last seek landed, or 0, plus the steps issued and dropped since, less the
  length for each wrap. A wrap that `set_repeating` makes counts at once, before a frame reports it.
- The position never passes the length, and it's below the length while repeating is on. The recording
  is finished exactly when the position equals the length.
- From one frame to the next, the position plus the fraction never goes back, unless there was a seek
  or the later frame reports a wrap.
- With repeating off, it only makes the wraps that came due while it was on, and it holds no time past
  the end where it will stop.
- A seek, with or without a recording, reports exactly the time held at its reading, and holds none
  afterward. Without one, there's still no position, and it's neither finished nor repeating.
- `set_repeating` reads back as you chose, and keeps all the time that counted by its reading. It only
  moves the position if it turns repeating on for a finished recording, and then to 0. Turned off, the
  recording stops at the end of the lap that the reading falls in.
- Neither a seek nor `set_repeating` changes the speed or the pause.
- Choosing what's already chosen does exactly what pausing a paused pacer, or resuming a running one,
  does.
- If you never call `set_repeating`, the settings never change, and each frame reports just its own
  steps' wraps.

**Speeds**
- A speed is `unrepresentable_speed` exactly when the rule under [Refusals](#refusals) says so, and
  normal speed never is. That rule keeps room to return to normal speed, so it can refuse a speed that
  would otherwise fit.
- Speeds from one scale never pile up. Say that the step is a/b, and every speed is `Ratio(n, D)` for
  the same D. Then a speed can be represented if a×D, b×D and b×n fit in an Int, however long the session.
- At a seek's reading, the pacer accepts just the speeds that a new one would.
- A `Ratio` has the value that you gave it, in lowest terms, and two are `==` exactly when their
  values are equal.

**Refusals**
- A call is refused exactly when a row of the table of refusals applies to it, and you get the first
  that does.
- A refused call changes nothing.
- No reading is `too_many_steps` for a recording that stops, once frames have reported any wraps from
  before repeating was turned off.
- You can't get stuck. At the last reading, `advance` and a change to normal speed always succeed.
  With no backlog, so does `advance` one tick later.
- You can always throw away what's held. A seek to the position, or to 0 if there's none, succeeds at
  the last reading and at any other that `advance` could take, and leaves the position as it was.
- After that seek and a pause at its reading, a frame has no steps, and the same position. Unless the
  recording had finished, any pauses, resumes, speeds and switches at that reading leave the position
  as it was, with no time held and no wraps to come from before them.
- No call panics, given arguments that fit their types.

The claims about single calls are in [pacer.stet](pacer.stet) and [ratio.stet](ratio.stet), and
[terms.stet](terms.stet) defines their terms. The laws about whole sessions are in
[proved.stet](proved.stet). They all rely on the standard library's claims, such as those of `gcd`.
