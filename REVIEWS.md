# Reviews

## 2027-01-06, at 02e32e6: no bug found

### What I tried
- I added the package to a new project, as README.md says, and compared an optimized build with a new
  model in Python, which keeps one unwrapped timeline in exact fractions. They agreed on every answer,
  refusal and readable value over 3 million random calls of all seven kinds. Those had small numbers
  with many ties, nanosecond clocks, and numbers at the edges of an Int. Each 600,000 took under a second.
- By hand: switches just before, at and after an end, while paused, finished or many laps behind; a
  seek with steps waiting; a clock that jumps either way; and a frame with 2^63 wraps.
- A caller can't build an unreduced `Ratio` or edit a pacer's backlog or settings. A step of zero, a
  negative speed and a denominator of zero each panic, as README.md says.
- README.md's two programs and the demo run. `stet release` passes with no guard left, and `stet prove`
  reported both overflows that I planted in a copy.

### For the owner to decide
These all do what README.md or NOTES.md says, but could hurt a user. Unless it says otherwise, the clock
starts at 0, a step is 10 ticks, the limit is 5, and no backlog carries over.

1. **Turning repeating off can leave many laps to play** (the first open question in NOTES.md). Length
   4, repeating, `max_backlog` of `Int.max_value()`. After a frame at 1000, it's at position 1 with 95
   steps waiting. Turn it off at 1000: it reads as off, but the next three frames wrap 1, 1 and 2
   times, and 80 steps still wait. Even with no backlog, a frame at 39 shows 3 and 9/10, and a click at
   40 plays a whole extra lap. The ticket says that it "plays on to its end", and a viewer may take
   that to mean the end of the lap on screen.
2. **A double click on the loop button loses the last picture** (the second open question). Length 4,
   stopping, finished by a frame at 50. Pause at 50, and turn repeating on at 51 and off at 52. It's
   now at position 0 and unfinished, though it's paused and no time has counted, and the next frame has
   no steps but 1 wrap. Without the pause, it plays the whole recording again.
3. **Half speed can be refused** (already decided, but a repeating recording never clears it unaided).
   Step `Ratio(1_000_000_000, 60)`, length 600, repeating. Run 16,000,019 ticks at each of 1000/1001,
   1000/1003, 1000/1007 and 1000/1009, and then an hour at normal speed. Speeds of 1/2, 1/10 and
   999/1000 are all `unrepresentable_speed`. A seek clears that, but a pacer with no recording can't seek.
4. **A count of laps depends on the frame rate if there's a seek.** Length 4, repeating, with a seek to
   1 at 45. With frames at 10, 20, 30 and 40, they report 1 wrap. With none before the seek, it
   discards 4 steps, and no wrap is ever reported. Rule 2 doesn't cover wraps.
