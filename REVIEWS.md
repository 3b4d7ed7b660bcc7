# Reviews

## 2027-01-06, at 02e32e6: no bug found

### What I tried
- I added the package to a new project, as README.md says, and compared an optimized build with a new
  model in Python, which keeps one unwrapped timeline in exact fractions. They agreed on every answer,
  refusal and readable value over 3 million random calls of all seven kinds. Those had small numbers
  with many ties, nanosecond clocks, and numbers at the edges of an Int. Each 600,000 took under a second.
- By hand: switches just before, at and after an end, while paused, finished or many laps behind; a
  seek with steps waiting; a clock that jumps either way; and a frame with 2^63 wraps.
- A caller can't build an unreduced `Ratio` or edit a pacer's backlog or settings. A step of zero, a
  negative speed and a denominator of zero each panic, as README.md says.
- README.md's two programs and the demo run. `stet release` passes with no guard left, and `stet prove`
  reported both overflows that I planted in a copy.

### For the owner to decide
These all do what README.md or NOTES.md says, but could hurt a user. Unless it says otherwise, the clock
starts at 0, a step is 10 ticks, the limit is 5, and no backlog carries over.

1. **Turning repeating off can leave many laps to play** (the first open question in NOTES.md). Length
   4, repeating, `max_backlog` of `Int.max_value()`. After a frame at 1000, it's at position 1 with 95
   steps waiting. Turn it off at 1000: it reads as off, but the next three frames wrap 1, 1 and 2
   times, and 80 steps still wait. Even with no backlog, a frame at 39 shows 3 and 9/10, and a click at
   40 plays a whole extra lap. The ticket says that it "plays on to its end", and a viewer may take
   that to mean the end of the lap on screen.
2. **A double click on the loop button loses the last picture** (the second open question). Length 4,
   stopping, finished by a frame at 50. Pause at 50, and turn repeating on at 51 and off at 52. It's
   now at position 0 and unfinished, though it's paused and no time has counted, and the next frame has
   no steps but 1 wrap. Without the pause, it plays the whole recording again.
3. **Half speed can be refused** (already decided, but a repeating recording never clears it unaided).
   Step `Ratio(1_000_000_000, 60)`, length 600, repeating. Run 16,000,019 ticks at each of 1000/1001,
   1000/1003, 1000/1007 and 1000/1009, and then an hour at normal speed. Speeds of 1/2, 1/10 and
   999/1000 are all `unrepresentable_speed`. A seek clears that, but a pacer with no recording can't seek.
4. **A count of laps depends on the frame rate if there's a seek.** Length 4, repeating, with a seek to
   1 at 45. With frames at 10, 20, 30 and 40, they report 1 wrap. With none before the seek, it
   discards 4 steps, and no wrap is ever reported. Rule 2 doesn't cover wraps.

## 2027-01-06, at 74b812a: no bug found

### What I tried
This review looked where the one above didn't: at older versions, other targets, a user's proofs, and
what happens to a caller who follows README.md's advice.
- Both tickets say that a pacer which doesn't use the new feature answers as before. One program
  imported today's package, the one before the switch (e0f7410) and the one before recordings (5ac538f).
  Today's agreed with each on 4 million random calls, with ties and the edges of an Int.
- The same 800,000 random calls, of all seven kinds and with all five refusals, printed the same bytes
  natively, as JavaScript and as Wasm, down to the bits of `to_float`.
- A caller that says `must not panic` and makes all seven calls is proved. `stet prove deps` passes
  there in 23 s, though `stet add` leaves out proofs/found.
- A pacer can be a constant, and its copies are independent. Equal ratios are the same key in a Map.
  Editing a `Settings` to a step of zero panics. The compiler refuses `<` on ratios, JSON for a pacer or
  a ratio, and a frame or a seek whose result isn't used.
- Both demos carry on properly after being stopped for 2 s on the real clock.

### For the owner to decide
These too do what README.md or NOTES.md says, with the same defaults as above. M is `Int.max_value()`,
the `max_backlog` that README.md recommends for a replay.

5. **One of the two cures for a backwards clock makes the game run fast.** The table of refusals offers
   skipping the frame or `reset_clock`, and doesn't say when to use which. Give `advance` the readings
   10, 7, 20, 17, … 10,000, 9,997, as two sources that are 3 ticks apart would. Skipping gives 1,000
   steps. Resetting gives 1,299 and 7/10, since each 3 ticks count twice. Only the comment on
   `reset_clock` says that it's for a clock that won't catch up.
6. **Pause and slow motion seem dead after fast-forwarding a replay** (decided for a pause, but the
   backlog can be large). Length 100,000, backlog M, speed 16, and a frame every 10 ticks. Pause at
   10,000, at position 5,000. It plays on at 5 steps a frame for 2,200 frames, and comes to rest at
   16,000. A speed of 1/10 instead shows no effect for 2,244 frames. A seek to the position cures it,
   but README.md doesn't say so.
7. **The picture can jump back if it's drawn between frames.** Length 7. After a frame at 39,
   `position()` and `fraction()` are 3 and 9/10. After a pause at 41 they're 3 and 1/10, until a frame
   makes them 4 and 1/10. A switch or a change of speed does the same. A viewer that redraws on a click,
   or makes no frames while paused, shows that. README.md doesn't say to call `advance` first.
8. **A double click on the loop button can double a replay that's nowhere near its end on screen**
   (cases 1 and 2 together). Length 100, stopping, backlog M. A frame at 1000 leaves it at position 5,
   unfinished. Turn repeating on and off at 1000, and it plays 200 steps in all, and not 100.
9. **Without a recording, a backlog can't be thrown away.** Backlog M, a frame at 100, and one stray
   reading of 3,600,000. The next, 110, runs backwards. After `reset_clock` there and frames at 110 and
   120, 359,981 steps still wait, which is some 72,000 full frames. A seek is refused, so the only way
   out is a new pacer.

## The owner's answers
- Cases 1 to 4 are accepted as they stand, and NOTES.md has them as decided.
- Cases 5 to 8 keep their answers, and README.md says how to avoid each.
- Case 9 is mended: a pacer with no recording can now seek to 0, which also clears case 3's remainders.
