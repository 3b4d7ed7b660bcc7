# Notes

## Open questions about the spec
- **Is a step a whole number of ticks?** The spec only says that readings are. A sixtieth of a second
  isn't a whole number of milliseconds or nanoseconds, and rounding it would drift, so a step may be
  any fraction of ticks above zero.
- **Do pausing, resuming and changing speed issue steps?** Here they take a reading and hold the time
  up to it, and the next `advance` issues the steps. So an input handler can't lose steps by ignoring
  an answer, and can't take a frame past its catch-up limit.
- **Can a paused pacer issue steps?** Yes, those that came due before the pause. Otherwise the total
  would depend on whether the clock was read just before pausing.
- **Which speeds are there?** Any fraction from zero up. Zero holds time still, as a pause does.
  There are no negative speeds, since a step can't be taken back.
- **Does reading often or seldom agree even if the clock misbehaves?** The spec's only exception is
  the limit. Here an extra reading also matters if a later pause, resume or speed change is dated
  before it (which is then refused), if it saves such a call from having 2^63 steps due, or if
  `reset_clock` comes next while unpaused. Hiding those would mean taking back steps or guessing at
  lost time.
- **May earlier speeds rule out an ordinary one?** The spec doesn't say how much has to be
  representable. Here it's what fits in an Int, so the remainders of four unrelated speeds can get
  999/1000 refused however long you wait. The alternatives are numbers of any size, or a call that
  drops the remainder and reports it.
- **May the fraction's float be 1.0?** The spec has no floats. Here `to_float` just rounds, so a
  fraction within about 10^-16 of 1 gives 1.0. That's harmless for drawing, but not for an index into
  a table. The alternative is to give the float just below 1.

## Rules that must always hold
1. No time is lost or invented. Unpaused time, scaled by the speed then in force, equals the steps
   issued, plus the time still held, plus the time reported as dropped.
2. My frame rate doesn't change my simulation. Until the limit bites, reading the clock often or
   seldom gives the same total steps and the same final fraction.
3. A frame never has more steps than my limit. No step is put off unless the frame is full, and none
   is dropped unless the backlog is full too.
4. The fraction is exact, at least 0 and less than 1.
5. Time that passes during a pause never turns into steps.
6. A call that's refused changes nothing, and no reading or speed crashes the pacer.
7. I'm never stuck at an odd speed: normal speed can always be represented.
8. A speed is only refused if it can't be represented, and speeds from one scale never pile up.
9. A refusal tells me its real cause, since I act differently on each.
10. Two ratios of the same value are the same ratio.
