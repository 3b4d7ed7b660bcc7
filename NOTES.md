# Notes

## Open questions about the spec
- **What does a seek do on a pacer that has no recording?** The ticket doesn't say. Here it's refused
  as `no_recording`, once its reading has been checked. The alternative is to let it discard the
  backlog, but there's no target to go to.
- **Is a seek with 2^63 steps due an exception to "often or seldom"?** The ticket only names one
  that's dated before an extra reading. But a seek is refused for its reading as a pause would be, so
  here it shares both of a pause's exceptions. This one can't arise on a recording that stops.

## Rules that must always hold
1. No time is lost or invented. Unpaused time, scaled by the speed then in force, less any past a
   stopping recording's end, equals the steps issued plus the time held, dropped and discarded by
   seeks.
2. My frame rate doesn't change my simulation or my replay. Until the limit bites, reading the clock
   often or seldom gives the same position and fraction after a frame at the same reading, and the
   same total of steps issued and discarded, across ends, wraps and seeks.
3. A frame never has more steps than my limit. No step is put off unless the frame is full, and none
   is dropped unless the backlog is full too.
4. The fraction is exact, at least 0 and less than 1.
5. Time that passes during a pause never turns into steps.
6. A call that's refused changes nothing, and no reading, speed or target crashes the pacer.
7. I'm never stuck at an odd speed: normal speed can always be represented. At a seek's reading, so
   can any speed that a new pacer would accept.
8. A speed is only refused if it can't be represented, and speeds from one scale never pile up.
9. A refusal tells me its real cause, since I act differently on each.
10. Two ratios of the same value are the same ratio.
11. I never leave my recording. The position is always the last seek's target, or 0, plus the steps
    issued and dropped since, less the length for each wrap. It's below the length on a repeating
    recording. On one that stops, the position plus the time held never passes the length.

## Decided by the owner
- A step may be any fraction of ticks above zero.
- Pausing, resuming and changing speed issue no steps. They hold the time up to their reading, and the
  next `advance` issues it.
- A paused pacer still issues the steps that came due before the pause.
- A speed is any fraction from zero up. Zero holds time still, and there are no negative speeds.
- Rule 2 has exceptions. An extra reading matters if a later pause, resume, speed change or seek is
  dated before it (which is then refused), if it saves a pause, resume or speed change from having
  2^63 steps due, or if `reset_clock` comes next while unpaused.
- Only what fits in an Int has to be representable, so the remainders of earlier speeds may rule out
  an ordinary one.
- `to_float` just rounds, so the float of a fraction may be 1.0.
