# Notes

## Open questions about the spec
None.

## Rules that must always hold
1. No time is lost or invented. Unpaused time, scaled by the speed then in force, less any past a
   stopping recording's end, equals the steps issued plus the time held, dropped and discarded by
   seeks.
2. My frame rate doesn't change my simulation or my replay. Until the limit bites, reading the clock
   often or seldom gives the same position and fraction after a frame at the same reading, and the
   same total of steps issued and discarded, across ends, wraps, seeks and switches of repeating.
3. A frame never has more steps than my limit. No step is put off unless the frame is full, and none
   is dropped unless the backlog is full too.
4. The fraction is exact, at least 0 and less than 1.
5. Time that passes during a pause never turns into steps.
6. A call that's refused changes nothing, and no reading, speed or target crashes the pacer.
7. I'm never stuck at an odd speed: normal speed can always be represented. At a seek's reading, so
   can any speed that a new pacer would accept.
8. A speed is only refused if it can't be represented, and speeds from one scale never pile up.
9. A refusal tells me its real cause, since I act differently on each.
10. Two ratios of the same value are the same ratio.
11. I never leave my recording. The position is always the last seek's target, or 0, plus the steps
    issued and dropped since, less the length for each wrap. It's below the length on a repeating
    recording. On one that stops, the position plus the time held never passes the length. Steps
    that came due while it repeated still wrap, so the length is first taken off for each such wrap.
12. Turning repeating on or off takes effect at its reading. It issues and drops no steps, and leaves
    the speed, the pause and the fraction as they are then. Choosing what's already chosen is
    harmless, as pausing twice is.
13. A pacer that I never switch gives the same answers as it did before there was a switch, apart
    from accepting a seek to 0 with no recording.
14. I can always throw a backlog away, by a seek to the position, or to 0 if there's no recording.
    After any seek nothing is held, and it has reported exactly what was. Rules 1, 2 and 7 cover
    seeks with no recording too.
15. From one frame to the next, the position plus the fraction never goes back, except by a wrap or a
    seek.

## Decided by the owner
- A step may be any fraction of ticks above zero.
- Pausing, resuming and changing speed issue no steps. They hold the time up to their reading, and the
  next `advance` issues it.
- A paused pacer still issues the steps that came due before the pause.
- A speed is any fraction from zero up. Zero holds time still, and there are no negative speeds.
- Rule 2 has exceptions. An extra reading matters if a later pause, resume, speed change, seek or
  switch of repeating is dated before it (which is then refused), if it saves one of those from having
  2^63 steps due, or if `reset_clock` comes next while unpaused.
- On a pacer that has no recording, a seek to 0 does what any seek does, and there's still no position.
  Any other target, and any switch, is refused as `no_recording`, once its reading has been checked.
- A seek goes by the last choice of repeating, so the length means 0 only while that's on.
- If repeating is turned off while the steps that are waiting already reach the end, they still wrap as
  they come out, even for many laps, and it stops at the end of the lap that the switch fell in. Until
  then the position plus the time held may pass the length, as rule 11's last sentence allows.
- If repeating is turned on when the recording has finished, it wraps to 0 at once, even while paused,
  and the next frame reports that wrap. Turning it off again doesn't undo it.
- Steps that a seek discards never wrap, so a count of laps can depend on the frame rate.
- A pause, a speed and a switch all act behind the steps that are waiting. Only a seek discards those.
- Between frames, the position plus the fraction may go back. The caller makes a frame before drawing.
- The caller chooses between skipping a backwards reading and resetting the clock.
- Only what fits in an Int has to be representable, so the remainders of earlier speeds may rule out
  an ordinary one, such as half speed, until a seek clears them.
- `to_float` just rounds, so the float of a fraction may be 1.0.

## Other rules
- A frame reports at most 2^63 - 1 wraps. If the wrap from a switch would be one too many, which takes
  a recording of one step, it waits for the next frame.
