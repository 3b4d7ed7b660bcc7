# Notes

## Open questions about the spec
None.

## Rules that must always hold
1. No time is lost or invented. Unpaused time, scaled by the speed then in force, less any past a
   stopping recording's end, equals the steps issued plus the time held, dropped and discarded by
   seeks. So time that passes during a pause never turns into steps.
2. My frame rate doesn't change my simulation or my replay. Until the limit bites, reading the clock
   often or seldom gives the same position and fraction after a frame at the same reading, and the
   same total of steps issued and discarded, whatever other calls I make. An extra reading only
   matters if a later pause, resume, change of speed, seek or `set_repeating` is dated before it (and
   so is refused), if it saves one of those from having 2^63 steps due, or if `reset_clock` comes next
   while unpaused.
3. A frame never has more steps than my limit. No step is put off unless the frame is full, and none
   is dropped unless the backlog is full too.
4. The fraction is exact, at least 0 and less than 1.
5. A call that's refused changes nothing, and tells me its real cause, since I act differently on each.
6. No reading, speed or target crashes the pacer.
7. A speed is only refused if it can't be represented, and I'm never stuck at an odd one. Normal speed
   can always be represented, and speeds from one scale never pile up. At the reading of any seek, I
   can choose any speed that a new pacer would accept.
8. Two ratios of the same value are the same ratio.
9. I never leave my recording. The position is always the last seek's target, or 0, plus the steps
   issued and dropped since, less the length for each wrap. It's below the length on a repeating
   recording. On one that stops, the position plus the time held never passes the length, once the
   length is taken off for each wrap still to be made by steps that came due while it repeated.
10. From one frame to the next, the position plus the fraction never goes back, except by a wrap or a
    seek.
11. Turning repeating on or off takes effect at its reading. It issues and drops no steps, and leaves
    the speed, the pause and the fraction as they are then. Choosing what's already chosen is
    harmless, as pausing twice is.
12. I can always throw a backlog away, by a seek to the position, or to 0 if there's no recording.
    After any seek nothing is held, and it has reported exactly what was.

## Other rules
- Turning repeating off again doesn't undo the wrap that a finished recording made when it was turned on.
- A frame reports at most 2^63 - 1 wraps. If the wrap from turning repeating on would be one too many,
  which takes a recording of one step, it waits for the next frame.
