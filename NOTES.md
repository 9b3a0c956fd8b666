# Notes

## Open questions about the spec
- **Does a mistake that was corrected count as an error in practice?** Here it does: Backspace is
  ignored. Otherwise a setting that stopped the mistake would look worse, since the recorded
  Backspace would then erase a good letter.
- **Are a key's repeats part of the "one accepted key" that a latch applies to?** Here they are, so
  holding Z after latching Control repeats Control+Z, and never types "zzz".
- **Which thresholds may be recommended?** Here the slow-key time, the bounce time and the repeat
  delay. Sticky modifiers and the pace of repeats are matters of taste, and are left alone.
- **Should a bounce time that's longer than the time per character be lowered?** Here the person's
  own is left alone unless lowering it mends errors. Only one that's newly chosen has that limit.

## Rules that must always hold
1. A modifier that I latch applies to exactly one accepted key.
2. A press that's rejected types nothing, and never uses up my latch.
3. No key is ever left stuck down, even if my settings change while it's held or latched.
4. A press counts if I hold it long enough and it isn't a bounce, and otherwise it doesn't.
5. A key repeats only while I hold it, and never faster than the pace that I chose.
6. Recommended thresholds never make more errors on my practice session than my current ones.
7. A bounce time that's newly chosen for me is never more than three quarters of my usual gap between
   keys.

## Other rules
- An event that's stamped before the latest time that the filter was told counts as happening then.
- A down for a key that's already down, or an up for one that isn't, is ignored.
- Each key has its own slow-key wait and bounce time, so brushing one doesn't disturb another.
- A bounce starts the bounce time again when it comes up. A brush doesn't start it.
- A modifier latches when its press is accepted. Left and right modifiers latch separately.
- A latch that has been used stays down until its key comes up or another key is accepted.
- A repeat stops when another key is accepted or the modifiers change, and doesn't resume.
- If the caller is late, it gets at most one repeat, and the ones that it missed are skipped.
- When the settings change, held keys stay down, waiting presses are judged by the new slow-key
  time, and a new repeat setting starts the delay again. Latches and locks that the new settings
  don't allow are let go. Turning repeats on doesn't make a key that's already held repeat.
- In practice, a press that's still waiting when the recording stops is accepted, and a shortcut
  such as Control+C types nothing. Caps Lock affects only a key whose shifted character is the usual
  capital of its plain one, so not a Turkish i.
- A recommendation leaves alone a threshold whose change wouldn't help. One that it does change is
  the lowest whole millisecond that does best in its search, plus a margin of half as much again
  (at least 20 ms), but no more than halfway to where errors would rise.
- The slow-key time and the bounce time, and their margins, are chosen with repeats off. The
  slow-key margin is then also tried with the person's current repeat delay, where a repeat counts
  as meant if the millisecond that loses it adds an error.
- A longer repeat delay is only tried where it stops all the repeats of some press.
- A press that's still down when a practice recording stops counts as held until then.
- The repeat delay is never recommended shorter, nor turned on or off.
- For gaps, events with the same time happen in the order that they were recorded. A gap of no
  length counts.
