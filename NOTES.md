# Notes

## Open questions about the spec
Both examples have the target "azzz", and repeats after 500 ms and every 100 ms.
- **Should the search for a slow-key time count meant repeats, as its margin does?** Here it runs
  with repeats off, so a brush just beside a run looks like a wrong letter of that run. A 0–200,
  S 500–560 and Z 1000–1675 get no advice, though 68 ms would mend them. Searching with repeats on
  as well would be slower.
- **Should the slow-key margin leave room for a longer repeat delay?** Here it's judged at the
  current delay. That matters if a key repeats by mistake until the next one is pressed. S 0–60,
  A 495–1100 and Z 1000–1675 are advised settings that type "aazz", though 61 ms with a delay of
  506 ms would type "azzz". Tuning the two together would be slower.

## Rules that must always hold
1. A modifier that I latch applies to exactly one accepted key.
2. A press that's rejected types nothing, and never uses up my latch.
3. No key is ever left stuck down, even if my settings change while it's held or latched.
4. A press counts if I hold it long enough and it isn't a bounce, and otherwise it doesn't.
5. A key repeats only while I hold it, and never faster than the pace that I chose.
6. Recommended thresholds never make more errors on my practice session than my current ones.
7. A bounce time that's newly chosen for me is never more than three quarters of my usual gap
   between keys.

## Other rules
- An event that's stamped before the latest time that the filter was told counts as happening then.
- A down for a key that's already down, or an up for one that isn't, is ignored.
- Each key has its own slow-key wait and bounce time, so brushing one doesn't disturb another.
- A bounce starts the bounce time again when it comes up. A brush doesn't start it.
- A modifier latches when its press is accepted. Left and right modifiers latch separately.
- A latch that has been used stays down until its key comes up or another key is accepted.
- A key's repeats keep the latch that its press used, so holding Z after latching Control repeats
  Control+Z, and never types "zzz".
- A repeat stops when another key is accepted or the modifiers change, and doesn't resume.
- If the caller is late, it gets at most one repeat, and the ones that it missed are skipped.
- When the settings change, held keys stay down, waiting presses are judged by the new slow-key
  time, and a new repeat setting starts the delay again. Latches and locks that the new settings
  don't allow are let go. Turning repeats on doesn't make a key that's already held repeat.
- In practice, a press that's still waiting when the recording stops is accepted, and a shortcut
  such as Control+C types nothing. Caps Lock affects only a key whose shifted character is the usual
  capital of its plain one, so not a Turkish i.
- A recommendation leaves alone a threshold whose change wouldn't help. One that it does change is
  the lowest whole millisecond that does best in its search, plus a margin of half as much again
  (at least 20 ms), but no more than halfway to where errors would rise.
- The slow-key time and the bounce time, and their margins, are chosen with repeats off. The
  slow-key margin is then also tried with the person's current repeat delay, where a repeat counts
  as meant if the millisecond that loses it adds an error.
- A longer repeat delay is only tried where it stops all the repeats of some press.
- A press that's still down when a practice recording stops counts as held until then.
- The repeat delay is never recommended shorter, nor turned on or off.
- For gaps, events with the same time happen in the order that they were recorded. A gap of no
  length counts.
