# Notes

## Rules that must always hold
1. A modifier that I latch applies to exactly one accepted key.
2. A press that's rejected types nothing, and never uses up my latch.
3. No key is ever left stuck down, even if my settings change while it's held or latched.
4. A press counts if I hold it long enough and it isn't a bounce, and otherwise it doesn't.
5. A key repeats only while I hold it, and never faster than the pace that I chose.
6. Recommended thresholds never make more errors on my practice session than my current ones.
7. A bounce time that's newly chosen for me is never more than three quarters of my usual gap
   between keys.
8. One key's own timings never change whether or when a press of another key is accepted.
9. Advice keeps every own timing that I have.
10. Advice never chooses a slow-key time for me that's longer than my longest wait, margin included.
11. Advice either keeps my settings, or gives ones that type at least half as many characters as the
    target has.
12. Unless rule 11 keeps my settings, and if no key repeats, advice makes no more errors than the best
    allowed change to just my general slow-key time, or just my general bounce time.
13. If no key repeats, and advice changes only one of those two, that one is no longer than the lowest
    that does best beside the other, plus its margin.

Rules 1 to 7 hold however own timings are set or changed, with the timings that apply to each key.

## Other rules
- An event that's stamped before the latest time that the filter was told counts as happening then.
- A down for a key that's already down, or an up for one that isn't, is ignored.
- Each key is timed separately, so brushing one doesn't disturb another.
- A key may have its own slow-key time, bounce time and repeat, each separately, and follows the
  general setting for the rest. An own time of zero, or an own repeat that's off, turns that filter
  off for the key. Own timings apply even where the general filter is off. Modifiers never repeat.
- A later press can overtake an earlier one, and a latch goes to the ordinary key that's accepted
  first. Presses that are accepted at the same moment go in the order that they were pressed, even
  if a change of settings finds one more overdue than another. But a press that's due under the old
  settings at the very moment of a change is accepted before the change.
- A bounce starts the bounce time again when it comes up. A brush doesn't start it.
- A modifier latches when its press is accepted. Left and right modifiers latch separately.
- A latch that has been used stays down until its key comes up or another key is accepted.
- A key's repeats keep the latch that its press used, so holding Z after latching Control repeats
  Control+Z, and never types "zzz".
- A repeat stops when another key is accepted, even one that never repeats, or when the modifiers
  change, and doesn't resume.
- If the caller is late, it gets at most one repeat, and the ones that it missed are skipped.
- When the settings change, held keys stay down, and waiting presses are judged by their new
  slow-key times. A repeating key starts its delay again only if the delay or interval that applies
  to it changes. Latches and locks that the new settings don't allow are let go. Turning repeats on
  doesn't make a key that's already held repeat.
- In practice, the presses that are still waiting when the recording stops are accepted, in the
  order that they were pressed, and a shortcut such as Control+C types nothing. Caps Lock affects
  only a key whose shifted character is the usual capital of its plain one, so not a Turkish i.
- A recommendation leaves alone a threshold whose change wouldn't help. One that it does change is
  the lowest whole millisecond that does best in its search, plus a margin of half as much again
  (at least 20 ms), but no more than halfway to where errors would rise.
- A longest wait is rounded down to a whole millisecond, and a slow-key time of just that much is
  allowed. A chosen one, general or own, is the lowest that does best within it. Its margin is worked
  out as with no longest wait, and then cut short there. Bounce times and the repeat delay aren't
  limited by it, and are chosen to suit the slow-key times that it leaves.
- A general slow-key time that I already have stays past my longest wait if a shorter one only does
  as well. If it's changed at all, it's to a time within the wait.
- The slow-key time and the bounce time, and their margins, are chosen with all repeats off, own
  ones included. The slow-key margin is then also tried with the person's current repeats, where a
  repeat counts as meant if the millisecond that loses it adds an error.
- If changing both general times and changing just one do equally well, either may be advised.
- The general thresholds are chosen first. Advice may then give an ordinary key an own slow-key time
  or bounce time that it lacks, but never an own repeat. It never does worse than the general
  thresholds alone, and if it adds nothing, they stand as they were chosen. It doesn't take one back
  to try an own time in its place.
- Added own times don't count toward the lowest general time that does best. So a general slow-key
  time that was chosen for some of my palms stays as it is, even if Space then gets its own time for
  the rest. Only where an added time gets one of two changed general times taken back is the other
  chosen again. It's then the lower of its best with the added times and without them, which can cost
  a few errors.
- In the advised settings, taking away any one added time would add at least three errors, each key
  that was given one has at least three presses accepted, an added bounce time is within both limits
  on a new one, and putting back any one changed general threshold would add errors.
- An added time is chosen as a general one is, and zero gets no margin. The repeat delay has been
  chosen by then, so its margin is tried with the advised delay. If the best time for a key would
  leave it fewer than three presses, the key doesn't get a second-best one. An added slow-key time's
  margin also stops halfway to where it would add an error by letting another key repeat for longer.
- A longer repeat delay is only tried where it stops all the repeats of some press.
- A press that's still down when a practice recording stops counts as held until then.
- The repeat delay is never recommended shorter, nor turned on or off.
- For gaps, events with the same time happen in the order that they were recorded. A gap of no
  length counts.
