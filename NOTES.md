# Notes

## Rules that must always hold
1. A modifier that I latch applies to exactly one accepted key.
2. A press counts if I hold it long enough and it isn't a bounce. Otherwise it's rejected, so it
   types nothing and never uses up my latch.
3. No key is ever left stuck down, even if my settings change while it's held or latched.
4. A key repeats only while I hold it, and never faster than the pace that I chose.
5. Recommended thresholds never make more errors on my practice session than my current ones.
6. A bounce time that's newly chosen for me is never more than three quarters of my usual gap
   between keys.
7. One key's own timings never change whether or when a press of another key is accepted.
8. Advice keeps every own timing that I have.
9. Advice never chooses a slow-key time for me that's longer than my longest wait, margin included.
10. Advice either keeps my settings, or gives ones that type at least half as many characters as the
    target has.
11. Unless rule 10 keeps my settings, and if no key repeats, advice makes no more errors than the
    best allowed change to just my general slow-key time, or just my general bounce time.
12. If no key repeats, and advice changes only one of those two, that one is no longer than the
    lowest that does best beside the other, plus its margin. Own times that advice adds don't count
    toward that lowest, with the one exception under "Advice" below.

Rules 1 to 6 hold however own timings are set or changed, with the timings that apply to each key.

## Other rules

### Filtering
- A down for a key that's already down, or an up for one that isn't, is ignored.
- Each key is timed separately, so brushing one doesn't disturb another.
- A bounce starts the bounce time again when it comes up. A brush doesn't start it.
- Presses that are accepted at the same moment go in the order that they were pressed, even if a
  change of settings finds one more overdue than another. But a press that's due under the old
  settings at the very moment of a change is accepted before the change.
- Left and right modifiers latch separately.
- A latch that has been used stays down until its key comes up or another key is accepted. So a
  key's repeats keep it, and holding Z after latching Control repeats Control+Z, and never types
  "zzz".
- A repeat stops when another key is accepted, even one that never repeats, or when the modifiers
  change, and doesn't resume.
- If the caller is late, it gets at most one repeat, and the ones that it missed are skipped.
- When the settings change, held keys stay down, and waiting presses are judged by their new
  slow-key times. Latches and locks that the new settings don't allow are let go. Turning repeats on
  doesn't make a key that's already held repeat.
- A waiting press that `release_all` drops is cued as too brief, however long it has lasted.

### Practice
- A press that's still down when the recording stops counts as held until then. Those that are still
  waiting are accepted, in the order that they were pressed.
- Caps Lock affects only a key whose shifted character is the usual capital of its plain one, so not
  a Turkish i.
- For gaps, events with the same time happen in the order that they were recorded. A gap of no
  length counts.

### Advice
- A margin is half as much again (at least 20 ms), but no more than halfway to where errors would
  rise. Zero gets no margin.
- Slow-key times and bounce times, and their margins, are chosen with all repeats off, own ones
  included. A slow-key margin is then also tried with repeats on, where a repeat counts as meant if
  the millisecond that loses it adds an error. An added time's also stops halfway to where it would
  add an error by letting another key repeat for longer.
- If changing both general times and changing just one do equally well, either may be advised.
- If advice adds no own time, the general thresholds stand as they were chosen. If it adds some, a
  general time that's still needed isn't lowered for them. So a slow-key time that was chosen for
  some of my palms stays as it is, even if Space then gets its own time for the rest.
- The exception is where an added time gets one of two changed general times taken back. The other
  is then chosen again, as the lower of its best with the added times and without them, which can
  cost a few errors.
- An added time is chosen as a general one is. If the best time for a key would leave it fewer than
  three presses, the key doesn't get a second-best one.
