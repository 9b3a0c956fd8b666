# Notes

## Open questions about the spec
- **Does a mistake that was corrected count as an error in practice?** Here it does: Backspace is
  ignored. Otherwise a setting that stopped the mistake would look worse, since the recorded
  Backspace would then erase a good letter.
- **Are a key's repeats part of the "one accepted key" that a latch applies to?** Here they are, so
  holding Z after latching Control repeats Control+Z, and never types "zzz".
- **Which thresholds may be recommended?** Here the slow-key time, the bounce time and the repeat
  delay. Sticky modifiers and the pace of repeats are matters of taste, and are left alone.

## Rules that must always hold
1. A modifier that I latch applies to exactly one accepted key.
2. A press that's rejected types nothing, and never uses up my latch.
3. No key is ever left stuck down, even if my settings change while it's held or latched.
4. A press counts if I hold it long enough and it isn't a bounce, and otherwise it doesn't.
5. A key repeats only while I hold it, and never faster than the pace that I chose.
6. Recommended thresholds never make more errors on my practice session than my current ones.
