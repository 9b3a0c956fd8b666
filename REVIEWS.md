# Reviews

## 2027-01-07, at 80540af
Times are in ms, and "S 0–40" is a press from 0 to 40. The layout is US, and settings are off unless
given.

### What was tried
- Advice on 10,000 random sessions, half of them with overlapping presses, each with seven longest
  waits and with none. They had brushes, bounces, long holds, capitals and varied current settings.
  A separately written filter and error count agreed with every advised score. No advice added
  errors, or chose a time past the wait.
- Sessions of 45 to 4,500 characters, timed in microseconds. The longest took up to 4 s, or 9 s with
  the wrong target. Also an empty recording, presses of no length and a target that can't be typed.
- Bouncing modifiers, overtaking, a change of settings with keys locked, held and waiting, and the
  limits listed below.

### Bugs
**1. With a bounce time already set, advice makes me wait far longer than it needs to.**
The bounce time is 300. Target "hi": S 0–40, H 1000–1400, H 1650–1800, I 3000–3400. That types "shi".
The longest wait is 200.
- Right: a slow-key time of 61, with the bounce time kept. The bounce time stops the second H, so 41
  is the lowest that makes no errors, and its margin is 20. README.md promises the lowest that does
  best, and the ticket says "Don't make me wait the full time if a shorter one mends as much."
- Seen: a slow-key time of 200, with the bounce time kept. A wait of 150 gives 61, and 151 gives 151.
- It also happens where no wait is needed at all. The slow-key and bounce times are both 300. Target
  "hi": H 0–240, H 470–660, I 1500–1710. A wait of 150 rightly gives a slow-key time of 0, but a wait
  of 200 gives 200. Both keep the bounce time and type "hi".

**2. With a slow-key time already set, the advised bounce time doesn't suit it.**
The slow-key time is 300. Target "hi": H 0–400, H 440–840, I 2000–2400, I 2600–2850. That types
"hhi". The longest wait is 300.
- Right: a bounce time of 61, with the slow-key time kept. The slow-key time stops the second I, so
  41 is the lowest that makes no errors, and its margin is 20. README.md and NOTES.md say that bounce
  times are chosen to suit the slow-key times that the wait leaves.
- Seen: a bounce time of 301, with the slow-key time kept. It mends nothing more, and would reject
  any double letter within 300. A wait of 299 gives 61.

Both also happen with no longest wait, where the first input of each gets 226 and 301. The ticket
says that such advice is to stay "just as today", so the owner may want a say in that part.

### For the owner to decide
These follow from rules or limits that README.md or NOTES.md gives, but each could hurt someone.
- **The repeat delay isn't chosen to suit an added own slow-key time,** though the ticket speaks of
  "the slow-key times that I really get". Keys repeat after 500, every 100, and the wait is 150.
  Target "bananana", with a press at each second: Q, W, E, R, T for 140 each, and then the word, with
  B and N for 300, three As for 40 and the last A for 560. The advice is a slow-key time of 150, which
  types "bnnna". With one more brief "na", A gets an own time of 0 and its last press repeats, though
  a delay of 561 would then make no errors.
- **Advice can make Backspace unusable.** Target "hi", with a press at each second: S for 100, H for
  400, X for 100, Backspace for 90 and I for 400. The advised slow-key time of 151 rejects that
  Backspace, and `after.typed` doesn't show it.
- **One rest on a key can all but turn repeats off.** With a delay of 500, holding the H of "hi" for
  30 s gets a delay of 45 s, which later advice never shortens.
- **Typing too much can get advice that rejects every key.** Typing "hi" three times, with each key
  held for 100, gets a slow-key time of 151. That types nothing, and counts as 4 errors becoming 2.
- **A slow-key time of 300 stays past a wait of 200,** even where 151 does as well, as NOTES.md asks.
  It can also stay where 151 does better, since the search leaves repeats out. With repeats after
  500, every 100, and target "azzz", A 0–400 and Z 1000–1850 keep 300, which types "azz".
- **Brushes near a meant run of repeats may get no advice,** and **a general time that stops palms
  may cost a letter.** Both happen as README.md says, and the owner has settled them.
- **A modifier that bounces and is then held doesn't apply.** With a bounce time of 200, Control
  0–20, Control 40–1200 and C 1000–1100 type a plain "c".
- **A key can overtake its modifier, which then latches for the next key.** With latching on, a
  slow-key time of 300 and an own one of 0 for C, Control 0–400, C 100–200 and W 1000–1400 send a
  plain C and then Control+W. README.md warns only of swapped letters.
- **One time far in the future makes slow keys reject every press,** as the owner has settled.

## 2027-01-07, a second review, at 15b44e4
The code and the notation are as above, and the two bugs above are still open.

### What was tried
- Advice on 12,000 small random sessions, with latches, stray modifiers, own timings, own repeats
  and overlaps. Each was compared with moving one threshold in steps of 10, both from the current
  settings and from the advised ones, and with asking again from the advised ones.
- Advice on 20,000 words and sentences, each built so that known thresholds type it perfectly. It
  fell short on 91, all with latching on and stray modifiers among the brushes. That led to bug 2.
- Sessions on both sides of 500 presses with Caps Lock, and 60 longer ones with a latched or locked
  Shift. The advice for those 60 left three errors at most.
- Slow typists, who hold keys for seconds while they repeat every 33. Advice took under 0.5 s on 450
  characters, and up to 11 s on 4,500.
- Unfinished sessions, a last key that's still down, a contact that chatters, events that are fed
  late, and `release_all` with a key held or overdue. I found no bug in the filter.

### Bugs
**1. Past 500 presses, advice misses the own time for Caps Lock that would mend every error.**
The target is "Hello there " 36 times. A press starts at each whole second. The first is a stray
Caps Lock, held for 150. Each H is then typed as Caps Lock for 400, H for 100 and Caps Lock for 400,
and every other key is held for 100. That's 505 presses, and types "hELLO THERE ", with 360 errors.
- Right: an own slow-key time of 226 for Caps Lock, which makes no errors. It meets every rule for an
  added time, and it's the advice for 35 times the text, which is 491 presses.
- Seen: the settings are kept, with all 360 errors. The answer is right at exactly 500 presses, and
  wrong at 501.
- README.md says that a long session takes shortcuts, but this isn't a near miss or a rare one. With
  60 times the text, and two to eight stray Caps Locks of 120 to 250 between the phrases, 286 of 300
  random sessions got no advice. With 34 times the text, all 300 were mended completely.

**2. A brushed modifier and a bounce together get no advice, even if the bounce is stopped already.**
Sticky modifiers are set to latch, and the bounce time is 150. Target "hi": left Shift 0–60,
H 1000–1200, H 1250–1450, I 2000–2400. That types "Hi".
- Right: a slow-key time of 91, with the bounce time kept, which types "hi". That's the advice if the
  second H is left out, and the current settings reject that H anyway.
- Seen: the settings are kept, and type "Hi". With no bounce time they're kept too, and type "Hhi".
- With a current slow-key time of 300 and a longest wait of 120, the 300 is kept, and types "i".
  README.md rules that out: the general time stays "unless a time within the wait makes fewer
  errors", and 91 makes none.
- A brushed Control does the same. The slow-key time is 200, the bounce time 150 and the wait 120,
  with latching on. Target "fox": Control 0–70, F 1000–1180, O 2000–2350, O 2450–2600, X 3000–3260.
  The settings are kept, and type "ox", though a slow-key time of 106 types "fox".

### For the owner to decide
These also follow from the rules or limits as they're written, and aren't in the list above.
- **Advice can let a stray shortcut through, and count that as a mend.** With latching on and a
  slow-key time of 150, target "hi", with a press at each second: H for 300, Control for 40, W for
  300 and I for 300. The advice turns slow keys off, so that the typo becomes Control+W, which types
  nothing. It reports no errors, and `after.typed` is "hi".
- **Stopping practice early can turn a filter off.** With a slow-key time of 100, the target is "the
  quick brown fox jumps over the lazy dog", and I stop after "the", having brushed R for 50 before
  the E. The advice is a slow-key time of 0, since "thre" has 39 errors and "the" has 40. With a
  slow-key time of 100 and a bounce time of 200, stopping a quarter of the way through 220 characters
  turned one of them off in 44 of 100 sessions. Stopping halfway or later never did.
- **One near miss can turn a filter off altogether,** if the session happens to have no slips. With a
  slow-key time of 300, "hi" as H 0–290 and I 1000–1400 gets 0, and not something just under 290. A
  bounce time of 300 likewise becomes 0 for one double letter with a gap of 290.
- **Brushing a neighbor before each key can rule out a useful bounce time,** since those short gaps
  become the usual one. Target "hi": G 0–30, H 50–350, H 400–700, U 1500–1530, I 1550–1850. The limit
  is 15, so the advice types "hhi". Without the brushes, it's a bounce time of 76.
- **A bounce beside a meant run of repeats may get no advice.** README.md warns only of brushes. With
  repeats after 500, every 100, "azzz" as A 0–100, Z 1000–1650 and Z 1690–1790 stays "azzzz", though
  a bounce time of 61 mends it.
- **A run that's held too long may get no advice.** With those repeats, "azzz" as A 0–100 and
  Z 1000–1850 stays "azzzzz", though a delay of 700 mends it.
- **A caller that advances before it feeds queued events gets wrong answers,** as README.md warns.
  With a slow-key time of 100, a press of 400 that's fed late is too brief, and a brush of 50 whose
  release is fed late is typed.
- **After `release_all`, the system's repeat of a key that's still held is a new press,** so one held
  Enter can be typed twice. A press that `release_all` drops is cued `:too_brief`, even if it had
  lasted 300 against a slow-key time of 100.
