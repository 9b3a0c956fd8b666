# Reviews

## 2027-01-07, at 80540af
Times are in ms, and "S 0–40" is a press from 0 to 40. The layout is US, and settings are off unless
given.

### What was tried
- Advice on 10,000 random sessions, half of them with overlapping presses, each with seven longest
  waits and with none. They had brushes, bounces, long holds, capitals and varied current settings.
  A separately written filter and error count agreed with every advised score. No advice added
  errors, or chose a time past the wait.
- Sessions of 45 to 4,500 characters, timed in microseconds. The longest took up to 4 s, or 9 s with
  the wrong target. Also an empty recording, presses of no length and a target that can't be typed.
- Bouncing modifiers, overtaking, a change of settings with keys locked, held and waiting, and the
  limits listed below.

### Bugs
**1. With a bounce time already set, advice makes me wait far longer than it needs to.**
The bounce time is 300. Target "hi": S 0–40, H 1000–1400, H 1650–1800, I 3000–3400. That types "shi".
The longest wait is 200.
- Right: a slow-key time of 61, with the bounce time kept. The bounce time stops the second H, so 41
  is the lowest that makes no errors, and its margin is 20. README.md promises the lowest that does
  best, and the ticket says "Don't make me wait the full time if a shorter one mends as much."
- Seen: a slow-key time of 200, with the bounce time kept. A wait of 150 gives 61, and 151 gives 151.
- It also happens where no wait is needed at all. The slow-key and bounce times are both 300. Target
  "hi": H 0–240, H 470–660, I 1500–1710. A wait of 150 rightly gives a slow-key time of 0, but a wait
  of 200 gives 200. Both keep the bounce time and type "hi".

**2. With a slow-key time already set, the advised bounce time doesn't suit it.**
The slow-key time is 300. Target "hi": H 0–400, H 440–840, I 2000–2400, I 2600–2850. That types
"hhi". The longest wait is 300.
- Right: a bounce time of 61, with the slow-key time kept. The slow-key time stops the second I, so
  41 is the lowest that makes no errors, and its margin is 20. README.md and NOTES.md say that bounce
  times are chosen to suit the slow-key times that the wait leaves.
- Seen: a bounce time of 301, with the slow-key time kept. It mends nothing more, and would reject
  any double letter within 300. A wait of 299 gives 61.

Both also happen with no longest wait, where the first input of each gets 226 and 301. The ticket
says that such advice is to stay "just as today", so the owner may want a say in that part.

### For the owner to decide
These follow from rules or limits that README.md or NOTES.md gives, but each could hurt someone.
- **The repeat delay isn't chosen to suit an added own slow-key time,** though the ticket speaks of
  "the slow-key times that I really get". Keys repeat after 500, every 100, and the wait is 150.
  Target "bananana", with a press at each second: Q, W, E, R, T for 140 each, and then the word, with
  B and N for 300, three As for 40 and the last A for 560. The advice is a slow-key time of 150, which
  types "bnnna". With one more brief "na", A gets an own time of 0 and its last press repeats, though
  a delay of 561 would then make no errors.
- **Advice can make Backspace unusable.** Target "hi", with a press at each second: S for 100, H for
  400, X for 100, Backspace for 90 and I for 400. The advised slow-key time of 151 rejects that
  Backspace, and `after.typed` doesn't show it.
- **One rest on a key can all but turn repeats off.** With a delay of 500, holding the H of "hi" for
  30 s gets a delay of 45 s, which later advice never shortens.
- **Typing too much can get advice that rejects every key.** Typing "hi" three times, with each key
  held for 100, gets a slow-key time of 151. That types nothing, and counts as 4 errors becoming 2.
- **A slow-key time of 300 stays past a wait of 200,** even where 151 does as well, as NOTES.md asks.
  It can also stay where 151 does better, since the search leaves repeats out. With repeats after
  500, every 100, and target "azzz", A 0–400 and Z 1000–1850 keep 300, which types "azz".
- **Brushes near a meant run of repeats may get no advice,** and **a general time that stops palms
  may cost a letter.** Both happen as README.md says, and the owner has settled them.
- **A modifier that bounces and is then held doesn't apply.** With a bounce time of 200, Control
  0–20, Control 40–1200 and C 1000–1100 type a plain "c".
- **A key can overtake its modifier, which then latches for the next key.** With latching on, a
  slow-key time of 300 and an own one of 0 for C, Control 0–400, C 100–200 and W 1000–1400 send a
  plain C and then Control+W. README.md warns only of swapped letters.
- **One time far in the future makes slow keys reject every press,** as the owner has settled.
