# keyfilter

This package makes a keyboard easier to use for people who can press only one key at a time, or who
brush keys or strike them twice. Your program passes in raw timed key events and the person's
settings, and gets back clean events and feedback cues. The package can also advise on timings, from
a recording of the person typing a practice text. It reads no clock, device or file.

To see it work, run this in the package's folder. The demo gets advice for someone with a tremor,
and then filters more of their typing as a live program would.

    stet run demo/main.stet

To use it in your own project, run `stet add PATH/TO/keyfilter access/keyfilter` there. Each example
below is a whole program, which you can save as example.stet and run with `stet run example.stet`.

## Filtering keys
Make a Filter with the person's settings, and feed it each raw event.

```stet
import access/keyfilter { Filter, KeyId, Output, RawEvent, Settings }

fn deliver(output: Output) {
  for cue in output.cues { Console.print("{cue.at} cue: {cue.key} {cue.kind}") }
  for event in output.events {
    Console.print("{event.at} event: {event.key} {event.action} {event.modifiers}")
  }
}

fn main() {
  shift: KeyId = :modifier(:left_shift)
  a: KeyId = :code(30)
  s: KeyId = :code(31)
  var filter = Filter.new(Settings { sticky: :latch, slow: 100ms })

  // Shift is tapped, S is brushed, and then A is pressed.
  for event in [
    RawEvent.down(0ms, shift), RawEvent.up(200ms, shift),
    RawEvent.down(500ms, s), RawEvent.up(530ms, s),
    RawEvent.down(600ms, a), RawEvent.up(800ms, a),
  ] {
    // A live program waits for the next event or the next deadline, whichever comes first.
    while filter.next_deadline() is some(due) and due < event.at { deliver(filter.advance(due)) }
    deliver(filter.feed(event))
  }
}
```

The brush is dropped, and A gets the Shift:

```text
0s cue: modifier(left_shift) waiting
100ms cue: modifier(left_shift) accepted
100ms cue: modifier(left_shift) latched
100ms event: modifier(left_shift) down [left_shift]
500ms cue: code(31) waiting
530ms cue: code(31) too_brief
600ms cue: code(30) waiting
700ms cue: code(30) accepted
700ms cue: modifier(left_shift) unlatched
700ms event: code(30) down [left_shift]
800ms event: code(30) up [left_shift]
800ms event: modifier(left_shift) up []
```

A key is one of eight modifiers, or an ordinary key with any code that you choose. A time is a
Duration since any start that you choose, on a monotonic clock. Each filter is off unless you set
it.

| Setting | What it does |
|-|-|
| `sticky` | With `:latch`, pressing a modifier latches it for the next accepted key, and pressing it again cancels that. With `:latch_or_lock`, the second press locks it, and a third lets it go. Several can be latched at once, and holding one works as usual. |
| `slow` | This is the slow-key time. A press is accepted once it has lasted this long. |
| `bounce` | This is the bounce time. A press is rejected if the same key came up less than this long ago. |
| `repeat` | The latest accepted key repeats after `delay`, and then every `interval`. Modifiers don't repeat, and the system's own repeats are dropped. |
| `own` | This gives some keys timings of their own, as below. |

| Call | When to make it |
|-|-|
| `feed(event)` | Call it for each raw event. |
| `advance(now)` | Call it at `next_deadline()`, if no event comes first. Feed any queued events before it. |
| `change_settings(now, settings)` | Call it at any time, even while keys are down. A repeating key starts its delay again only if the delay or interval that applies to it changes. |
| `release_all(now)` | Call it when events may be missed, as when you lose the focus, and before you stop. |
| `replay(events)` | Call it to filter a whole recording. |

Each returns an Output, and you should deliver all of it:
- Its `events` are `:down`, `:repeat` and `:up`, each with the modifiers that apply. A latched or
  locked modifier is really kept down, so the events can go straight to a virtual keyboard.
- Its `cues` are `:waiting`, `:accepted`, `:too_brief`, `:bounced`, `:latched`, `:locked` and
  `:unlatched`. For an indicator, the filter also has `is_latched`, `is_locked` and `is_down`.

### Timings of a key's own
Any key may have its own `slow`, `bounce` and `repeat`, and follows the general setting for what it
doesn't have.

```stet
import access/keyfilter { KeyId, Repeat, Settings, Timings }

fn main() {
  space: KeyId = :code(57)
  backspace: KeyId = :code(14)
  enter: KeyId = :code(28)
  quick = Repeat { delay: 300ms, interval: 100ms }
  settings = Settings {
    slow: 100ms,
    bounce: 200ms,
    repeat: Repeat { delay: 1s, interval: 200ms },
    own: Map.of_pairs([
      (space, Timings { slow: 300ms }),  // A palm often lands on the space bar.
      (backspace, Timings { bounce: 0s, repeat: :pace(quick) }),
      (enter, Timings { repeat: :off }),
    ]),
  }

  Console.print("Space waits {settings.slow_for(space)}, and Enter {settings.slow_for(enter)}.")
}
```

```text
Space waits 300ms, and Enter 100ms.
```

An own time of zero turns that filter off for the key, and a repeat of `:off` means that it never
repeats. Own timings apply even where the general filter is off. Left and right modifiers have
separate ones, but still never repeat. `slow_for`, `bounce_for` and `repeat_for` say what applies to
a key, and `change_settings` can add, change or remove own timings at any time.

## Getting advice
1. Ask the person to type a target text. Use a sentence or more, with some double letters.
2. Record the raw events, from before any filter.
3. Make a Practice from the target, the events and a Layout, and call `recommend` with the person's
   current settings.
4. Show them `advice.after.typed` before you use `advice.settings`. If they typed some other text,
   the advice means nothing.

```stet
import access/keyfilter { Layout, Practice, RawEvent, Settings }

fn main() {
  // The target is "hi". S is brushed for 100 ms, and H is struck twice.
  events = [
    RawEvent.down(0ms, :code(31)), RawEvent.up(100ms, :code(31)),
    RawEvent.down(1000ms, :code(35)), RawEvent.up(1400ms, :code(35)),
    RawEvent.down(1440ms, :code(35)), RawEvent.up(1840ms, :code(35)),
    RawEvent.down(3000ms, :code(23)), RawEvent.up(3400ms, :code(23)),
  ]

  practice = Practice.new("hi", events, Layout.us())
  advice = practice.recommend(Settings {})
  Console.print("Typed {advice.before.typed}, which the advice makes {advice.after.typed}.")
  Console.print("Slow keys: {advice.settings.slow}. Bounce time: {advice.settings.bounce}.")

  shorter = practice.recommend(Settings {}, longest_wait: 120ms)
  Console.print("Slow keys within the longest wait: {shorter.settings.slow}.")
}
```

```text
Typed shhi, which the advice makes hi.
Slow keys: 151ms. Bounce time: 61ms.
Slow keys within the longest wait: 120ms.
```

`recommend` replays the recording with different slow-key times, bounce times and repeat delays, and
counts the errors. An error is a character that's extra, missing or wrong. Backspace is ignored, so
a mistake that was corrected still counts. To try settings of your own, call `score(settings)`.

A Layout says what each code types. `Layout.us()` goes by PC scan codes, and you can build others,
with AltGr and Caps Lock. `Practice.new` fails if the target is empty, if events are out of order,
or if an ordinary key is held for longer than its `max_hold`, which is a minute by default.

### What advice changes
The general slow-key time, bounce time and repeat delay are chosen first. Each that changes gets the
lowest whole millisecond that does best in its search, plus a margin for tomorrow's slips. Advice
never shortens the delay, or turns repeats on or off.

Advice doesn't miss what changing just one of the two general times would mend, within that time's
limits and with repeats left out. If it changes one and keeps the other, the changed one is chosen
beside the kept one. It can be lower still if an added own time does some of its work.

Advice may then give an ordinary key an own slow-key time or bounce time that it lacks, higher or
lower than the general one. It does so only if that mends at least three errors, and leaves at least
three of the key's presses accepted. It counts the own timings that the person has, never changes or
removes one, and never adds an own repeat.

### A longest wait
Holding keys down is tiring, so a person may prefer the odd slip. With a `longest_wait` of zero or
more, advice chooses no slow-key time that's longer, whether general or a key's own. It's only for
advice, so filtering and scores don't change.

The wait is rounded down to a whole millisecond, and a time of just that much is allowed. A chosen
time is the lowest that does best within it. The usual margin is then added, and cut short at the
wait. Bounce times and the repeat delay aren't limited by it. They're chosen to suit the slow-key
times that it leaves, so a bounce time may do the work of a slow-key time that's ruled out.

## Limits

### In filtering
- **Never pass a time that's far in the future.** The filter's clock doesn't go back, and an earlier
  time counts as the latest one so far. So one bad time stalls it: slow keys accept nothing, no key
  repeats, and with a bounce time, each key works once at most. To recover, call `release_all` on
  the stalled filter and deliver its output, which leaves no key down, though it has the bad time.
  Only then replace the filter with `Filter.new(filter.settings)`. The person has to set their
  latches and locks again.
- **Overtaking can swap two letters.** A press is accepted once it has lasted for its own key's
  time, so a later press can be accepted before an earlier one. If A waits for 300 ms and B for
  100 ms, then pressing B 50 ms after A, and holding both, types "ba". A latch goes to the ordinary
  key that's accepted first.
- **A key can overtake its modifier, which then latches for the next key.** If Control waits for
  300 ms and C doesn't wait, a quick Control+C can send a plain C, and then Control with the next
  key.
- **A modifier that bounces and is then held doesn't apply.** The press that's held is the bounce,
  and it stays rejected however long it lasts.
- **After `release_all`, a down for a key that's still held is a new press.** So the system's repeat
  of a held Enter can type it twice, unless the bounce time rejects it.

### In what advice may choose
- **If the advised settings would type fewer than half as many characters as the target has, the
  person gets their current settings instead,** whole. Exactly half is enough, and no second-best is
  looked for. This comes before every other rule of advice. For someone who stops early, pass just
  the part of the target that they reached.
- **A newly chosen bounce time is at most three quarters of the person's usual gap,** and at most
  their average time per character, margin included. That goes for a key's own too, and each limit
  is rounded down to a whole millisecond. A second strike that no such time stops is taken for a
  typo, though it may be a slow bounce. The person's current general bounce time is left alone,
  however long, unless lowering it mends errors.

  A gap runs from the release of an ordinary key to the next press of one. It counts if the two keys
  differ, and no ordinary key is down in between. Modifiers play no part, and nor do the downs and
  ups that the filter ignores. The usual gap is the middle one in order of length, or the longer of
  the two middle ones. If no gap counts, the time per character is the only limit.
- **Brushing a neighbor before each key can rule out a useful bounce time,** since those short gaps
  become the usual one.
- **A slow-key time that the person already has can stay, though it's past their longest wait.** A
  key's own always does, and the general one does unless a time within the wait makes fewer errors.
  The two are compared with repeats left out, so it can stay though it costs a repeat that was
  meant. To have every time within the wait, lower or remove the longer ones in the settings that
  you pass. The advice may then make more errors than the person's real settings do.

### In what a practice session shows
- **A shortcut or a rejected Backspace counts as no error,** since neither types anything. So advice
  may let a stray shortcut such as Control+W through, or stop a Backspace that was meant.
- **One long rest on a key gives a long repeat delay.** Resting for 30 s can give a delay of 45 s,
  which later advice never shortens.
- **One near miss, in a session with no slips, can turn a filter off.** If a slow-key time of 300 ms
  drops one press of 290 ms and has no brush to stop, the advice is zero.
- **Dead keys aren't modeled.**

### In what the search finds
The search isn't exhaustive.
- **Where neither general time helps alone, it may miss that both together would,** as with a
  brushed modifier that latches, and a bounce that nothing stops yet.
- **It doesn't take back a general threshold to try an own time in its place.** If a general
  slow-key time stops four palms on Space at the cost of one brief letter, it's kept, though giving
  that time to Space alone would make no errors.
- **A brush, a bounce or too long a hold in a meant run of repeats may get no advice.** The search
  for the two times leaves repeats out, so a brush or a bounce just beside a run such as "zzz" looks
  like a letter of that run. A longer delay is only tried where it stops all the repeats of some
  press, so it isn't used to trim a run.
- **If a slow-key time would cost a meant repeat even without its margin, there may be no advice.**
  It makes repeats start later, and the delay is never shortened to make up for that. Its margin
  goes no more than halfway to where it would add an error by costing one, such as the last of
  "zzz".
- **The slow-key margin is judged at the current repeat delay.** If a key repeats by mistake until
  the next one is pressed, a smaller margin with a longer delay may do better than the advice. For
  an added time, that's the delay as the general advice left it.
- **The delay isn't chosen again to suit an added own time.** A key that's let off the general
  slow-key time starts to repeat sooner, and its stray repeats can stay. The exception is
  where the added time gets one of two changed general times taken back.
- **Past 500 presses, advice can miss own times that only mend enough together,** as when one key's
  extra letters stand in for another's missing ones. And unless one press of a key can change over
  20 characters, with repeats left out, the key is looked at twice at most, and not again once it
  has a time. So advice can miss errors of that key's that only show after another key is mended. A
  session's length doesn't hide an own time for a key whose one press can change many characters,
  such as a stray Caps Lock, or a palm that keeps Shift from locking.
- **A long session takes seconds.** For a very unsteady typist, advice takes about 0.03 s on a
  sentence, 0.3 s on 450 characters, and 2 to 8 s on 4,500, or 10 s if the text is nothing like the
  target. Hundreds of Caps Locks or locked modifiers on top of that can take it to twice as long.

## What's proved
These rules hold however late the calls are, and with whatever timings apply to each key. They go by
the filter's clock: an event that's stamped before the latest time so far counts as happening then,
which can make a long press too brief. They say nothing of a call that panics or never returns.

- **No key is stuck down.** After any run of calls, `replay` included, once every key has been let
  go, the events have left nothing down but latches and locks that the latest settings allow. After
  `release_all`, they've left nothing down at all.
- **The events are clean.** A key's downs and ups alternate, it repeats only in between, and each
  event lists the modifiers that are down.
- **A press counts if it lasts long enough and isn't a bounce, and otherwise it doesn't.** One that
  counts is typed once, at the time when it has lasted long enough, whatever other keys do. Every
  call, `replay` and `change_settings` included, gives each press just the `:waiting`, `:accepted`,
  `:too_brief` and `:bounced` cues that the rule says. The exception is that `release_all` drops a
  press that's still waiting, even an overdue one, since its release may have been missed.
- **One key's own timings never change whether or when a press of another key is accepted,** however
  they're added, changed or removed along the way.
- **An accepted press of a modifier latches it,** or locks it or lets it go, as `sticky` says. A
  press of an ordinary key has a modifier just when that's latched, locked or held. A modifier whose
  key is down as a bounce, or is still waiting, isn't held.
- **A latch applies to exactly one accepted key.** It waits for the next accepted press of an
  ordinary key, and later presses have the modifier only if it's still held. A latch ends sooner
  only if another press of the modifier is accepted, sticky modifiers are turned off or
  `release_all` is called. Presses that were already due at a change of settings follow the old
  `sticky`.
- **A rejected press types nothing, and never uses up a latch or a lock.**
- **A key repeats only while it's held, and never too fast.** A repeat has the key and modifiers of
  the press or repeat before it. It comes no sooner than `delay` after the press, or `interval`
  after the last repeat, or the new `delay` after a change of its pace. A change of settings that
  types nothing, and leaves the key's pace alone, may end its repeats but never moves them.
  `next_deadline` is never later than a press or a repeat is due.
- **Recommended settings never make more errors on the session than the current ones,** nor, if
  they're new, than the advised general thresholds alone. Undoing the change to any one general
  threshold would add errors. Taking away any one added own time would add at least three, and its
  key has at least three presses accepted. `recommend` checks all that on every call, and what's
  proved is that no answer skips those checks.
- **Advice either keeps the settings, or gives ones that type at least half as many characters as
  the target has.** That's checked on every call too. The best settings that the search finds are
  advised just when they pass.
- **Advice changes only thresholds, and keeps every own timing.** It never shortens the repeat
  delay. All that it can add is a slow-key time or a bounce time that an ordinary key lacks.
- **A newly chosen bounce time is never more than three quarters of the usual gap** in the raw
  recording, if any gap counts. That goes for a key's added one too. It's also at most the session's
  length, divided by the number of characters in the target, or of presses if that's fewer.
- **Advice never chooses a slow-key time that's longer than the longest wait,** margin included.
  Each key's slow-key time is either what it was, or within the wait, and so is the general one.

The proofs stop short in these places:
- **Modifiers in `replay`.** If a modifier is held at the start, or the recording has an accepted
  press of it, even a tap that latches it, then which keys get it is only tested. Whether it ends up
  latched or locked is still proved.
- **Repeats in `replay`.** A key's repeats are proved to end at its `:up` event. That this comes at
  the recorded time is only tested.
- **Advice.** Counting errors and presses is only tested. So is that advice mends anything, or that
  a time it chooses is no longer than needed.

The exact rules are in src/press_rule.stet, src/latch_rule.stet, src/repeat_rule.stet,
src/gap_rule.stet and src/advice_rule.stet, and those about whole runs of calls are in proved.stet.

## What's only tested
The filter is compared with a plain model, on random typing. That checks these things:
- A held key does repeat, on time, and `next_deadline` isn't early.
- Different keys are accepted in the right order, overtaking and ties included, and `replay` is
  right in the two cases above.
- The `:latched`, `:locked` and `:unlatched` cues are right, and a used latch comes up when it
  should.

These have tests of their own:
- Events and cues are in order of time, even if the caller stalls or is out of order.
- A new filter recovers from a stalled clock.
- Layouts type the right characters, and `Practice.new` refuses the sessions that it should.
- The count of errors agrees with the textbook edit distance. For a key that's given a time, the
  count of accepted presses agrees with the filter's cues.
- A bounce time can go right up to its limits, in whole milliseconds.
- The search finds something, though the proofs would let it always keep the current settings. On
  small random sessions, starting from any settings, it's compared with every allowed change to just
  the slow-key time, or just the bounce time. The search for one own time is compared with trying
  every millisecond, on short sessions and long ones, with Caps Lock, latches and locks. The rest is
  tried on examples and simulated typists, and not on real ones.
- A general time that's changed alone is the lowest that does best beside the other, plus its
  margin. On small random sessions, that's compared with trying every millisecond.
- A slow-key time is the lowest that does best within a longest wait, and a bounce time does its
  work where it can. On small random sessions, those are compared with every millisecond that's
  allowed. Examples show that a margin goes right up to the wait, and that the repeat delay suits
  the shorter time.
- Margins stop where they should, and the slow-key one stops short of a repeat that was meant. On
  small random sessions, each is checked at every millisecond.

## Working on the package
Run `stet prove --thorough` for the proofs, and `stet test --thorough --scripts` for the tests.
NOTES.md has the rules that must always hold, and the finer ones that this page leaves out. The
steps of advice are listed at the top of src/advice.stet.
