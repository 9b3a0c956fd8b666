# keyfilter

Keyboard access filters for people who can press only one key at a time, or who brush keys or strike
them twice. You pass in raw timed key events and the person's settings, and get back clean events
and feedback cues. The package can also recommend timings from a practice session. It reads no
clock, device or file.

Add it with `stet add PATH/TO/keyfilter access/keyfilter`. demo/main.stet is a whole program that
uses it.

## Filtering

    import access/keyfilter { Filter, RawEvent, Repeat, Settings }

    var filter = Filter.new(Settings {
      sticky: :latch_or_lock,
      slow: 100ms,
      bounce: 150ms,
      repeat: Repeat { delay: 800ms, interval: 300ms },
    })

    // Shift is tapped, S is brushed, and then A is held.
    _ = filter.feed(RawEvent.down(0ms, :modifier(:left_shift)))
    _ = filter.feed(RawEvent.up(200ms, :modifier(:left_shift)))
    _ = filter.feed(RawEvent.down(500ms, :code(31)))
    expect filter.feed(RawEvent.up(530ms, :code(31))).cues[0].kind == :too_brief
    _ = filter.feed(RawEvent.down(600ms, :code(30)))

    expect filter.next_deadline() == 700ms
    press = filter.advance(700ms).events[0]
    expect press.key == :code(30) and press.modifiers == [:left_shift]

A key is one of eight modifiers, or any code that you choose. A time is a Duration since any start
that you choose, on a monotonic clock. Each filter is off unless you set it.

| Setting | What it does |
|-|-|
| `sticky` | With `:latch`, pressing a modifier latches it for the next accepted key, and pressing it again cancels that. With `:latch_or_lock`, the second press locks it, and a third lets it go. Several can be latched at once, and holding one works as usual. |
| `slow` | A press is accepted once it has lasted this long. |
| `bounce` | A press is rejected if the same key came up less than this long ago. |
| `repeat` | The latest accepted key repeats after `delay`, and then every `interval`. Modifiers don't repeat, and the system's own repeats are dropped. |
| `own` | Gives some keys timings of their own, as below. |

| Call | When to make it |
|-|-|
| `feed(event)` | For each raw event. |
| `advance(now)` | At `next_deadline()`, if no event comes first. Feed any queued events before it. |
| `change_settings(now, settings)` | At any time, even while keys are down. |
| `release_all(now)` | When events may be missed, as when you lose the focus, and before you stop. |
| `replay(events)` | To filter a whole recording. |

Each returns an Output, and you should deliver all of it:
- Its `events` are `:down`, `:repeat` and `:up`, each with the modifiers that apply. A latched or
  locked modifier is really kept down, so the events can go straight to a virtual keyboard.
- Its `cues` are `:waiting`, `:accepted`, `:too_brief`, `:bounced`, `:latched`, `:locked` and
  `:unlatched`. For an indicator, there are also `is_latched`, `is_locked` and `is_down`.

**Never pass a time that's far in the future.** The filter's clock doesn't go back, and an earlier
time counts as the latest one so far. So one bad time stalls it: slow keys accept nothing, no key
repeats, and with a bounce time, each key works once at most. To recover, call `release_all` on the
stalled filter and deliver its output, which leaves no key down, though it has the bad time. Only
then replace the filter with `Filter.new(filter.settings)`. The person has to set their latches and
locks again.

## Timings of a key's own

    import access/keyfilter { Filter, KeyId, RawEvent, Repeat, Settings, Timings }

    space: KeyId = :code(57)
    backspace: KeyId = :code(14)
    enter: KeyId = :code(28)
    quick = Repeat { delay: 300ms, interval: 100ms }
    var filter = Filter.new(Settings {
      slow: 100ms,
      bounce: 200ms,
      repeat: Repeat { delay: 1s, interval: 200ms },
      own: Map.of_pairs([
        (space, Timings { slow: 300ms }),
        (backspace, Timings { bounce: 0s, repeat: :pace(quick) }),
        (enter, Timings { repeat: :off }),
      ]),
    })

    // A palm lands on the space bar.
    _ = filter.feed(RawEvent.down(0ms, space))
    expect filter.feed(RawEvent.up(250ms, space)).cues[0].kind == :too_brief

Any key may have its own `slow`, `bounce` and `repeat`, and follows the general setting for what it
doesn't have. An own time of zero turns that filter off for the key, and a repeat of `:off` means
that it never repeats. Own timings apply even where the general filter is off. Left and right
modifiers have separate ones, but still never repeat. `slow_for(key)`, `bounce_for(key)` and
`repeat_for(key)` on a Settings say what applies to a key.

- **Overtaking can swap two letters.** A press is accepted once it has lasted for its own key's
  time, so a later press can be accepted before an earlier one. If A waits for 300 ms and B for
  100 ms, then pressing B 50 ms after A, and holding both, types "ba". A latch goes to the ordinary
  key that's accepted first. Presses that are accepted at the same moment go in the order that they
  were pressed.
- Accepting a key that never repeats still ends another key's repeats.
- `change_settings` can add, change or remove own timings at any time. A repeating key starts its
  delay again only if the delay or interval that applies to it changes.

## Recommending timings

    import access/keyfilter { Layout, Practice, RawEvent, Settings }

    // The target is "a", and the key was struck twice.
    events = [
      RawEvent.down(0ms, :code(30)), RawEvent.up(120ms, :code(30)),
      RawEvent.down(160ms, :code(30)), RawEvent.up(290ms, :code(30)),
    ]

    advice = Practice.new("a", events, Layout.us()).recommend(Settings {})
    expect advice.before.typed == "aa" and advice.after.typed == "a"
    expect advice.settings.bounce == 61ms

Record the raw events, from before any filter. `recommend` replays them with different slow-key
times, bounce times and repeat delays, and `score(settings)` replays them with settings of your own.
An error is a character that's extra, missing or wrong. Backspace is ignored, so a mistake that was
corrected still counts.

The general thresholds are chosen first. Advice may then give an ordinary key an own slow-key time
or bounce time that it lacks, higher or lower than the general one. It does so only if that mends at
least three errors, and leaves at least three of the key's presses accepted. It counts the own
timings that the person has, never changes or removes one, and never adds an own repeat.

- Use a target of a sentence or more, with some double letters, and show the person
  `advice.after.typed`. If they typed some other text, the advice means nothing.
- **If the advised settings would type fewer than half as many characters as the target has, the
  person gets their current settings instead,** whole. Exactly half is enough, and no second-best is
  looked for. This comes before every other rule of advice. Someone who stops early can pass just
  the part of the target that they reached.
- A newly chosen bounce time, general or for one key, is at most three quarters of the person's
  usual gap, and at most their average time per character, margin included. Each limit is rounded
  down to a whole millisecond. A second strike that no such time stops is taken for a typo, though
  it may be a slow bounce. The person's current general bounce time is left alone, however long,
  unless lowering it mends errors.
- A gap runs from the release of an ordinary key to the next press of one. It counts if the two keys
  differ, and no ordinary key is down in between. Modifiers play no part, and nor do the downs and
  ups that the filter ignores. The usual gap is the middle one in order of length, or the longer of
  the two middle ones. If no gap counts, the time per character is the only limit.
- Advice doesn't miss what changing just one of the two general times would mend, within that time's
  limits and with repeats left out. **Where neither time helps alone, it may miss that both together
  would,** as with a brushed modifier that latches, and a bounce that nothing stops yet.
- Where it changes one of those two and keeps the other, the changed one is the lowest whole
  millisecond that does best beside the kept one, plus a margin. It can be lower still if an added
  own time does some of its work.
- A slow-key time makes repeats start later. Its margin goes no more than halfway to where it would
  add an error by costing a repeat that was meant, such as the last of "zzz". The repeat delay is
  never shortened, so if the slow-key time costs such a repeat even without its margin, there may be
  no advice.
- **The search for a slow-key time leaves repeats out.** A brush just beside a run such as "zzz"
  then looks like a wrong letter of that run, so if those are the only brushes, there may be no
  advice.
- **Its margin is judged at the current repeat delay.** If a key repeats by mistake until the next
  one is pressed, a smaller margin with a longer delay may do better than the advice. For an added
  time, that's the delay as the general advice left it.
- **Advice doesn't take back a general threshold to try an own time in its place.** If a general
  slow-key time stops four palms on Space at the cost of one brief letter, it's kept, though giving
  that time to Space alone would make no errors.
- A Layout says what each code types. `Layout.us()` goes by PC scan codes, and you can build others,
  with AltGr and Caps Lock. Dead keys aren't modeled.
- `Practice.new` fails if the target is empty, if events are out of order, or if an ordinary key is
  held for longer than its `max_hold`, which is a minute by default.
- A session's length doesn't hide an own time for a key whose one press can change many characters,
  such as a stray Caps Lock, or a palm that keeps Shift from locking. **Past 500 presses, advice can
  miss own times that only mend enough together,** as when one key's extra letters stand in for
  another's missing ones. And unless one press of a key can change over 20 characters, with repeats
  left out, the key is looked at twice at most, and not again once it has a time. So advice can miss
  errors of its that only show after another key is mended.
- The search isn't exhaustive. For a very unsteady typist, it takes about 0.03 s on a sentence, 0.3 s
  on 450 characters, and 2 to 8 s on 4,500, or 10 s if the text is nothing like the target. Hundreds
  of Caps Locks or locked modifiers on top of that can take it to twice as long.

## A longest wait

    import access/keyfilter { Layout, Practice, RawEvent, Settings }

    // The target is "hi", and S was brushed for 100 ms.
    events = [
      RawEvent.down(0ms, :code(31)), RawEvent.up(100ms, :code(31)),
      RawEvent.down(1000ms, :code(35)), RawEvent.up(1400ms, :code(35)),
      RawEvent.down(2000ms, :code(23)), RawEvent.up(2400ms, :code(23)),
    ]

    practice = Practice.new("hi", events, Layout.us())
    expect practice.recommend(Settings {}).settings.slow == 151ms
    expect practice.recommend(Settings {}, longest_wait: 120ms).settings.slow == 120ms
    expect practice.recommend(Settings {}, longest_wait: 100ms).settings == Settings {}

Holding keys down is tiring, so a person may prefer the odd slip. With a `longest_wait` of zero or
more, advice chooses no slow-key time that's longer, whether general or a key's own. It's only for
advice, so filtering and scores don't change.

- It's rounded down to a whole millisecond, and a time of just that much is allowed.
- A chosen time is the lowest whole millisecond that does best within it. The usual margin is then
  added, and cut short at the longest wait.
- It doesn't limit bounce times or the repeat delay. They're chosen to suit the slow-key times that
  it leaves, so a bounce time may do the work of a slow-key time that's ruled out.
- **A longer slow-key time that the person already has can stay.** A key's own always does, and the
  general one does unless a time within the wait makes fewer errors. The two are compared with
  repeats left out, so it can stay though it costs a repeat that was meant. To have every time within
  the wait, lower or remove the longer ones in the settings that you pass. The advice may then make
  more errors than the person's real settings do.

## What's proved
These rules hold however late the calls are, and with whatever timings apply to each key. They go by
the filter's clock: an event that's stamped before the latest time so far counts as happening then,
which can make a long press too brief. They say nothing of a call that panics or never returns.

- **No key is stuck down.** After any run of calls, `replay` included, once every key has been let
  go, the events have left nothing down but latches and locks that the latest settings allow. After
  `release_all`, they've left nothing down at all.
- **The events are clean.** A key's downs and ups alternate, it repeats only in between, and each
  event lists the modifiers that are down.
- **A press counts if it lasts long enough and isn't a bounce, and otherwise it doesn't.** One that
  counts is typed once, at the time when it has lasted long enough, whatever other keys do. Every
  call, `replay` and `change_settings` included, gives each press just the `:waiting`, `:accepted`,
  `:too_brief` and `:bounced` cues that the rule says. The exception is that `release_all` drops a
  press that's still waiting, even an overdue one, since its release may have been missed.
- **One key's own timings never change whether or when a press of another key is accepted,** however
  they're added, changed or removed along the way.
- **An accepted press of a modifier latches it,** or locks it or lets it go, as `sticky` says. A
  press of an ordinary key has a modifier just when that's latched, locked or held. A modifier whose
  key is down as a bounce, or is still waiting, isn't held.
- **A latch applies to exactly one accepted key.** It waits for the next accepted press of an
  ordinary key, and later presses have the modifier only if it's still held. A latch ends sooner
  only if another press of the modifier is accepted, sticky modifiers are turned off or
  `release_all` is called. Presses that were already due at a change of settings follow the old
  `sticky`.
- **A rejected press types nothing, and never uses up a latch or a lock.**
- **A key repeats only while it's held, and never too fast.** A repeat has the key and modifiers of
  the press or repeat before it. It comes no sooner than `delay` after the press, or `interval`
  after the last repeat, or the new `delay` after a change of its pace. A change of settings that
  types nothing, and leaves the key's pace alone, may end its repeats but never moves them.
  `next_deadline` is never later than a press or a repeat is due.
- **Recommended settings never make more errors on the session than the current ones,** nor, if
  they're new, than the advised general thresholds alone. Undoing the change to any one general
  threshold would add errors. Taking away any one added own time would add at least three, and its
  key has at least three presses accepted. `recommend` checks all that on every call, and what's
  proved is that no answer skips those checks.
- **Advice either keeps the settings, or gives ones that type at least half as many characters as
  the target has.** That's checked on every call too. The best settings that the search finds are
  advised just when they pass.
- **Advice changes only thresholds, and keeps every own timing.** It never shortens the repeat
  delay. All that it can add is a slow-key time or a bounce time that an ordinary key lacks.
- **A newly chosen bounce time is never more than three quarters of the usual gap** in the raw
  recording, if any gap counts. That goes for a key's added one too. It's also at most the session's
  length, divided by the number of characters in the target, or of presses if that's fewer.
- **Advice never chooses a slow-key time that's longer than the longest wait,** margin included.
  Each key's slow-key time is either what it was, or within the wait, and so is the general one.

The proofs stop short in these places:
- **Modifiers in `replay`.** If a modifier is held at the start, or the recording has an accepted
  press of it, even a tap that latches it, then which keys get it is only tested. Whether it ends up
  latched or locked is still proved.
- **Repeats in `replay`.** A key's repeats are proved to end at its `:up` event. That this comes at
  the recorded time is only tested.
- **Advice.** Counting errors and presses is only tested. So is that advice mends anything, or that
  a time it chooses is no longer than needed.

The exact rules are in src/press_rule.stet, src/latch_rule.stet, src/repeat_rule.stet,
src/gap_rule.stet and src/advice_rule.stet, and those about whole runs of calls are in proved.stet.

## What's only tested
These are compared with a plain model, on random typing:
- That a held key does repeat, on time, and that `next_deadline` isn't early.
- The order in which different keys are accepted, overtaking and ties included, and the two cases in
  `replay` above.
- The `:latched`, `:locked` and `:unlatched` cues, and just when a used latch comes up.

These have tests of their own:
- That events and cues are in order of time, even if the caller stalls or is out of order.
- That a new filter recovers from a stalled clock.
- Layouts, and which sessions `Practice.new` refuses.
- The count of errors, which is compared with the textbook edit distance, and the count of accepted
  presses for a key that's given a time, which is compared with the filter's cues.
- That a bounce time can go right up to its limits, in whole milliseconds.
- That the search finds anything. The proofs would let it always keep the current settings. On small
  random sessions, starting from any settings, it's compared with every allowed change to just the
  slow-key time, or just the bounce time. The search for one own time is compared with trying every
  millisecond, on short sessions and long ones, with Caps Lock, latches and locks. The rest is tried
  on examples and simulated typists, and not on real ones.
- That a general time that's changed alone is the lowest that does best beside the other, plus its
  margin. On small random sessions, that's compared with trying every millisecond.
- That a slow-key time is the lowest that does best within a longest wait, and that a bounce time
  does its work where it can. On small random sessions, those are compared with every millisecond
  that's allowed. That a margin goes right up to the wait, and that the repeat delay suits the
  shorter time, are tried on examples.
- The margins, including that the slow-key one stops short of a repeat that was meant. On small
  random sessions, each is checked at every millisecond.
