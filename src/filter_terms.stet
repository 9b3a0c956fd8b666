// The terms that the filter's claims are written in. None of this is compiled.
part of filter

// Every event that the filter has returned.
pub spec fn Filter.sent(self) -> [KeyEvent] { @outbox.drained }

// Those of them that press or repeat an ordinary key.
pub spec fn Filter.strokes(self) -> [KeyEvent] { @outbox.strokes() }

// Whether the keyboard's last word was that the key is down.
pub spec fn Filter.is_pressed(self, key: KeyId) -> Bool { @contacts.has(key) }

// Whether the key is down, and its press was accepted.
pub spec fn Filter.is_held(self, key: KeyId) -> Bool { @contacts.is_held(key) }

// When the key went down, if it's waiting to be accepted.
pub spec fn Filter.waiting_since(self, key: KeyId) -> Time? {
  if @contacts.contact(key) is some(:waiting(since)) { since } else { none }
}

// Whether the key is waiting, and has lasted for its present slow-key time by then.
spec fn Filter.is_due(self, key: KeyId, time: Time) -> Bool {
  @waiting_since(key) is some(since) and max(@now, time) - since >= @settings.slow_for(key)
}

spec fn Filter.is_repeat_due(self) -> Bool {
  @repeating is some(repeating) and repeating.due <= @now
}

// Whether the key that was typed last has another pace than it had under those settings.
spec fn Filter.has_new_pace(self, before: Settings) -> Bool {
  @strokes().last() is some(stroke)
    and @settings.repeat_for(stroke.key) != before.repeat_for(stroke.key)
}

// Whether a key is repeating, and its next repeat is a whole delay from now.
spec fn Filter.starts_delay_now(self) -> Bool {
  @repeating is some(repeating)
    and @settings.repeat_for(:code(repeating.code)) is some(pace)
    and repeating.due == deadline(@now, pace.delay)
}

// When the key's bounce time last began.
pub spec fn Filter.released_at(self, key: KeyId) -> Time? { @contacts.released_at(key) }

// The times of the :down events that have been returned for an ordinary key.
pub spec fn Filter.typed_at(self, key: KeyId) -> [Time] {
  @presses().filter(press => press.key == key).map(press => press.at)
}

// The latest time that the filter has been told.
pub spec fn Filter.time(self) -> Time { @now }

// This holds of every filter between calls.
pub spec fn Filter.is_sound(self) -> Bool {
  opaque

  @is_in_step()
    and @outbox.output.events == []
    and @outbox.output.cues == []
    and every key: KeyId { not @is_due(key, @now) }
}

// Whatever is down has a reason to be, which a release or the present settings can end.
spec fn Filter.is_in_step(self) -> Bool {
  (every key: KeyId { @is_synced(key) })
    and (every modifier: Modifier { @has_reason(@latch(modifier)) })
    and @contacts.is_in_order(@now)
    and @is_on_pace()
}

// Only the latest stroke can repeat, and only while its key and its modifiers are as they were.
spec fn Filter.is_on_pace(self) -> Bool {
  @pace_set_at <= @now
    and if @repeating is some(repeating) {
      @is_held(:code(repeating.code))
        and @settings.repeat_for(:code(repeating.code)) is some(pace)
        and @strokes().last() is some(stroke)
        and stroke.key == :code(repeating.code)
        and stroke.at <= @now
        and repeating.due.micros() == repeat_due(stroke, pace, @pace_set_at)
        and every modifier: Modifier {
          stroke.modifiers.has(modifier) == @is_down(:modifier(modifier))
        }
    }
}

spec fn Filter.is_synced(self, key: KeyId) -> Bool { @is_down(key) == @should_be_down(key) }

spec fn Filter.has_reason(self, latch: Latch) -> Bool {
  match latch {
    :off => true
    :latched => @settings.sticky is not :off
    :applied(code) => @contacts.is_held(:code(code))
    :locked => @settings.sticky is :latch_or_lock
  }
}

// The presses of ordinary keys, without their repeats.
pub spec fn presses(events: [KeyEvent]) -> [KeyEvent] {
  strokes_in(events).filter(stroke => stroke.action is :down)
}

spec fn Filter.presses(self) -> [KeyEvent] { @strokes().filter(stroke => stroke.action is :down) }

spec fn Filter.verdicts_since(self, before: Filter) -> [Cue] {
  @outbox.verdicts()[min(before.outbox.verdicts().size, @outbox.verdicts().size)..]
}

spec fn Filter.modifier_history(self, modifier: Modifier) -> ModifierHistory {
  ModifierHistory {
    modifier,
    is_held: @contacts.is_held(:modifier(modifier)),
    is_latched: @is_latched(modifier),
    is_locked: @is_locked(modifier),
    applied: @presses().map(press => press.modifiers.has(modifier)),
  }
}

// All that the filter has made of one key's presses.
pub spec fn Filter.key_history(self, key: KeyId) -> KeyHistory {
  KeyHistory {
    key,
    now: @now,
    contact: @contacts.contact(key),
    released: @contacts.released_at(key),
    verdicts: @outbox.verdicts().filter(cue => cue.key == key),
    typed: @typed_at(key),
  }
}

// Whether the keyboard's last word in these events is that the key is down, if it has one.
pub spec fn leaves_pressed(events: [RawEvent], key: KeyId, was_pressed: Bool) -> Bool {
  last = events.last() else return was_pressed
  if last.key == key {
    last.is_down
  } else {
    leaves_pressed(events[..events.size - 1], key, was_pressed)
  }
}

// Whether a call returned just the events and verdicts that it added to the histories above.
pub spec fn returns_all(before: Filter, after: Filter, output: Output) -> Bool {
  if before.is_sound() {
    after.sent() == before.sent() + output.events
      and after.outbox.verdicts() == before.outbox.verdicts() + verdicts_in(output.cues)
      and after.strokes() == before.strokes() + strokes_in(output.events)
      and after.presses() == before.presses() + presses(output.events)
  }
}

// Whether a latch was kept for the first key that was typed in between, and used up by it.
pub spec fn keeps_latch_rule(before: Filter, after: Filter, modifier: Modifier) -> Bool {
  history = before.modifier_history(modifier)
  uses_latch_once(history, ModifierHistory {
    ..after.modifier_history(modifier),
    is_held: history.is_held,
  })
}

// Whether each modifier has followed its rule over many calls, where the cues don't show when a
// modifier's own key came up. So this says which keys it applied to only if that key was never
// held.
spec fn follows_recording(before: Filter, after: Filter, cues: [Cue]) -> Bool {
  every modifier: Modifier {
    history = before.modifier_history(modifier)
    expected = history.after_cues(verdicts_in(cues), before.settings.sticky)
    after.modifier_history(modifier).has_latch_of(expected)
      and if not history.is_held and not accepts(cues, :modifier(modifier)) {
        after.modifier_history(modifier) == expected
      }
  }
}

// Whether each repeat in between kept to the pace.
pub spec fn keeps_pace(before: Filter, after: Filter) -> Bool {
  first = before.strokes().size
  before.strokes().is_prefix_of(after.strokes())
    and is_paced(after.strokes(), first, before.settings, before.pace_set_at)
}

// The same, and each was of a key that was still down.
spec fn repeats_held_keys(before: Filter, after: Filter) -> Bool {
  first = before.strokes().size
  keeps_pace(before, after) and every index, stroke in after.strokes() {
    if index >= first and stroke.action is :repeat {
      before.is_pressed(stroke.key) and stroke.at <= after.now
    }
  }
}

// A repeat only goes on while the same modifiers are down.
spec fn keeps_repeat(before: Filter, after: Filter) -> Bool {
  after.repeating is none
    or after.repeating == before.repeating and every modifier: Modifier {
      after.is_down(:modifier(modifier)) == before.is_down(:modifier(modifier))
    }
}

spec fn keeps_or_starts_repeat(before: Filter, after: Filter) -> Bool {
  after.repeating is none or after.repeating == before.repeating or after.starts_delay_now()
}

// Whether no key was typed, and no press was judged.
spec fn is_quiet(before: Filter, after: Filter) -> Bool {
  after.strokes() == before.strokes() and after.outbox.verdicts() == before.outbox.verdicts()
}

spec fn has_same_latches(before: Filter, after: Filter) -> Bool {
  every modifier: Modifier {
    after.is_latched(modifier) == before.is_latched(modifier)
      and after.is_locked(modifier) == before.is_locked(modifier)
  }
}

// Whether these verdicts were given in between, and each modifier has followed its rule.
spec fn follows(before: Filter, after: Filter, verdicts: [Cue]) -> Bool {
  after.outbox.verdicts() == before.outbox.verdicts() + verdicts and every modifier: Modifier {
    after.modifier_history(modifier)
      == before.modifier_history(modifier).after_cues(verdicts, before.settings.sticky)
  }
}

// Whether a press of this key was accepted in between, and nothing else happened.
spec fn has_accepted(before: Filter, after: Filter, key: KeyId) -> Bool {
  after.outbox.verdicts()
      == before.outbox.verdicts() + [Cue { at: before.now, key, kind: :accepted }]
    and (every modifier: Modifier {
      after.modifier_history(modifier)
        == before.modifier_history(modifier).after_accepting(key, before.settings.sticky)
    })
    and every other: KeyId {
      history = before.key_history(other)
      after.key_history(other) == if other == key { history.accepted(before.now) } else { history }
    }
}

// Whether nothing repeated in between.
spec fn adds_only_presses(before: Filter, after: Filter) -> Bool {
  before.strokes().is_prefix_of(after.strokes()) and every index, stroke in after.strokes() {
    index < before.strokes().size or stroke.action is :down
  }
}
