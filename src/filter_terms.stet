// The terms that the filter's claims are written in. None of this is compiled.
part of filter

// Every event that the filter has returned.
pub spec fn Filter.sent(self) -> [KeyEvent] { @outbox.drained }

// Whether the keyboard's last word was that the key is down.
pub spec fn Filter.is_pressed(self, key: KeyId) -> Bool { @contacts.has(key) }

// Whether the key is down, and its press was accepted.
pub spec fn Filter.is_held(self, key: KeyId) -> Bool { @contacts.is_held(key) }

// When the key went down, if it's waiting to be accepted.
pub spec fn Filter.waiting_since(self, key: KeyId) -> Time? {
  if @contacts.contact(key) is some(:waiting(since)) { since } else { none }
}

// When the key's bounce time last began.
pub spec fn Filter.released_at(self, key: KeyId) -> Time? { @contacts.released_at(key) }

// The times of the :down events that have been returned for an ordinary key.
pub spec fn Filter.typed_at(self, key: KeyId) -> [Time] {
  @presses().filter(press => press.key == key).map(press => press.at)
}

// The latest time that the filter has been told.
pub spec fn Filter.time(self) -> Time { @now }

// This holds of every filter between calls.
pub spec fn Filter.is_sound(self) -> Bool {
  opaque

  @is_in_step() and @outbox.output.events == [] and @outbox.output.cues == []
}

// Whatever is down has a reason to be, which a release or the present settings can end.
spec fn Filter.is_in_step(self) -> Bool {
  (every key: KeyId { @is_synced(key) })
    and (every modifier: Modifier { @has_reason(@latch(modifier)) })
    and @contacts.is_in_order(@now)
    and @is_on_pace()
}

// Only the latest stroke can repeat, and only while its key and its modifiers are as they were.
spec fn Filter.is_on_pace(self) -> Bool {
  @pace_set_at <= @now
    and if @repeating is some(repeating) {
      @is_held(:code(repeating.code))
        and @settings.repeat is some(pace)
        and @outbox.strokes().last() is some(stroke)
        and stroke.key == :code(repeating.code)
        and stroke.at <= @now
        and repeating.due.micros() == repeat_due(stroke, pace, @pace_set_at)
        and every modifier: Modifier {
          stroke.modifiers.has(modifier) == @is_down(:modifier(modifier))
        }
    }
}

spec fn Filter.is_synced(self, key: KeyId) -> Bool { @is_down(key) == @should_be_down(key) }

spec fn Filter.has_reason(self, latch: Latch) -> Bool {
  match latch {
    :off => true
    :latched => @settings.sticky is not :off
    :applied(code) => @contacts.is_held(:code(code))
    :locked => @settings.sticky is :latch_or_lock
  }
}

// The presses of ordinary keys, without their repeats.
pub spec fn presses(events: [KeyEvent]) -> [KeyEvent] {
  strokes_in(events).filter(stroke => stroke.action is :down)
}

spec fn Filter.presses(self) -> [KeyEvent] {
  @outbox.strokes().filter(stroke => stroke.action is :down)
}

spec fn Filter.verdicts_since(self, before: Filter) -> [Cue] {
  @outbox.verdicts()[min(before.outbox.verdicts().size, @outbox.verdicts().size)..]
}

spec fn Filter.modifier_history(self, modifier: Modifier) -> ModifierHistory {
  ModifierHistory {
    modifier,
    is_held: @contacts.is_held(:modifier(modifier)),
    is_latched: @is_latched(modifier),
    is_locked: @is_locked(modifier),
    applied: @presses().map(press => press.modifiers.has(modifier)),
  }
}

spec fn Filter.key_history(self, key: KeyId) -> KeyHistory {
  KeyHistory {
    key,
    now: @now,
    contact: @contacts.contact(key),
    released: @contacts.released_at(key),
    verdicts: @outbox.verdicts().filter(cue => cue.key == key),
    typed: @typed_at(key),
  }
}

// Whether a call has returned all that it sent.
spec fn returns_all(before: Filter, after: Filter, output: Output) -> Bool {
  if before.is_sound() {
    after.sent() == before.sent() + output.events
      and after.outbox.verdicts() == before.outbox.verdicts() + verdicts_in(output.cues)
      and after.outbox.strokes() == before.outbox.strokes() + strokes_in(output.events)
      and after.presses() == before.presses() + presses(output.events)
  }
}

// Whether each repeat in between kept to the pace, and was of a key that was still down.
spec fn keeps_pace(before: Filter, after: Filter) -> Bool {
  first = before.outbox.strokes().size
  before.outbox.strokes().is_prefix_of(after.outbox.strokes())
    and is_paced(after.outbox.strokes(), first, before.settings.repeat, before.pace_set_at)
    and every index, stroke in after.outbox.strokes() {
      if index >= first and stroke.action is :repeat {
        before.is_pressed(stroke.key) and stroke.at <= after.now
      }
    }
}

// A repeat only goes on while the same modifiers are down.
spec fn keeps_repeat(before: Filter, after: Filter) -> Bool {
  after.repeating is none
    or after.repeating == before.repeating and every modifier: Modifier {
      after.is_down(:modifier(modifier)) == before.is_down(:modifier(modifier))
    }
}

// Whether no key was typed, and no press was judged.
spec fn is_quiet(before: Filter, after: Filter) -> Bool {
  after.outbox.strokes() == before.outbox.strokes()
    and after.outbox.verdicts() == before.outbox.verdicts()
}

spec fn has_same_latches(before: Filter, after: Filter) -> Bool {
  every modifier: Modifier {
    after.is_latched(modifier) == before.is_latched(modifier)
      and after.is_locked(modifier) == before.is_locked(modifier)
  }
}

// Whether these verdicts were given in between, and each modifier has followed its rule.
spec fn follows(before: Filter, after: Filter, verdicts: [Cue]) -> Bool {
  after.outbox.verdicts() == before.outbox.verdicts() + verdicts and every modifier: Modifier {
    after.modifier_history(modifier)
      == before.modifier_history(modifier).after_cues(verdicts, before.settings.sticky)
  }
}

spec fn Filter.applies(self, modifier: Modifier) -> Bool {
  @is_held(:modifier(modifier)) or @is_latched(modifier) or @is_locked(modifier)
}

// Whether a press of this key was accepted in between, and nothing else happened.
spec fn has_accepted(before: Filter, after: Filter, key: KeyId) -> Bool {
  after.outbox.verdicts()
      == before.outbox.verdicts() + [Cue { at: before.now, key, kind: :accepted }]
    and (every modifier: Modifier {
      after.modifier_history(modifier)
        == before.modifier_history(modifier).after_accepting(key, before.settings.sticky)
    })
    and every other: KeyId {
      history = before.key_history(other)
      after.key_history(other) == if other == key { history.accepted(before.now) } else { history }
    }
}

spec fn adds_only_presses(before: Filter, after: Filter) -> Bool {
  before.outbox.strokes().is_prefix_of(after.outbox.strokes())
    and every index, stroke in after.outbox.strokes() {
      index < before.outbox.strokes().size or stroke.action is :down
    }
}
