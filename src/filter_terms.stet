// The terms that the filter's claims are written in. None of this is compiled.
part of filter

// Every event that the filter has returned.
pub spec fn Filter.sent(self) -> [KeyEvent] { @outbox.drained }

// Whether the keyboard's last word was that the key is down.
pub spec fn Filter.is_pressed(self, key: KeyId) -> Bool { @contacts.has(key) }

// This holds of every filter between calls.
pub spec fn Filter.is_sound(self) -> Bool {
  @is_in_step() and @outbox.output.events == [] and @outbox.output.cues == []
}

// Whatever is down has a reason to be, which a release or the present settings can end.
spec fn Filter.is_in_step(self) -> Bool {
  (every key: KeyId { @is_synced(key) })
    and (every modifier: Modifier { @has_reason(@latch(modifier)) })
    and (if @repeating is some(repeating) { @contacts.is_held(:code(repeating.code)) })
}

spec fn Filter.is_synced(self, key: KeyId) -> Bool { @is_down(key) == @should_be_down(key) }

spec fn Filter.has_reason(self, latch: Latch) -> Bool {
  match latch {
    :off => true
    :latched => @settings.sticky is not :off
    :applied(code) => @contacts.is_held(:code(code))
    :locked => @settings.sticky is :latch_or_lock
  }
}

// The presses of ordinary keys, without their repeats.
spec fn presses(events: [KeyEvent]) -> [KeyEvent] {
  events.filter(event => event.key is :code(_) and event.action is :down)
}

spec fn acceptances(cues: [Cue]) -> Int { cues.count(cue => cue.kind is :accepted) }

spec fn Filter.presses_so_far(self) -> [KeyEvent] { presses(@outbox.output.events) }

spec fn Filter.presses_since(self, before: Filter) -> [KeyEvent] {
  @presses_so_far()[min(before.presses_so_far().size, @presses_so_far().size)..]
}

spec fn Filter.acceptances_so_far(self) -> Int { acceptances(@outbox.output.cues) }

// A latched modifier applies to the first key that's typed, and to no other, and it stays latched
// until then. A modifier that's locked, or whose own key is down, has other reasons to apply.
spec fn keeps_latch_rule(
  before: Filter,
  after: Filter,
  typed: [KeyEvent],
  modifier: Modifier,
) -> Bool {
  if not before.is_locked(modifier) and not before.is_pressed(:modifier(modifier)) {
    not after.is_locked(modifier)
      and after.is_latched(modifier) == (before.is_latched(modifier) and typed.size == 0)
      and every index, press in typed {
        press.modifiers.has(modifier) == (before.is_latched(modifier) and index == 0)
      }
  }
}

spec fn has_same_latches(before: Filter, after: Filter) -> Bool {
  every modifier: Modifier {
    after.is_latched(modifier) == before.is_latched(modifier)
      and after.is_locked(modifier) == before.is_locked(modifier)
  }
}

spec fn accepts_nothing(before: Filter, after: Filter) -> Bool {
  after.presses_so_far() == before.presses_so_far()
    and after.acceptances_so_far() == before.acceptances_so_far()
}
