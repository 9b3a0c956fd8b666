// Which keys a modifier applies to, stated for one modifier at a time. The filter is proved to
// follow this. None of it is compiled.
import ./keys { Cue, KeyId, Modifier }
import ./settings { Sticky }

pub spec data ModifierHistory {
  modifier: Modifier,
  is_held: Bool,  // Its own key is down, and that press was accepted.
  is_latched: Bool,
  is_locked: Bool,
  applied: List<Bool>,  // For each press of an ordinary key so far, whether it had the modifier.
}

pub spec fn ModifierHistory.after_accepting(self, key: KeyId, sticky: Sticky) -> ModifierHistory {
  if key is :code(_) {
    applies = @is_held or @is_latched or @is_locked
    ModifierHistory { ..self, is_latched: false, applied: @applied + [applies] }
  } else if key == :modifier(@modifier) {
    ModifierHistory {
      ..self,
      is_held: true,
      is_latched: sticky is not :off and not @is_latched and not @is_locked,
      is_locked: sticky is :latch_or_lock and @is_latched,
    }
  } else {
    self
  }
}

// Only a press that's accepted makes any difference.
pub spec fn ModifierHistory.after_cues(self, cues: [Cue], sticky: Sticky) -> ModifierHistory {
  claim if every cue in cues { cue.kind is not :accepted } { result == self }
  claim result.modifier == @modifier
  claim if not accepts(cues, :modifier(@modifier)) { uses_latch_once(self, result) }

  last = cues.last() else return self
  before = @after_cues(cues[..cues.size - 1], sticky)
  if last.kind is :accepted { before.after_accepting(last.key, sticky) } else { before }
}

// A latch applies to the first key that's typed and no other, and is kept until then.
pub spec fn uses_latch_once(before: ModifierHistory, after: ModifierHistory) -> Bool {
  first = before.applied.size
  after.applied.size >= first
    and after.is_held == before.is_held
    and after.is_locked == before.is_locked
    and after.is_latched == (before.is_latched and after.applied.size == first)
    and every index, applies in after.applied {
      applies
        == if index < first {
          before.applied[index]
        } else {
          before.is_held or before.is_locked or before.is_latched and index == first
        }
    }
}

// Whether a modifier is held makes no difference to its latch or its lock.
pub proof fn holding_is_ignored(
  a: ModifierHistory,
  b: ModifierHistory,
  cues: [Cue],
  sticky: Sticky,
) {
  about a.after_cues(cues, sticky), b.after_cues(cues, sticky)

  claim if a.has_latch_of(b) {
    a.after_cues(cues, sticky).has_latch_of(b.after_cues(cues, sticky))
  }
}

pub spec fn ModifierHistory.has_latch_of(self, other: ModifierHistory) -> Bool {
  @modifier == other.modifier and @is_latched == other.is_latched and @is_locked == other.is_locked
}

pub proof fn cues_in_turn(start: ModifierHistory, first: [Cue], second: [Cue], sticky: Sticky) {
  claim start.after_cues(first + second, sticky)
    == start.after_cues(first, sticky).after_cues(second, sticky)
}

pub spec fn ModifierHistory.after_release(self, key: KeyId) -> ModifierHistory {
  ModifierHistory { ..self, is_held: @is_held and key != :modifier(@modifier) }
}

pub spec fn ModifierHistory.after_change(self, sticky: Sticky) -> ModifierHistory {
  ModifierHistory {
    ..self,
    is_latched: @is_latched and sticky is not :off,
    is_locked: @is_locked and sticky is :latch_or_lock,
  }
}

pub spec fn accepts(cues: [Cue], key: KeyId) -> Bool {
  any cue in cues { cue.key == key and cue.kind is :accepted }
}
