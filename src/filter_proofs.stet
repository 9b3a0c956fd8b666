// Lemmas that take the filter's small steps to its rules. None of this is compiled.
part of filter

proof fn accepting_follows_rules(before: Filter, after: Filter, key: KeyId) {
  claim if is_acceptance(before, after, key) { has_accepted(before, after, key) }
}

// What accepting a key does to each field, which is easier to prove of the code than the rules are.
spec fn is_acceptance(before: Filter, after: Filter, key: KeyId) -> Bool {
  after.now == before.now
    and after.outbox.verdicts()
      == before.outbox.verdicts() + [Cue { at: before.now, key, kind: :accepted }]
    and (every other: KeyId {
      after.contacts.contact(other)
          == (if other == key { :accepted } else { before.contacts.contact(other) })
        and after.contacts.released_at(other) == before.contacts.released_at(other)
    })
    and (every modifier: Modifier {
      pressed = before.latch(modifier).after_press(key)
      after.latch(modifier)
        == if key == :modifier(modifier) {
          after_own_press(pressed, before.settings.sticky)
        } else {
          pressed
        }
    })
    and (every modifier: Modifier { before.has_reason(before.latch(modifier)) })
    and if key is :modifier(_) {
      after.strokes() == before.strokes()
    } else {
      after.strokes().last() is some(press)
        and after.strokes() == before.strokes() + [press]
        and press.at == before.now
        and press.key == key
        and press.action is :down
        and every modifier: Modifier { press.modifiers.has(modifier) == before.applies(modifier) }
    }
}

// Whether the next ordinary key would have the modifier.
spec fn Filter.applies(self, modifier: Modifier) -> Bool {
  @is_held(:modifier(modifier)) or @is_latched(modifier) or @is_locked(modifier)
}

// What holds between the calls that `replay` makes, given their output so far.
spec fn is_replaying(before: Filter, after: Filter, output: Output) -> Bool {
  returns_all(before, after, output)
    and if before.is_sound() {
      after.is_sound()
        and keeps_pace(before, after)
        and follows_recording(before, after, output.cues)
    }
}

// One more call, which took the filter from `middle` to `after`, adds its cues to a recording's.
proof fn recording_goes_on(
  before: Filter,
  middle: Filter,
  after: Filter,
  earlier: [Cue],
  cues: [Cue],
) {
  spec sticky = before.settings.sticky
  spec is_next = middle.settings.sticky == sticky
    and follows_recording(before, middle, earlier)
    and follows_recording(middle, after, cues)

  claim if is_next { follows_recording(before, after, earlier + cues) }

  prove verdicts_in(earlier + cues) == verdicts_in(earlier) + verdicts_in(cues)
  prove every modifier: Modifier {
    history = before.modifier_history(modifier)
    history.after_cues(verdicts_in(earlier + cues), sticky)
      == history.after_cues(verdicts_in(earlier), sticky).after_cues(verdicts_in(cues), sticky)
  } by {
    cues_in_turn(before.modifier_history(modifier), verdicts_in(earlier), verdicts_in(cues), sticky)
  }
}

// What `keeps_latch_rule` means in terms of the events that a call returned.
pub proof fn latch_is_on_first_press(
  before: Filter,
  after: Filter,
  output: Output,
  modifier: Modifier,
) {
  require before.is_sound() and returns_all(before, after, output)
  require keeps_latch_rule(before, after, modifier) and not before.is_locked(modifier)

  spec typed = presses(output.events)

  claim after.is_latched(modifier) == (before.is_latched(modifier) and typed.size == 0)
  claim every index, press in typed {
    press.modifiers.has(modifier)
      == (before.is_held(:modifier(modifier)) or before.is_latched(modifier) and index == 0)
  }
}
