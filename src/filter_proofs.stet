// Lemmas that take the filter's small steps to its rules. None of this is compiled.
part of filter

proof fn accepting_follows_rules(before: Filter, after: Filter, key: KeyId) {
  claim if is_acceptance(before, after, key) { has_accepted(before, after, key) }
}

spec fn is_acceptance(before: Filter, after: Filter, key: KeyId) -> Bool {
  after.now == before.now
    and after.outbox.verdicts()
      == before.outbox.verdicts() + [Cue { at: before.now, key, kind: :accepted }]
    and (every other: KeyId {
      after.contacts.contact(other)
          == (if other == key { :accepted } else { before.contacts.contact(other) })
        and after.contacts.released_at(other) == before.contacts.released_at(other)
    })
    and (every modifier: Modifier {
      pressed = before.latch(modifier).after_press(key)
      after.latch(modifier)
        == if key == :modifier(modifier) {
          after_own_press(pressed, before.settings.sticky)
        } else {
          pressed
        }
    })
    and (every modifier: Modifier { before.has_reason(before.latch(modifier)) })
    and if key is :modifier(_) {
      after.outbox.strokes() == before.outbox.strokes()
    } else {
      after.outbox.strokes().last() is some(press)
        and after.outbox.strokes() == before.outbox.strokes() + [press]
        and press.at == before.now
        and press.key == key
        and press.action is :down
        and every modifier: Modifier { press.modifiers.has(modifier) == before.applies(modifier) }
    }
}
