// Collects the filter's output, and knows which keys its receiver has been told are down.
import ./keys { Action, Cue, CueKind, KeyEvent, KeyId, Modifier, Output, Time }

pub type Outbox {
  down: Set<KeyId> = Set(),
  pub readonly output: Output = Output {},
  pub readonly drained: ProofOnly<List<KeyEvent>> = proof_only([]),  // Every event before those.
}
  claim every key: KeyId {
    @down.has(key) == leaves_down(@drained + @output.events, key)
  }

// Whether a receiver that has been sent these events believes that the key is down.
pub spec fn leaves_down(events: [KeyEvent], key: KeyId) -> Bool {
  last = events.last() else return false
  if last.key == key { last.action is not :up } else { leaves_down(events[..events.size - 1], key) }
}

pub fn Outbox.new() -> Outbox { Outbox {} }

pub fn Outbox.is_down(self, key: KeyId) -> Bool { @down.has(key) }

fn modifiers_in(down: Set<KeyId>) -> List<Modifier> {
  claim every modifier: Modifier { result.has(modifier) == down.has(:modifier(modifier)) }

  Modifier.all.filter(modifier => down.has(:modifier(modifier)))
}

// Sends an event only if the key isn't in that position already, so downs and ups always alternate.
pub fn Outbox.set_down(edit self, at: Time, key: KeyId, is_down: Bool) {
  if is_down == @is_down(key) { return }
  if is_down { @down.add(key) } else { @down.swap_remove(key) }
  action: Action = if is_down { :down } else { :up }
  @output.events.push(KeyEvent { at, key, action, modifiers: modifiers_in(@down) })
}

pub fn Outbox.repeat(edit self, at: Time, key: KeyId) {
  require @is_down(key)

  @output.events.push(KeyEvent { at, key, action: :repeat, modifiers: modifiers_in(@down) })
}

pub fn Outbox.cue(edit self, at: Time, key: KeyId, kind: CueKind) {
  @output.cues.push(Cue { at, key, kind })
}

// Returns what has been collected since the last call.
pub fn Outbox.drain(edit self) -> Output {
  @drained = proof_only(@drained + @output.events)
  replace(edit @output, Output {})
}
