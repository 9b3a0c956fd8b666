// Collects the filter's output, and knows which keys its receiver has been told are down.
import ./keys { Action, Cue, CueKind, KeyEvent, KeyId, Modifier, Output, Time }

pub type Outbox {
  down: Set<KeyId> = Set(),
  pub readonly output: Output = Output {},
  pub readonly drained: ProofOnly<List<KeyEvent>> = proof_only([]),  // Every event before those.
  pub readonly drained_cues: ProofOnly<List<Cue>> = proof_only([]),
}
  claim every key: KeyId {
    @down.has(key) == leaves_down(@drained + @output.events, key)
  }
  claim is_clean(@drained + @output.events)

// Whether a receiver that has been sent these events believes that the key is down.
pub spec fn leaves_down(events: [KeyEvent], key: KeyId) -> Bool {
  last = events.last() else return false
  if last.key == key { last.action is not :up } else { leaves_down(events[..events.size - 1], key) }
}

// Whether each key's downs and ups alternate, it only repeats in between, and each event lists the
// modifiers that are down.
pub spec fn is_clean(events: [KeyEvent]) -> Bool {
  last = events.last() else return true
  before = events[..events.size - 1]
  is_clean(before)
    and leaves_down(before, last.key) == (last.action is not :down)
    and every modifier: Modifier {
      last.modifiers.has(modifier) == leaves_down(events, :modifier(modifier))
    }
}

// The presses and repeats of ordinary keys, which are the events that type something.
pub spec fn strokes_in(events: [KeyEvent]) -> [KeyEvent] {
  events.filter(event => event.key is :code(_) and event.action is not :up)
}

// The cues that say what became of a press.
pub spec fn verdicts_in(cues: [Cue]) -> [Cue] { cues.filter(cue => is_verdict(cue.kind)) }

spec fn is_verdict(kind: CueKind) -> Bool { kind is :waiting | :accepted | :too_brief | :bounced }

pub spec fn Outbox.strokes(self) -> [KeyEvent] {
  opaque

  strokes_in(@drained + @output.events)
}

pub spec fn Outbox.verdicts(self) -> [Cue] {
  opaque

  verdicts_in(@drained_cues + @output.cues)
}

// Whether there's just one new stroke, which is this one, with the modifiers that are down.
pub spec fn Outbox.has_added(self, before: Outbox, at: Time, key: KeyId, action: Action) -> Bool {
  @strokes().last() is some(stroke)
    and @strokes() == before.strokes() + [stroke]
    and stroke.at == at
    and stroke.key == key
    and stroke.action == action
    and every modifier: Modifier {
      stroke.modifiers.has(modifier) == @is_down(:modifier(modifier))
    }
}

pub fn Outbox.new() -> Outbox { Outbox {} }

pub fn Outbox.is_down(self, key: KeyId) -> Bool { @down.has(key) }

fn modifiers_in(down: Set<KeyId>) -> List<Modifier> {
  claim every modifier: Modifier { result.has(modifier) == down.has(:modifier(modifier)) }

  // Usually none is down, and one look at the few keys that are is quicker than eight lookups.
  if down.all(key => key is :code(_)) { return [] }
  Modifier.all.filter(modifier => down.has(:modifier(modifier)))
}

// Sends an event only if the key isn't in that position already, so downs and ups always alternate.
pub fn Outbox.set_down(edit self, at: Time, key: KeyId, is_down: Bool) {
  claim every other: KeyId {
    @is_down(other) == if other == key { is_down } else { (old self).is_down(other) }
  }

  claim @verdicts() == (old self).verdicts()
  claim if key is :code(_) and is_down and not (old self).is_down(key) {
    @has_added(old self, at, key, :down)
  } else {
    @strokes() == (old self).strokes()
  }

  if is_down == @is_down(key) { return }
  if is_down { @down.add(key) } else { @down.swap_remove(key) }
  action: Action = if is_down { :down } else { :up }
  @output.events.push(KeyEvent { at, key, action, modifiers: modifiers_in(@down) })
}

pub fn Outbox.repeat(edit self, at: Time, key: KeyId) {
  require @is_down(key)

  claim @verdicts() == (old self).verdicts()
  claim if key is :code(_) { @has_added(old self, at, key, :repeat) }

  @output.events.push(KeyEvent { at, key, action: :repeat, modifiers: modifiers_in(@down) })
}

pub fn Outbox.cue(edit self, at: Time, key: KeyId, kind: CueKind) {
  claim @strokes() == (old self).strokes()
  claim @verdicts()
    == (old self).verdicts() + if is_verdict(kind) { [Cue { at, key, kind }] } else { [] }

  @output.cues.push(Cue { at, key, kind })
}

// Returns what has been collected since the last call.
pub fn Outbox.drain(edit self) -> Output {
  claim @strokes() == (old self).strokes() and @verdicts() == (old self).verdicts()
  claim @strokes() == strokes_in(old @drained) + strokes_in(result.events)
  claim @verdicts() == verdicts_in(old @drained_cues) + verdicts_in(result.cues)
  claim @drained == old @drained + result.events and result == old @output
  claim @output.events == [] and @output.cues == []

  @drained = proof_only(@drained + @output.events)
  @drained_cues = proof_only(@drained_cues + @output.cues)
  replace(edit @output, Output {})
}
