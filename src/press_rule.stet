// Which presses count, stated for one key at a time, since no key's presses affect another's. The
// filter is proved to follow this. None of it is compiled.
import ./contacts { Contact }
import ./keys { Cue, CueKind, KeyId, RawEvent, Time }
import ./settings { Settings }

pub spec data KeyHistory {
  key: KeyId,
  now: Time,
  contact: Contact?,    // What its present press has come to, or none if it's up.
  released: Time?,      // When it last came up, other than from a brush.
  verdicts: List<Cue>,  // What the person has been told about each of its presses.
  typed: List<Time>,    // When it was sent as going down, if it's an ordinary key.
}

// A press is accepted as soon as it has lasted for its key's slow-key time.
pub spec fn KeyHistory.after_wait(self, time: Time, settings: Settings) -> KeyHistory {
  slow = settings.slow_for(@key)
  now = max(@now, time)
  if @contact is some(:waiting(since)) and now - since >= slow {
    KeyHistory { ..@accepted(max(@now, since + slow)), now }
  } else {
    KeyHistory { ..self, now }
  }
}

pub spec fn KeyHistory.after_event(self, event: RawEvent, settings: Settings) -> KeyHistory {
  waited = @after_wait(event.at, settings)
  if event.key != @key { return waited }
  if event.is_down { waited.after_down(settings) } else { waited.after_up() }
}

pub spec fn KeyHistory.after_events(self, events: [RawEvent], settings: Settings) -> KeyHistory {
  last = events.last() else return self
  @after_events(events[..events.size - 1], settings).after_event(last, settings)
}

pub proof fn only_its_timings_matter(
  start: KeyHistory,
  events: [RawEvent],
  a: Settings,
  b: Settings,
) {
  require has_same_times(a, b, start.key)

  claim start.after_events(events, a) == start.after_events(events, b)
  claim start.after_events(events, a).key == start.key
}

pub spec fn has_same_times(a: Settings, b: Settings, key: KeyId) -> Bool {
  a.slow_for(key) == b.slow_for(key) and a.bounce_for(key) == b.bounce_for(key)
}

pub spec fn KeyHistory.after_down(self, settings: Settings) -> KeyHistory {
  if @contact is not none { return self }
  if @released is some(released) and @now - released < settings.bounce_for(@key) {
    KeyHistory { ..@told(@now, :bounced), contact: :bounced }
  } else if settings.slow_for(@key) > 0s {
    KeyHistory { ..@told(@now, :waiting), contact: :waiting(@now) }
  } else {
    @accepted(@now)
  }
}

pub spec fn KeyHistory.after_up(self) -> KeyHistory {
  contact = @contact else return self
  match contact {
    :waiting(_) => KeyHistory { ..@told(@now, :too_brief), contact: none }
    :accepted | :bounced => KeyHistory { ..self, contact: none, released: @now }
  }
}

pub spec fn KeyHistory.accepted(self, at: Time) -> KeyHistory {
  typed = if @key is :code(_) { @typed + [at] } else { @typed }
  KeyHistory { ..@told(at, :accepted), contact: :accepted, typed }
}

spec fn KeyHistory.told(self, at: Time, kind: CueKind) -> KeyHistory {
  KeyHistory { ..self, verdicts: @verdicts + [Cue { at, key: @key, kind }] }
}
