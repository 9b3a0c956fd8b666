// Finds the few values of a threshold that are worth trying on a practice session.
part of practice

// The values that the search tries. A delay is only tried where it stops all of a key's repeats,
// since one long hold would otherwise cost a replay for each of them.
fn Practice.trial_values(self, settings: Settings, knob: Knob) -> List<Duration> {
  if knob is :repeat_delay {
    just_past(@repeat_spans(settings))
  } else {
    @turning_points(settings, knob)
  }
}

// The whole milliseconds, in order, at which raising a threshold can change what's typed.
fn Practice.turning_points(self, settings: Settings, knob: Knob) -> List<Duration> {
  just_past(match knob {
    :slow => @presses.map(press => press.hold) + @modifier_overlaps() + @longest_waits(settings)
    :bounce => @presses.filter_map(press => press.gap)
    :repeat_delay => @last_chances(settings)
  })
}

// The first whole millisecond after each length, in order.
fn just_past(lengths: [Duration]) -> List<Duration> {
  var points = lengths.map(length => length.round_down(1ms) + 1ms).sorted()
  points.dedup()
  points
}

// How long ordinary keys had been down when a modifier came up. A longer slow-key time accepts them
// without it.
fn Practice.modifier_overlaps(self) -> List<Duration> {
  var overlaps = List<Duration>(), down = Map<KeyId, Time>()
  for event in @events {
    if event.is_down {
      if not down.has(event.key) { down[event.key] = event.at }
    } else if down.swap_remove(event.key) is not none and event.key is :modifier(_) {
      for key, since in down {
        if key is :code(_) { overlaps.push(event.at - since) }
      }
    }
  }

  overlaps
}

// For each repeat that could be typed, the longest slow-key time that would leave time for it,
// before its key or a modifier comes up. The next press can end it too, but that waits just as
// long.
fn Practice.longest_waits(self, settings: Settings) -> List<Duration> {
  pace = settings.repeat else return []
  holds = @presses.filter(press => press.key is :code(_)).map(press => press.hold)
  longest_delays(holds + @modifier_overlaps(), pace).map(delay => delay - pace.delay)
}

// For each repeat that these settings type, the longest delay that would still type it.
fn Practice.last_chances(self, settings: Settings) -> List<Duration> {
  pace = settings.repeat else panic("the delay is only tuned if keys repeat")
  longest_delays(@repeat_spans(settings), pace)
}

// For each repeat that fits in one of these spans, the longest delay with which it still would.
fn longest_delays(spans: [Duration], pace: Repeat) -> List<Duration> {
  var delays = List<Duration>()
  for span in spans {
    var delay = span
    while delay >= pace.delay {
      delays.push(delay)
      delay -= pace.interval
    }
  }

  delays
}

// For each accepted press of an ordinary key, how long after that it could still repeat.
fn Practice.repeat_spans(self, settings: Settings) -> List<Duration> {
  end = @events.last()?.at else return []
  var filter = Filter.new(Settings { ..settings, repeat: none })
  output = filter.replay(@events)

  // Any event ends a key's repeats, but for the release of an earlier key.
  var spans = List<Duration>(), latest: KeyEvent? = none
  for event in output.events {
    is_ordinary = event.key is :code(_)
    if is_ordinary and event.action is :up and event.key != latest?.key { continue }
    if latest is some(press) { spans.push(event.at - press.at) }
    latest = if is_ordinary and event.action is :down { event } else { none }
  }

  if latest is some(press) { spans.push(end - press.at) }

  // So does the next accepted press, even of a modifier that's down already, which sends no event.
  // One that has waited for slow keys goes ahead of a repeat that's due at the same time.
  accepted = output.cues.filter(cue => cue.kind is :accepted)
  lead = if settings.slow > 0s { 1us } else { 0s }
  var press_count = 0
  for index, cue in accepted {
    if cue.key is :modifier(_) { continue }
    if accepted.get(index + 1) is some(next) {
      spans[press_count] = min(spans[press_count], next.at - lead - cue.at)
    }

    press_count += 1
  }

  spans
}
