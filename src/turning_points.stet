// Finds the few values of a threshold that are worth trying on a practice session.
part of practice

// The values that the search tries. A delay is only tried where it stops all of a key's repeats,
// since one long hold would otherwise cost a replay for each of them.
fn Practice.trial_values(self, settings: Settings, knob: Knob) -> List<Duration> {
  if knob is :repeat_delay {
    just_past(@repeat_spans(settings))
  } else {
    @turning_points(settings, knob)
  }
}

// The whole milliseconds, in order, at which raising a threshold can change what's typed.
fn Practice.turning_points(self, settings: Settings, knob: Knob) -> List<Duration> {
  if knob is :repeat_delay { return just_past(@last_chances(settings)) }
  just_past(@cutoffs(settings, knob).map(cutoff => cutoff.length))
}

// A time that's longer than `length` can change what becomes of the press that starts at `start`.
// Where it meets another press, there are two that change.
data Cutoff { start: Time, length: Duration, presses: Size = 1 }

// All that raising a slow-key time or a bounce time can change.
fn Practice.cutoffs(self, settings: Settings, knob: Knob) -> List<Cutoff> {
  if knob.is_slow() {
    return @cutoffs_at_releases(settings, knob) + @cutoffs_at_overlaps(settings, knob)
  }

  @presses
    .filter(press => knob.applies_to(press.key, settings))
    .filter_map(press => Cutoff { start: press.start, length: try press.gap })
}

// The first whole millisecond after each length, in order.
fn just_past(lengths: [Duration]) -> List<Duration> {
  var points = lengths.map(length => length.round_down(1ms) + 1ms).sorted()
  points.dedup()
  points
}

// When ordinary keys went down, and how long after that a modifier came up. A longer slow-key time
// accepts them without it.
fn Practice.modifier_overlaps(self) -> List<(KeyId, Time, Duration)> {
  var overlaps = List<(KeyId, Time, Duration)>(), down = Map<KeyId, Time>()
  for event in @events {
    if event.is_down {
      if not down.has(event.key) { down[event.key] = event.at }
    } else if down.swap_remove(event.key) is not none and event.key is :modifier(_) {
      for key, since in down {
        if key is :code(_) { overlaps.push((key, since, event.at - since)) }
      }
    }
  }

  overlaps
}

// For each press and each repeat that could be typed, the longest slow-key time that would leave
// time for it, before its key or a modifier comes up.
fn Practice.cutoffs_at_releases(self, settings: Settings, knob: Knob) -> List<Cutoff> {
  var cutoffs = List<Cutoff>()
  holds = @presses.map(press => (press.key, press.start, press.hold))
  for (key, start, span) in holds + @modifier_overlaps() {
    if knob.applies_to(key, settings) {
      times = stroke_times(span, settings.repeat_for(key))
      cutoffs.extend(times.map(time => Cutoff { start, length: span - time }))
    }
  }

  cutoffs
}

// The slow-key times near which a press meets an overlapping one whose slow-key time stays put. One
// then overtakes the other, or ends the other's repeats.
fn Practice.cutoffs_at_overlaps(self, settings: Settings, knob: Knob) -> List<Cutoff> {
  var cutoffs = List<Cutoff>()
  for index, later in @presses {
    for earlier in reverse @presses[..index] {
      if earlier.start + earlier.hold < later.start { break }
      match (knob.applies_to(earlier.key, settings), knob.applies_to(later.key, settings)) {
        (true, false) => cutoffs.extend(cutoffs_between(earlier, later, settings))
        (false, true) => cutoffs.extend(cutoffs_between(later, earlier, settings))
        else => {}
      }
    }
  }

  // A tie may go either way.
  cutoffs + cutoffs.map(cutoff => Cutoff { ..cutoff, length: cutoff.length - 1us })
}

// The slow-key times with which `moved` is accepted just as `fixed` is accepted or repeats, or
// repeats just as `fixed` is accepted.
fn cutoffs_between(moved: Press, fixed: Press, settings: Settings) -> List<Cutoff> {
  slow = settings.slow_for(fixed.key)
  tie = fixed.start + slow - moved.start
  if slow > fixed.hold or tie > moved.hold { return [] }

  later = stroke_times(fixed.hold - slow, settings.repeat_for(fixed.key)).map(time => tie + time)
  earlier = stroke_times(tie, settings.repeat_for(moved.key))[1..].map(time => tie - time)
  (later + earlier)
    .filter(length => 0s <= length <= moved.hold)
    .map(length => Cutoff { start: moved.start, length, presses: 2 })
}

// When a key is typed, counting from its acceptance, if it has this long to repeat in.
fn stroke_times(span: Duration, pace: Repeat?) -> List<Duration> {
  repeat = pace else return [0s]
  [0s] + longest_delays([span], repeat).map(delay => span - delay + repeat.delay)
}

// For each repeat that these settings type, the longest delay that would still type it.
fn Practice.last_chances(self, settings: Settings) -> List<Duration> {
  pace = settings.repeat else panic("the delay is only tuned if keys repeat")
  longest_delays(@repeat_spans(settings), pace)
}

// For each repeat that fits in one of these spans, the longest delay with which it still would.
fn longest_delays(spans: [Duration], pace: Repeat) -> List<Duration> {
  var delays = List<Duration>()
  for span in spans {
    var delay = span
    while delay >= pace.delay {
      delays.push(delay)
      delay -= pace.interval
    }
  }

  delays
}

// For each accepted press of an ordinary key with no repeat of its own, how long after that it
// could still repeat.
fn Practice.repeat_spans(self, settings: Settings) -> List<Duration> {
  end = @events.last()?.at else return []
  var filter = Filter.new(without_repeats(settings))
  output = filter.replay(@events)

  // Only the events show releases, and only the cues show every accepted press, so each gives its
  // own list. The lists line up, since each accepted press of an ordinary key has one :down event
  // and one :accepted cue. Times couldn't pair them, as several presses may be accepted at once.
  by_event = spans_to_next_event(output.events, end)
  var spans = List<Duration>()
  for index, (key, by_press) in spans_to_next_press(output.cues, end, settings) {
    if Knob.repeat_delay.applies_to(key, settings) { spans.push(min(by_event[index], by_press)) }
  }

  spans
}

// For each press of an ordinary key, the time until an event ends its repeats. Any event does, but
// for the release of an earlier key.
fn spans_to_next_event(events: [KeyEvent], end: Time) -> List<Duration> {
  var spans = List<Duration>(), latest: KeyEvent? = none
  for event in events {
    is_ordinary = event.key is :code(_)
    if is_ordinary and event.action is :up and event.key != latest?.key { continue }
    if latest is some(press) { spans.push(event.at - press.at) }
    latest = if is_ordinary and event.action is :down { event } else { none }
  }

  if latest is some(press) { spans.push(end - press.at) }
  spans
}

// For each accepted press of an ordinary key, that key and the time until the next accepted press.
// That ends its repeats too, even if it's of a modifier that's down already, which sends no event.
fn spans_to_next_press(cues: [Cue], end: Time, settings: Settings) -> List<(KeyId, Duration)> {
  accepted = cues.filter(cue => cue.kind is :accepted)
  var spans = List<(KeyId, Duration)>()
  for index, cue in accepted {
    if cue.key is :modifier(_) { continue }

    // A press that has waited for slow keys goes ahead of a repeat that's due at the same time.
    until = match accepted.get(index + 1) {
      some(next) if settings.slow_for(next.key) > 0s => next.at - 1us
      some(next) => next.at
      none => end
    }

    spans.push((cue.key, until - cue.at))
  }

  spans
}
