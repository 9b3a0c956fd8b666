// Finds the few values of a threshold that are worth trying on a practice session.
part of practice

// The values that the search tries. A delay is only tried where it stops all of a key's repeats,
// since one long hold would otherwise cost a replay for each of them.
fn Practice.trial_values(self, settings: Settings, knob: Knob) -> List<Duration> {
  if knob is :repeat_delay {
    just_past(@repeat_spans(settings))
  } else {
    @turning_points(settings, knob)
  }
}

// The whole milliseconds, in order, at which raising a threshold can change what's typed.
fn Practice.turning_points(self, settings: Settings, knob: Knob) -> List<Duration> {
  if knob is :repeat_delay { return just_past(@last_chances(settings)) }
  just_past(@turns(settings, knob).map(turn => turn.length))
}

// A time that's longer than `length` can change what becomes of the press that starts at `start`.
// Where it meets another press, there are two that change.
data Turn { start: Time, length: Duration, presses: Size = 1 }

// All that raising a slow-key time or a bounce time can change.
fn Practice.turns(self, settings: Settings, knob: Knob) -> List<Turn> {
  if knob.is_slow() {
    return @longest_waits(settings, knob) + @meetings(settings, knob)
  }

  @presses
    .filter(press => knob.applies_to(press.key, settings))
    .filter_map(press => Turn { start: press.start, length: try press.gap })
}

// The first whole millisecond after each length, in order.
fn just_past(lengths: [Duration]) -> List<Duration> {
  var points = lengths.map(length => length.round_down(1ms) + 1ms).sorted()
  points.dedup()
  points
}

// When ordinary keys went down, and how long after that a modifier came up. A longer slow-key time
// accepts them without it.
fn Practice.modifier_overlaps(self) -> List<(KeyId, Time, Duration)> {
  var overlaps = List<(KeyId, Time, Duration)>(), down = Map<KeyId, Time>()
  for event in @events {
    if event.is_down {
      if not down.has(event.key) { down[event.key] = event.at }
    } else if down.swap_remove(event.key) is not none and event.key is :modifier(_) {
      for key, since in down {
        if key is :code(_) { overlaps.push((key, since, event.at - since)) }
      }
    }
  }

  overlaps
}

// For each press and each repeat that could be typed, the longest slow-key time that would leave
// time for it, before its key or a modifier comes up.
fn Practice.longest_waits(self, settings: Settings, knob: Knob) -> List<Turn> {
  var waits = List<Turn>()
  holds = @presses.map(press => (press.key, press.start, press.hold))
  for (key, start, span) in holds + @modifier_overlaps() {
    if knob.applies_to(key, settings) {
      times = stroke_times(span, settings.repeat_for(key))
      waits.extend(times.map(time => Turn { start, length: span - time }))
    }
  }

  waits
}

// The slow-key times near which a press meets an overlapping one whose slow-key time stays put. One
// then overtakes the other, or ends the other's repeats.
fn Practice.meetings(self, settings: Settings, knob: Knob) -> List<Turn> {
  var waits = List<Turn>()
  for index, later in @presses {
    for earlier in reverse @presses[..index] {
      if earlier.start + earlier.hold < later.start { break }
      match (knob.applies_to(earlier.key, settings), knob.applies_to(later.key, settings)) {
        (true, false) => waits.extend(waits_that_meet(earlier, later, settings))
        (false, true) => waits.extend(waits_that_meet(later, earlier, settings))
        else => {}
      }
    }
  }

  // A tie may go either way.
  waits + waits.map(wait => Turn { ..wait, length: wait.length - 1us })
}

// The slow-key times with which `moved` is accepted just as `fixed` is accepted or repeats, or
// repeats just as `fixed` is accepted.
fn waits_that_meet(moved: Press, fixed: Press, settings: Settings) -> List<Turn> {
  slow = settings.slow_for(fixed.key)
  tie = fixed.start + slow - moved.start
  if slow > fixed.hold or tie > moved.hold { return [] }

  later = stroke_times(fixed.hold - slow, settings.repeat_for(fixed.key)).map(time => tie + time)
  earlier = stroke_times(tie, settings.repeat_for(moved.key))[1..].map(time => tie - time)
  (later + earlier)
    .filter(wait => 0s <= wait <= moved.hold)
    .map(length => Turn { start: moved.start, length, presses: 2 })
}

// When a key is typed, counting from its acceptance, if it has this long to repeat in.
fn stroke_times(span: Duration, pace: Repeat?) -> List<Duration> {
  repeat = pace else return [0s]
  [0s] + longest_delays([span], repeat).map(delay => span - delay + repeat.delay)
}

// For each repeat that these settings type, the longest delay that would still type it.
fn Practice.last_chances(self, settings: Settings) -> List<Duration> {
  pace = settings.repeat else panic("the delay is only tuned if keys repeat")
  longest_delays(@repeat_spans(settings), pace)
}

// For each repeat that fits in one of these spans, the longest delay with which it still would.
fn longest_delays(spans: [Duration], pace: Repeat) -> List<Duration> {
  var delays = List<Duration>()
  for span in spans {
    var delay = span
    while delay >= pace.delay {
      delays.push(delay)
      delay -= pace.interval
    }
  }

  delays
}

// For each accepted press of an ordinary key with no repeat of its own, how long after that it
// could still repeat.
fn Practice.repeat_spans(self, settings: Settings) -> List<Duration> {
  end = @events.last()?.at else return []
  var filter = Filter.new(without_repeats(settings))
  output = filter.replay(@events)

  // Any event ends a key's repeats, but for the release of an earlier key.
  var spans = List<Duration>(), latest: KeyEvent? = none
  for event in output.events {
    is_ordinary = event.key is :code(_)
    if is_ordinary and event.action is :up and event.key != latest?.key { continue }
    if latest is some(press) { spans.push(event.at - press.at) }
    latest = if is_ordinary and event.action is :down { event } else { none }
  }

  if latest is some(press) { spans.push(end - press.at) }

  // So does the next accepted press, even of a modifier that's down already, which sends no event.
  // One that has waited for slow keys goes ahead of a repeat that's due at the same time.
  accepted = output.cues.filter(cue => cue.kind is :accepted)
  var general = List<Duration>(), press_count = 0
  for index, cue in accepted {
    if cue.key is :modifier(_) { continue }
    if accepted.get(index + 1) is some(next) {
      lead = if settings.slow_for(next.key) > 0s { 1us } else { 0s }
      spans[press_count] = min(spans[press_count], next.at - lead - cue.at)
    }

    if Knob.repeat_delay.applies_to(cue.key, settings) { general.push(spans[press_count]) }
    press_count += 1
  }

  general
}
