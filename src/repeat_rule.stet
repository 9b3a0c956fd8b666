// When a key may repeat. The filter is proved to follow this. None of it is compiled.
import ./keys { KeyEvent, KeyId, Modifier, Time }
import ./settings { Repeat, Settings }

// When the key of a press or a repeat is due to repeat. This is in microseconds, so that nothing
// is clamped. A pace that was set since that stroke starts the delay again.
pub spec fn repeat_due(stroke: KeyEvent, pace: Repeat, pace_set_at: Time) -> Int {
  if pace_set_at >= stroke.at { return pace_set_at.micros() + pace.delay.micros() }
  stroke.at.micros()
    + if stroke.action is :down { pace.delay.micros() } else { pace.interval.micros() }
}

// Whether each repeat from position `first` on is a copy of the stroke before it, and isn't early.
pub spec fn is_paced(
  strokes: [KeyEvent],
  first: Int,
  settings: Settings,
  pace_set_at: Time,
) -> Bool {
  every index, stroke in strokes {
    if index >= first and stroke.action is :repeat {
      index > 0
        and may_follow(strokes[index - 1], stroke, settings.repeat_for(stroke.key), pace_set_at)
    }
  }
}

pub spec fn may_follow(
  previous: KeyEvent,
  repeat: KeyEvent,
  pace: Repeat?,
  pace_set_at: Time,
) -> Bool {
  pace is some(chosen)
    and repeat.at.micros() >= repeat_due(previous, chosen, pace_set_at)
    and repeat.key == previous.key
    and every modifier: Modifier {
      repeat.modifiers.has(modifier) == previous.modifiers.has(modifier)
    }
}

pub spec fn has_same_paces(a: Settings, b: Settings) -> Bool {
  every key: KeyId { a.repeat_for(key) == b.repeat_for(key) }
}

pub proof fn stays_paced(
  earlier: [KeyEvent],
  strokes: [KeyEvent],
  first: Int,
  settings: Settings,
  pace_set_at: Time,
) {
  require earlier.is_prefix_of(strokes) and is_paced(earlier, first, settings, pace_set_at)
  require is_paced(strokes, earlier.size, settings, pace_set_at)

  claim is_paced(strokes, first, settings, pace_set_at)
}
