// How long a newly chosen bounce time may be, going by the person's usual gap between keys. The
// advice is held to this. None of it is compiled.
import ./filter { leaves_pressed }
import ./keys { RawEvent }

// Whether a time is at most three quarters of the middle gap, or of the longer of two middle ones.
// That's so just when it's at most three quarters of half of the gaps or more.
pub spec fn is_within_usual_gap(time: Duration, events: [RawEvent]) -> Bool {
  gaps = gaps_in(events)
  2 * gaps.count(gap => 4 * time.micros() <= 3 * gap.micros()) >= gaps.size
}

// A gap runs from the release of an ordinary key to the next press of one. It counts if the two
// keys differ, and no ordinary key is down in between.
pub spec fn gaps_in(events: [RawEvent]) -> [Duration] {
  last = events.last() else return []
  before = events[..events.size - 1]
  if last.key is :code(_)
      and last.is_down
      and (every code: u32 { not leaves_pressed(before, :code(code), false) })
      and last_release(before) is some(release)
      and release.key != last.key {
    gaps_in(before) + [last.at - release.at]
  } else {
    gaps_in(before)
  }
}

// The latest up of an ordinary key that was down.
pub spec fn last_release(events: [RawEvent]) -> RawEvent? {
  last = events.last() else return none
  before = events[..events.size - 1]
  is_release = last.key is :code(_) and not last.is_down and leaves_pressed(before, last.key, false)
  if is_release { last } else { last_release(before) }
}
