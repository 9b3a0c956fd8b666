// Measures how long the person takes to get from one key to the next.
import ./filter { leaves_pressed }
import ./gap_rule { gaps_in, is_within_usual_gap, last_release }
import ./keys { KeyId, RawEvent }

// Three quarters of the usual gap, in whole milliseconds, or none if no gap counts.
pub fn gap_limit(events: [RawEvent]) -> Duration? {
  claim (result is none) == (gaps_in(events) == [])
  claim every time: Duration {
    if result is some(limit) and 0s < time <= limit { is_within_usual_gap(time, events) }
  }

  usual = try median(find_gaps(events))

  // This is in microseconds, since `usual * 3` would be clamped to a Duration's range.
  (usual.micros() * 3 / 4 * 1us).round_down(1ms)
}

// The middle one in order of length, or the longer of the two middle ones.
fn median(gaps: [Duration]) -> Duration? {
  claim (result is none) == gaps.is_empty()
  claim if result is some(middle) { 2 * gaps.count(gap => gap >= middle) >= gaps.size }

  sorted = gaps.sorted()
  try sorted.get(sorted.size / 2)
}

fn find_gaps(events: [RawEvent]) -> List<Duration> {
  claim result == gaps_in(events)

  var gaps = List<Duration>(), down = Set<u32>(), released: RawEvent? = none
  for index, event in events {
    invariant gaps == gaps_in(events[..index]) and released == last_release(events[..index])
    invariant every code: u32 {
      down.has(code) == leaves_pressed(events[..index], :code(code), false)
    }

    :code(code) = event.key else continue
    if event.is_down {
      if down.is_empty() and released is some(release) and release.key != event.key {
        gaps.push(event.at - release.at)
      }

      down.add(code)
    } else if down.swap_remove(code) {
      released = event
    }
  }

  gaps
}
