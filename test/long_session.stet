// Asks for advice on 4,500 characters, from someone whose every key needs its own times.
import keyfilter { KeyId, Layout, Practice, RawEvent, Repeat, Settings, Threshold }
import random

// The advice should take ten seconds at most. This allows for unoptimized code on a busy machine.
const time_limit = 40s

const wait = 150ms

fn tap(edit events: List<RawEvent>, key: KeyId, pause_ms: Int, hold_ms: Int) {
  start = (events.last()?.at else 0s) + pause_ms * 1ms
  events.extend([RawEvent.down(start, key), RawEvent.up(start + hold_ms * 1ms, key)])
}

fn is_advised_well(practice: Practice, longest_wait: Threshold?, max_errors: Int) -> Bool {
  current = Settings { repeat: Repeat { delay: 300ms, interval: 40ms } }
  start = Clock.monotonic()
  advice = practice.recommend(current, longest_wait)
  elapsed = Clock.monotonic() - start
  Console.print("{advice.before.errors} errors became {advice.after.errors}, in {elapsed}.")
  Console.print("{advice.settings.own.size} keys got times of their own.")
  advice.after.errors <= max_errors and elapsed <= time_limit
}

fn main() -> u8 {
  target = "the quick brown fox jumps over all lazy dogs ".repeat(100)
  layout = Layout.us()
  var rng = random.new(1), events = List<RawEvent>(), long_brushes = 0
  for character in target.chars {
    key = layout.key_for(character) else panic("the target has only keys that a US keyboard has")

    // One key's brushes outlast another's real presses.
    scale = 1 + Int(character) % 5
    if rng.chance(0.3) {
      brush_ms = rng.between(10, 60 * scale)
      tap(edit events, key, 400, brush_ms)
      if brush_ms * 1ms >= wait { long_brushes += 1 }
    }

    tap(edit events, key, rng.between(400, 700), rng.between(75 * scale, 400 * scale))
    if rng.chance(0.3) {
      tap(edit events, key, rng.between(10, 90), rng.between(40, 250))
    }
  }

  practice = Practice.new(target, events, layout)

  // A longest wait should cost only the brushes that outlast it.
  passes = [is_advised_well(practice, none, 45), is_advised_well(practice, wait, 45 + long_brushes)]
  if passes.has(false) { 1 } else { 0 }
}
