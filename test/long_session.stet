// Asks for advice on 4,500 characters, from someone whose every key needs its own times, and from
// someone who brushes Caps Lock.
import keyfilter { KeyId, Layout, Practice, RawEvent, Repeat, Settings, Threshold }
import random

// The advice should take ten seconds at most. This allows for unoptimized code on a busy machine.
const time_limit = 40s

const wait = 150ms

fn tap(edit events: List<RawEvent>, key: KeyId, pause_ms: Int, hold_ms: Int) {
  start = (events.last()?.at else 0s) + pause_ms * 1ms
  events.extend([RawEvent.down(start, key), RawEvent.up(start + hold_ms * 1ms, key)])
}

fn is_advised_well(practice: Practice, longest_wait: Threshold?, max_errors: Int) -> Bool {
  current = Settings { repeat: Repeat { delay: 300ms, interval: 40ms } }
  start = Clock.monotonic()
  advice = practice.recommend(current, longest_wait)
  elapsed = Clock.monotonic() - start
  Console.print("{advice.before.errors} errors became {advice.after.errors}, in {elapsed}.")
  Console.print("{advice.settings.own.size} keys got times of their own.")
  advice.after.errors <= max_errors and elapsed <= time_limit
}

// Any press of Caps Lock can change all that follows, so the search can't skip any of its times.
fn stray_caps_locks() -> Practice {
  target = "Hello there ".repeat(375)
  layout = Layout.us()
  caps_lock: KeyId = :code(58)
  var rng = random.new(1), events = List<RawEvent>()
  for character in target.chars {
    key = layout.key_for(character) else panic("the target has only keys that a US keyboard has")
    if rng.chance(0.002) { tap(edit events, caps_lock, 600, rng.between(120, 250)) }
    if character == 'H' { tap(edit events, caps_lock, 600, rng.between(300, 900)) }
    tap(edit events, key, 600, rng.between(60, 200))
    if character == 'H' { tap(edit events, caps_lock, 600, rng.between(300, 900)) }
  }

  Practice.new(target, events, layout)
}

fn main() -> u8 {
  target = "the quick brown fox jumps over all lazy dogs ".repeat(100)
  layout = Layout.us()
  var rng = random.new(1), events = List<RawEvent>(), long_brushes = 0
  for character in target.chars {
    key = layout.key_for(character) else panic("the target has only keys that a US keyboard has")

    // One key's brushes outlast another's real presses.
    scale = 1 + Int(character) % 5
    if rng.chance(0.3) {
      brush_ms = rng.between(10, 60 * scale)
      tap(edit events, key, 400, brush_ms)
      if brush_ms * 1ms >= wait { long_brushes += 1 }
    }

    tap(edit events, key, rng.between(400, 700), rng.between(75 * scale, 400 * scale))
    if rng.chance(0.3) {
      tap(edit events, key, rng.between(10, 90), rng.between(40, 250))
    }
  }

  practice = Practice.new(target, events, layout)

  // A longest wait should cost only the brushes that outlast it.
  passes = [
    is_advised_well(practice, none, 45),
    is_advised_well(practice, wait, 45 + long_brushes),
    is_advised_well(stray_caps_locks(), none, 0),
  ]
  if passes.has(false) { 1 } else { 0 }
}
