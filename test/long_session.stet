// Asks for advice on 4,500 characters, from someone whose every key needs its own times, and from
// someone who brushes Caps Lock.
import keyfilter { Practice, Repeat, Settings, Threshold }
import random
import /tests/taps { Tap, add_tap, caps_lock, session_of, us_key }

// The advice should take ten seconds at most. This allows for unoptimized code on a busy machine.
const time_limit = 40s

const wait = 150ms

fn is_advised_well(practice: Practice, longest_wait: Threshold?, max_errors: Int) -> Bool {
  current = Settings { repeat: Repeat { delay: 300ms, interval: 40ms } }
  start = Clock.monotonic()
  advice = practice.recommend(current, longest_wait)
  elapsed = Clock.monotonic() - start
  Console.print("{advice.before.errors} errors became {advice.after.errors}, in {elapsed}.")
  Console.print("{advice.settings.own.size} keys got times of their own.")
  advice.after.errors <= max_errors and elapsed <= time_limit
}

// Any press of Caps Lock can change all that follows, so the search can't skip any of its times.
fn stray_caps_locks() -> Practice {
  target = "Hello there ".repeat(375)
  var rng = random.new(1), taps = List<Tap>()
  for character in target.chars {
    key = us_key(character)
    if rng.chance(0.002) { add_tap(edit taps, caps_lock, 600, rng.between(120, 250)) }
    if character == 'H' { add_tap(edit taps, caps_lock, 600, rng.between(300, 900)) }
    add_tap(edit taps, key, 600, rng.between(60, 200))
    if character == 'H' { add_tap(edit taps, caps_lock, 600, rng.between(300, 900)) }
  }

  session_of(target, taps)
}

fn main() -> u8 {
  target = "the quick brown fox jumps over all lazy dogs ".repeat(100)
  var rng = random.new(1), taps = List<Tap>(), long_brushes = 0
  for character in target.chars {
    key = us_key(character)

    // One key's brushes outlast another's real presses.
    scale = 1 + Int(character) % 5
    if rng.chance(0.3) {
      brush_ms = rng.between(10, 60 * scale)
      add_tap(edit taps, key, 400, brush_ms)
      if brush_ms * 1ms >= wait { long_brushes += 1 }
    }

    add_tap(edit taps, key, rng.between(400, 700), rng.between(75 * scale, 400 * scale))
    if rng.chance(0.3) {
      add_tap(edit taps, key, rng.between(10, 90), rng.between(40, 250))
    }
  }

  practice = session_of(target, taps)

  // A longest wait should cost only the brushes that outlast it.
  passes = [
    is_advised_well(practice, none, 45),
    is_advised_well(practice, wait, 45 + long_brushes),
    is_advised_well(stray_caps_locks(), none, 0),
  ]
  if passes.has(false) { 1 } else { 0 }
}
