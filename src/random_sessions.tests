// Five kinds of random practice session, and random settings to try on them.
import random
import unicode
import ./keys { KeyId, RawEvent }
import ./layout { Layout }
import ./practice { Practice }
import ./settings { Repeat, Settings, Sticky, Timings }
import /tests/taps { Tap, a, b, c, caps_lock, session_of, shift }

const some_keys: List<KeyId> = [a, b, caps_lock, shift, :modifier(:left_control)]

const letters: List<(Char, KeyId)> = [('a', a), ('b', b), ('c', c)]

// With so few keys and such short times, presses often overlap and tie with thresholds.
pub fn any_session(edit rng: random.Rng) -> Practice {
  var events = List<RawEvent>(), down = Set<KeyId>(), now = 0s
  for _ in 0..rng.below(24) {
    now += rng.below(8) * 500us
    key = if rng.chance(0.4) and rng.choice(down.keys()) is some(held) {
      held
    } else {
      some_keys[rng.below(some_keys.size)]
    }

    is_down = not down.swap_remove(key)
    if is_down { down.add(key) }
    events.push(RawEvent { at: now, key, is_down })
  }

  Practice.new("aAbab"[..rng.between(1, 5)], events, Layout.us())
}

// Taps in quick succession, many of them of modifiers, so that those often latch and lock.
pub fn tapping_session(edit rng: random.Rng) -> Practice {
  keys = some_keys + [a, b, shift, shift]
  var taps = List<Tap>(), now = 0
  for _ in 0..rng.below(40) {
    hold = rng.below(12)
    taps.push((keys[rng.below(keys.size)], now, hold))
    now += max(hold + rng.between(-2, 4), 0)
  }

  session_of("a", taps)
}

// A few letters from someone who brushes any key, modifiers included, and strikes keys twice.
pub fn slipping_session(edit rng: random.Rng) -> Practice {
  var target = "", taps = List<Tap>(), now = 0
  for _ in 0..rng.between(1, 6) {
    if rng.chance(0.4) {
      taps.push((some_keys[rng.below(some_keys.size)], now, rng.below(8)))
      now += rng.between(5, 30)
    }

    (letter, key) = letters[rng.below(letters.size)]
    target.push_char(letter)
    for strike in 0..if rng.chance(0.4) { 2 } else { 1 } {
      if strike > 0 { now += rng.between(1, 15) }
      hold = rng.between(4, 25)
      taps.push((key, now, hold))
      now += hold
    }

    now += rng.between(-3, 40)
  }

  session_of(target, taps)
}

// Someone whose keys each have their own ways. Times are short, so that all can be tried, and keys
// may overlap.
pub fn uneven_session(edit rng: random.Rng, length: Int) -> Practice {
  holds = letters.map(_ => rng.between(1, 25))
  brushes = letters.map(_ => rng.float())
  bounces = letters.map(_ => rng.float())
  var target = "", taps = List<Tap>(), now = 0
  for _ in 0..length {
    which = rng.below(letters.size)
    (letter, key) = letters[which]
    has_shift = rng.chance(0.1)
    if has_shift { taps.push((shift, now, rng.between(5, 25))) }
    target.push_char(if has_shift { unicode.upper_char(letter) } else { letter })
    if rng.chance(brushes[which]) {
      brush = max(holds[which] - rng.between(1, 4), 0)
      taps.push((key, now, brush))
      now += brush + rng.between(1, 20)
    }

    hold = holds[which] + rng.below(4)
    taps.push((key, now, hold))
    now += hold
    if rng.chance(bounces[which]) {
      // A second A is meant, and comes sooner than another key's bounce.
      if letter == 'a' { target.push_char(letter) }
      now += rng.between(1, 3) + 2 * which
      taps.push((key, now, hold))
      now += hold
    }

    now = max(now + rng.between(-6, 30), 0)
  }

  session_of(target, taps)
}

// Someone who types runs of capitals, with Caps Lock or by latching and locking Shift. Their only
// slips are a few brushes of one key, which outlast the other keys' presses and may land anywhere.
pub fn capitals_session(edit rng: random.Rng, length: Int, brushed: KeyId) -> Practice {
  var target = "", keys = List<KeyId>(), is_locked = false
  for index in 0..length {
    if index % 50 == 0 or rng.chance(0.02) {
      keys += if brushed == caps_lock {
        [brushed]
      } else if is_locked {
        [shift]
      } else {
        [shift, shift]
      }

      is_locked = not is_locked
    }

    is_latched = not is_locked and rng.chance(0.1)
    if is_latched { keys.push(shift) }
    (letter, key) = letters[rng.below(letters.size)]
    target.push_char(if is_locked or is_latched { unicode.upper_char(letter) } else { letter })
    keys.push(key)
  }

  var taps = List.filled_by(keys.size, index => {
    (keys[index], index * 100, if keys[index] == brushed { rng.between(20, 40) } else { 5 })
  })

  after_shift = taps.filter(tap => tap.0 == shift)
  for _ in 0..rng.between(3, 6) {
    before = rng.choice(if rng.chance(0.8) { after_shift } else { taps }) else taps[0]
    taps.push((brushed, before.1 + 50, rng.between(6, 19)))
  }

  session_of(target, taps)
}

pub fn any_pace(edit rng: random.Rng) -> Repeat {
  Repeat { delay: rng.between(1, 4) * 1ms, interval: rng.between(1, 8) * 500us }
}

// Half of the time, some keys have timings of their own.
pub fn any_own(edit rng: random.Rng, may_repeat: Bool) -> Map<KeyId, Timings> {
  var own = Map<KeyId, Timings>()
  for _ in 0..max(rng.between(-2, 3), 0) {
    own[some_keys[rng.below(some_keys.size)]] = Timings {
      slow: if rng.chance(0.7) { rng.below(10) * 500us } else { none },
      bounce: if rng.chance(0.4) { rng.below(10) * 500us } else { none },
      repeat: match rng.below(4) {
        0 => :off
        1 if may_repeat => :pace(any_pace(edit rng))
        else => none
      },
    }
  }

  own
}

// Either general time may be off, too short or too long. No key repeats.
pub fn any_times(edit rng: random.Rng) -> Settings {
  Settings {
    sticky: Sticky.all[rng.below(3)],
    slow: max(rng.between(-20, 40), 0) * 500us,
    bounce: max(rng.between(-20, 60), 0) * 500us,
    own: any_own(edit rng, false),
  }
}
