import keyfilter { Layout, Practice, RawEvent, Repeat, Settings, Sticky }
import random
import ./helpers { events, key, session }
import ./taps { Tap, a, add_tap, b, caps_lock, session_of, shift, us_key }

test "brushes are stopped by a slow-key time between them and the real presses" {
  advice = session("hi", "0+g 60-g 100+h 181-h 300+i 450-i").recommend(Settings {})
  expect advice.settings == Settings { slow: 71ms }
  expect advice.before.typed == "ghi" and advice.after.typed == "hi"
}

test "a brush of a sticky modifier is stopped, though it turns a letter into a shortcut" {
  modifier = each("left_control", "left_alt", "left_meta")
  advice = session("hi", "0+{modifier} 20-{modifier} 300+h 500-h 800+i 1000-i")
    .recommend(Settings { sticky: :latch })
  expect advice.before.typed == "i" and advice.after.typed == "hi"
  expect advice.settings == Settings { sticky: :latch, slow: 41ms }
}

test "a bounce that locks a modifier is stopped, though no letter is typed after it" {
  // Control+S is meant, and types nothing.
  script = "0+left_control 90-left_control 100+left_control 190-left_control 300+s 390-s"
  advice =
    session("hi", "{script} 600+h 690-h 900+i 990-i").recommend(Settings { sticky: :latch_or_lock })
  expect advice.before.typed == "" and advice.after.typed == "hi"
  expect advice.settings == Settings { sticky: :latch_or_lock, bounce: 31ms }
}

test "bounces are stopped, and a double letter is kept" {
  practice = session("all", "0+a 100-a 179+a 279-a 600+l 700-l 1000+l 1100-l")
  expect practice.recommend(Settings {}).settings == Settings { bounce: 120ms }
}

test "the margin stops short of a double letter, even a slow one" {
  script = "0+a 50-a 250+a 300-a 800+b 850-b 1350+c 1400-c 1900+d 1950-d"
  expect session("abcdll", "{script} 2450+l 2500-l 2760+l 2810-l").recommend(Settings {}).settings
    == Settings { bounce: 230ms }
}

test "the margin stops short of a double letter that's still down when the recording stops" {
  advice = session("all", "0+a 100-a 180+a 280-a 600+l 700-l 800+l").recommend(Settings {})
  expect advice.settings == Settings { bounce: 90ms } and advice.after.typed == "all"
}

test "there's no margin if a double letter comes just a millisecond later than a bounce" {
  advice = session("all", "0+a 100-a 179+a 279-a 600+l 700-l 780+l 880-l").recommend(Settings {})
  expect advice.settings == Settings { bounce: 80ms } and advice.after.typed == "all"
}

test "the margin stops short of a capital whose Shift comes up before its letter does" {
  // A slow-key time of more than 75 ms would accept H after Shift has come up.
  script = "0+g 60-g 200+left_shift 400+h 475-left_shift 600-h 800+i 1000-i"
  advice = session("Hi", script).recommend(Settings {})
  expect advice.settings == Settings { slow: 68ms } and advice.after.typed == "Hi"
}

test "a bounce or a long hold is mended even if its key is still down when the recording stops" {
  expect session("a", "0+a 100-a 130+a").recommend(Settings {}).settings
    == Settings { bounce: 51ms }

  current = Settings { repeat: Repeat { delay: 300ms, interval: 50ms } }
  expect session("a", "0+a 599+a").recommend(current).settings.repeat?.delay == 900ms
}

test "stray repeats get a longer delay, at the same pace" {
  current = Settings { repeat: Repeat { delay: 300ms, interval: 50ms } }
  advice = session("hi", "0+h 599-h 1000+i 1400-i").recommend(current)
  expect advice.settings == Settings { repeat: Repeat { delay: 900ms, interval: 50ms } }
}

test "the repeat delay is measured from when slow keys accept the press" {
  current = Settings { slow: 100ms, repeat: Repeat { delay: 300ms, interval: 50ms } }
  advice = session("hi", "0+h 699-h 1000+i 1400-i").recommend(current)
  expect advice.settings
    == Settings { slow: 100ms, repeat: Repeat { delay: 900ms, interval: 50ms } }
}

test "a key that's left down needs no more delay than until its repeats would stop anyway" {
  // H is held for 5 s, but another key or a modifier's release ends its repeats at 599 ms.
  current = Settings { repeat: Repeat { delay: 300ms, interval: 50ms } }
  practice = each(
    session("hi", "0+h 599+i 700-i 5000-h"),
    session("ih", "0+i 10+h 20-i 609+left_shift 5000-h"),
    session("H", "0+left_shift 10+h 609-left_shift 5000-h"),
  )
  expect practice.recommend(current).settings.repeat?.delay == 900ms
}

test "a key needs no more delay than until its latched modifier is pressed again" {
  // Shift is still down for H, so its second press at 699 ms sends no event.
  current = Settings { sticky: :latch, repeat: Repeat { delay: 300ms, interval: 50ms } }
  script = "0+left_shift 50-left_shift 100+h 699+left_shift 750-left_shift 5000-h 5100+i 5200-i"
  expect session("HI", script).recommend(current).settings.repeat?.delay == 900ms
}

test "the delay's margin stops short of a repeat that was meant" {
  // A delay of 311 ms stops the second A, and one of 441 ms would stop the third Z.
  current = Settings { repeat: Repeat { delay: 300ms, interval: 200ms } }
  advice = session("azzz", "0+a 310-a 1000+z 1640-z").recommend(current)
  expect advice.settings.repeat?.delay == 375ms and advice.after.typed == "azzz"
}

test "thresholds that drop real presses are lowered, without letting keys repeat" {
  current = Settings { slow: 500ms, bounce: 2s, repeat: Repeat { delay: 200ms, interval: 10ms } }
  advice = session("all", "0+x 20-x 100+a 400-a 700+l 1300-l 1600+l 1900-l").recommend(current)
  expect advice.before.typed == "l" and advice.after.typed == "all"
  expect advice.settings.slow == 41ms and advice.settings.bounce == 0s
}

test "a threshold that does no harm is left alone" {
  current = Settings { sticky: :latch, bounce: 33ms }
  practice = session("hi", "0+g 20-g 100+h 200-h 300+i 400-i")
  expect practice.recommend(current).settings == Settings { ..current, slow: 41ms }
}

test "a change is taken back if another one has made it needless" {
  // The bounce time's margin stops the second B, which slow keys had been chosen for. It then needs
  // a margin past that B's gap of 30 ms, as far as the usual gap allows.
  practice = session("ba", "0+b 90-b 120+b 130-b 180+a 280-a 290+a 390-a")
  expect practice.recommend(Settings {}).settings == Settings { bounce: 37ms }
}

test "the settings are kept if nothing is better" {
  current = Settings { slow: 30ms, bounce: 70ms }
  for script in ["", "0+h 100-h 200+i 300-i", "0+h 100-h 200+o 300-o"] {
    expect session("hi", script).recommend(current).settings == current
  }
}

test "a bounce that outlasts a real press is left to bounce rejection" {
  practice = session("abc", "0+a 200-a 210+a 300-a 500+b 700-b 710+b 800-b 1000+c 1050-c")
  expect practice.recommend(Settings {}).settings == Settings { bounce: 31ms }
}

test "a brief bounce is left to slow keys if a bounce time would cost a double letter" {
  // Tuned first, the bounce time would stop the second brush, and the second A with it.
  script = "0+x 20-x 70+a 120-a 160+x 170-x 220+a 290-a 600+b 700-b 1000+c 1100-c 1400+d 1500-d"
  advice = session("aabcd", script).recommend(Settings {})
  expect advice.settings == Settings { slow: 35ms } and advice.after.typed == "aabcd"
}

test "each threshold is tuned again once the other has moved" {
  // X and B are brushed, A and D bounce, and the first B is brief. This takes all four turns.
  script = "0+x 20-x 320+a 380-a 440+a 560-a 860+x 890-x 1190+b 1230-b 1360+b 1380-b 1510+b 1690-b"
  advice = session("abbd", "{script} 1990+d 2190-d 2310+d 2380-d").recommend(Settings {})
  expect advice.settings == Settings { slow: 35ms, bounce: 125ms } and advice.after.typed == "abbd"
}

test "a letter that's typed again much later isn't taken for a bounce" {
  practice = session("abc", "0+a 100-a 500+b 600-b 1000+c 1100-c 1500+a 1600-a")
  expect practice.recommend(Settings {}).settings == Settings {}
}

test "the margin doesn't take the bounce time past the time per character" {
  // That's 450 ms here, and the only gap would allow 525 ms. The second A comes after 400 ms, and
  // the second B after 500 ms.
  script = "0+a 40-a 440+a 480-a 1180+b 1220-b 1720+b 1750+c 1760-b 1770+d 1780-c 1800-d"
  advice = session("abcd", script).recommend(Settings {})
  expect advice.settings == Settings { bounce: 450ms } and advice.after.typed == "abbcd"
}

test "a bounce time can reach the time per character, counted from the first event" {
  // The three presses take 900 ms, so with a target of two characters each has 450 ms. B
  // overlaps A, so no gap counts.
  practice = session("ab", "5000+a 5100-a 5549+a 5800+b 5850-a 5900-b")
  expect practice.recommend(Settings {}).settings == Settings { bounce: 450ms }

  later = session("ab", "5000+a 5100-a 5550+a 5800+b 5850-a 5900-b")
  expect later.recommend(Settings {}).settings == Settings {}
}

test "characters that were never reached don't shorten the time per character" {
  // The four presses take 1200 ms.
  practice = session("abcdef", "0+a 100-a 300+a 400-a 900+b 1000-b 1100+c 1200-c")
  expect practice.recommend(Settings {}).settings == Settings { bounce: 300ms }
}

test "thresholds are whole milliseconds, even if the clock is finer" {
  // The key is struck again after 10.4 ms, or after 200.4 ms, where the margin is cut short.
  (again, bounce) = each((50_400us, 31ms), (240_400us, 280ms))
  events = [
    RawEvent.down(0s, a),
    RawEvent.up(40ms, a),
    RawEvent.down(again, a),
    RawEvent.up(again + 40ms, a),
  ]
  expect Practice.new("a", events, Layout.us()).recommend(Settings {}).settings
    == Settings { bounce }
}

test "a longer bounce time that the person chose is left alone" {
  script = "0+x 10-x 50+y 60-y 100+a 200-a 700+a 800-a 850+b 900-b"
  expect session("ab", script).recommend(Settings { bounce: 600ms }).settings
    == Settings { slow: 30ms, bounce: 600ms }
}

test "advice can be given at the first and last times that there are" {
  end = Duration.from_ms(Int.max_value())
  key = each(a, shift)
  events = [
    RawEvent.down(0s, key),
    RawEvent.up(each(0s, end - 1ms), key),
    RawEvent.down(end - 1ms, key),
    RawEvent.up(end, key),
    RawEvent.down(end, a),
  ]

  advice = Practice.new(each("a", "Aa"), events, Layout.us(), max_hold: end).recommend(Settings {
    sticky: each(Sticky.all),
    slow: each(0s, 1us, end),
    bounce: each(0s, end),
    repeat: Repeat { delay: each(end / 2, end), interval: end },
  })

  expect advice.after.errors <= advice.before.errors
}

// Someone who brushes keys, strikes them twice, and is slow to let go.
fn unsteady_session(target: Str, edit rng: random.Rng) -> Practice {
  var taps = List<Tap>()
  for character in target.chars {
    key = us_key(character)
    if rng.chance(0.3) { add_tap(edit taps, us_key('1'), 300, rng.between(10, 60)) }
    add_tap(edit taps, key, rng.between(300, 700), rng.between(150, 800))
    if rng.chance(0.3) {
      add_tap(edit taps, key, rng.between(10, 90), rng.between(40, 250))
    }
  }

  session_of(target, taps)
}

test "an unsteady typist ends with no errors, in practice and in a new text" {
  var rng = random.new(each(0..4))
  current = Settings { slow: each(0ms, 400ms), repeat: Repeat { delay: 300ms, interval: 40ms } }
  advice =
    unsteady_session("a little yellow kitten sleeps all afternoon", edit rng).recommend(current)
  expect advice.before.errors > 10 and advice.after.errors == 0
  expect unsteady_session("good coffee keeps the bookkeeper happy", edit rng)
      .score(advice.settings).errors
    == 0
}

test "on any jumble of events, the advice is no worse and changes only thresholds" (seed: u64) {
  var rng = random.new(seed), events = List<RawEvent>(), now = 0s
  keys = [a, b, caps_lock, shift]
  for _ in 0..rng.below(30) {
    now += rng.below(8) * 700us
    events.push(RawEvent { at: now, key: keys[rng.below(4)], is_down: rng.chance(0.5) })
  }

  pace = Repeat { delay: rng.between(1, 40) * 300us, interval: 2ms }
  current = Settings {
    sticky: Sticky.all[rng.below(3)],
    slow: rng.below(20) * 300us,
    bounce: rng.below(20) * 300us,
    repeat: if rng.chance(0.7) { pace } else { none },
  }

  practice = Practice.new("aabAb"[..rng.between(1, 5)], events, Layout.us())
  advised = practice.recommend(current).settings
  expect practice.score(advised).errors <= practice.score(current).errors
  expect advised.sticky == current.sticky and advised.repeat?.interval == current.repeat?.interval
  if advised.repeat is some(repeat) { expect repeat.delay >= pace.delay }
}
