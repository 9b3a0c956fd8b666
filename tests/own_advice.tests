// Advice for someone whose keys have, or need, timings of their own.
import keyfilter { Layout, Practice, RawEvent, Repeat, Score, Settings, Timings }
import ./helpers { each_second, events, key, own, palms, session }
import ./taps { Tap, a, add_tap, b, c, e, session_of, space, us_key, x, z }

test "a general time is chosen for the keys that have none of their own" {
  // A is briefer than the brush of X.
  current = Settings { own: own(a, Timings { slow: 0s }) }
  advice = session("ab", "0+x 60-x 300+a 340-a 600+b 800-b").recommend(current)
  expect advice.settings == Settings { ..current, slow: 91ms } and advice.after.typed == "ab"
}

test "the general slow-key time can rise to keep a key from overtaking" {
  current = Settings { own: own(a, Timings { slow: 300ms }) }
  advice = session("ab", "0+a 200+b 400-a 900-b").recommend(current)
  expect advice.before.typed == "ba" and advice.settings == Settings { ..current, slow: 150ms }
}

test "the general slow-key margin stops short of where a key would be overtaken" {
  // B is accepted at 480 ms, so a slow-key time of 81 ms would put A after it.
  current = Settings { own: own(b, Timings { slow: 0s }) }
  advice = session("ab", "0+x 60-x 400+a 480+b 700-a 800-b").recommend(current)
  expect advice.settings == Settings { ..current, slow: 70ms } and advice.after.typed == "ab"
}

const pace = Repeat { delay: 500ms, interval: 100ms }

test "the general slow-key margin stops short of a meant repeat at a key's own pace" {
  current = Settings { own: own(z, Timings { repeat: :pace(pace) }) }
  advice = session("azzz", "0+s 60-s 500+a 700-a 1000+z 1675-z").recommend(current)
  expect advice.settings == Settings { ..current, slow: 68ms } and advice.after.typed == "azzz"
}

test "a longer delay is for the keys that have no repeat of their own" {
  current = Settings { repeat: pace, own: own(z, Timings { repeat: :pace(pace) }) }
  advice = session("azzz", "0+a 799-a 1000+z 1610-z").recommend(current)
  expect advice.settings == Settings { ..current, repeat: Repeat { ..pace, delay: 1200ms } }
  expect advice.after.typed == "azzz"
}

test "a palm on the space bar is stopped by a slow-key time of its own" {
  advice = session_of("a b c d", palms()).recommend(Settings {})
  expect advice.settings == Settings { own: own(space, Timings { slow: 226ms }) }
  expect advice.before.errors == 3 and advice.after == Score { typed: "a b c d", errors: 0 }
}

test "two slips aren't enough to give a key a time of its own" {
  practice = session_of("a b c d", palms().filter(tap => tap.1 != 1000))
  expect practice.recommend(Settings {}).settings == Settings {}
}

test "a key that's always brief is let off the general slow-key time, with no margin" {
  taps = each_second("qwertbanana", [60, 60, 60, 60, 60, 200, 40, 200, 40, 200, 40])
  advice = session_of("banana", taps).recommend(Settings {})
  expect advice.settings == Settings { slow: 91ms, own: own(a, Timings { slow: 0s }) }
  expect advice.before.errors == 5 and advice.after.errors == 0
}

// "aa bb cc dd", with every space doubled.
fn doubled_spaces() -> Practice {
  var taps = List<Tap>()
  for character in "aa  bb  cc  dd".chars {
    key = us_key(character)
    gap = if taps.last()?.0 != key { 360 } else if key == space { 200 } else { 100 }
    add_tap(edit taps, key, if taps.is_empty() { 0 } else { gap }, 100)
  }

  session_of("aa bb cc dd", taps)
}

test "a key that bounces gets a bounce time of its own, within the usual gap's limit" {
  advice = doubled_spaces().recommend(Settings {})
  expect advice.settings == Settings { own: own(space, Timings { bounce: 270ms }) }
  expect advice.before.errors == 3 and advice.after.errors == 0
}

test "an own time that I have is kept, even if another would do better" {
  current = Settings { own: own(space, Timings { bounce: 50ms }) }
  expect doubled_spaces().recommend(current).settings == current
}

test "a key that has some own timings may get the one that it lacks" {
  timings = Timings { bounce: 50ms, repeat: :off }
  advice = session_of("a b c d", palms()).recommend(Settings { own: own(space, timings) })
  expect advice.settings == Settings { own: own(space, Timings { ..timings, slow: 226ms }) }
}

test "a key isn't given a time that leaves it fewer than three presses" {
  taps = each_second("a   b   c", [100, 150, 140, 400, 100, 130, 120, 400, 100])
  expect session_of("a b c", taps).recommend(Settings { slow: 50ms }).settings.own.is_empty()
}

test "a modifier is never given a time of its own" {
  script = "0+left_alt 150-left_alt 200+a 300-a 400+left_alt 550-left_alt 600+b 700-b"
  more = "800+left_alt 950-left_alt 1000+c 1100-c"
  meant = "2000+left_alt 2400-left_alt 2500+x 2600-x 3000+left_alt 3400-left_alt 3500+x 3600-x"
  practice = session("abc", "{script} {more} {meant} 4000+left_alt 4400-left_alt 4500+x 4600-x")
  current = Settings { sticky: :latch }
  expect practice.score(Settings { ..current, own: own(key("left_alt"), Timings { slow: 200ms }) })
    == Score { typed: "abc", errors: 0 }
  expect practice.recommend(current).settings == current
}

test "a general change is taken back once an own time does its work" {
  // A general slow-key time is chosen for the first palm, which is briefer than the letters.
  taps = each_second("a   b  c  d", [100, 30, 150, 400, 100, 150, 400, 100, 150, 400, 100])
  advice = session_of("a b c d", taps).recommend(Settings {})
  expect advice.settings == Settings { own: own(space, Timings { slow: 226ms }) }
}

test "an added time's margin stops short of letting the next letter overtake" {
  // B goes down 200 ms after the space before it.
  taps = palms().map(tap => if tap.0 == b { (b, 2200, 100) } else { tap })
  advice = session_of("a b c d", taps).recommend(Settings {})
  expect advice.settings == Settings { own: own(space, Timings { slow: 175ms }) }
}

test "an added time's margin stops short of a repeat that was meant" {
  // The last space repeats once, until its slow-key time is 201 ms.
  taps = palms().map(tap => if tap.1 == 8000 { (space, 8000, 700) } else { tap })
  current = Settings { own: own(space, Timings { repeat: :pace(Repeat { ..pace, interval: 1s }) }) }

  longer = taps + [(space, 10_000, 150), (space, 11_000, 400), (e, 12_000, 100)]
  advice = session_of("a b c  d e", longer).recommend(current)
  expect advice.settings.own.get(space)?.slow == 175ms and advice.after.errors == 0
}

test "an added time's margin stops short of letting the key before it repeat" {
  // C is still down when the last space is pressed, and is due to repeat 200 ms after that.
  taps = palms().map(tap => if tap.0 == c { (c, 6000, 2900) } else { tap })
  current = Settings { own: own(c, Timings { repeat: :pace(Repeat { ..pace, delay: 2200ms }) }) }

  advice = session_of("a b c d", taps).recommend(current)
  expect advice.settings.own.get(space)?.slow == 175ms and advice.after.errors == 0
}

test "several keys are mended in one session, and one may get both times" {
  // The palm lands on Space. Space and B bounce more slowly than letters are doubled, and A is
  // briefer than the brushes of X and Z. A bounce of B can pass for a wrong letter in place of A.
  target = "banana bookkeeper bossy balloon committee"
  var taps = List<Tap>(), now = 0
  for index, character in target.char_list() {
    now += if index > 0 and target[index - 1] == target[index] { 60 } else { 600 }
    if character is 'b' | 'n' {
      taps.extend([(x, now, 60), (z, now + 100, 60)])
      now += 700
    }

    if character == ' ' {
      taps.extend([(space, now, 150), (space, now + 750, 400), (space, now + 1250, 400)])
      now += 1650
    } else {
      taps.push((us_key(character), now, if character == 'a' { 40 } else { 120 }))
      if character == 'b' { taps.push((b, now + 320, 120)) }
      now += if character == 'b' { 440 } else { 120 }
    }
  }

  advice = session_of(target, taps).recommend(Settings {})
  expect advice.after.errors == 0
  expect advice.settings.own == Map.of_pairs([
    (a, Timings { slow: 0s }),
    (space, Timings { slow: 226ms, bounce: 151ms }),
    (b, Timings { bounce: 301ms }),
  ])
}

test "in a long session, a key is mended whose errors were hidden by another's" {
  // Each A is too brief for the general time, and the palm just before it passes for a wrong
  // letter.
  once = each_second("b  a   cxyzx", [200, 400, 250, 40, 250, 250, 400, 200, 60, 60, 60, 60])
  var taps: List<Tap> = [(a, 0, 200)]
  for index in 1..=60 {
    taps += once.map(tap => (tap.0, tap.1 + index * 12_000, tap.2))
  }

  current = Settings { slow: 91ms }
  advice = session_of("a" + "b a c".repeat(60), taps).recommend(current)
  expect advice.after.errors == 0
  expect advice.settings.own
    == Map.of_pairs([(a, Timings { slow: 0s }), (space, Timings { slow: 325ms })])
}

test "advice can be given with own times at the ends of their range" {
  end = Duration.from_ms(Int.max_value())
  events = [
    RawEvent.down(0s, a),
    RawEvent.down(each(0s, end - 2ms), b),
    RawEvent.up(end - 1ms, a),
    RawEvent.down(end, a),
  ]

  timings = Timings {
    slow: each(0s, 1us, end - 1ms, end),
    bounce: each(0s, end),
    repeat: :pace(Repeat { delay: each(end / 2, end), interval: end }),
  }

  current = Settings { slow: each(0s, 1ms, end), own: own(each(a, b), timings) }
  advice = Practice.new(each("a", "baa"), events, Layout.us(), max_hold: end).recommend(current)
  expect advice.after.errors <= advice.before.errors and advice.settings.own == current.own
}

test "the general thresholds come first, even if an own time would have done better" {
  // D is briefer than the four palms, and the other letters are longer.
  taps = each_second("a   b  c  d", [300, 150, 150, 400, 300, 150, 400, 300, 150, 400, 100])
  advice = session_of("a b c d", taps).recommend(Settings {})
  expect advice.settings == Settings { slow: 225ms } and advice.after.typed == "a b c "
}

test "an added time doesn't count toward the lowest general time that does best" {
  // The general time is chosen for the brush of X and for the briefest palm.
  taps = each_second("ax   b  c  d", [120, 40, 100, 150, 400, 120, 150, 400, 120, 150, 400, 120])
  practice = session_of("a b c d", taps)
  advice = practice.recommend(Settings {})
  expect advice.settings == Settings { slow: 110ms, own: own(space, Timings { slow: 226ms }) }
  expect advice.before.errors == 5 and advice.after.errors == 0
  expect practice.score(Settings { ..advice.settings, slow: 61ms }).errors == 0
}
