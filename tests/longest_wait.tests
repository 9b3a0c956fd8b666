// Advice for someone who will only hold a key for so long.
import keyfilter { Practice, Repeat, Settings, Timings }
import ./helpers { each_second, own, palms }
import ./taps { a, d, h, i, s, session_of, space, z }

fn brushed_hi() -> Practice { session_of("hi", each_second("shi", [100, 400, 400])) }

test "the slow-key margin is cut short at my longest wait, in whole milliseconds" {
  expect brushed_hi().recommend(Settings {}).settings == Settings { slow: 151ms }

  (wait, slow) = each((200ms, 151ms), (120ms, 120ms), (120_900us, 120ms), (101ms, 101ms))
  advice = brushed_hi().recommend(Settings {}, longest_wait: wait)
  expect advice.settings == Settings { slow }
  expect advice.before.errors == 1 and advice.after.errors == 0
}

test "the settings are kept if no time within my longest wait helps" {
  advice = brushed_hi().recommend(Settings {}, longest_wait: each(100ms, 100_999us, 0s))
  expect advice.settings == Settings {}
}

test "I don't get my longest wait if a shorter time mends as much" {
  practice = session_of("hi", [(s, 0, 40), (d, 500, 200), (h, 1000, 400), (i, 2000, 400)])
  expect practice.recommend(Settings {}).settings == Settings { slow: 300ms }

  advice = practice.recommend(Settings {}, longest_wait: 150ms)
  expect advice.settings == Settings { slow: 61ms } and advice.after.typed == "dhi"
}

test "a bounce time does the work of a slow-key time that's ruled out" {
  practice = session_of("hi", [(h, 0, 300), (h, 500, 60), (i, 1160, 300)])
  unlimited = practice.recommend(Settings {})
  expect unlimited.settings == Settings { slow: 91ms } and unlimited.after.typed == "hi"

  advice = practice.recommend(Settings {}, longest_wait: each(50ms, 0s))
  expect advice.settings == Settings { bounce: 301ms } and advice.after.typed == "hi"
}

test "the repeat delay suits the slow-key time that I really get" {
  pace = Repeat { delay: 500ms, interval: 100ms }
  current = Settings { slow: 30ms, repeat: pace }
  practice = session_of("hi", each_second("shi", [100, 700, 400]))
  unlimited = practice.recommend(current)
  expect unlimited.settings == Settings { slow: 151ms, repeat: Repeat { ..pace, delay: 825ms } }

  advice = practice.recommend(current, longest_wait: 120ms)
  expect advice.settings == Settings { slow: 120ms, repeat: Repeat { ..pace, delay: 871ms } }
  expect unlimited.after.typed == "hi" and advice.after.typed == "hi"
}

test "a key's own slow-key time is kept within my longest wait" {
  practice = session_of("a b c d", palms())
  advice = practice.recommend(Settings {}, longest_wait: 200ms)
  expect advice.settings == Settings { own: own(space, Timings { slow: 200ms }) }
  expect advice.before.errors == 3 and advice.after.errors == 0
  expect practice.recommend(Settings {}, longest_wait: 150ms).settings == Settings {}
}

test "a brief key is let off a general time that was cut short" {
  taps = each_second("qwertbanana", [60, 60, 60, 60, 60, 200, 40, 200, 40, 200, 40])
  advice = session_of("banana", taps).recommend(Settings {}, longest_wait: 70ms)
  expect advice.settings == Settings { slow: 70ms, own: own(a, Timings { slow: 0s }) }
  expect advice.before.errors == 5 and advice.after.errors == 0
}

test "a key's own bounce time does the work of an own slow-key time that's ruled out" {
  // Each space is struck again, more briefly, and later than a letter is doubled.
  taps = [0, 2000, 4000].flat_map(at => [
    (a, at, 100),
    (a, at + 200, 100),
    (space, at + 800, 400),
    (space, at + 1400, 150),
  ])

  practice = session_of("aa aa aa ", taps)
  expect practice.recommend(Settings {}).settings
    == Settings { own: own(space, Timings { slow: 226ms }) }

  advice = practice.recommend(Settings {}, longest_wait: each(150ms, 0s))
  expect advice.settings == Settings { own: own(space, Timings { bounce: 301ms }) }
  expect advice.after.errors == 0
}

test "a longer general time that I have stays, unless a time within my wait mends errors" {
  // Within 100 ms all times do worse, and within 200 ms one does just as well.
  current = Settings { slow: 300ms }
  expect brushed_hi().recommend(current, longest_wait: each(0s, 100ms, 200ms)).settings == current
}

test "if my slow-key time is lowered at all, it's to a time within my longest wait" {
  (wait, slow, typed) = each((120ms, 120ms, "hi"), (100ms, 0s, "shi"))
  advice = brushed_hi().recommend(Settings { slow: 500ms }, longest_wait: wait)
  expect advice.settings == Settings { slow } and advice.after.typed == typed
}

test "a longer own time that I have is kept, even if it drops real presses" {
  current = Settings { own: own(space, Timings { slow: each(300ms, 500ms) }) }
  expect session_of("a b c d", palms()).recommend(current, longest_wait: 200ms).settings == current
}

test "a bounce is mended beside a longer slow-key time that stays" {
  taps = each_second("sdhi", [100, 100, 400, 400]) + [(h, 2440, 400)]
  advice = session_of("hi", taps).recommend(Settings { slow: 300ms }, longest_wait: 50ms)
  expect advice.settings == Settings { slow: 300ms, bounce: 61ms } and advice.after.typed == "hi"
}

test "a bounce time isn't raised for a strike that the slow-key time I keep already stops" {
  // Within the wait, it would take a bounce time of 201 ms to stop the brief second I.
  taps = [(h, 0, 400), (h, 440, 400), (i, 2000, 400), (i, 2600, 100)]
  advice = session_of("hi", taps).recommend(Settings { slow: 300ms }, longest_wait: 50ms)
  expect advice.settings == Settings { slow: 300ms, bounce: 61ms } and advice.after.typed == "hi"
}

test "the longest wait that there is changes nothing" {
  practice = session_of("a b c d", palms())
  expect practice.recommend(Settings {}, longest_wait: Duration.from_ms(Int.max_value()))
    == practice.recommend(Settings {})
}

test "a longer general time is compared with a shorter one with repeats left out" {
  practice = session_of("azzz", [(a, 0, 400), (z, 1000, 850)])
  current = Settings { slow: 300ms, repeat: Repeat { delay: 500ms, interval: 100ms } }
  expect practice.score(Settings { ..current, slow: 151ms }).errors == 0
  advice = practice.recommend(current, longest_wait: 200ms)
  expect advice.settings == current and advice.after.typed == "azz"
}
