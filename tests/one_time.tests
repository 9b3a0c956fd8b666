// Advice for someone who needs a change to just one of the two general times.
import keyfilter { Practice, Repeat, Settings, Threshold, Timings }
import ./helpers { each_second, key, own, session }
import ./taps { a, b, c, h, i, session_of, space, x }

test "a brushed modifier is mended beside a bounce that my bounce time stops already" {
  practice = session("hi", "0+left_shift 60-left_shift 1000+h 1200-h 1250+h 1450-h 2000+i 2400-i")
  (slow, wait): (Threshold, Threshold?) = each((0s, none), (300ms, 120ms))
  current = Settings { sticky: :latch, slow, bounce: 150ms }
  advice = practice.recommend(current, wait)
  expect advice.settings == Settings { ..current, slow: 91ms } and advice.after.typed == "hi"
}

const fox_settings = Settings { sticky: :latch, slow: 200ms, bounce: 150ms }

fn brushed_fox() -> Practice {
  script = "0+left_control 70-left_control 1000+f 1180-f 2000+o 2350-o 2450+o 2600-o 3000+x 3260-x"
  session("fox", script)
}

test "I'm not left past my longest wait if a time within it makes no errors" {
  advice = brushed_fox().recommend(fox_settings, longest_wait: 120ms)
  expect advice.settings == Settings { ..fox_settings, slow: 106ms } and advice.after.typed == "fox"
}

test "the slow-key time isn't made to stop a bounce that my bounce time stops" {
  advice = brushed_fox().recommend(fox_settings)
  expect advice.settings == Settings { ..fox_settings, slow: 106ms } and advice.after.typed == "fox"
}

test "with a bounce time set, I wait no longer than I need to" {
  practice = session("hi", "0+s 40-s 1000+h 1400-h 1650+h 1800-h 3000+i 3400-i")
  wait: Threshold? = each(none, 200ms, 151ms, 150ms)
  current = Settings { bounce: 300ms, repeat: each(none, Repeat { delay: 500ms, interval: 100ms }) }
  expect practice.recommend(current, wait).settings == Settings { ..current, slow: 61ms }
}

test "slow keys are turned off if my bounce time is all that I need" {
  practice = session("hi", "0+h 240-h 470+h 660-h 1500+i 1710-i")
  wait: Threshold? = each(none, 200ms, 150ms)
  expect practice.recommend(Settings { slow: 300ms, bounce: 300ms }, wait).settings
    == Settings { bounce: 300ms }
}

test "with a slow-key time set, the bounce time is no longer than I need" {
  practice = session("hi", "0+h 400-h 440+h 840-h 2000+i 2400-i 2600+i 2850-i")
  wait: Threshold? = each(none, 300ms, 299ms)
  expect practice.recommend(Settings { slow: 300ms }, wait).settings
    == Settings { slow: 300ms, bounce: 61ms }
}

test "the bounce time is changed if it mends more than the slow-key time that was found first" {
  // With no slow keys, a brush of Control swallows a second strike, but another swallows a letter.
  script = """
    0+left_shift 4-left_shift 25+a 38-a 73+left_control 75-left_control 82+a 99-a 110+a 122-a
    141+left_control 144-left_control 152+b 159-b 199+b 214-b 218+b 234-b 256+c 274-c
    """
  timings = own(b, Timings { slow: 4500us })
  current = Settings { sticky: :latch_or_lock, slow: 10ms, bounce: 4ms, own: timings }
  advice = session("aabbc", script).recommend(current)
  expect advice.settings == Settings { ..current, bounce: 22ms } and advice.after.errors == 0
}

test "a bounce time is chosen again if own times let my slow-key time stay after all" {
  // A and C are too brief for my slow-key time, so at first it's turned off. That takes a bounce
  // time of 201 ms, for the brief second I. Own times for A and C then do better.
  holds = Map.of_pairs([('a', 40), ('c', 15), ('x', 80)])
  keys = "hidexdexdexdeadeadeadeadeadecdecdecde"
  taps = each_second(keys, keys.char_list().map(key => holds.get(key) else 400))
  slips = [(h, 440, 400), (i, 1600, 60), (a, 14_600, 20), (a, 17_600, 20), (a, 20_600, 20)]
  advice = session_of(keys.replace("x", ""), taps + slips).recommend(Settings { slow: 100ms })
  expect advice.settings.slow == 100ms and advice.settings.bounce == 61ms
  expect advice.settings.own.size == 2 and advice.after.errors == 0
}

test "a slow-key time isn't lengthened to do the work of an own bounce time" {
  // X is brushed, and each space is struck again. A general bounce time is chosen for the first of
  // those, and is taken back. With no bounce time at all, 151 ms would be the best slow-key time.
  strikes = [(0, 40, 150), (4000, 200, 400), (8000, 200, 400), (12_000, 200, 400)]
  taps = strikes.flat_map(((at, gap, hold)) => [
    (a, at, 300),
    (a, at + 400, 300),
    (space, at + 1500, 400),
    (space, at + 1900 + gap, hold),
    (b, at + 3000, 300),
  ])

  advice = session_of("aa b".repeat(4), taps + [(x, 16_000, 40)]).recommend(Settings {})
  expect advice.settings == Settings { slow: 61ms, own: own(space, Timings { bounce: 301ms }) }
}
