// Advice for someone who needs a change to just one of the two general times.
import keyfilter { Practice, Repeat, Settings, Threshold }
import ./helpers { session }

test "a brushed modifier is mended beside a bounce that my bounce time stops already" {
  practice = session("hi", "0+left_shift 60-left_shift 1000+h 1200-h 1250+h 1450-h 2000+i 2400-i")
  (slow, wait): (Threshold, Threshold?) = each((0s, none), (300ms, 120ms))
  current = Settings { sticky: :latch, slow, bounce: 150ms }
  advice = practice.recommend(current, wait)
  expect advice.settings == Settings { ..current, slow: 91ms } and advice.after.typed == "hi"
}

const fox_settings = Settings { sticky: :latch, slow: 200ms, bounce: 150ms }

fn brushed_fox() -> Practice {
  script = "0+left_control 70-left_control 1000+f 1180-f 2000+o 2350-o 2450+o 2600-o 3000+x 3260-x"
  session("fox", script)
}

test "I'm not left past my longest wait if a time within it makes no errors" {
  advice = brushed_fox().recommend(fox_settings, longest_wait: 120ms)
  expect advice.settings == Settings { ..fox_settings, slow: 106ms } and advice.after.typed == "fox"
}

test "nor is the slow-key time made to stop a bounce that my bounce time stops" {
  advice = brushed_fox().recommend(fox_settings)
  expect advice.settings == Settings { ..fox_settings, slow: 106ms } and advice.after.typed == "fox"
}

test "with a bounce time set, I wait no longer than I need to" {
  practice = session("hi", "0+s 40-s 1000+h 1400-h 1650+h 1800-h 3000+i 3400-i")
  wait: Threshold? = each(none, 200ms, 151ms, 150ms)
  current = Settings { bounce: 300ms, repeat: each(none, Repeat { delay: 500ms, interval: 100ms }) }
  expect practice.recommend(current, wait).settings == Settings { ..current, slow: 61ms }
}

test "and not at all if there's no need" {
  practice = session("hi", "0+h 240-h 470+h 660-h 1500+i 1710-i")
  wait: Threshold? = each(none, 200ms, 150ms)
  expect practice.recommend(Settings { slow: 300ms, bounce: 300ms }, wait).settings
    == Settings { bounce: 300ms }
}

test "with a slow-key time set, the bounce time is no longer than I need" {
  practice = session("hi", "0+h 400-h 440+h 840-h 2000+i 2400-i 2600+i 2850-i")
  wait: Threshold? = each(none, 300ms, 299ms)
  expect practice.recommend(Settings { slow: 300ms }, wait).settings
    == Settings { slow: 300ms, bounce: 61ms }
}
