// Advice for someone who needs a change to just one of the two general times.
import keyfilter { Practice, Settings, Threshold }
import ./helpers { session }

test "a brushed modifier is mended beside a bounce that my bounce time stops already" {
  practice = session("hi", "0+left_shift 60-left_shift 1000+h 1200-h 1250+h 1450-h 2000+i 2400-i")
  (slow, wait): (Threshold, Threshold?) = each((0s, none), (300ms, 120ms))
  current = Settings { sticky: :latch, slow, bounce: 150ms }
  advice = practice.recommend(current, wait)
  expect advice.settings == Settings { ..current, slow: 91ms } and advice.after.typed == "hi"
}

const fox_settings = Settings { sticky: :latch, slow: 200ms, bounce: 150ms }

fn brushed_fox() -> Practice {
  script = "0+left_control 70-left_control 1000+f 1180-f 2000+o 2350-o 2450+o 2600-o 3000+x 3260-x"
  session("fox", script)
}

test "I'm not left past my longest wait if a time within it makes no errors" {
  advice = brushed_fox().recommend(fox_settings, longest_wait: 120ms)
  expect advice.settings == Settings { ..fox_settings, slow: 106ms } and advice.after.typed == "fox"
}
