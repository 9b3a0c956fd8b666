// Advice for someone whose keys have, or need, timings of their own.
import keyfilter { Repeat, Settings, Timings }
import ./helpers { own, session }

test "a general time is chosen for the keys that have none of their own" {
  // A is briefer than the brush of X.
  current = Settings { own: own([("a", Timings { slow: 0s })]) }
  advice = session("ab", "0+x 60-x 300+a 340-a 600+b 800-b").recommend(current)
  expect advice.settings == Settings { ..current, slow: 91ms } and advice.after.typed == "ab"
}

test "the general slow-key time can rise to keep a key from overtaking" {
  current = Settings { own: own([("a", Timings { slow: 300ms })]) }
  advice = session("ab", "0+a 200+b 400-a 900-b").recommend(current)
  expect advice.before.typed == "ba" and advice.settings == Settings { ..current, slow: 150ms }
}

test "its margin stops short of where a key would be overtaken" {
  // B is accepted at 480 ms, so a slow-key time of 81 ms would put A after it.
  current = Settings { own: own([("b", Timings { slow: 0s })]) }
  advice = session("ab", "0+x 60-x 400+a 480+b 700-a 800-b").recommend(current)
  expect advice.settings == Settings { ..current, slow: 70ms } and advice.after.typed == "ab"
}

const pace = Repeat { delay: 500ms, interval: 100ms }

test "and short of a meant repeat of a key that has its own" {
  current = Settings { own: own([("z", Timings { repeat: :pace(pace) })]) }
  advice = session("azzz", "0+s 60-s 500+a 700-a 1000+z 1675-z").recommend(current)
  expect advice.settings == Settings { ..current, slow: 68ms } and advice.after.typed == "azzz"
}

test "a longer delay is for the keys that have no repeat of their own" {
  current = Settings { repeat: pace, own: own([("z", Timings { repeat: :pace(pace) })]) }
  advice = session("azzz", "0+a 799-a 1000+z 1610-z").recommend(current)
  expect advice.settings == Settings { ..current, repeat: Repeat { ..pace, delay: 1200ms } }
  expect advice.after.typed == "azzz"
}
