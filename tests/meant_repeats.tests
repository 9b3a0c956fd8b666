// The slow-key time of someone who brushes keys, and holds one down to repeat it.
import keyfilter { Repeat, Score, Settings }
import ./helpers { session }

const current = Settings { repeat: Repeat { delay: 500ms, interval: 100ms } }

test "the slow-key margin stops short of a repeat that was meant" {
  // A slow-key time of 61 ms stops the brush, and one of 76 ms would stop the third Z.
  advice = session("azzz", "0+s 60-s 500+a 700-a 1000+z 1675-z").recommend(current)
  expect advice.settings == Settings { ..current, slow: 68ms }
  expect advice.after == Score { typed: "azzz", errors: 0 }
}

test "it does so even if it has stopped a stray repeat on the way" {
  // A repeats until the slow-key time is 65 ms, so 76 ms makes no more errors than 61 ms does.
  advice = session("azzz", "0+s 60-s 300+a 864-a 1000+z 1675-z").recommend(current)
  expect advice.settings == Settings { ..current, slow: 68ms } and advice.after.typed == "azzz"
}

test "it does so if the repeats end when Shift comes up" {
  script = "0+s 60-s 300+a 500-a 700+left_shift 1000+z 1675-left_shift 1900-z"
  advice = session("aZZZ", script).recommend(current)
  expect advice.settings == Settings { ..current, slow: 68ms } and advice.after.typed == "aZZZ"
}

test "a stray repeat doesn't cut the margin short" {
  advice = session("az", "0+s 60-s 500+a 700-a 1000+z 1575-z").recommend(current)
  expect advice.settings == Settings { ..current, slow: 91ms } and advice.after.typed == "az"
}

test "the settings are kept if stopping the brush would cost the repeat even with no margin" {
  advice = session("azzz", "0+s 60-s 500+a 700-a 1000+z 1650-z").recommend(current)
  expect advice.settings == current and advice.after.typed == "sazzz"
}
