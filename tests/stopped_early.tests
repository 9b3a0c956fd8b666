// Advice for someone who may have stopped before the end of the target.
import keyfilter { Keycap, Layout, Practice, Repeat, Settings }
import ./helpers { each_second, events, raw }
import ./taps { session_of }

test "stopping early doesn't turn off the slow keys that were stopping my brushes" {
  taps = each_second("thre", [300, 300, 50, 300])
  current = Settings { slow: 100ms }
  advice = session_of("the quick brown fox jumps over the lazy dog", taps).recommend(current)
  expect advice.settings == current
  expect advice.after == advice.before and advice.after.typed == "the"
}

test "advice has to type half as many characters as the target has, and just half is enough" {
  taps = each_second("shi", [100, 400, 400])
  advice = session_of("hint", taps).recommend(Settings {})
  expect advice.settings == Settings { slow: 151ms } and advice.after.typed == "hi"
  expect session_of("hinge", taps).recommend(Settings {}).settings == Settings {}
}

test "if the best time types too little, I get no second-best that would type enough" {
  // Stopping both brushes types two characters of five. Stopping just the first would type three.
  practice = session_of("hiabc", each_second("sdhi", [40, 100, 400, 400]))
  expect practice.score(Settings { slow: 61ms }).errors < practice.score(Settings {}).errors
  expect practice.recommend(Settings {}).settings == Settings {}
}

test "my settings are kept whole, even with a time that's past my longest wait" {
  current = Settings { slow: 500ms, repeat: Repeat { delay: 100ms, interval: 50ms } }
  advice = session_of("hinge", each_second("shi", [100, 400, 400])).recommend(current, 120ms)
  expect advice.settings == current and advice.after == advice.before
}

test "half of the target is judged by what the advice types, own times included" {
  // My settings type nothing.
  practice = session_of("hint", each_second("shi", [100, 400, 400]))
  expect practice.recommend(Settings { slow: 500ms }).settings == Settings { slow: 151ms }

  // The general slow-key time alone types three characters of eleven, and with A's own it's six.
  taps = each_second("qwertqwertbanana", List.filled(10, 60) + [200, 40, 200, 40, 200, 40])
  expect session_of("banana 1234", taps).recommend(Settings {}).after.typed == "banana"
}

test "half of the target is counted in characters, and not in bytes" {
  layout = Layout { keycaps: Map.of_pairs([(18, Keycap { plain: 'é', shifted: 'É' })]) }
  events = raw("0+e 40-e 1000+e 1400-e")
  current = Settings { slow: 500ms }
  expect Practice.new("éééé", events, layout).recommend(current).after.typed == "éé"
  expect Practice.new("ééabc", events, layout).recommend(current).settings == current
}
