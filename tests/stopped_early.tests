// Advice for someone who may have stopped before the end of the target.
import keyfilter { Settings }
import ./helpers { each_second, us_session }

test "stopping early doesn't turn off the slow keys that were stopping my brushes" {
  taps = each_second("thre", [300, 300, 50, 300])
  current = Settings { slow: 100ms }
  advice = us_session("the quick brown fox jumps over the lazy dog", taps).recommend(current)
  expect advice.settings == current
  expect advice.after == advice.before and advice.after.typed == "the"
}

test "advice has to type half as many characters as the target has, and just half is enough" {
  taps = each_second("shi", [100, 400, 400])
  advice = us_session("hint", taps).recommend(Settings {})
  expect advice.settings == Settings { slow: 151ms } and advice.after.typed == "hi"
  expect us_session("hinge", taps).recommend(Settings {}).settings == Settings {}
}
