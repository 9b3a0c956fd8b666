// The surprises that README.md lists under "Limits". If one is mended, take it out of there too.
import keyfilter { Filter, Repeat, Score, Settings, Timings }
import ./helpers { cues, each_second, events, own, play, session }
import ./taps { c, session_of }

const pace = Repeat { delay: 500ms, interval: 100ms }

test "a key can overtake its modifier, which then latches for the next key" {
  var filter =
    Filter.new(Settings { sticky: :latch, slow: 300ms, own: own(c, Timings { slow: 0s }) })
  output = play(edit filter, "0+left_control 100+c 200-c 400-left_control 1000+w 1400-w")
  expect events(output) == "100+c 200-c 300+left_control 1300+w 1400-w 1400-left_control"
  expect cues(output).contains("300 left_control latched")
  expect output.events[0].modifiers == [] and output.events[3].modifiers == [:left_control]
}

test "a modifier that bounces and is then held doesn't apply" {
  var filter = Filter.new(Settings { bounce: 200ms })
  script = "0+left_control 20-left_control 40+left_control 1000+c 1100-c 1200-left_control"
  output = play(edit filter, script)
  expect events(output) == "0+left_control 20-left_control 1000+c 1100-c"
  expect cues(output) == "0 left_control accepted, 40 left_control bounced, 1000 c accepted"
  expect output.events[2].modifiers == []
}

test "after release_all, a down for a key that's still held is a new press" {
  (bounce, sent, told) = each(
    (0s, "0+enter 500-enter 530+enter 900-enter", "0 enter accepted, 530 enter accepted"),
    (100ms, "0+enter 500-enter", "0 enter accepted, 530 enter bounced"),
  )

  var filter = Filter.new(Settings { bounce })
  var output = play(edit filter, "0+enter")
  output.append(filter.release_all(500ms))
  output.append(play(edit filter, "530+enter 900-enter"))
  expect events(output) == sent and cues(output) == told
}

test "a shortcut counts as no error, so advice may let one through" {
  script = "0+h 300-h 1000+left_control 1040-left_control 2000+w 2300-w 3000+i 3300-i"
  advice = session("hi", script).recommend(Settings { sticky: :latch, slow: 150ms })
  expect advice.before.typed == "hwi" and advice.settings == Settings { sticky: :latch }
  expect advice.after == Score { typed: "hi", errors: 0 }
}

test "a rejected Backspace counts as no error, so advice may stop it" {
  script = "0+s 100-s 1000+h 1400-h 2000+x 2100-x 3000+backspace 3090-backspace 4000+i 4400-i"
  advice = session("hi", script).recommend(Settings {})
  expect advice.settings == Settings { slow: 151ms } and advice.after.errors == 0
}

test "one long rest on a key gives a long repeat delay" {
  advice = session("hi", "0+h 30000-h 31000+i 31100-i").recommend(Settings { repeat: pace })
  expect advice.settings == Settings { repeat: Repeat { ..pace, delay: 45_001ms } }
  expect advice.before.errors == 296 and advice.after.errors == 0
}

test "the delay isn't chosen again to suit an added own time" {
  // The last A only has time to repeat once A is let off the general slow-key time.
  holds = List.filled(5, 140) + [300, 40, 300, 40, 300, 40, 300, 40, 300, 560]
  practice = session_of("banananana", each_second("qwertbanananana", holds))
  advice = practice.recommend(Settings { repeat: pace }, longest_wait: 150ms)
  expect advice.settings.repeat == pace and advice.after.typed == "bananananaa"

  longer = Settings { ..advice.settings, repeat: Repeat { ..pace, delay: 561ms } }
  expect practice.score(longer).errors == 0
}

test "one near miss, in a session with no slips, can turn a filter off" {
  advice = session("hi", "0+h 290-h 1000+i 1400-i").recommend(Settings { slow: 300ms })
  expect advice.settings == Settings {} and advice.after.typed == "hi"
}

test "brushing a neighbor before each key can rule out a useful bounce time" {
  brushed = session("hi", "0+g 30-g 50+h 350-h 400+h 700-h 1500+u 1530-u 1550+i 1850-i")
  expect brushed.recommend(Settings {}).after.typed == "hhi"
  expect session("hi", "50+h 350-h 400+h 700-h 1550+i 1850-i").recommend(Settings {}).settings
    == Settings { bounce: 76ms }
}

test "a bounce or too long a hold in a meant run of repeats may get no advice" {
  (run, typed) = each(("1000+z 1650-z 1690+z 1790-z", "azzzz"), ("1000+z 1850-z", "azzzzz"))
  advice = session("azzz", "0+a 100-a {run}").recommend(Settings { repeat: pace })
  expect advice.settings == Settings { repeat: pace } and advice.after.typed == typed
}
