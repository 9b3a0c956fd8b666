// Keys with timings of their own.
import keyfilter { Filter, Repeat, Settings, Timings }
import ./helpers { cues, events, key, own, play, session }
import ./taps { a, b, backspace, enter, shift, space }

test "a key has its own slow-key time or bounce time, and follows the general one otherwise" {
  var filter = Filter.new(Settings {
    slow: 100ms,
    bounce: 200ms,
    own: Map.of_pairs([(space, Timings { slow: 300ms }), (backspace, Timings { bounce: 0s })]),
  })

  spaces = play(edit filter, "0+space 250-space 300+space 700-space 800+space 1200-space")
  expect events(spaces) == "600+space 700-space"
  expect cues(spaces)
    == "0 space waiting, 250 space too_brief, 300 space waiting, 600 space accepted, "
      + "800 space bounced"
  expect events(play(edit filter, "1300+backspace 1450-backspace 1460+backspace 1600-backspace"))
    == "1400+backspace 1450-backspace 1560+backspace 1600-backspace"
}

test "own times apply where the general filter is off" {
  var filter = Filter.new(Settings { own: own(a, Timings { slow: 50ms, bounce: 50ms }) })
  expect events(play(edit filter, "0+a 10-a 20+a 80-a 90+a 200-a 300+b 310-b 320+b"))
    == "70+a 80-a 300+b 310-b 320+b"
}

test "a key whose own slow-key time is zero doesn't wait" {
  var filter = Filter.new(Settings { slow: 100ms, own: own(a, Timings { slow: 0s }) })
  expect cues(play(edit filter, "0+b 10+a")) == "0 b waiting, 10 a accepted"
}

test "left and right modifiers have separate timings" {
  var filter = Filter.new(Settings { sticky: :latch, own: own(shift, Timings { slow: 100ms }) })
  _ = play(edit filter, "0+left_shift 50-left_shift 100+right_shift 150-right_shift")
  expect not filter.is_latched(:left_shift) and filter.is_latched(:right_shift)
}

test "a latch goes to the key that's accepted first, and in a tie to the one pressed first" {
  settings = Settings { sticky: :latch, slow: 100ms, own: own(a, Timings { slow: 300ms }) }
  overtaken = "0+left_shift 150-left_shift 200+a 250+b 450-b 600-a"
  var filter = Filter.new(settings)
  expect events(play(edit filter, overtaken))
    == "100+left_shift 350+b 450-b 450-left_shift 500+a 600-a"
  expect session("ab", overtaken).score(settings).typed == "Ba"

  tied = "0+left_shift 150-left_shift 200+a 400+b 550-b 600-a"
  filter = Filter.new(settings)
  expect events(play(edit filter, tied)) == "100+left_shift 500+a 500-left_shift 500+b 550-b 600-a"
  expect session("ab", tied).score(settings).typed == "Ab"
}

const long_waits = Settings {
  own: Map.of_pairs([(b, Timings { slow: 1000ms }), (a, Timings { slow: 500ms })]),
}

test "the presses that a change accepts go in the order that they were pressed" {
  var filter = Filter.new(long_waits)
  _ = play(edit filter, "0+b 100+a")
  expect filter.next_deadline() == 600ms

  // A has been due for longer.
  shorter = Settings { slow: 250ms, own: own(a, Timings { slow: 50ms }) }
  expect events(filter.change_settings(300ms, shorter)) == "300+b 300+a"
}

test "presses that are still waiting when a recording stops go in the order they were pressed" {
  expect session("ba", "0+b 100+a").score(long_waits).typed == "ba"
}

test "a late caller gets presses in the order that they were due" {
  var filter = Filter.new(long_waits)
  _ = play(edit filter, "0+b 100+a")
  expect events(filter.advance(5s)) == "600+a 1000+b"
}

test "a key whose wait never ends doesn't hold up the others" {
  forever_slow = Timings { slow: Duration.from_ms(Int.max_value()) }
  var filter = Filter.new(Settings { slow: 100ms, own: own(a, forever_slow) })
  expect events(play(edit filter, "10+a 20+b 500-b 600-a")) == "120+b 500-b"
}

const quick = Repeat { delay: 300ms, interval: 100ms }

const editing = Settings {
  repeat: Repeat { delay: 1000ms, interval: 200ms },
  own: Map.of_pairs([
    (backspace, Timings { repeat: :pace(quick) }),
    (enter, Timings { repeat: :off }),
  ]),
}

test "a key repeats at its own pace or never, and one that never does ends another's repeats" {
  var filter = Filter.new(editing)
  expect events(play(edit filter, "0+backspace 550-backspace"))
    == "0+backspace 300*backspace 400*backspace 500*backspace 550-backspace"
  expect events(play(edit filter, "1000+a 2300+enter 3500-a 4000-enter"))
    == "1000+a 2000*a 2200*a 2300+enter 3500-a 4000-enter"
}

test "an own repeat applies where the general one is off" {
  var filter = Filter.new(Settings { ..editing, repeat: none })
  others = "1000+a 2300+enter 3500-a 4000-enter"
  expect events(play(edit filter, "0+backspace 550-backspace {others}"))
    == "0+backspace 300*backspace 400*backspace 500*backspace 550-backspace {others}"
}

test "a modifier doesn't repeat, even with a repeat of its own" {
  var filter = Filter.new(Settings { own: own(key("left_alt"), Timings { repeat: :pace(quick) }) })
  expect events(play(edit filter, "0+left_alt 2000-left_alt")) == "0+left_alt 2000-left_alt"
}

test "a repeating key starts its delay again only if the pace that applies to it changes" {
  var filter = Filter.new(editing)
  slower = Settings { ..editing, repeat: Repeat { delay: 2000ms, interval: 200ms } }
  var output = play(edit filter, "0+backspace")
  output.append(filter.change_settings(250ms, slower))
  output.append(filter.advance(300ms))
  output.append(filter.advance(400ms))
  output.append(filter.change_settings(450ms, Settings {
    ..slower,
    own: own(enter, Timings { repeat: :off }),
  }))

  output.append(play(edit filter, "2700-backspace"))
  expect events(output)
    == "0+backspace 300*backspace 400*backspace 2450*backspace 2650*backspace 2700-backspace"
}

test "a key goes on repeating if its own repeat gives way to a general one that's the same" {
  var filter = Filter.new(editing)
  _ = play(edit filter, "0+backspace")
  _ = filter.change_settings(250ms, Settings { repeat: quick })
  expect filter.next_deadline() == 300ms
}

test "a held key doesn't start to repeat when its own repeat stops being off" {
  var filter = Filter.new(editing)
  _ = play(edit filter, "0+enter")
  _ = filter.change_settings(100ms, Settings { repeat: quick })
  expect events(play(edit filter, "5000-enter")) == "5000-enter"
}
