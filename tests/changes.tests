import keyfilter { Filter, Repeat, Settings }
import ./helpers { cues, events, play }

test "a key that's held through a change is released as usual" {
  var filter = Filter.new(Settings {})
  _ = play(edit filter, "0+a")
  expect events(filter.change_settings(10ms, Settings { slow: 5s, bounce: 5s })) == ""
  expect events(play(edit filter, "20-a")) == "20-a"
}

test "turning sticky modifiers off lets go of latches and locks" {
  var filter = Filter.new(Settings { sticky: :latch_or_lock })
  _ = play(edit filter, "0+left_shift 1-left_shift 2+left_shift 3-left_shift 4+left_alt 5-left_alt")
  output = filter.change_settings(9ms, Settings {})
  expect events(output) == "9-left_shift 9-left_alt"
  expect cues(output) == "9 left_shift unlatched, 9 left_alt unlatched"
}

test "a latched modifier whose key is held stays down until that's released" {
  var filter = Filter.new(Settings { sticky: :latch })
  _ = play(edit filter, "0+left_shift")
  expect events(filter.change_settings(10ms, Settings {})) == ""
  expect events(play(edit filter, "20-left_shift")) == "20-left_shift"
}

test "a latch that has been applied comes up with its key" {
  var filter = Filter.new(Settings { sticky: :latch })
  _ = play(edit filter, "0+left_shift 5-left_shift 10+a")
  expect events(filter.change_settings(20ms, Settings {})) == ""
  expect events(play(edit filter, "30-a")) == "30-a 30-left_shift"
}

test "turning locking off lets go of a lock, and keeps a latch" {
  var filter = Filter.new(Settings { sticky: :latch_or_lock })
  _ = play(edit filter, "0+left_shift 1-left_shift 2+left_shift 3-left_shift 4+left_alt 5-left_alt")
  expect events(filter.change_settings(9ms, Settings { sticky: :latch, slow: 1s }))
    == "9-left_shift"
  expect filter.is_latched(:left_alt)
}

test "a waiting press is judged by the new threshold" {
  var filter = Filter.new(Settings { slow: 1s })
  _ = play(edit filter, "0+a 250+b")
  expect events(filter.change_settings(300ms, Settings { slow: 200ms })) == "300+a"
  expect events(filter.change_settings(310ms, Settings { slow: 500ms })) == ""
  expect filter.next_deadline() == 750ms
}

test "a press that was due before the change is accepted" {
  var filter = Filter.new(Settings { slow: 100ms })
  _ = play(edit filter, "0+a")
  expect events(filter.change_settings(150ms, Settings { slow: 1s })) == "100+a"
}

test "a press that was due before the change gets its latch, and one that wasn't gets no lock" {
  var filter = Filter.new(Settings { sticky: :latch_or_lock, slow: 100ms })
  _ = play(edit filter, "0+left_alt 100-left_alt 200+left_alt 300-left_alt")
  _ = play(edit filter, "400+left_shift 500-left_shift 600+a 690+b")
  expect events(filter.change_settings(750ms, Settings {}))
    == "700+a 750-left_alt 750-left_shift 750+b"
}

test "a rejected press stays rejected when bounce rejection is turned off" {
  var filter = Filter.new(Settings { bounce: 100ms })
  _ = play(edit filter, "0+a 10-a 20+a")
  expect events(filter.change_settings(30ms, Settings {})) == ""
  expect events(play(edit filter, "40-a 50+a")) == "50+a"
}

test "a new pace starts the repeat delay again, and no pace stops the repeat" {
  fast = Repeat { delay: 100ms, interval: 10ms }
  var filter = Filter.new(Settings { repeat: fast })
  _ = play(edit filter, "0+a")
  _ = filter.change_settings(20ms, Settings { repeat: fast, bounce: 1s })
  expect filter.next_deadline() == 100ms
  _ = filter.change_settings(50ms, Settings { repeat: Repeat { delay: 1s, interval: 1s } })
  expect filter.next_deadline() == 1050ms
  _ = filter.change_settings(60ms, Settings {})
  expect events(play(edit filter, "5000-a")) == "5000-a"
}
