import keyfilter { Filter, Settings }
import ./helpers { cues, events, key, play }

test "ordinary typing passes through" {
  var filter = Filter.new(Settings {})
  script = "0+left_shift 10+a 20+b 30-left_shift 40-a 50-b"
  expect events(play(edit filter, script)) == script
}

test "an event carries the modifiers that are down" {
  var filter = Filter.new(Settings {})
  output = play(edit filter, "0+right_alt 5+left_shift 10+a 20-left_shift")
  expect output.events[2].modifiers == [:left_shift, :right_alt]
  expect output.events[3].modifiers == [:right_alt]
}

test "the system's own repeats and stray releases are ignored" {
  var filter = Filter.new(Settings {})
  output = play(edit filter, "0-b 10+a 500+a 530+a 540-a 550-a")
  expect events(output) == "10+a 540-a"
  expect cues(output) == "10 a accepted"
}

test "a release that arrives late still releases its key" {
  var filter = Filter.new(Settings {})
  expect events(play(edit filter, "100+a 90-a")) == "100+a 100-a"
}

test "release_all lets go of every key, and their real releases are then ignored" {
  var filter = Filter.new(Settings {})
  _ = play(edit filter, "0+left_alt 10+a")
  expect filter.is_down(key("a"))
  expect events(filter.release_all(20ms)) == "20-left_alt 20-a"
  expect not filter.is_down(key("a"))
  expect events(play(edit filter, "30-a 40-left_alt")) == ""
}

test "a time far in the future stalls the clock, and a new filter recovers with no key down" {
  var filter = Filter.new(Settings { sticky: :latch_or_lock, slow: 50ms })
  _ = play(edit filter, "0+left_alt 100-left_alt 200+left_alt 300-left_alt 400+a")
  _ = filter.advance(1000h)
  expect events(play(edit filter, "600+b 900-b")) == ""

  // A is still held and Alt is locked. Letting go of them doesn't start the clock again.
  expect events(filter.release_all(1s)) == "3600000000-a 3600000000-left_alt"
  expect events(play(edit filter, "1100+b 1400-b")) == ""

  filter = Filter.new(filter.settings)
  expect events(play(edit filter, "1500-a 1600+b 1900-b")) == "1650+b 1900-b"
}
