import keyfilter { Filter, RawEvent, Settings }
import ./helpers { cues, events, key, play }

fn sticky_filter() -> Filter { Filter.new(Settings { sticky: :latch_or_lock }) }

test "a latched modifier applies to the next key, and not to the one after" {
  var filter = sticky_filter()
  expect cues(play(edit filter, "0+left_shift 10-left_shift"))
    == "0 left_shift accepted, 0 left_shift latched"
  expect filter.is_latched(:left_shift)

  output = play(edit filter, "20+a 30-a 40+b 50-b")
  expect events(output) == "20+a 30-a 30-left_shift 40+b 50-b"
  expect cues(output) == "20 a accepted, 20 left_shift unlatched, 40 b accepted"
  expect output.events[0].modifiers == [:left_shift]
}

test "a second key doesn't share the latch, even if the first is still down" {
  var filter = sticky_filter()
  expect events(play(edit filter, "0+left_shift 10-left_shift 20+a 30+b 40-a 50-b"))
    == "0+left_shift 20+a 30-left_shift 30+b 40-a 50-b"
}

test "a used latch comes up before the next modifier goes down" {
  var filter = sticky_filter()
  expect events(play(edit filter, "0+left_alt 10-left_alt 20+a 30+left_shift"))
    == "0+left_alt 20+a 30-left_alt 30+left_shift"
}

test "releasing an earlier key doesn't take the latch from the next one" {
  var filter = sticky_filter()
  expect events(play(edit filter, "0+a 10+left_shift 20-left_shift 30+b 40-a 50-b"))
    == "0+a 10+left_shift 30+b 40-a 50-b 50-left_shift"
}

test "several modifiers can be latched for one key" {
  var filter = sticky_filter()
  _ = play(edit filter, "0+left_control 10-left_control 20+left_alt 30-left_alt")
  output = play(edit filter, "40+x 50-x")
  expect output.events[0].modifiers == [:left_control, :left_alt]
  expect events(output) == "40+x 50-x 50-left_control 50-left_alt"
}

test "a brush and a bounce leave the latch for the next accepted key" {
  var filter = Filter.new(Settings { sticky: :latch, slow: 20ms, bounce: 200ms })
  _ = play(edit filter, "0+a 30-a 40+left_shift 70-left_shift 80+s 85-s 90+a 150-a")
  expect filter.is_latched(:left_shift)
  expect events(play(edit filter, "160+b 190-b")) == "180+b 190-b 190-left_shift"
}

test "a modifier that bounces isn't locked, and one that's brushed isn't latched" {
  var filter = Filter.new(Settings { sticky: :latch_or_lock, slow: 20ms, bounce: 200ms })
  _ = play(edit filter, "0+left_shift 30-left_shift 40+left_shift 90-left_shift")
  _ = play(edit filter, "100+left_alt 110-left_alt")
  expect filter.is_latched(:left_shift) and not filter.is_down(key("left_alt"))
}

test "a modifier whose bounce is still down applies to one key, and isn't held" {
  var filter = Filter.new(Settings { sticky: :latch_or_lock, bounce: 200ms })
  output = play(edit filter, "0+left_shift 30-left_shift 40+left_shift 50+a 60-a 70+b 80-b")
  expect events(output) == "0+left_shift 50+a 60-a 60-left_shift 70+b 80-b"
}

test "a modifier is latched for the next key, even if one late call accepts it among others" {
  var filter = Filter.new(Settings { sticky: :latch, slow: 100ms })
  _ = play(edit filter, "0+a 10+left_shift")
  expect events(filter.feed(RawEvent.up(500ms, key("left_shift")))) == "100+a 110+left_shift"
  expect events(play(edit filter, "600+b 700-b")) == "700+b 700-b 700-left_shift"
}

test "a second press locks a modifier, and a third lets it go" {
  var filter = sticky_filter()
  _ = play(edit filter, "0+left_shift 10-left_shift")
  expect cues(play(edit filter, "20+left_shift")) == "20 left_shift accepted, 20 left_shift locked"
  expect events(play(edit filter, "30-left_shift 40+a 50-a 60+b 70-b")) == "40+a 50-a 60+b 70-b"
  expect filter.is_locked(:left_shift)
  expect events(play(edit filter, "80+left_shift 90-left_shift")) == "90-left_shift"
}

test "without locking, a second press cancels the latch" {
  var filter = Filter.new(Settings { sticky: :latch })
  expect events(play(edit filter, "0+left_shift 10-left_shift 20+left_shift 30-left_shift 40+a"))
    == "0+left_shift 30-left_shift 40+a"
}

test "a modifier that's held works as usual, and leaves no latch behind" {
  var filter = sticky_filter()
  script = "0+left_shift 10+a 20-a 30+b 40-b 50-left_shift 60+c"
  expect events(play(edit filter, script)) == script
}

test "a modifier can be latched again while the key that used it is down" {
  var filter = sticky_filter()
  _ = play(edit filter, "0+left_shift 10-left_shift 20+a 30+left_shift 40-left_shift 50-a")
  expect filter.is_latched(:left_shift)
}

test "release_all lets go of latches and locks" {
  var filter = sticky_filter()
  _ = play(edit filter, "0+left_shift 1-left_shift 2+left_shift 3-left_shift 4+left_alt 5-left_alt")
  output = filter.release_all(9ms)
  expect events(output) == "9-left_shift 9-left_alt"
  expect cues(output) == "9 left_shift unlatched, 9 left_alt unlatched"
}
