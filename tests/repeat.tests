import keyfilter { Filter, RawEvent, Repeat, Settings }
import ./helpers { events, key, play }

const pace = Repeat { delay: 500ms, interval: 200ms }

fn repeat_filter() -> Filter { Filter.new(Settings { repeat: pace }) }

test "a held key repeats after the delay, and then at the interval" {
  var filter = repeat_filter()
  expect events(play(edit filter, "0+a 1000-a")) == "0+a 500*a 700*a 900*a 1000-a"
  expect filter.next_deadline() is none
}

test "a key repeats if it's held for exactly the delay" {
  var filter = repeat_filter()
  expect events(play(edit filter, "0+a 499-a 1000+a 1500-a")) == "0+a 499-a 1000+a 1500*a 1500-a"
}

test "the delay starts when a slow key is accepted, and a brush doesn't interrupt it" {
  var filter = Filter.new(Settings { slow: 100ms, repeat: pace })
  expect events(play(edit filter, "0+a 550+s 620-s 850-a")) == "100+a 600*a 800*a 850-a"
}

test "only the latest key repeats, and an earlier one doesn't resume" {
  var filter = repeat_filter()
  expect events(play(edit filter, "0+a 100+b 650-b 2000-a")) == "0+a 100+b 600*b 650-b 2000-a"
  expect events(play(edit filter, "3000+a 3100+b 3200-a 3650-b"))
    == "3000+a 3100+b 3200-a 3600*b 3650-b"
}

test "modifiers and bounces don't repeat" {
  var filter = Filter.new(Settings { bounce: 50ms, repeat: pace })
  script = "0+left_shift 2000-left_shift 3000+a 3010-a"
  expect events(play(edit filter, "{script} 3020+a 5000-a")) == script
}

test "a program that stalls gets one repeat, and then the usual pace" {
  var filter = repeat_filter()
  _ = play(edit filter, "0+a")
  expect events(filter.advance(60s)) == "60000*a"
  expect filter.next_deadline() == 60_200ms
}

test "repeats keep the latched modifier that their key was given" {
  var filter = Filter.new(Settings { sticky: :latch, repeat: pace })
  _ = play(edit filter, "0+left_control 10-left_control")
  output = play(edit filter, "100+z 850-z")
  expect events(output) == "100+z 600*z 800*z 850-z 850-left_control"
  expect output.events[2].modifiers == [:left_control]
}

test "a modifier that's latched during a repeat isn't applied to it" {
  var filter = Filter.new(Settings { sticky: :latch, repeat: pace })
  expect events(play(edit filter, "0+a 600+left_shift 610-left_shift 2000-a"))
    == "0+a 500*a 600+left_shift 2000-a"
  expect filter.is_latched(:left_shift)
}

test "letting go of the modifier first doesn't repeat the bare key" {
  var filter = repeat_filter()
  script = "0+left_control 10+z 100-left_control 2000-z"
  expect events(play(edit filter, script)) == script
}

test "the pace holds even at the last time that there is" {
  var filter = repeat_filter()
  end = Duration.from_ms(Int.max_value())
  output = filter.replay([RawEvent.down(end - 600ms, key("a")), RawEvent.up(end, key("a"))])
  expect output.events.map(event => event.action) == [:down, :repeat, :up]
}
