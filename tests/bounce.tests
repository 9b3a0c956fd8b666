import keyfilter { Filter, Settings }
import ./helpers { cues, events, play }

fn bounce_filter() -> Filter { Filter.new(Settings { bounce: 100ms }) }

test "a second strike is dropped, however long it's held" {
  var filter = bounce_filter()
  output = play(edit filter, "0+a 50-a 149+a 900-a")
  expect events(output) == "0+a 50-a"
  expect cues(output) == "0 a accepted, 149 a bounced"
}

test "a press exactly the bounce time after the release is accepted" {
  var filter = bounce_filter()
  expect events(play(edit filter, "0+a 50-a 150+a 200-a")) == "0+a 50-a 150+a 200-a"
}

test "a run of tremors counts as one press" {
  var filter = bounce_filter()
  expect events(play(edit filter, "0+a 20-a 90+a 110-a 180+a 200-a 300+a")) == "0+a 20-a 300+a"
}

test "each key has its own bounce time" {
  var filter = bounce_filter()
  expect events(play(edit filter, "0+a 10-a 20+s 30-s 40+a 50-a 60+s")) == "0+a 10-a 20+s 30-s"
}

test "a brush doesn't block the real press that follows it" {
  var filter = Filter.new(Settings { slow: 50ms, bounce: 100ms })
  expect events(play(edit filter, "0+a 10-a 20+a 200-a")) == "70+a 200-a"
}

test "a bounce doesn't wait to be accepted" {
  var filter = Filter.new(Settings { slow: 50ms, bounce: 100ms })
  _ = play(edit filter, "0+a 60-a 70+a")
  expect filter.next_deadline() is none
}
