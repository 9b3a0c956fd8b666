import keyfilter { Filter, Settings }
import ./helpers { cues, events, play }

fn slow_filter() -> Filter { Filter.new(Settings { slow: 100ms }) }

test "a brush is dropped, and a press that lasts exactly the threshold is accepted" {
  var filter = slow_filter()
  output = play(edit filter, "0+a 99-a 200+b 300-b")
  expect events(output) == "300+b 300-b"
  expect cues(output) == "0 a waiting, 99 a too_brief, 200 b waiting, 300 b accepted"
}

test "a key is accepted at its deadline, while it's still held" {
  var filter = slow_filter()
  expect filter.next_deadline() is none
  _ = play(edit filter, "10+a")
  expect filter.next_deadline() == 110ms
  expect events(filter.advance(109ms)) == ""
  expect events(filter.advance(110ms)) == "110+a"
  expect filter.next_deadline() is none
}

test "brushing a neighbor doesn't disturb the key that's being held" {
  var filter = slow_filter()
  expect events(play(edit filter, "0+s 10+a 30-s 50+q 70-q 200-a")) == "110+a 200-a"
}

test "keys are accepted in the order that they were pressed, even in a tie" {
  var filter = slow_filter()
  _ = play(edit filter, "0+x 5+c 5+b 5+a 20-x")
  expect events(filter.advance(1s)) == "105+c 105+b 105+a"
}

test "the system's own repeats don't restart the wait" {
  var filter = slow_filter()
  expect events(play(edit filter, "0+a 60+a 120-a")) == "100+a 120-a"
}

test "release_all drops a waiting press, since its release may have been missed" {
  var filter = slow_filter()
  _ = play(edit filter, "0+a")
  expect events(filter.release_all(1s)) == ""
  expect filter.next_deadline() is none
}
