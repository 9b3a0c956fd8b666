import keyfilter { Layout, Practice, PracticeError, Repeat, Score, Settings }
import ./helpers { raw, session }

test "a session is scored by what each of the settings would have typed" {
  practice =
    session("Hi", "0+left_shift 90-left_shift 200+h 300-h 320+h 400-h 500+o 510-o 600+i 1200-i")
  expect practice.score(Settings {}) == Score { typed: "hhoi", errors: 3 }

  helpful = Settings { sticky: :latch, slow: 50ms, bounce: 50ms }
  expect practice.score(helpful) == Score { typed: "Hi", errors: 0 }
  expect practice.score(Settings { ..helpful, slow: 200ms }) == Score { typed: "i", errors: 1 }
  expect practice.score(Settings { ..helpful, repeat: Repeat { delay: 400ms, interval: 100ms } })
    == Score { typed: "Hiii", errors: 2 }
}

test "a mistake that was corrected still counts, and stopping it erases nothing" {
  practice = session("hi", "0+h 90-h 100+h 190-h 500+backspace 600-backspace 700+i 800-i")
  expect practice.score(Settings {}).errors == 1
  expect practice.score(Settings { bounce: 50ms }).errors == 0
}

test "a key that's still down when the recording stops is typed" {
  expect session("hi", "0+h 200-h 300+i").score(Settings { slow: 100ms }).errors == 0
}

test "with no events, every character is missing" {
  expect session("hi", "").score(Settings {}) == Score { typed: "", errors: 2 }
}

test "a session that would give bad advice is refused" {
  expect session("", "0+a 10-a") fails :empty_target
  expect session("a", "10+a 9-a") fails :out_of_order(1)
  expect session("ab", "0+x 5-x 10+a 30000+a 60011+b") fails :held_too_long(2, 1m)
}

test "a refusal says which event or limit is at fault" {
  expect "{PracticeError.empty_target}" == "the target text is empty"
  expect "{PracticeError.out_of_order(3)}" == "event 3 is earlier than the one before it"
  expect "{PracticeError.held_too_long(2, 1m)}"
    == "the key that event 2 presses is held for longer than max_hold, which is 60s"
}

test "a modifier may be held for any time, and max_hold can be raised" {
  expect session("A", "0+left_shift 90000+a 90100-a").score(Settings {}).errors == 0
  _ = Practice.new("a", raw("0+a 90000-a"), Layout.us(), max_hold: 90s)
}
