// Advice on a long session, for a key whose one press can change many characters.
import keyfilter { Repeat, Settings, Timings }
import ./helpers { Hold, key, one_per_second, own }
import ./taps { b, caps_lock, session_of, shift, space, us_key }

// A space is held for 400 ms, and a letter for 100.
fn typing(text: Str) -> List<Hold> {
  text.char_list().map(character => {
    key = us_key(character)
    (key, if key == space { 400 } else { 100 })
  })
}

test "a stray Caps Lock is stopped, however long I practice" {
  times = each(35, 36, 60)
  capital = [(caps_lock, 400)] + typing("h") + [(caps_lock, 400)]
  phrase = capital + typing("ello there ").map(((key, _)) => (key, 100))
  holds = [(caps_lock, 150)] + List.filled(times, phrase).flat_map(it => it)
  advice = session_of("Hello there ".repeat(times), one_per_second(holds)).recommend(Settings {})
  expect advice.settings == Settings { own: own(caps_lock, Timings { slow: 226ms }) }
  expect advice.before.errors == 10 * times and advice.after.errors == 0
}

test "in a long practice, a palm that keeps Shift from locking is stopped" {
  text = "hello there ".repeat(each(35, 60))
  current = Settings { sticky: :latch_or_lock }
  holds = [(shift, 100), (space, 150), (shift, 100)] + typing(text)
  advice = session_of(text.upper_ascii(), one_per_second(holds)).recommend(current)
  expect advice.settings == Settings { ..current, own: own(space, Timings { slow: 226ms }) }
  expect advice.after.errors == 0
}

test "in a long practice, a second strike that repeats gets its key a bounce time" {
  // Space is struck again after 600 ms, and repeats 16 times. A general bounce time that stopped it
  // would stop the double Bs, which come just as soon.
  text = "hello bb ".repeat(each(40, 60))
  holds = typing(text).map(((key, hold)) => (key, if key == b { 400 } else { hold }))
  timings = Timings { repeat: :pace(Repeat { delay: 450ms, interval: 10ms }) }
  practice = session_of(text, one_per_second(holds + [(space, 600)]))
  advice = practice.recommend(Settings { own: own(space, timings) })
  expect advice.settings == Settings { own: own(space, Timings { ..timings, bounce: 675ms }) }
  expect advice.before.errors == 17 and advice.after.errors == 0
}

test "Caps Lock's time is chosen again once another key's time shows what it spoils" {
  // The As are too brief for the slow keys that stop my brushes. Until they're typed, the stray
  // Caps Locks around them do no harm.
  times = each(20, 40)
  phrase = [(caps_lock, 400)] + typing("h") + [(caps_lock, 400)] + typing("ello there ")
  brushes = typing("qwyuiop").map(((key, _)) => (key, 60))
  brief = typing("aaaaa").map(((key, _)) => (key, 40))
  start = [(caps_lock, 150)] + brushes + brushes + [(caps_lock, 250)] + brief + [(caps_lock, 250)]
  holds = start + List.filled(times, phrase).flat_map(it => it) + brief
  practice = session_of("aaaaa{"Hello there ".repeat(times)}aaaaa", one_per_second(holds))
  advice = practice.recommend(Settings { slow: 80ms })
  expect advice.settings.slow_for(caps_lock) == 325ms and advice.after.errors == 0
}
