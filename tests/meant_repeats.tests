// The slow-key time of someone who brushes keys, and holds one down to repeat it.
import keyfilter { Repeat, Score, Settings }
import random
import ./helpers { session }

const current = Settings { repeat: Repeat { delay: 500ms, interval: 100ms } }

test "the slow-key margin stops short of a repeat that was meant" {
  // A slow-key time of 61 ms stops the brush, and one of 76 ms would stop the third Z.
  advice = session("azzz", "0+s 60-s 500+a 700-a 1000+z 1675-z").recommend(current)
  expect advice.settings == Settings { ..current, slow: 68ms }
  expect advice.after == Score { typed: "azzz", errors: 0 }
}

test "the slow-key margin stops short of a meant repeat, even after stopping a stray one" {
  // A repeats until the slow-key time is 65 ms, so 76 ms makes no more errors than 61 ms does.
  advice = session("azzz", "0+s 60-s 300+a 864-a 1000+z 1675-z").recommend(current)
  expect advice.settings == Settings { ..current, slow: 68ms } and advice.after.typed == "azzz"
}

test "the slow-key margin stops short of a meant repeat just before Shift comes up" {
  script = "0+s 60-s 300+a 500-a 700+left_shift 1000+z 1675-left_shift 1900-z"
  advice = session("aZZZ", script).recommend(current)
  expect advice.settings == Settings { ..current, slow: 68ms } and advice.after.typed == "aZZZ"
}

test "a stray repeat doesn't cut the slow-key margin short" {
  advice = session("az", "0+s 60-s 500+a 700-a 1000+z 1575-z").recommend(current)
  expect advice.settings == Settings { ..current, slow: 91ms } and advice.after.typed == "az"
}

test "the settings are kept if stopping the brush would cost the repeat even with no margin" {
  advice = session("azzz", "0+s 60-s 500+a 700-a 1000+z 1650-z").recommend(current)
  expect advice.settings == current and advice.after.typed == "sazzz"
}

test "if just stopping my brush types what I meant, so does the advice, with room" (seed: u64) {
  var rng = random.new(seed)
  pace = Repeat { delay: rng.between(100, 500) * 1ms, interval: rng.between(20, 200) * 1ms }
  brush = rng.between(1, 90)

  // A tap follows the brush. Later keys are held for any time, and may overlap or have Shift.
  var words: List<(Int, Text)> = [(0, "+x"), (brush, "-x"), (200, "+a"), (299, "-a")], now = 500
  for letter in "bcd".chars {
    words.extend([(now, "+{letter}"), (now + rng.between(100, 900), "-{letter}")])
    if rng.chance(0.3) {
      words.extend([(now - 100, "+left_shift"), (now + rng.between(100, 400), "-left_shift")])
    }

    now += rng.between(500, 1000)
  }

  script = words.sorted_by(word => word.0).map(((at, what)) => "{at}{what}").join(" ")
  least = Settings { slow: (brush + 1) * 1ms, repeat: pace }
  practice = session(session("a", script).score(least).typed, script)
  advice = practice.recommend(Settings { repeat: pace })
  expect advice.after.errors == 0 and advice.settings.repeat == pace

  for extra in 0..=2 * (advice.settings.slow - least.slow).ms() {
    expect practice.score(Settings { ..least, slow: least.slow + extra * 1ms }).errors == 0
  }
}
