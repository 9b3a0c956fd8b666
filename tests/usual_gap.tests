// The limit on a bounce time that's newly chosen.
import keyfilter { Score, Settings }
import random
import ./helpers { session }

// "lamp" with a usual gap of 350 ms, so that the limit is 262 ms. L is struck again at `again` ms.
fn lamp(again: Int) -> Text {
  "0+l 100-l {again}+l {again + 100}-l 900+a 1000-a 1350+m 1450-m 1800+p 1900-p"
}

test "a letter that's typed twice at the usual pace is a typo, and the settings are kept" {
  advice = session("lamp", lamp(450)).recommend(Settings {})
  expect advice.settings == Settings {} and advice.after == Score { typed: "llamp", errors: 1 }
}

test "the current general bounce time may be past the usual gap's limit" {
  advice = session("lamp", lamp(450)).recommend(Settings { bounce: 600ms })
  expect advice.settings == Settings { bounce: 600ms } and advice.after.typed == "lamp"
}

test "a bounce time can reach three quarters of the usual gap, rounded down" {
  advice = session("lamp", lamp(361)).recommend(Settings {})
  expect advice.settings == Settings { bounce: 262ms } and advice.after.typed == "lamp"
  expect session("lamp", lamp(362)).recommend(Settings {}).settings == Settings {}
}

test "the usual gap is the longer of the two middle ones, so a rest doesn't stretch it" {
  // The gaps are 200, 400, 20,000 and 300 ms.
  script = "0+l 100-l 350+l 450-l 650+a 750-a 1150+m 1250-m 21250+p 21350-p 21650+s 21750-s"
  advice = session("lamps", script).recommend(Settings {})
  expect advice.settings == Settings { bounce: 300ms } and advice.after.typed == "lamps"
}

test "a gap runs past a modifier" {
  script = "0+l 100-l 350+l 450-l 550+left_shift 650-left_shift 850+a 950-a"
  advice = session("lA", script).recommend(Settings { sticky: :latch })
  expect advice.settings == Settings { sticky: :latch, bounce: 300ms }
  expect advice.after.typed == "lA"
}

test "downs and ups that the filter ignores play no part in a gap" {
  // The only gap is 400 ms. The system repeats L and A, and there are stray ups of L and X.
  script = "0+l 100-l 350+l 400+l 450-l 500-l 600-x 850+a 900+a 920+a 950-a"
  expect session("la", script).recommend(Settings {}).settings == Settings { bounce: 300ms }
}

test "no gap counts while another key is down, but one of no length does" {
  // A is down from before L comes up until after M goes down, so the only gap is 400 ms.
  script = "0+l 100-l 350+l 440+a 450-l 1000+m 1010-a 1100-m"
  expect session("lamp", "{script} 1500+p 1600-p").recommend(Settings {}).settings
    == Settings { bounce: 300ms }
  expect session("lamp", "{script} 1100+p 1600-p").recommend(Settings {}).settings == Settings {}
}

test "someone whose keys all overlap has no usual gap, and still gets a bounce time" {
  script = "0+l 100-l 140+l 230+a 240-l 320+m 330-a 410+p 420-m 510-p"
  expect session("lamp", script).recommend(Settings {}).settings == Settings { bounce: 61ms }
}

test "whatever slips I make in practice, I can still type a double letter at my pace" (seed: u64) {
  var rng = random.new(seed)
  hold = rng.between(20, 400)
  gap = rng.between(1, 900)

  // Any letter may be struck again, soon or late, and there's a rest or two.
  rests = [rng.below(8), rng.below(8)]
  var script = "", now = 0
  for index, letter in "dolphins".char_list() {
    script += "{now}+{letter} {now + hold}-{letter} "
    if rng.chance(0.2) {
      now += hold + rng.below(3 * gap)
      script += "{now}+{letter} {now + hold}-{letter} "
    }

    now += hold + gap + if rests.has(index) { rng.below(30_000) } else { 0 }
  }

  advice = session("dolphins", script).recommend(Settings { bounce: rng.below(gap) * 1ms })
  double = session("ll", "0+l {hold}-l {hold + gap}+l {2 * hold + gap}-l")
  expect double.score(advice.settings).typed == "ll"
}

test "a brush is mended beside a slow bounce that only the person's own bounce time may stop" {
  advice = session("lamp", "{lamp(450)} 2250+x 2270-x").recommend(Settings { bounce: 600ms })
  expect advice.settings == Settings { slow: 41ms, bounce: 600ms } and advice.after.typed == "lamp"
}
