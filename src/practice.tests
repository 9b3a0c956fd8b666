// Checks the search's shortcuts against trying every millisecond.
import random
import ./random_sessions {
  any_own, any_pace, any_session, any_times, capitals_session, slipping_session, tapping_session,
  uneven_session,
}
import ./settings { Sticky }
import /tests/taps { a, b }

const knobs: List<Knob> = general_knobs + [:own_slow(30), :own_bounce(30)]

// As in the search, keys only repeat while the delay is being tuned, and the threshold that's being
// tuned is a whole number of milliseconds.
fn any_settings(edit rng: random.Rng, knob: Knob) -> Settings {
  pace = any_pace(edit rng)
  settings = Settings {
    sticky: Sticky.all[rng.below(3)],
    slow: rng.below(4) * 1ms,
    bounce: rng.below(4) * 1ms,
    repeat: if knob is :repeat_delay { pace } else { none },
    own: any_own(edit rng, knob is :repeat_delay),
  }

  knob.set_in(settings, knob.value_in(settings).round_down(1ms))
}

// Each whole millisecond after `low`, until just past the session's end.
fn Practice.values_above(self, low: Duration) -> List<Duration> {
  end = @events.last()?.at else 0s
  List.filled_by(max(end.ms() + 1 - low.ms(), 0), i => low + (i + 1) * 1ms)
}

// Each whole millisecond that a general time may be changed to, as far as it could matter.
fn Practice.allowed_times(self, knob: Knob, wait: Duration?) -> List<Duration> {
  longest = if knob is :slow { wait else 60ms } else { @longest_bounce() }
  List.filled_by(min(longest.ms(), 60) + 1, ms => ms * 1ms)
}

// The values that the search tries, and those that it skips.

test "what's typed changes only at a threshold's turning points" (seed: u64) {
  var rng = random.new(seed)
  practice = any_session(edit rng)
  for knob in knobs {
    var settings = any_settings(edit rng, knob)

    // The slow-key margin is also tried with repeats on, from a time that's more than zero.
    if knob.is_slow() and knob.value_in(settings) > 0s and rng.chance(0.5) {
      repeating = Settings { ..settings, repeat: any_pace(edit rng), own: any_own(edit rng, true) }
      settings = knob.set_in(repeating, knob.value_in(settings))
    }

    points = practice.turning_points(settings, knob)
    var typed = practice.type_with(settings)
    for value in practice.values_above(knob.value_in(settings)) {
      below = replace(edit typed, practice.type_with(knob.set_in(settings, value)))
      expect typed == below or points.has(value)
    }
  }
}

test "a higher threshold never adds a stroke, so the search may stop early" (seed: u64) {
  var rng = random.new(seed)
  practice = any_session(edit rng)
  for knob in knobs {
    settings = any_settings(edit rng, knob)
    counts = practice.values_above(knob.value_in(settings) - 1ms)
      .map(value => count_strokes(practice.events_with(knob.set_in(settings, value))))
    expect counts.reversed().is_sorted()
  }
}

test "skipping the delays that type too much doesn't change which is best" (seed: u64) {
  var rng = random.new(seed)
  practice = any_session(edit rng)
  settings = any_settings(edit rng, :repeat_delay)
  delay = Knob.repeat_delay.value_in(settings)
  least = practice.least_useful_delay(settings, delay)
  expect Search.new(practice, settings).lowest_best(settings, :repeat_delay, least)
    == Search.new(practice, settings).lowest_best(settings, :repeat_delay, delay)
}

fn Practice.keeps_within_reach(self, settings: Settings, knob: Knob) -> Bool {
  values = @allowed_times(if knob.is_slow() { :slow } else { :bounce }, 30ms)
  changes = @changes_below(values, settings, knob)
  typed = values.map(value => @type_with(knob.set_in(settings, value)))
  for step in 1..values.size {
    if edit_distance(typed[step - 1], typed[step]) > changes[step] - changes[step - 1] {
      return false
    }
  }

  true
}

test "no step of an own time changes more characters than the search allows for" (seed: u64) {
  var rng = random.new(seed)
  for _ in 0..10 {
    practice = if rng.chance(0.5) { any_session(edit rng) } else { tapping_session(edit rng) }
    code: u32 = if rng.chance(0.9) { 30 } else { 58 }
    knob: Knob = if rng.chance(0.6) { :own_slow(code) } else { :own_bounce(code) }
    settings = if rng.chance(0.5) { any_settings(edit rng, knob) } else { any_times(edit rng) }
    expect practice.keeps_within_reach(settings, knob)
  }
}

test "the search allows for an own time that leaves a press waiting behind another at the end" {
  events = [RawEvent.down(0s, b), RawEvent.down(0s, a)]
  practice = Practice.new("a", events, Layout.us())
  expect practice.keeps_within_reach(Settings { slow: 1ms }, :own_slow(30))
}

// Margins.

test "a margin goes no more than halfway to where errors would rise" (seed: u64) {
  var rng = random.new(seed)
  var practice = any_session(edit rng)
  for knob in knobs {
    settings = any_settings(edit rng, knob)

    // A margin has the most to lose where all that's typed was meant.
    if rng.chance(0.5) { practice.target = practice.type_with(settings) + ['z'] }
    errors = practice.errors(settings)
    low = knob.value_in(settings)
    margin = knob.value_in(Search.new(practice, settings).add_margin(settings, knob)) - low
    for value in practice.values_above(low).filter(it => it <= low + margin * 2) {
      expect practice.errors(knob.set_in(settings, value)) <= errors
    }
  }
}

test "the slow-key margin is cut short just where a repeat would add an error" (seed: u64) {
  var rng = random.new(seed), practice = any_session(edit rng)
  low = rng.between(1, 3) * 1ms
  knob: Knob = each(:slow, :own_slow(30))
  repeating = knob.set_in(any_settings(edit rng, :repeat_delay), low)
  plain = without_repeats(repeating)

  // The target has some of the repeats, so others are strays.
  practice.target = practice.type_with(repeating).filter(_ => rng.chance(0.8)) + ['z']
  var expected = knob.value_in(Search.new(practice, plain).add_margin(plain, knob))
  for slow in practice.values_above(low) {
    above = knob.set_in(repeating, slow)
    below = knob.set_in(repeating, slow - 1ms)
    lost = count_repeats(practice.events_with(below)) - count_repeats(practice.events_with(above))
    if (lost > 0 or lost < 0 and knob is :own_slow(_))
        and practice.errors(above) > practice.errors(below) {
      expected = min(expected, ((low + slow - 1ms) / 2).round_down(1ms))
    }
  }

  expect knob.value_in(Search.new(practice, repeating).add_margin(repeating, knob)) == expected
}

// The general times.

test "from no filtering, the advice does as well as any slow-key or bounce time" (seed: u64) {
  var rng = random.new(seed)
  practice = any_session(edit rng)
  current = Settings { sticky: Sticky.all[rng.below(3)], own: any_own(edit rng, false) }
  errors = practice.errors(Search.new(practice, current).best_settings())
  for value in practice.values_above(0s) {
    expect errors <= practice.score(Settings { ..current, slow: value }).errors
    if value <= practice.longest_bounce() {
      expect errors <= practice.score(Settings { ..current, bounce: value }).errors
    }
  }
}

test "from a general bounce time past its limit, no slow-key time beats the advice" (seed: u64) {
  var rng = random.new(seed), practice = any_session(edit rng)
  sticky = Sticky.all[rng.below(3)]
  bounce = rng.between(1, 30) * 1ms

  // That bounce time has the most to offer where all that it stops was a mistake.
  meant = practice.type_with(Settings { sticky, bounce, slow: rng.below(4) * 1ms })
  if not meant.is_empty() { practice.target = meant }
  if bounce <= practice.longest_bounce() { return }

  errors = practice.errors(Search.new(practice, Settings { sticky, bounce }).best_settings())
  for slow in practice.values_above(0s) {
    expect errors <= practice.score(Settings { sticky, bounce, slow }).errors
  }
}

test "within a longest wait, a slow-key time is the lowest that does best" (seed: u64) {
  var rng = random.new(seed)
  practice = any_session(edit rng)
  settings = Settings { ..any_settings(edit rng, :slow), slow: 0s }
  wait = rng.below(20) * 500us
  allowed = List.filled_by(wait.ms() + 1, ms => Settings { ..settings, slow: ms * 1ms })
  expect Search.new(practice, settings, wait).lowest_best(settings, :slow)
    == allowed.min_by(tried => practice.errors(tried))
}

test "with a longest wait, the advice does as well as any time that's allowed" (seed: u64) {
  var rng = random.new(seed), practice = any_session(edit rng)
  wait = rng.below(12) * 500us
  current = Settings {
    sticky: Sticky.all[rng.below(3)],
    slow: each(0s, wait + rng.between(1, 8) * 500us),
    own: any_own(edit rng, false),
  }

  // A slow-key time past the wait is likeliest to stay where all that it stops was a mistake.
  meant = practice.type_with(Settings { ..current, bounce: rng.below(4) * 1ms })
  if rng.chance(0.5) and not meant.is_empty() { practice.target = meant }

  advised = Search.new(practice, current, wait).best_general_settings()
  errors = practice.errors(advised)
  expect advised.slow == current.slow or advised.slow <= wait
  for value in practice.values_above(-1ms) {
    if value <= wait {
      expect errors <= practice.errors(Settings { ..current, slow: value })
    }

    if value <= practice.longest_bounce() {
      slow = if advised.slow > wait { advised.slow } else { 0s }
      expect errors <= practice.errors(Settings { ..current, slow, bounce: value })
    }
  }
}

test "from any settings, advice does as well as any change to just one general time" (seed: u64) {
  var rng = random.new(seed)
  for _ in 0..10 {
    practice = slipping_session(edit rng)
    current = any_times(edit rng)
    wait: Threshold? = if rng.chance(0.5) { rng.below(40) * 500us } else { none }
    errors = practice.errors(Search.new(practice, current, wait).best_settings())
    for knob in [Knob.slow, Knob.bounce] {
      for time in practice.allowed_times(knob, wait) {
        expect errors <= practice.errors(knob.set_in(current, time))
      }
    }
  }
}

// The lowest allowed time that does best, and that time with its margin, by trying every
// millisecond.
fn Practice.plain_time(
  self,
  settings: Settings,
  knob: Knob,
  wait: Duration?,
) -> (Duration, Duration) {
  low = @allowed_times(knob, wait)
      .min_by(time => @errors_without_repeats(knob.set_in(settings, time)))
    else panic("zero is always allowed")
  if low == 0s { return (low, low) }

  errors = @errors_without_repeats(knob.set_in(settings, low))
  var room = 0s
  while room < max(low, 40ms)
      and @errors_without_repeats(knob.set_in(settings, low + room + 1ms)) <= errors {
    room += 1ms
  }

  longest = if knob is :slow { wait else no_limit } else { @longest_bounce() }
  (low, min(low + room / 2, longest).round_down(1ms))
}

test "a general time that's changed alone is the lowest that does best, plus margin" (seed: u64) {
  var rng = random.new(seed)
  for _ in 0..10 {
    practice = if rng.chance(0.7) {
      slipping_session(edit rng)
    } else {
      uneven_session(edit rng, rng.between(10, 25))
    }

    pace = Repeat { delay: rng.between(4, 20) * 1ms, interval: 3ms }
    current = Settings { ..any_times(edit rng), repeat: if rng.chance(0.3) { pace } else { none } }
    wait: Threshold? = if rng.chance(0.5) { rng.below(40) * 500us } else { none }
    advised = practice.recommend(current, wait).settings
    [knob] = [Knob.slow, Knob.bounce].filter(it => it.value_in(advised) != it.value_in(current))
      else continue

    time = knob.value_in(advised)
    (lowest, with_margin) = practice.plain_time(current, knob, wait)
    expect time <= with_margin

    // An added own time may do some of its work, and a meant repeat may cut its margin short.
    if advised.own == current.own {
      expect time == with_margin or time >= lowest and knob is :slow and current.repeat is not none
    }
  }
}

// Own times.

// Tries every millisecond that could matter in an uneven session.
fn Practice.plain_best(self, settings: Settings, knob: Knob, wait: Duration?) -> Duration? {
  longest = if knob.is_slow() { wait else 60ms } else { @longest_bounce() }
  values = List.filled_by(60, ms => ms * 1ms).filter(value => value <= longest)
  best = try values.min_by(value => @errors(knob.set_in(settings, value)))
  if @errors(knob.set_in(settings, best)) < @errors(settings) { best } else { none }
}

test "an own time is the lowest whole millisecond that does best" (seed: u64) {
  var rng = random.new(seed)
  practice = uneven_session(edit rng, rng.between(1, 20))
  knob: Knob = each(:own_slow(30), :own_bounce(30))
  settings = knob.put_back(any_settings(edit rng, knob), Settings {})
  wait: Threshold? = each(none, rng.below(50) * 500us)
  expect Search.new(practice, settings, wait).best_own_time(settings, knob)
    == practice.plain_best(settings, knob, wait)
}

test "in a long session, an own time is the lowest whole millisecond that does best" {
  var rng = random.new(each(0..6))
  practice = uneven_session(edit rng, 400)
  knob: Knob = each(:own_slow(30), :own_bounce(30))
  settings = knob.put_back(Settings { ..any_settings(edit rng, knob), sticky: :off }, Settings {})
  expect not practice.is_short()
  wait: Threshold? = each(none, rng.below(50) * 500us)
  expect Search.new(practice, settings, wait).best_own_time(settings, knob)
    == practice.plain_best(settings, knob, wait)
}

test "an own time is as good as any, however long the session and far a press reaches" (seed: u64) {
  var rng = random.new(seed)
  code: u32 = if rng.chance(0.5) { 58 } else { 30 }
  practice = capitals_session(edit rng, rng.between(400, 600), :code(code))
  settings = Settings { sticky: :latch_or_lock }
  expect Search.new(practice, settings).best_own_time(settings, :own_slow(code))
    == practice.plain_best(settings, :own_slow(code), none)
}

test "advice that adds own times keeps mine, and asks enough of each" (seed: u64) {
  var rng = random.new(seed)
  practice = uneven_session(edit rng, rng.between(15, 30))
  pace = Repeat { delay: rng.between(4, 20) * 1ms, interval: 3ms }
  current = Settings {
    ..any_settings(edit rng, :slow),
    repeat: if rng.chance(0.4) { pace } else { none },
  }

  wait: Threshold? = each(none, rng.below(40) * 500us)
  general = Search.new(practice, current, wait).best_general_settings()
  advice = practice.recommend(current, wait)
  advised = advice.settings
  errors = advice.after.errors
  expect errors <= practice.score(general).errors and errors <= advice.before.errors
  if advised.own == current.own { expect advised == general }
  expect current.own.all((key, _) => advised.own.has(key))
  if wait is some(longest) {
    expect advised.slow == current.slow or advised.slow <= longest
    for key, timings in advised.own {
      if timings.slow is some(slow) { expect slow == current.own.get(key)?.slow or slow <= longest }
    }
  }

  for key, timings in advised.own {
    had = current.own.get(key) else Timings {}
    expect timings.repeat == had.repeat
    expect had.slow is none or timings.slow == had.slow
    expect had.bounce is none or timings.bounce == had.bounce
    if timings == had {
      expect current.own.has(key)
      continue
    }

    expect key is :code(_)
    var filter = Filter.new(advised)
    cues = filter.replay(practice.events).cues
    expect cues.count(cue => cue.key == key and cue.kind is :accepted) >= 3
    if had.bounce is none and timings.bounce is some(bounce) {
      expect bounce <= practice.longest_bounce()
    }

    for fewer in [
      Timings { ..timings, slow: had.slow },
      Timings { ..timings, bounce: had.bounce },
    ] {
      var without = copy advised
      without.own[key] = fewer
      expect fewer == timings or practice.score(without).errors >= errors + 3
    }
  }

  for unchanged in [
    Settings { ..advised, slow: current.slow },
    Settings { ..advised, bounce: current.bounce },
    Settings { ..advised, repeat: current.repeat },
  ] {
    expect unchanged == advised or practice.score(unchanged).errors > errors
  }
}
