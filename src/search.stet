// What every step of advice shares: the limits on a threshold, and the search for its best value.
part of practice

// One request for advice.
type Search {
  practice: read Practice,
  current: Settings,
  max_slow: Threshold,
  max_bounce: Duration,
}
  claim every time: Threshold {
    if time <= @max_bounce { @practice.is_within_pace(time) }
  }

fn Search.new(practice: Practice, current: Settings, longest_wait: Threshold? = none) -> Search {
  Search {
    practice,
    current,
    max_slow: slow_limit(longest_wait),
    max_bounce: practice.longest_bounce(),
  }
}

// The longest that a threshold may be chosen to be, margin included.
fn Search.limit(self, knob: Knob) -> Duration {
  match knob {
    :slow | :own_slow(_) => @max_slow
    :bounce | :own_bounce(_) => @max_bounce
    :repeat_delay => no_limit
  }
}

// No time is longer than this.
const no_limit: Threshold = Duration.from_ms(Int.max_value())

// The longest slow-key time that may be chosen.
fn slow_limit(longest_wait: Threshold?) -> Threshold {
  claim if longest_wait is some(wait) {
    wait - 1ms < result <= wait and result.micros() % 1000 == 0
  }

  if longest_wait is some(wait) { wait.round_down(1ms) } else { no_limit }
}

claim every time: Threshold { time <= slow_limit(none) }

// A second strike that comes at about the person's usual pace is a typo and not a bounce. A bounce
// time that stopped it would also stop double letters, even if this session has none.
fn Practice.longest_bounce(self) -> Duration {
  claim every time: Threshold {
    if time <= result { @is_within_pace(time) }
  }

  if @presses.is_empty() { return 0s }
  length = @events[@events.size - 1].at - @events[0].at
  per_character = (length / min(@target.size, @presses.size)).round_down(1ms)
  if gap_limit(@events) is some(limit) { min(limit, per_character) } else { per_character }
}

// The values that are worth trying for a threshold, in order, from `least` up to its limit.
fn Search.values_to_try(
  self,
  settings: Settings,
  knob: Knob,
  least: Threshold = 0s,
) -> List<Duration> {
  claim every value in result { least <= value <= @limit(knob) }

  above = @practice.trial_values(settings, knob).filter(value => value > least)
  ([least] + above).filter(value => value <= @limit(knob))
}

// Sets a general threshold to the lowest value, from `least` up, that makes the fewest errors.
fn Search.lowest_best(self, settings: Settings, knob: Knob, least: Threshold = 0s) -> Settings {
  claim identical(result, settings)
    or least <= knob.value_in(result) <= @limit(knob)
      and identical(result, knob.set_in(settings, knob.value_in(result)))

  target = @practice.target
  tried = knob.as_tried(settings)
  var best = settings, most = @practice.errors(tried)  // The most errors that would be a new best.
  var counted = List<Char>(), errors = target.size     // The latest text whose errors were counted.
  for value in @values_to_try(tried, knob, least) {
    events = @practice.events_with(knob.set_in(tried, value))
    typed = @practice.layout.characters(events)

    // Many errors are slow to count. A text that's much like one with far too many has too many.
    if distance_up_to(typed, counted, errors - most - 1) is none {
      errors = edit_distance(typed, target)
      counted = typed
      if errors <= most {
        best = knob.set_in(settings, value)
        most = errors - 1
      }
    }

    // Too few strokes are left already, and a higher value would only drop more.
    if max(target.size - count_strokes(events), 0) > most { break }
  }

  best
}

// The presses and repeats of ordinary keys. A shortcut counts, since it would type a character if a
// higher threshold stopped its modifier.
fn count_strokes(events: [KeyEvent]) -> Size {
  events.count(event => event.key is :code(_) and event.action is not :up)
}

// Chooses a slow-key time and a bounce time that apply to the same keys, one at a time. A bounce is
// often brief too, so whichever is chosen first takes on some of the other's work, perhaps at the
// cost of a real press. So both orders are tried, and a full tie goes to the one that's given.
fn Search.choose_pair(self, start: Settings, first: Knob, second: Knob) -> Settings {
  proved require is_pair(first, second)

  claim @allows_turns(first, start, result)

  tries = [@take_turns(start, first, second), @take_turns(start, second, first)]
  tries.min_by(tried => {
    // Own times are chosen after the repeat delay, so repeats can count for them.
    errors = @practice.errors(if first.is_general() { without_repeats(tried) } else { tried })
    (errors, first.value_in(tried) + second.value_in(tried))
  }) else panic("there are two tries")
}

fn Search.take_turns(self, start: Settings, first: Knob, second: Knob) -> Settings {
  proved require is_pair(first, second)

  claim @allows_turns(first, start, result)

  var settings = start
  for knob in [first, second, first, second] {
    chosen = if knob.is_general() {
      @lowest_best(settings, knob)
    } else {
      @choose_own_time(settings, knob)
    }

    // Each is now at its best for the other. Or else this is the first turn, and the rest would
    // only repeat the other order.
    if chosen == settings { break }
    settings = chosen
  }

  settings
}
