// Searches for the keys that need times of their own, once the general thresholds are chosen. It
// goes in rounds, since mending one key can uncover another's errors, or move its best time.
part of practice

const max_rounds = 4

// With more errors than this left, there are more values to try, and each takes longer.
const many_errors = 1000

// Whether there's time to search without shortcuts. That's so for a few sentences.
fn Practice.is_short(self) -> Bool { @presses.size <= 500 }

// Adds own times to the general advice. It's returned as it is if none would do better.
fn Search.add_own_times(self, general: Settings) -> Settings {
  claim if @allows(general) { @allows(result) }
  claim identical(result, general)
    or result.own != @current.own
      and @practice.errors(result) < @practice.errors(general)
      and @practice.needs_each_change(@current, result)

  if @practice.errors(general) < least_mended { return general }
  settings = if @practice.is_short() { @short_rounds(general) } else { @long_rounds(general) }
  is_better =
    settings.own != @current.own and @practice.errors(settings) < @practice.errors(general)
  if is_better { settings } else { general }
}

// In a short session, each round looks at every key, until one changes nothing.
fn Search.short_rounds(self, general: Settings) -> Settings {
  claim if @allows(general) { @allows(result) }
  claim @practice.needs_each_change(@current, result)

  codes = @practice.practiced_codes()
  var progress = Progress { settings: @add_all_that_help(general, codes) }
  for _ in 0..max_rounds {
    if not @run_round(edit progress, codes) { break }
  }

  progress.settings
}

// A long session only has time to keep looking at the keys that reach far. The others are looked at
// twice at most. Here too, a round that changes nothing is the last.
fn Search.long_rounds(self, general: Settings) -> Settings {
  claim if @allows(general) { @allows(result) }
  claim @practice.needs_each_change(@current, result)

  codes = @practice.practiced_codes()
  far = codes.filter(code => @practice.reaches_far(general, code))
  near = codes.filter(code => not far.has(code))
  var progress = Progress { settings: general }

  // The first round has every key. The far ones go first, so the rest aren't tuned on spoiled text.
  if not @run_round(edit progress, far + near) { return progress.settings }

  // The second has the near keys that got nothing, unless many errors are left, and the far ones.
  var again = @given_nothing(near, progress.settings)
  if @leaves_many_errors(progress.settings) { again.clear() }
  if not @run_round(edit progress, again + far) { return progress.settings }

  // The rest have only the far ones, and are left out if many errors are left.
  for _ in 2..max_rounds {
    if @leaves_many_errors(progress.settings) or not @run_round(edit progress, far) { break }
  }

  progress.settings
}

fn Search.leaves_many_errors(self, settings: Settings) -> Bool {
  @practice.errors(settings) > many_errors
}

// Those of these keys that have had no time added.
fn Search.given_nothing(self, codes: [u32], settings: Settings) -> List<u32> {
  given = added_knobs(settings, @current).map(knob => knob.key())
  codes.filter(code => not given.has(:code(code)))
}

// The settings so far, and what they were just after the latest look at each key.
type Progress { settings: Settings, after_look: Map<u32, Settings> = Map() }

// Looks at each of these keys in order, and then keeps only the changes that are needed. Returns
// whether the settings have changed.
fn Search.run_round(self, edit progress: Progress, codes: [u32]) -> Bool {
  claim if @allows(old progress.settings) { @allows(progress.settings) }
  claim @practice.needs_each_change(@current, progress.settings)

  before = progress.settings
  for code in codes {
    // Another look at the same settings would find the same times.
    if progress.after_look.get(code) == progress.settings { continue }
    progress.settings = @choose_for_key(progress.settings, code)
    progress.after_look[code] = progress.settings
  }

  progress.settings = @keep_needed_changes(progress.settings)
  progress.settings != before
}

// The ordinary keys that were pressed often enough to be given a time.
fn Practice.practiced_codes(self) -> List<u32> {
  var counts = Map<u32, Int>()
  for press in @presses {
    if press.key is :code(code) { counts.increment(code) }
  }

  counts.filter((_, count) => count >= least_accepted).keys()
}

// One key's extra letter can stand in for another's missing one, so that mending either alone gains
// too little. So the search starts with every own time that helps at all.
fn Search.add_all_that_help(self, general: Settings, codes: [u32]) -> Settings {
  claim if @allows(general) { @allows(result) }

  var settings = general
  for code in codes {
    for knob in [Knob.own_slow(code), Knob.own_bounce(code)] {
      if not knob.is_own_in(@current) and @best_own_time(settings, knob) is some(best) {
        settings = knob.set_in(settings, best)
      }
    }
  }

  settings
}

// Chooses a key's added times afresh.
fn Search.choose_for_key(self, settings: Settings, code: u32) -> Settings {
  claim if @allows(settings) { @allows(result) }

  slow = Knob.own_slow(code)
  bounce = Knob.own_bounce(code)
  @choose_pair(slow.put_back(bounce.put_back(settings, @current), @current), slow, bounce)
}

// Chooses one own time afresh, or leaves the key without it. The person's own are left alone.
fn Search.choose_own_time(self, settings: Settings, knob: Knob) -> Settings {
  proved require not knob.is_general()

  claim if @allows(settings) { @allows(result) }

  if knob.is_own_in(@current) { return settings }
  without = knob.put_back(settings, @current)
  best = @best_own_time(without, knob) else return without
  lowest = knob.set_in(without, best)

  // Without this step the proof needs a long search.
  prove if @allows(settings) { @allows(lowest) }
  tuned = @add_margin(lowest, knob)
  if @is_warranted(knob, tuned) { tuned } else { without }
}

// The lowest value that makes the fewest errors, or none if that isn't worth a closer look.
fn Search.best_own_time(self, settings: Settings, knob: Knob) -> Threshold? {
  claim if result is some(best) { best <= @limit(knob) }

  tried = knob.as_tried(settings)
  values = @values_to_try(tried, knob)
  changes = @practice.changes_below(values, tried, knob)
  best = try first_cheapest(changes, @practice.errors(tried) - 1, choice => {
    @practice.errors(knob.set_in(tried, values[choice]))
  })

  values[best]
}
