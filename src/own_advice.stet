// Searches for the keys that need times of their own, once the general thresholds are chosen.
part of practice

// With more errors than this left, there are more values to try, and each takes longer.
const many_errors = 1000

// Whether there's time to search without shortcuts. That's so for a few sentences.
fn Practice.is_short(self) -> Bool { @presses.size <= 500 }

// Adds own times to the general advice. It's returned as it is if none would do better.
fn Search.add_own_times(self, general: Settings) -> Settings {
  claim if @allows(general) { @allows(result) }
  claim identical(result, general)
    or result.own != @current.own
      and @practice.errors(result) < @practice.errors(general)
      and @practice.needs_each_change(@current, result)

  if @practice.errors(general) < least_mended { return general }
  var settings = if @practice.is_short() { @add_all_that_help(general) } else { general }

  // In a long session, keys that reach far go first, so that the rest aren't tuned on spoiled text.
  practiced = @practice.practiced_codes()
  far = practiced.filter(code => not @practice.is_short() and @practice.reaches_far(general, code))
  near = practiced.filter(code => not far.has(code))
  var codes = far + near
  var left_by = Map<u32, Settings>()  // The settings just after the latest look at each key.

  // Mending one key can uncover another's errors, or move its best time.
  for round in 0..4 {
    invariant if @allows(general) { @allows(settings) }

    invariant round == 0 or @practice.needs_each_change(@current, settings)

    before = settings
    for code in codes {
      invariant if @allows(general) { @allows(settings) }

      if left_by.get(code) == settings { continue }
      settings = @choose_for_key(settings, code)
      left_by[code] = settings
    }

    settings = @keep_needed_changes(settings)
    if settings == before { break }
    if @practice.is_short() { continue }

    // A long session only has time for a second look at the keys that got nothing, and then more at
    // those that reach far. Each gets fewer if many errors are left.
    has_time = @practice.errors(settings) <= many_errors
    if round > 0 and not has_time { break }
    given = added_knobs(settings, @current).map(knob => knob.key())
    codes = near.filter(code => round == 0 and has_time and not given.has(:code(code))) + far
  }

  is_better =
    settings.own != @current.own and @practice.errors(settings) < @practice.errors(general)
  if is_better { settings } else { general }
}

// The ordinary keys that were pressed often enough to be given a time.
fn Practice.practiced_codes(self) -> List<u32> {
  var counts = Map<u32, Int>()
  for press in @presses {
    if press.key is :code(code) { counts.increment(code) }
  }

  counts.filter((_, count) => count >= least_accepted).keys()
}

// One key's extra letter can stand in for another's missing one, so that mending either alone gains
// too little. So the search starts with every own time that helps at all.
fn Search.add_all_that_help(self, general: Settings) -> Settings {
  claim if @allows(general) { @allows(result) }

  var settings = general
  for code in @practice.practiced_codes() {
    for knob in [Knob.own_slow(code), Knob.own_bounce(code)] {
      if not knob.is_own_in(@current) and @best_own_time(settings, knob) is some(best) {
        settings = knob.set_in(settings, best)
      }
    }
  }

  settings
}

// Chooses a key's added times afresh.
fn Search.choose_for_key(self, settings: Settings, code: u32) -> Settings {
  claim if @allows(settings) { @allows(result) }

  slow = Knob.own_slow(code)
  bounce = Knob.own_bounce(code)
  choose_pair(
    slow.put_back(bounce.put_back(settings, @current), @current),
    slow,
    bounce,
    choose: (so_far, knob) => @choose_own_time(so_far, knob),
    errors: tried => @practice.errors(tried),
  )
}

// Chooses one own time afresh, or leaves the key without it. The person's own are left alone.
fn Search.choose_own_time(self, settings: Settings, knob: Knob) -> Settings {
  proved require knob.key() is not none

  claim if @allows(settings) { @allows(result) }

  if knob.is_own_in(@current) { return settings }
  without = knob.put_back(settings, @current)
  best = @best_own_time(without, knob) else return without
  lowest = knob.set_in(without, best)

  // Without this step the proof needs a long search.
  prove if @allows(settings) { @allows(lowest) }
  tuned = @add_margin(lowest, knob)
  if @is_warranted(knob, tuned) { tuned } else { without }
}

// The lowest value that makes the fewest errors, or none if that isn't worth a closer look.
fn Search.best_own_time(self, settings: Settings, knob: Knob) -> Threshold? {
  claim if result is some(best) { best <= @limit(knob) }

  tried = knob.as_tried(settings)
  values = @values_to_try(tried, knob)
  changes = @practice.changes_below(values, tried, knob)
  best = try first_cheapest(changes, @practice.errors(tried) - 1, choice => {
    @practice.errors(knob.set_in(tried, values[choice]))
  })

  values[best]
}
