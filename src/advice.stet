// Searches for the thresholds that suit a practice session.
part of practice

// `before` is the score of the current settings, and `after` is that of the recommended ones.
pub data Advice { settings: Settings, before: Score, after: Score }

// Recommends the general slow-key time, bounce time and repeat delay, and then own times for the
// keys that need them. If it can't find any settings that make fewer errors than the current ones,
// it recommends those, as it does if the best that it finds would type less than half as much as
// the target has. It chooses no slow-key time that's longer than `longest_wait`, though one that
// the person already has may stay.
pub fn Practice.recommend(self, current: Settings, longest_wait: Threshold? = none) -> Advice {
  claim @score(result.settings).errors <= @score(current).errors
  claim result.settings == current or @score(result.settings).errors < @score(current).errors
  claim result.before == @score(current) and result.after == @score(result.settings)
  claim @may_advise(current, result.settings, slow_limit(longest_wait))
  claim @needs_each_change(current, result.settings)

  // New settings type at least half as many characters as the target has.
  claim result.settings == current or 2 * result.after.typed.char_count() >= @target.size

  // If the best that's found type that much, they're the advice. There's no second-best.
  claim if @tune(current, slow_limit(longest_wait)) returns best and @score(best) returns score {
    result.settings == if 2 * score.typed.char_count() >= @target.size { best } else { current }
  }

  // No key is given a new wait that's longer than the person will put up with.
  claim every key: KeyId {
    slow = result.settings.slow_for(key)
    if longest_wait is some(wait) { slow == current.slow_for(key) or slow <= wait }
  }

  settings = @tune(current, slow_limit(longest_wait))
  before = @score(current)
  after = @score(settings)

  // They may have stopped early, and then any slip that gets through passes for some of the rest.
  if 2 * after.typed.char_count() < @target.size {
    return Advice { settings: current, before, after: before }
  }

  Advice { settings, before, after }
}

// No time is longer than this.
const no_limit: Threshold = Duration.from_ms(Int.max_value())

// The longest slow-key time that may be chosen, which the search knows as `max_slow`.
fn slow_limit(longest_wait: Threshold?) -> Threshold {
  claim if longest_wait is some(wait) {
    wait - 1ms < result <= wait and result.micros() % 1000 == 0
  }

  if longest_wait is some(wait) { wait.round_down(1ms) } else { no_limit }
}

claim every time: Threshold { time <= slow_limit(none) }

// The best settings that the search can find.
fn Practice.tune(self, current: Settings, max_slow: Threshold) -> Settings {
  claim identical(result, current) or @errors(result) < @errors(current)
  claim @may_advise(current, result, max_slow) and @needs_each_change(current, result)

  // They do better than the general thresholds alone, or else they're just those.
  claim if @tune_general(current, max_slow) returns general {
    result == general or result.own != current.own and @errors(result) < @errors(general)
  }

  @add_own_times(@tune_general(current, max_slow), current, max_slow)
}

fn Practice.tune_general(self, current: Settings, max_slow: Threshold) -> Settings {
  claim identical(result, current) or @errors(result) < @errors(current)
  claim @may_advise(current, result, max_slow) and @needs_each_change(current, result)

  tuned = @settle(@tune_delay(@tune_contact(current, max_slow)), current, max_slow)
  if @errors(tuned) < @errors(current) { tuned } else { current }
}

fn Practice.tune_contact(self, current: Settings, max_slow: Threshold) -> Settings {
  claim changes_only_thresholds(current, result) and identical(result.own, current.own)
  claim result.bounce == current.bounce or @is_within_pace(result.bounce)
  claim result.slow == current.slow or result.slow <= max_slow

  // A bounce is often brief too, so whichever threshold is tuned first takes on some of the other's
  // work, perhaps at the cost of a real press. So each has a turn at going first.
  off = Settings { ..current, slow: 0s, bounce: 0s }
  tries = [@take_turns(off, :bounce, :slow, max_slow), @take_turns(off, :slow, :bounce, max_slow)]
  found = tries.min_by(settings => (@contact_errors(settings), settings.slow + settings.bounce))
    else panic("there are two tries")
  together = @settle_contact(found, current, max_slow)

  // Those tries start from nothing. Beside the person's own value of one time, the other may need
  // to be less, or may mend more. If that value is zero, the tries have already done as well.
  sole = sole_change(together, current)
  var best = if sole is some(knob) { @tune_alone(current, knob, max_slow) } else { together }
  for (knob, other) in [(Knob.bounce, current.slow), (Knob.slow, current.bounce)] {
    if knob == sole or other == 0s { continue }
    alone = @tune_alone(current, knob, max_slow)
    if @contact_errors(alone) < @contact_errors(best) { best = alone }
  }

  best
}

// Changes just one of the two general times, if that helps.
fn Practice.tune_alone(self, current: Settings, knob: Knob, max_slow: Threshold) -> Settings {
  proved require knob is :slow | :bounce

  claim changes_only_thresholds(current, result) and identical(result.own, current.own)
  claim result.bounce == current.bounce or @is_within_pace(result.bounce)
  claim result.slow == current.slow or result.slow <= max_slow

  @settle_contact(@lowest_best(current, knob, 0s, max_slow), current, max_slow)
}

// Each change is something to get used to, so one that doesn't help is taken back. The others get
// their margins.
fn Practice.settle_contact(
  self,
  found: Settings,
  current: Settings,
  max_slow: Threshold,
) -> Settings {
  claim if changes_only_thresholds(current, found) { changes_only_thresholds(current, result) }
  claim if identical(found.own, current.own) { identical(result.own, current.own) }
  claim result.bounce == current.bounce
    or result.bounce == found.bounce
    or @is_within_pace(result.bounce)
  claim result.slow == current.slow or result.slow == found.slow or result.slow <= max_slow

  if @contact_errors(found) >= @contact_errors(current) { return current }
  var best = found
  for knob in [Knob.slow, Knob.bounce] {
    unchanged = knob.put_back(best, current)
    best = if @contact_errors(unchanged) <= @contact_errors(best) {
      unchanged
    } else {
      @add_margin(best, knob, max_slow)
    }
  }

  best
}

fn Practice.take_turns(
  self,
  start: Settings,
  first: Knob,
  second: Knob,
  max_slow: Threshold,
) -> Settings {
  proved require first is :slow | :bounce and second is :slow | :bounce

  claim changes_only_thresholds(start, result) and identical(result.own, start.own)
  claim if @is_within_pace(start.bounce) { @is_within_pace(result.bounce) }
  claim if start.slow <= max_slow { result.slow <= max_slow }

  var settings = @lowest_best(start, first, 0s, max_slow)
  for knob in [second, first, second] {
    tuned = @lowest_best(settings, knob, 0s, max_slow)

    // Each is now at its best for the other, so more turns would change nothing.
    if tuned == settings { break }
    settings = tuned
  }

  settings
}

// The delay is never shortened, since a stray repeat could then pass for a missed double letter.
fn Practice.tune_delay(self, settings: Settings) -> Settings {
  claim changes_only_thresholds(settings, result) and result.bounce == settings.bounce
  claim result.slow == settings.slow and identical(result.own, settings.own)

  pace = settings.repeat else return settings
  best = @lowest_best(settings, :repeat_delay, @least_useful_delay(settings, pace.delay), no_limit)
  if best == settings { settings } else { @add_margin(best, :repeat_delay, no_limit) }
}

// Where the search for a delay can start. A shorter one types so much that it's bound to make more
// errors than stopping every repeat would.
fn Practice.least_useful_delay(self, settings: Settings, delay: Threshold) -> Threshold {
  claim result >= delay

  most = @target.size + @errors(Settings { ..settings, repeat: none })
  values = @trial_values(settings, :repeat_delay).filter(point => point > delay)
  useless = values.partition_point(value => {
    @type_with(Knob.repeat_delay.set_in(settings, value)).size > most
  })

  values[..useless].last() else delay
}

// Takes back the changes that aren't needed. If that leaves one general time without the other,
// it's chosen again, and so is the repeat delay that suited it.
fn Practice.settle(self, tuned: Settings, current: Settings, max_slow: Threshold) -> Settings {
  claim @needs_each_change(current, result)
  claim if @may_advise(current, tuned, max_slow) { @may_advise(current, result, max_slow) }

  settings = @drop_needless_changes(tuned, current, max_slow)
  knob = sole_change(settings, current) else return settings
  if knob == sole_change(tuned, current) { return settings }

  var alone = @tune_alone(Settings { ..current, own: settings.own }, knob, max_slow)

  // Added own times may shorten it, but they're no reason to lengthen it, since it comes first.
  if settings.own != current.own and knob == sole_change(alone, current) {
    first = @add_margin(@lowest_best(current, knob, 0s, max_slow), knob, max_slow)
    alone = knob.set_in(alone, min(knob.value_in(alone), knob.value_in(first).round_down(1ms)))
  }

  @drop_needless_changes(@tune_delay(alone), current, max_slow)
}

// A margin, or a change to a later threshold, can do the work that an earlier change was made for.
fn Practice.drop_needless_changes(
  self,
  tuned: Settings,
  current: Settings,
  max_slow: Threshold,
) -> Settings {
  claim @needs_each_change(current, result)
  claim if @may_advise(current, tuned, max_slow) { @may_advise(current, result, max_slow) }

  var settings = tuned
  loop {
    invariant if @may_advise(current, tuned, max_slow) { @may_advise(current, settings, max_slow) }

    knobs = added_knobs(settings, current) + general_knobs
    needless = knobs.first_where(knob => @is_needless(knob, settings, current)) else return settings
    settings = needless.put_back(settings, current)
  }
}

fn Practice.is_needless(self, knob: Knob, settings: Settings, current: Settings) -> Bool {
  if knob.is_added(settings, current) { return not @is_warranted(knob, settings, current) }
  unchanged = knob.put_back(settings, current)
  unchanged != settings and @errors(unchanged) <= @errors(settings)
}

// Sets one threshold to the lowest value, from `least` up, that makes the fewest errors.
fn Practice.lowest_best(
  self,
  settings: Settings,
  knob: Knob,
  least: Threshold,
  max_slow: Threshold,
) -> Settings {
  claim identical(result, settings)
    or knob.value_in(result) >= least
      and identical(result, knob.set_in(settings, knob.value_in(result)))
  claim result.bounce == settings.bounce or knob is :bounce and @is_within_pace(result.bounce)
  claim result.slow == settings.slow or knob is :slow and result.slow <= max_slow

  longest_bounce = @longest_bounce()
  tried = knob.as_tried(settings)
  var best = settings, limit = @errors(tried)
  var counted = List<Char>(), errors = @target.size  // The latest text whose errors were counted.
  for value in [least] + @trial_values(tried, knob).filter(point => point > least) {
    if knob is :bounce and value > longest_bounce { break }
    if knob is :slow and value > max_slow { break }
    events = @events_with(knob.set_in(tried, value))
    typed = @layout.characters(events)

    // Many errors are slow to count. A text that's much like one with far too many has too many.
    if distance_up_to(typed, counted, errors - limit - 1) is none {
      errors = edit_distance(typed, @target)
      counted = typed
      if errors <= limit {
        best = knob.set_in(settings, value)
        limit = errors - 1
      }
    }

    // Too few strokes are left already, and a higher value would only drop more.
    if max(@target.size - count_strokes(events), 0) > limit { break }
  }

  best
}

// The presses and repeats of ordinary keys. A shortcut counts, since it would type a character if a
// higher threshold stopped its modifier.
fn count_strokes(events: [KeyEvent]) -> Size {
  events.count(event => event.key is :code(_) and event.action is not :up)
}

// A second strike that comes at about the person's usual pace is a typo and not a bounce. A bounce
// time that stopped it would also stop double letters, even if this session has none.
fn Practice.longest_bounce(self) -> Duration {
  claim every time: Threshold {
    if time <= result { @is_within_pace(time) }
  }

  if @presses.is_empty() { return 0s }
  length = @events[@events.size - 1].at - @events[0].at
  per_character = (length / min(@target.size, @presses.size)).round_down(1ms)
  if gap_limit(@events) is some(limit) { min(limit, per_character) } else { per_character }
}

fn Practice.errors(self, settings: Settings) -> Int { edit_distance(@type_with(settings), @target) }

fn Practice.contact_errors(self, settings: Settings) -> Int { @errors(without_repeats(settings)) }
