// Searches for the thresholds that suit a practice session.
part of practice

// `before` is the score of the current settings, and `after` is that of the recommended ones.
pub data Advice { settings: Settings, before: Score, after: Score }

// Recommends the general slow-key time, bounce time and repeat delay, and then own times for the
// keys that need them. If it can't find any settings that make fewer errors than the current ones,
// it recommends those, as it does if the best that it finds would type less than half as much as
// the target has. It chooses no slow-key time that's longer than `longest_wait`, though one that
// the person already has may stay.
pub fn Practice.recommend(self, current: Settings, longest_wait: Threshold? = none) -> Advice {
  claim @score(result.settings).errors <= @score(current).errors
  claim result.settings == current or @score(result.settings).errors < @score(current).errors
  claim result.before == @score(current) and result.after == @score(result.settings)
  claim @may_advise(current, result.settings, slow_limit(longest_wait))
  claim @needs_each_change(current, result.settings)

  // New settings type at least half as many characters as the target has.
  claim result.settings == current or 2 * result.after.typed.char_count() >= @target.size

  // If the best that's found type that much, they're the advice. There's no second-best.
  claim if Search.new(self, current, longest_wait).tune() returns best
      and @score(best) returns score {
    result.settings == if 2 * score.typed.char_count() >= @target.size { best } else { current }
  }

  // No key is given a new wait that's longer than the person will put up with.
  claim every key: KeyId {
    slow = result.settings.slow_for(key)
    if longest_wait is some(wait) { slow == current.slow_for(key) or slow <= wait }
  }

  settings = Search.new(self, current, longest_wait).tune()
  before = @score(current)
  after = @score(settings)

  // They may have stopped early, and then any slip that gets through passes for some of the rest.
  if 2 * after.typed.char_count() < @target.size {
    return Advice { settings: current, before, after: before }
  }

  Advice { settings, before, after }
}

// The best settings that the search can find.
fn Search.tune(self) -> Settings {
  claim identical(result, @current) or @practice.errors(result) < @practice.errors(@current)
  claim @allows(result) and @practice.needs_each_change(@current, result)

  // They do better than the general thresholds alone, or else they're just those.
  claim if @tune_general() returns general {
    result == general
      or result.own != @current.own and @practice.errors(result) < @practice.errors(general)
  }

  @add_own_times(@tune_general())
}

fn Search.tune_general(self) -> Settings {
  claim identical(result, @current) or @practice.errors(result) < @practice.errors(@current)
  claim @allows(result) and @practice.needs_each_change(@current, result)

  tuned = @settle(@tune_delay(@tune_contact()))
  if @practice.errors(tuned) < @practice.errors(@current) { tuned } else { @current }
}

fn Search.tune_contact(self) -> Settings {
  claim @allows_general_change(@current, result)

  // A bounce is often brief too, so whichever threshold is tuned first takes on some of the other's
  // work, perhaps at the cost of a real press. So each has a turn at going first.
  off = Settings { ..@current, slow: 0s, bounce: 0s }
  tries = [@take_turns(off, :bounce, :slow), @take_turns(off, :slow, :bounce)]
  found = tries.min_by(
    settings => (@practice.contact_errors(settings), settings.slow + settings.bounce)
  ) else panic("there are two tries")
  together = @settle_contact(found, @current)

  // Those tries start from nothing. Beside the person's own value of one time, the other may need
  // to be less, or may mend more. If that value is zero, the tries have already done as well.
  sole = sole_change(together, @current)
  var best = if sole is some(knob) { @tune_alone(@current, knob) } else { together }
  for (knob, other) in [(Knob.bounce, @current.slow), (Knob.slow, @current.bounce)] {
    if knob == sole or other == 0s { continue }
    alone = @tune_alone(@current, knob)
    if @practice.contact_errors(alone) < @practice.contact_errors(best) { best = alone }
  }

  best
}

// Changes just one of the two general times, if that helps.
fn Search.tune_alone(self, settings: Settings, knob: Knob) -> Settings {
  proved require knob is :slow | :bounce

  claim @allows_general_change(settings, result)

  @settle_contact(@lowest_best(settings, knob), settings)
}

// Each change is something to get used to, so one that doesn't help is taken back. The others get
// their margins.
fn Search.settle_contact(self, found: Settings, before: Settings) -> Settings {
  claim if @allows_general_change(before, found) { @allows_general_change(before, result) }

  if @practice.contact_errors(found) >= @practice.contact_errors(before) { return before }
  var best = found
  for knob in [Knob.slow, Knob.bounce] {
    unchanged = knob.put_back(best, before)
    best = if @practice.contact_errors(unchanged) <= @practice.contact_errors(best) {
      unchanged
    } else {
      @add_margin(best, knob)
    }
  }

  best
}

fn Search.take_turns(self, start: Settings, first: Knob, second: Knob) -> Settings {
  proved require first is :slow | :bounce and second is :slow | :bounce

  claim @allows_general_change(start, result)

  var settings = @lowest_best(start, first)
  for knob in [second, first, second] {
    tuned = @lowest_best(settings, knob)

    // Each is now at its best for the other, so more turns would change nothing.
    if tuned == settings { break }
    settings = tuned
  }

  settings
}

// The delay is never shortened, since a stray repeat could then pass for a missed double letter.
fn Search.tune_delay(self, settings: Settings) -> Settings {
  claim changes_only_thresholds(settings, result) and result.bounce == settings.bounce
  claim result.slow == settings.slow and identical(result.own, settings.own)

  pace = settings.repeat else return settings
  best = @lowest_best(settings, :repeat_delay, @practice.least_useful_delay(settings, pace.delay))
  if best == settings { settings } else { @add_margin(best, :repeat_delay) }
}

// Where the search for a delay can start. A shorter one types so much that it's bound to make more
// errors than stopping every repeat would.
fn Practice.least_useful_delay(self, settings: Settings, delay: Threshold) -> Threshold {
  claim result >= delay

  most = @target.size + @errors(Settings { ..settings, repeat: none })
  values = @trial_values(settings, :repeat_delay).filter(point => point > delay)
  useless = values.partition_point(value => {
    @type_with(Knob.repeat_delay.set_in(settings, value)).size > most
  })

  values[..useless].last() else delay
}

// Takes back the changes that aren't needed. If that leaves one general time without the other,
// it's chosen again, and so is the repeat delay that suited it.
fn Search.settle(self, tuned: Settings) -> Settings {
  claim @practice.needs_each_change(@current, result)
  claim if @allows(tuned) { @allows(result) }

  settings = @drop_needless_changes(tuned)
  knob = sole_change(settings, @current) else return settings
  if knob == sole_change(tuned, @current) { return settings }

  var alone = @tune_alone(Settings { ..@current, own: settings.own }, knob)

  // Added own times may shorten it, but they're no reason to lengthen it, since it comes first.
  if settings.own != @current.own and knob == sole_change(alone, @current) {
    first = @add_margin(@lowest_best(@current, knob), knob)
    alone = knob.set_in(alone, min(knob.value_in(alone), knob.value_in(first).round_down(1ms)))
  }

  @drop_needless_changes(@tune_delay(alone))
}

// A margin, or a change to a later threshold, can do the work that an earlier change was made for.
fn Search.drop_needless_changes(self, tuned: Settings) -> Settings {
  claim @practice.needs_each_change(@current, result)
  claim if @allows(tuned) { @allows(result) }

  var settings = tuned
  loop {
    invariant if @allows(tuned) { @allows(settings) }

    knobs = added_knobs(settings, @current) + general_knobs
    needless = knobs.first_where(knob => @is_needless(knob, settings)) else return settings
    settings = needless.put_back(settings, @current)
  }
}

fn Search.is_needless(self, knob: Knob, settings: Settings) -> Bool {
  if knob.is_added(settings, @current) { return not @is_warranted(knob, settings) }
  unchanged = knob.put_back(settings, @current)
  unchanged != settings and @practice.errors(unchanged) <= @practice.errors(settings)
}
