// Chooses the two general times, which are the slow-key time and the bounce time, and then the
// repeat delay.
part of practice

// The best of choosing the two times together, and choosing one alone. A tie goes to the first try.
fn Search.choose_general_times(self) -> Settings {
  claim @allows_general_change(@current, result)

  together = @choose_together()
  var tries: List<Settings> = [@choose_lone_time_again(together)]
  for knob in untried_alone(together, @current) { tries.push(@choose_alone(@current, knob)) }
  tries.min_by(tried => @practice.errors_without_repeats(tried)) else panic("there's a first try")
}

// The times that may still do better alone, beside the person's value of the other. Choosing them
// together has tried each beside zero, and one that it changed alone has been chosen again.
fn untried_alone(together: Settings, current: Settings) -> List<Knob> {
  claim every knob in result { knob is :slow | :bounce }

  var knobs = List<Knob>()
  if current.slow > 0s { knobs.push(:bounce) }
  if current.bounce > 0s { knobs.push(:slow) }
  knobs.filter(knob => knob != lone_change(together, current))
}

// Chooses both times, starting from zero. Where one doesn't help, the person keeps their value.
fn Search.choose_together(self) -> Settings {
  claim @allows_general_change(@current, result)

  var settings = @choose_pair(Settings { ..@current, slow: 0s, bounce: 0s }, :bounce, :slow)
  if not @improves_on(@current, settings) { return @current }

  // This can't wait for `keep_needed_changes`. The slow-key time that's left decides whether the
  // bounce time helps and how much margin it can have, and both decide the delay.
  for knob in [Knob.slow, Knob.bounce] {
    invariant @allows_general_change(@current, settings)

    helps = @errors_mended(knob, without_repeats(settings)) > 0
    settings = if helps { @add_margin(settings, knob) } else { knob.put_back(settings, @current) }
  }

  settings
}

// Chooses one time beside the other as it is, or leaves it if no value does better.
fn Search.choose_alone(self, settings: Settings, knob: Knob) -> Settings {
  proved require knob is :slow | :bounce

  claim @allows_general_change(settings, result)

  lowest = @lowest_best(settings, knob)
  if @improves_on(settings, lowest) { @add_margin(lowest, knob) } else { settings }
}

fn Search.improves_on(self, before: Settings, after: Settings) -> Bool {
  @practice.errors_without_repeats(after) < @practice.errors_without_repeats(before)
}

// If just one time is left changed, it was chosen beside a value of the other that's now gone. So
// it's chosen again, beside the person's value. That puts back their repeat delay too.
fn Search.choose_lone_time_again(self, settings: Settings) -> Settings {
  claim if @allows(settings) { @allows(result) }
  claim if @allows_general_change(@current, settings) { @allows_general_change(@current, result) }

  knob = lone_change(settings, @current) else return settings
  chosen = @choose_alone(Settings { ..@current, own: settings.own }, knob)
  if settings.own == @current.own or knob != lone_change(chosen, @current) { return chosen }

  // Added own times may shorten it, but they're no reason to lengthen it, since it comes first.
  knob.set_in(chosen, min(knob.value_in(chosen), @best_without_added_times(knob)))
}

// The lowest value of a time that does best beside the person's other settings, plus its margin.
fn Search.best_without_added_times(self, knob: Knob) -> Threshold {
  knob.value_in(@add_margin(@lowest_best(@current, knob), knob)).round_down(1ms)
}

// Which of the two times has been changed, if just one has.
fn lone_change(settings: Settings, current: Settings) -> Knob? {
  match (settings.slow == current.slow, settings.bounce == current.bounce) {
    (false, true) => :slow
    (true, false) => :bounce
    else => none
  }
}

// The delay is never shortened, since a stray repeat could then pass for a missed double letter.
fn Search.choose_delay(self, settings: Settings) -> Settings {
  claim changes_only_thresholds(settings, result) and result.bounce == settings.bounce
  claim result.slow == settings.slow and identical(result.own, settings.own)

  pace = settings.repeat else return settings
  best = @lowest_best(settings, :repeat_delay, @practice.least_useful_delay(settings, pace.delay))
  if best == settings { settings } else { @add_margin(best, :repeat_delay) }
}

// Where the search for a delay can start. A shorter one types so much that it's bound to make more
// errors than stopping every repeat would.
fn Practice.least_useful_delay(self, settings: Settings, delay: Threshold) -> Threshold {
  claim result >= delay

  most = @target.size + @errors(Settings { ..settings, repeat: none })
  values = @trial_values(settings, :repeat_delay).filter(point => point > delay)
  useless = values.partition_point(value => {
    @type_with(Knob.repeat_delay.set_in(settings, value)).size > most
  })

  values[..useless].last() else delay
}
