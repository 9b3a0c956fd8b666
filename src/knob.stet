// The thresholds that advice can move.
part of practice

// Raising one stops more from being typed. The last two are an ordinary key's own, by its code.
type Knob = slow | bounce | repeat_delay | own_slow(u32) | own_bounce(u32)

const general_knobs: List<Knob> = [:slow, :bounce, :repeat_delay]

fn Knob.is_general(self) -> Bool { @key() is none }

fn Knob.is_slow(self) -> Bool { self is :slow | :own_slow(_) }

fn Knob.is_bounce(self) -> Bool { self is :bounce | :own_bounce(_) }

// The key whose own time this is, or none for a general threshold.
fn Knob.key(self) -> KeyId? {
  if self is :own_slow(code) | :own_bounce(code) { :code(code) } else { none }
}

fn Knob.value_in(self, settings: Settings) -> Threshold {
  match self {
    :slow => settings.slow
    :bounce => settings.bounce
    :repeat_delay => settings.repeat?.delay else panic("the delay is only tuned if keys repeat")
    :own_slow(code) => settings.slow_for(:code(code))
    :own_bounce(code) => settings.bounce_for(:code(code))
  }
}

// Whether a key goes by this threshold.
fn Knob.applies_to(self, key: KeyId, settings: Settings) -> Bool {
  match self {
    :slow => own_timings(settings, key).slow is none
    :bounce => own_timings(settings, key).bounce is none
    :repeat_delay => own_timings(settings, key).repeat is none
    :own_slow(code) | :own_bounce(code) => key == :code(code)
  }
}

// The settings as the search for this threshold tries them. Slow-key times and bounce times are
// chosen with repeats off. A shorter slow-key time makes a key start to repeat sooner, and those
// errors would hide the ones that it mends.
fn Knob.as_tried(self, settings: Settings) -> Settings {
  if self is :repeat_delay { settings } else { without_repeats(settings) }
}

fn Knob.set_in(self, settings: Settings, value: Threshold) -> Settings {
  claim if self is not :repeat_delay or settings.repeat is not none { @value_in(result) == value }

  var changed = settings
  match self {
    :slow => changed.slow = value
    :bounce => changed.bounce = value
    :repeat_delay => if edit changed.repeat is some(pace) { pace.delay = value }
    :own_slow(code) => changed.own.get_or_insert(:code(code), Timings {}).slow = value
    :own_bounce(code) => changed.own.get_or_insert(:code(code), Timings {}).bounce = value
  }

  changed
}

// Gives this threshold the value that it has in `current`. That takes away an own time that was
// added.
fn Knob.put_back(self, settings: Settings, current: Settings) -> Settings {
  // `recommend`'s claim is written in terms of this.
  claim result.sticky == settings.sticky
  claim result.slow == if self is :slow { current.slow } else { settings.slow }
  claim result.bounce == if self is :bounce { current.bounce } else { settings.bounce }
  claim result.repeat == if self is :repeat_delay { current.repeat } else { settings.repeat }
  claim every key: KeyId {
    slow_from = if key is :code(code) and self == :own_slow(code) { current } else { settings }
    bounce_from = if key is :code(code) and self == :own_bounce(code) { current } else { settings }
    own_timings(result, key) == Timings {
      slow: own_timings(slow_from, key).slow,
      bounce: own_timings(bounce_from, key).bounce,
      repeat: own_timings(settings, key).repeat,
    }
  }

  match self {
    :slow => Settings { ..settings, slow: current.slow }
    :bounce => Settings { ..settings, bounce: current.bounce }
    :repeat_delay => Settings { ..settings, repeat: current.repeat }
    :own_slow(code) | :own_bounce(code) => {
      key: KeyId = :code(code)
      var changed = settings, own = own_timings(settings, key)
      was = own_timings(current, key)
      if @is_slow() { own.slow = was.slow } else { own.bounce = was.bounce }
      changed.own[key] = own
      if own == Timings {} and not current.own.has(key) { changed.own.swap_remove(key) }
      changed
    }
  }
}

// Whether this is an own time that the settings have.
fn Knob.is_own_in(self, settings: Settings) -> Bool {
  match self {
    :own_slow(code) => own_timings(settings, :code(code)).slow is not none
    :own_bounce(code) => own_timings(settings, :code(code)).bounce is not none
    :slow | :bounce | :repeat_delay => false
  }
}

fn Knob.is_added(self, settings: Settings, current: Settings) -> Bool {
  @is_own_in(settings) and not @is_own_in(current)
}

// The own times that have been added to `current`.
fn added_knobs(settings: Settings, current: Settings) -> List<Knob> {
  claim every knob: Knob { result.has(knob) == knob.is_added(settings, current) }

  var added = List<Knob>()
  for key, _ in settings.own {
    invariant every knob: Knob {
      added.has(knob)
        == (knob.is_added(settings, current) and knob.key() is some(its) and not _rest.has(its))
    }

    :code(code) = key else continue
    if Knob.own_slow(code).is_added(settings, current) { added.push(:own_slow(code)) }
    if Knob.own_bounce(code).is_added(settings, current) { added.push(:own_bounce(code)) }
  }

  added
}

fn own_timings(settings: Settings, key: KeyId) -> Timings { settings.own.get(key) else Timings {} }

fn without_repeats(settings: Settings) -> Settings {
  var changed = Settings { ..settings, repeat: none }
  for _, edit timings in changed.own { timings.repeat = none }
  changed
}
