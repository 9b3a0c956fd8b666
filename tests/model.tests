// Compares the filter with a plain model, which counts each millisecond instead of waiting.
import keyfilter {
  CueKind, Filter, KeyId, Modifier, Output, RawEvent, Repeat, Settings, Sticky, Timings,
}
import random

// With so few keys and such short times, presses often overlap and tie with thresholds.
const keys: List<KeyId> = [:code(1), :code(2), :modifier(:left_shift), :modifier(:right_meta)]

type Step = down(KeyId) | up(KeyId) | wait(ms: Int) | change(Settings) | release_all

fn any_pace(edit rng: random.Rng) -> Repeat {
  Repeat { delay: rng.between(1, 6) * 1ms, interval: rng.between(1, 3) * 1ms }
}

fn any_settings(edit rng: random.Rng) -> Settings {
  pace = any_pace(edit rng)
  var own = Map<KeyId, Timings>()
  for _ in 0..max(rng.between(-2, 4), 0) { own[keys[rng.below(keys.size)]] = any_timings(edit rng) }
  Settings {
    sticky: Sticky.all[rng.below(3)],
    slow: rng.below(4) * 1ms,
    bounce: rng.below(5) * 1ms,
    repeat: if rng.below(4) > 0 { pace } else { none },
    own,
  }
}

fn any_timings(edit rng: random.Rng) -> Timings {
  Timings {
    slow: if rng.chance(0.6) { rng.below(7) * 1ms } else { none },
    bounce: if rng.chance(0.5) { rng.below(7) * 1ms } else { none },
    repeat: match rng.below(4) {
      0 => none
      1 => :off
      else => :pace(any_pace(edit rng))
    },
  }
}

// Gives every key the same repeat.
fn set_repeat(edit settings: Settings, repeat: Repeat?) {
  settings.repeat = repeat
  for _, edit own in settings.own { own.repeat = none }
}

// Settings that differ from these in one key's timings, or in the general ones alone.
fn any_adjustment(edit rng: random.Rng, settings: Settings) -> Settings {
  var changed = settings
  key = keys[rng.below(keys.size)]
  match rng.below(3) {
    0 => changed.own[key] = any_timings(edit rng)
    1 => changed.own.swap_remove(key)
    else => changed = Settings { ..any_settings(edit rng), own: settings.own }
  }

  changed
}

fn any_step(edit rng: random.Rng) -> Step {
  key = keys[rng.below(keys.size)]
  match rng.below(100) {
    0..=27 => :down(key)
    28..=63 => :up(key)
    64..=93 => :wait(rng.between(1, 5))
    94..=98 => :change(any_settings(edit rng))
    else => :release_all
  }
}

// An ordinary key that was typed, by a press or a repeat.
data Stroke { at: Duration, key: KeyId, is_repeat: Bool, modifiers: List<Modifier> }

type Model {
  settings: Settings,
  now: Duration = 0s,
  waiting: List<(KeyId, Duration)> = [],
  held: Set<KeyId> = Set(),
  bounced: Set<KeyId> = Set(),
  released: Map<KeyId, Duration> = Map(),
  latched: Set<Modifier> = Set(),
  locked: Set<Modifier> = Set(),
  latest: KeyId? = none,         // The latest ordinary key, while it's held,
  given: Set<Modifier> = Set(),  // the latches that it was given,
  repeat: Stroke? = none,        // and its next repeat.
  strokes: List<Stroke> = [],
}

fn strokes_of(output: Output) -> List<Stroke> {
  typed = output.events.filter(it => it.key is :code(_) and it.action is not :up)
  typed.map(it => Stroke {
    at: it.at,
    key: it.key,
    is_repeat: it.action is :repeat,
    modifiers: it.modifiers,
  })
}

fn Model.slow(self, key: KeyId) -> Duration {
  if @settings.own.get(key) is some(own) and own.slow is some(slow) { slow } else { @settings.slow }
}

fn Model.bounce(self, key: KeyId) -> Duration {
  if @settings.own.get(key) is some(own) and own.bounce is some(bounce) { return bounce }
  @settings.bounce
}

fn Model.pace(self, key: KeyId) -> Repeat? {
  match @settings.own.get(key)?.repeat {
    none => @settings.repeat
    some(:off) => none
    some(:pace(pace)) => pace
  }
}

fn Model.modifiers(self) -> List<Modifier> {
  Modifier.all.filter(
    it => @held.has(:modifier(it)) or @latched.has(it) or @locked.has(it) or @given.has(it)
  )
}

fn Model.is_down(self, key: KeyId) -> Bool {
  if key is :modifier(modifier) { @modifiers().has(modifier) } else { @held.has(key) }
}

fn Model.next_deadline(self) -> Duration? {
  var times = @waiting.map(press => press.1 + @slow(press.0))
  if @repeat is some(stroke) { times.push(stroke.at) }
  times.min()
}

fn Model.accept(edit self, key: KeyId) {
  @held.add(key)
  @latest = none
  @given.clear()
  @repeat = none
  if key is :modifier(modifier) {
    if @locked.swap_remove(modifier) { return }
    if @latched.swap_remove(modifier) {
      if @settings.sticky is :latch_or_lock { @locked.add(modifier) }
    } else if @settings.sticky is not :off {
      @latched.add(modifier)
    }

    return
  }

  @latest = key
  swap(edit @given, edit @latched)
  stroke = Stroke { at: @now, key, is_repeat: false, modifiers: @modifiers() }
  @strokes.push(stroke)
  if @pace(key) is some(pace) {
    @repeat = Stroke { ..stroke, at: @now + pace.delay, is_repeat: true }
  }
}

fn Model.release(edit self, key: KeyId) {
  @waiting.retain(press => press.0 != key)
  if @held.swap_remove(key) or @bounced.swap_remove(key) { @released[key] = @now }
  if @latest == key {
    @latest = none
    @given.clear()
    @repeat = none
  }
}

fn Model.settle(edit self) {
  if @repeat is some(stroke) and stroke.modifiers != @modifiers() { @repeat = none }
  while @waiting.find_where(press => @now - press.1 >= @slow(press.0)) is some(index) {
    (key, _) = @waiting.remove(index)
    @accept(key)
  }

  if @repeat is some(stroke) and stroke.at == @now and @pace(stroke.key) is some(pace) {
    @strokes.push(stroke)
    @repeat = Stroke { ..stroke, at: @now + pace.interval }
  }
}

fn Model.perform(edit self, step: Step) {
  match step {
    :down(key) => {
      if @held.has(key) or @bounced.has(key) or @waiting.any(press => press.0 == key) { return }
      if @released.get(key) is some(at) and @now < at + @bounce(key) {
        @bounced.add(key)
      } else {
        @waiting.push((key, @now))
      }
    }
    :up(key) => @release(key)
    :wait(ms) => for _ in 0..ms {
      @now += 1ms
      @settle()
    }
    :change(settings) => {
      if settings.sticky is :off { @latched.clear() }
      if settings.sticky is not :latch_or_lock { @locked.clear() }
      old_pace = if @repeat is some(stroke) { @pace(stroke.key) } else { none }
      @settings = settings
      if @repeat is some(stroke) and @pace(stroke.key) != old_pace {
        @repeat = @pace(stroke.key).map(pace => Stroke { ..stroke, at: @now + pace.delay })
      }
    }
    :release_all => {
      for key in keys { @release(key) }
      @latched.clear()
      @locked.clear()
    }
  }

  @settle()
}

// Takes a step that ends at `now`. A punctual caller wakes at each deadline on the way.
fn perform(edit filter: Filter, step: Step, now: Duration, is_punctual: Bool) -> Output {
  var output = Output {}
  while is_punctual and filter.next_deadline() is some(due) and due <= now {
    output.append(filter.advance(due))
  }

  output.append(match step {
    :down(key) => filter.feed(RawEvent.down(now, key))
    :up(key) => filter.feed(RawEvent.up(now, key))
    :wait(_) => filter.advance(now)
    :change(settings) => filter.change_settings(now, settings)
    :release_all => filter.release_all(now)
  })

  output
}

test "the filter agrees with the model" (seed: u64) {
  var rng = random.new(seed)
  settings = any_settings(edit rng)
  var filter = Filter.new(settings), model = Model { settings }, heard = Map<KeyId, CueKind>()
  for _ in 0..300 {
    step = if rng.chance(0.05) {
      Step.change(any_adjustment(edit rng, model.settings))
    } else {
      any_step(edit rng)
    }

    model.strokes.clear()
    model.perform(step)
    output = perform(edit filter, step, model.now, true)
    expect strokes_of(output) == model.strokes

    // Someone who only hears the cues knows what's latched and locked, and is never told twice.
    for cue in output.cues.filter(it => it.kind is :latched | :locked | :unlatched) {
      expect cue.kind != (heard.put(cue.key, cue.kind) else :unlatched)
    }

    // A caller that sleeps until the deadline is woken neither late nor for nothing.
    expect filter.next_deadline() == model.next_deadline()

    for key in keys { expect filter.is_down(key) == model.is_down(key) }
    for modifier in Modifier.all {
      expect filter.is_latched(modifier) == model.latched.has(modifier)
      expect filter.is_locked(modifier) == model.locked.has(modifier)
      expect filter.is_latched(modifier) == (heard.get(:modifier(modifier)) == :latched)
      expect filter.is_locked(modifier) == (heard.get(:modifier(modifier)) == :locked)
    }
  }
}

// Repeats are off, since a late caller misses some.
test "a caller that never wakes at a deadline types what the model does" (seed: u64) {
  var rng = random.new(seed), output = Output {}
  var settings = any_settings(edit rng)
  set_repeat(edit settings, none)
  var filter = Filter.new(settings), model = Model { settings }
  for _ in 0..300 {
    var step = if rng.chance(0.1) {
      Step.change(any_settings(edit rng))
    } else {
      any_step(edit rng)
    }

    if edit step is :change(changed) { set_repeat(edit changed, none) }
    model.perform(step)
    if step is :wait(_) { continue }

    // This is the one call that drops a press which is overdue.
    if step is :release_all { output.append(filter.advance(model.now)) }
    output.append(perform(edit filter, step, model.now, false))
    for key in keys { expect filter.is_down(key) == model.is_down(key) }
  }

  output.append(filter.advance(model.now))
  expect strokes_of(output) == model.strokes
}

test "a recording that's replayed, in two parts, types what the model does" (seed: u64) {
  var rng = random.new(seed), recording = List<RawEvent>()
  settings = any_settings(edit rng)
  var filter = Filter.new(settings), model = Model { settings }
  for _ in 0..200 {
    model.perform(:wait(max(rng.between(-3, 5), 0)))
    event = RawEvent { at: model.now, key: keys[rng.below(keys.size)], is_down: rng.chance(0.45) }
    model.perform(if event.is_down { :down(event.key) } else { :up(event.key) })
    recording.push(event)
  }

  cut = rng.between(0, recording.size)
  var output = filter.replay(recording[..cut])
  output.append(filter.replay(recording[cut..]))
  expect strokes_of(output) == model.strokes
  for key in keys { expect filter.is_down(key) == model.is_down(key) }
}

test "a caller that stalls, and stamps events out of order, still gets clean events" (seed: u64) {
  var rng = random.new(seed), now = 10ms, output = Output {}
  pace = Repeat { delay: 4ms, interval: 3ms }
  var first = any_settings(edit rng)
  set_repeat(edit first, pace)
  var filter = Filter.new(first)
  for _ in 0..300 {
    var step = any_step(edit rng)
    if edit step is :change(settings) { set_repeat(edit settings, pace) }
    if step is :wait(ms) { now += ms * ms * 1ms }
    output.append(perform(edit filter, step, now - rng.below(4) * 1ms, false))
  }

  // With sticky modifiers off, taking one's hands off the keyboard leaves nothing down.
  output.append(filter.change_settings(now, Settings { ..filter.settings, sticky: :off }))
  for key in keys { output.append(filter.feed(RawEvent.up(now, key))) }
  expect filter.next_deadline() is none

  var down = Set<KeyId>()
  for index, event in output.events {
    expect down.has(event.key) == (event.action is not :down)
    if event.action is :up { down.swap_remove(event.key) } else { down.add(event.key) }
    expect event.modifiers == Modifier.all.filter(it => down.has(:modifier(it)))
    if event.action is :repeat {
      stroke = output.events[..index].last_where(it => it.action is not :up) else panic("no press")
      expect stroke.key == event.key and stroke.modifiers == event.modifiers
      expect event.at - stroke.at >= if stroke.action is :down { pace.delay } else { pace.interval }
    }
  }

  expect down.is_empty()
  expect output.events.map(event => event.at).is_sorted()
  expect output.cues.map(cue => cue.at).is_sorted()
}
