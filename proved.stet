// Laws about several calls. This file is only here for its proofs.
import ./src/filter {
  Filter, keeps_latch_rule, keeps_pace, latch_is_on_first_press, leaves_pressed, presses,
  returns_all,
}
import ./src/keys { KeyEvent, KeyId, Modifier, Output, RawEvent, Time }
import ./src/latch_rule { accepts }
import ./src/outbox { is_clean, leaves_down, strokes_in, verdicts_in }
import ./src/press_rule { has_same_times, only_its_timings_matter }
import ./src/repeat_rule { has_same_paces, is_paced, stays_paced }
import ./src/settings { Settings, Timings }

pub type Call =
  | feed(RawEvent)
  | advance(Time)
  | replay(List<RawEvent>)
  | change_settings(Time, Settings)
  | release_all(Time)

// Makes a call, and says what the laws need to know of it, whichever it is.
fn perform(edit filter: Filter, call: Call) -> Output {
  claim returns_all(old filter, filter, result)
  claim if (old filter).is_sound() { filter.is_sound() and keeps_pace(old filter, filter) }

  claim identical(
    filter.settings,
    if call is :change_settings(_, settings) { settings } else { old filter.settings },
  )

  claim if has_same_paces(old filter.settings, filter.settings) {
    filter.pace_set_at == old filter.pace_set_at
  }

  claim every modifier: Modifier {
    if (old filter).is_sound() and leaves_alone(old filter, call, result, modifier) {
      keeps_latch_rule(old filter, filter, modifier)
        and filter.is_held(:modifier(modifier))
          == ((old filter).is_held(:modifier(modifier)) and not releases(call, :modifier(modifier)))
    }
  }

  output = match call {
    :feed(event) => filter.feed(event)
    :advance(now) => filter.advance(now)
    :replay(events) => filter.replay(events)
    :change_settings(now, settings) => filter.change_settings(now, settings)
    :release_all(now) => filter.release_all(now)
  }

  prove every key: KeyId {
    if not accepts(output.cues, key) { not accepts(verdicts_in(output.cues), key) }
  }

  output
}

spec fn leaves_alone(before: Filter, call: Call, output: Output, modifier: Modifier) -> Bool {
  keeps_latches(call)
    and not before.is_locked(modifier)
    and not accepts(output.cues, :modifier(modifier))
    and not (before.is_held(:modifier(modifier)) and call is :replay(_))
}

spec fn releases(call: Call, key: KeyId) -> Bool {
  call is :feed(event) and event.key == key and not event.is_down
}

fn keeps_latches(call: Call) -> Bool {
  not (call is :release_all(_) or call is :change_settings(_, settings) and settings.sticky is :off)
}

fn note_presses(edit pressed: Set<KeyId>, events: [RawEvent]) {
  claim every key: KeyId {
    pressed.has(key) == leaves_pressed(events, key, (old pressed).has(key))
  }

  for event in events {
    if event.is_down { pressed.add(event.key) } else { pressed.swap_remove(event.key) }
  }
}

// No key is ever stuck. After any calls at all, if the person's hands are off the keyboard, then
// the events have left nothing down but latches and locks that the latest settings allow.
pub fn no_key_is_stuck(first_settings: Settings, calls: [Call]) -> ProofOnly<Bool> {
  claim result

  var filter = Filter.new(first_settings), settings = first_settings
  var pressed = Set<KeyId>(), received = List<KeyEvent>()
  for call in calls {
    invariant filter.is_sound() and filter.sent() == received and filter.settings == settings
    invariant every key: KeyId { filter.is_pressed(key) == pressed.has(key) }

    output = match call {
      :feed(event) => {
        note_presses(edit pressed, [event])
        filter.feed(event)
      }
      :advance(now) => filter.advance(now)
      :replay(events) => {
        note_presses(edit pressed, events)
        filter.replay(events)
      }
      :change_settings(now, changed) => {
        settings = changed
        filter.change_settings(now, changed)
      }
      :release_all(now) => {
        pressed.clear()
        filter.release_all(now)
      }
    }

    received += output.events
  }

  proof_only(
    is_clean(received) and every key: KeyId {
      if leaves_down(received, key) and not pressed.has(key) {
        key is :modifier(modifier)
          and (not pressed.is_empty()
            or filter.is_latched(modifier) and settings.sticky is not :off
            or filter.is_locked(modifier) and settings.sticky is :latch_or_lock)
      }
    }
  )
}

// A latch applies to exactly one accepted key, however many calls it takes to type one, and
// whatever is rejected on the way, including the modifier's own key. The only other keys that get
// the modifier are those that are typed before an accepted press of it comes up.
pub fn latch_applies_once(
  take start: Filter,
  modifier: Modifier,
  calls: [Call],
) -> ProofOnly<Bool> {
  proved require start.is_sound() and not start.is_locked(modifier)

  // A replay's output doesn't show when in it a held modifier came up.
  proved require not start.is_held(:modifier(modifier))
    or every call in calls { call is not :replay(_) }

  claim result

  own: KeyId = :modifier(modifier)
  spec was_latched = start.is_latched(modifier)
  spec start_was_held = start.is_held(own)
  spec var is_held = start_was_held
  spec var typed = List<KeyEvent>()
  spec var typed_while_held = 0
  var filter = start
  for call in calls {
    invariant filter.is_sound()
      and not filter.is_locked(modifier)
      and filter.is_held(own) == is_held
    invariant if is_held { start_was_held }
    invariant typed_while_held <= typed.size and if is_held { typed_while_held == typed.size }

    // The law holds after each call.
    invariant filter.is_latched(modifier) == (was_latched and typed.size == 0)
      and has_modifier_once(typed, modifier, was_latched, typed_while_held)

    if not keeps_latches(call) { break }
    spec before = filter
    output = perform(edit filter, call)
    if output.cues.any(cue => cue.key == own and cue.kind is :accepted) { return proof_only(true) }

    proof latch_is_on_first_press(before, filter, output, modifier)
    spec typed += presses(output.events)
    spec typed_while_held = if is_held { typed.size } else { typed_while_held }
    spec is_held = is_held and not releases(call, own)
  }

  proof_only(
    filter.is_latched(modifier) == (was_latched and typed.size == 0)
      and has_modifier_once(typed, modifier, was_latched, typed_while_held)
  )
}

spec fn has_modifier_once(
  typed: [KeyEvent],
  modifier: Modifier,
  was_latched: Bool,
  typed_while_held: Int,
) -> Bool {
  every index, press in typed {
    press.modifiers.has(modifier) == (was_latched and index == 0 or index < typed_while_held)
  }
}

// A press is typed once, as soon as it has lasted for its key's slow-key time, unless it's a
// bounce. A briefer one types nothing. It makes no difference what other keys do in the meantime,
// or whether the caller wakes at the deadline.
pub fn press_counts_if_meant(
  take start: Filter,
  code: u32,
  down: Time,
  meanwhile: [Call],
  up: Time,
) -> ProofOnly<Bool> {
  proved require start.is_sound()
    and not start.is_pressed(:code(code))
    and start.time() <= down <= up
  proved require every call in meanwhile {
    call is :advance(now) and now <= up
      or call is :feed(event) and event.at <= up and (event.key != :code(code) or event.is_down)
  }

  claim result

  key: KeyId = :code(code)
  spec settings = start.settings
  spec slow = settings.slow_for(key)
  spec typed = start.typed_at(key)
  spec released = start.released_at(key)
  spec is_bounce = released is some(at) and down - at < settings.bounce_for(key)
  spec is_brief = up - down < slow

  var filter = start
  _ = filter.feed(RawEvent.down(down, key))
  for call in meanwhile {
    invariant filter.is_sound()
      and identical(filter.settings, settings)
      and down <= filter.time() <= up
    invariant filter.is_pressed(key) and filter.released_at(key) == released
    invariant filter.is_held(key) == (not is_bounce and filter.time() - down >= slow)
    invariant filter.waiting_since(key)
      == if is_bounce or filter.is_held(key) { none } else { down }
    invariant filter.typed_at(key)
      == if filter.is_held(key) { typed + [down + slow] } else { typed }

    if call is :feed(event) { _ = filter.feed(event) }
    if call is :advance(now) { _ = filter.advance(now) }
  }

  _ = filter.feed(RawEvent.up(up, key))
  proof_only(
    filter.typed_at(key) == (if is_bounce or is_brief { typed } else { typed + [down + slow] })
      and filter.released_at(key) == if is_brief and not is_bounce { released } else { up }
  )
}

// One key's own timings never change whether or when a press of another key is accepted. Two
// filters get the same calls, except that in the second, `key` has other timings at first and at
// each change.
pub fn own_timings_leave_others_alone(
  settings: Settings,
  key: KeyId,
  first: Timings?,
  calls: [(Call, Timings?)],
  other: KeyId,
) -> ProofOnly<Bool> {
  proved require other != key

  claim result

  var filter = Filter.new(settings), twin = Filter.new(with_timings(settings, key, first))
  for (call, timings) in calls {
    invariant filter.is_sound() and twin.is_sound()
    invariant has_same_times(filter.settings, twin.settings, other)
    invariant filter.key_history(other) == twin.key_history(other)

    match call {
      :feed(event) => _ = (filter.feed(event), twin.feed(event))
      :advance(now) => _ = (filter.advance(now), twin.advance(now))
      :replay(events) => {
        proof only_its_timings_matter(
          filter.key_history(other),
          events,
          filter.settings,
          twin.settings,
        )
        _ = (filter.replay(events), twin.replay(events))
      }
      :change_settings(now, changed) => {
        _ = filter.change_settings(now, changed)
        _ = twin.change_settings(now, with_timings(changed, key, timings))
      }
      :release_all(now) => _ = (filter.release_all(now), twin.release_all(now))
    }
  }

  proof_only(filter.key_history(other) == twin.key_history(other))
}

fn with_timings(take settings: Settings, key: KeyId, timings: Timings?) -> Settings {
  var changed = settings
  if timings is some(own) { changed.own[key] = own } else { changed.own.swap_remove(key) }
  changed
}

// For as long as the person keeps their paces, no repeat comes sooner than the delay after its
// press, or the interval after the repeat before it, however late the calls are and however they're
// stamped.
pub fn repeats_keep_their_pace(settings: Settings, calls: [Call]) -> ProofOnly<Bool> {
  proved require every call in calls {
    if call is :change_settings(_, changed) { has_same_paces(changed, settings) }
  }

  claim result

  var filter = Filter.new(settings), received = List<KeyEvent>()
  for call in calls {
    invariant has_same_paces(filter.settings, settings) and filter.pace_set_at == 0s
    invariant filter.strokes() == strokes_in(received)

    // Each call keeps the pace from where the one before it left off.
    invariant filter.is_sound() and is_paced(filter.strokes(), 0, settings, 0s)

    spec earlier = filter.strokes()
    received += perform(edit filter, call).events

    // Without this step the search takes over a minute.
    proof stays_paced(earlier, filter.strokes(), 0, settings, 0s)
  }

  proof_only(is_never_early(strokes_in(received), settings))
}

spec fn is_never_early(strokes: [KeyEvent], settings: Settings) -> Bool {
  every index, stroke in strokes {
    if stroke.action is :repeat {
      settings.repeat_for(stroke.key) is some(chosen)
        and index > 0
        and stroke.key == strokes[index - 1].key
        and stroke.at - strokes[index - 1].at
          >= if strokes[index - 1].action is :down { chosen.delay } else { chosen.interval }
    }
  }
}
