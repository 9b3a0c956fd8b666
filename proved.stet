// Laws about several calls. This file is only here for its proofs.
import ./src/filter { Filter, presses }
import ./src/keys { KeyEvent, KeyId, Modifier, Output, RawEvent, Time }
import ./src/latch_rule { accepts }
import ./src/outbox { leaves_down, strokes_in }
import ./src/repeat_rule { is_paced }
import ./src/settings { Settings }

pub type Call = feed(RawEvent) | advance(Time) | change_settings(Time, Settings) | release_all(Time)

// A latched modifier applies to the first key that's typed, and to no other, and it stays latched
// until then. One that's held applies to every key, but not one whose key is a bounce or a brush.
spec fn keeps_latch_rule(
  before: Filter,
  after: Filter,
  output: Output,
  modifier: Modifier,
) -> Bool {
  own: KeyId = :modifier(modifier)
  typed = presses(output.events)
  if before.is_sound() and not before.is_locked(modifier) and not accepts(output.cues, own) {
    not after.is_locked(modifier)
      and after.is_held(own) == (before.is_held(own) and after.is_pressed(own))
      and after.is_latched(modifier) == (before.is_latched(modifier) and typed.size == 0)
      and every index, press in typed {
        press.modifiers.has(modifier)
          == (before.is_held(own) or before.is_latched(modifier) and index == 0)
      }
  }
}

fn perform(edit filter: Filter, call: Call) -> Output {
  claim if (old filter).is_sound() { filter.is_sound() }
  claim every modifier: Modifier {
    if keeps_latches(call) { keeps_latch_rule(old filter, filter, result, modifier) }
  }

  match call {
    :feed(event) => filter.feed(event)
    :advance(now) => filter.advance(now)
    :change_settings(now, settings) => filter.change_settings(now, settings)
    :release_all(now) => filter.release_all(now)
  }
}

fn keeps_latches(call: Call) -> Bool {
  not (call is :release_all(_) or call is :change_settings(_, settings) and settings.sticky is :off)
}

// No key is ever stuck. After any calls at all, if the person's hands are off the keyboard, then
// the events have left nothing down but latches and locks that the latest settings allow.
pub fn no_key_is_stuck(first_settings: Settings, calls: [Call]) -> ProofOnly<Bool> {
  claim result

  var filter = Filter.new(first_settings), settings = first_settings
  var pressed = Set<KeyId>(), received = List<KeyEvent>()
  for call in calls {
    invariant filter.is_sound() and filter.sent() == received and filter.settings == settings
    invariant every key: KeyId { filter.is_pressed(key) == pressed.has(key) }

    output = match call {
      :feed(event) => {
        if event.is_down { pressed.add(event.key) } else { pressed.swap_remove(event.key) }
        filter.feed(event)
      }
      :advance(now) => filter.advance(now)
      :change_settings(now, changed) => {
        settings = changed
        filter.change_settings(now, changed)
      }
      :release_all(now) => {
        pressed.clear()
        filter.release_all(now)
      }
    }

    received += output.events
  }

  proof_only(
    every key: KeyId {
      if leaves_down(received, key) and not pressed.has(key) {
        key is :modifier(modifier)
          and (not pressed.is_empty()
            or filter.is_latched(modifier) and settings.sticky is not :off
            or filter.is_locked(modifier) and settings.sticky is :latch_or_lock)
      }
    }
  )
}

// A latch applies to exactly one accepted key, however many calls it takes to type one, and
// whatever is rejected on the way, including the modifier's own key. The only other keys that get
// the modifier are those that are typed before an accepted press of it comes up.
pub fn latch_applies_once(
  take start: Filter,
  modifier: Modifier,
  calls: [Call],
) -> ProofOnly<Bool> {
  proved require start.is_sound() and not start.is_locked(modifier)

  claim result

  own: KeyId = :modifier(modifier)
  spec was_latched = start.is_latched(modifier)
  spec var is_held = start.is_held(own)
  spec var typed = List<KeyEvent>()
  spec var typed_while_held = 0
  var filter = start
  for call in calls {
    invariant filter.is_sound()
      and not filter.is_locked(modifier)
      and filter.is_held(own) == is_held
    invariant filter.is_latched(modifier) == (was_latched and typed.size == 0)
    invariant typed_while_held <= typed.size and if is_held { typed_while_held == typed.size }
    invariant every index, press in typed {
      press.modifiers.has(modifier) == (was_latched and index == 0 or index < typed_while_held)
    }

    if not keeps_latches(call) { break }
    output = perform(edit filter, call)
    if output.cues.any(cue => cue.key == own and cue.kind is :accepted) { return proof_only(true) }

    spec typed += presses(output.events)
    spec typed_while_held = if is_held { typed.size } else { typed_while_held }
    spec is_held = is_held and not (call is :feed(event) and event.key == own and not event.is_down)
  }

  proof_only(
    filter.is_latched(modifier) == (was_latched and typed.size == 0)
      and every index,
    press in typed {
      press.modifiers.has(modifier) == (was_latched and index == 0 or index < typed_while_held)
    },
  )
}

// A press is typed once, as soon as it has lasted for the slow-key time, unless it's a bounce. A
// briefer one types nothing. It makes no difference what other keys do in the meantime, or whether
// the caller wakes at the deadline.
pub fn press_counts_if_meant(
  take start: Filter,
  code: u32,
  down: Time,
  meanwhile: [Call],
  up: Time,
) -> ProofOnly<Bool> {
  proved require start.is_sound()
    and not start.is_pressed(:code(code))
    and start.time() <= down <= up
  proved require every call in meanwhile {
    call is :advance(now) and now <= up
      or call is :feed(event) and event.at <= up and (event.key != :code(code) or event.is_down)
  }

  claim result

  key: KeyId = :code(code)
  settings = start.settings
  spec typed = start.typed_at(key)
  spec released = start.released_at(key)
  spec is_bounce = released is some(at) and down - at < settings.bounce
  spec is_brief = up - down < settings.slow

  var filter = start
  _ = filter.feed(RawEvent.down(down, key))
  for call in meanwhile {
    invariant filter.is_sound() and filter.settings == settings and down <= filter.time() <= up
    invariant filter.is_pressed(key) and filter.released_at(key) == released
    invariant filter.is_held(key) == (not is_bounce and filter.time() - down >= settings.slow)
    invariant filter.waiting_since(key)
      == if is_bounce or filter.is_held(key) { none } else { down }
    invariant filter.typed_at(key)
      == if filter.is_held(key) { typed + [down + settings.slow] } else { typed }

    _ = perform(edit filter, call)
  }

  _ = filter.feed(RawEvent.up(up, key))
  proof_only(
    filter.typed_at(key)
        == (if is_bounce or is_brief { typed } else { typed + [down + settings.slow] })
      and filter.released_at(key) == if is_brief and not is_bounce { released } else { up }
  )
}

// For as long as the person keeps their pace, no repeat comes sooner than the delay after its
// press, or the interval after the repeat before it, however late the calls are and however they're
// stamped.
pub fn repeats_keep_their_pace(settings: Settings, calls: [Call]) -> ProofOnly<Bool> {
  proved require every call in calls {
    if call is :change_settings(_, changed) { changed.repeat == settings.repeat }
  }

  claim result

  var filter = Filter.new(settings), received = List<KeyEvent>()
  for call in calls {
    invariant filter.is_sound() and filter.sent() == received
    invariant filter.settings.repeat == settings.repeat and filter.pace_set_at == 0s
    invariant is_paced(strokes_in(received), 0, settings.repeat, 0s)

    received += perform(edit filter, call).events
  }

  spec strokes = strokes_in(received)
  proof_only(
    every index,
    stroke in strokes {
      if stroke.action is :repeat {
        settings.repeat is some(pace)
          and index > 0
          and stroke.key == strokes[index - 1].key
          and stroke.at - strokes[index - 1].at
            >= if strokes[index - 1].action is :down { pace.delay } else { pace.interval }
      }
    },
  )
}
