// Laws about several calls. This file is only here for its proofs.
import ./src/filter { Filter }
import ./src/keys { KeyEvent, KeyId, RawEvent, Time }
import ./src/outbox { leaves_down }
import ./src/settings { Settings }

pub type Call = feed(RawEvent) | advance(Time) | change_settings(Time, Settings) | release_all(Time)

// No key is ever stuck. After any calls at all, if the person's hands are off the keyboard, then
// the events have left nothing down but latches and locks that the latest settings allow.
pub fn no_key_is_stuck(first_settings: Settings, calls: [Call]) -> ProofOnly<Bool> {
  claim result

  var filter = Filter.new(first_settings), settings = first_settings
  var pressed = Set<KeyId>(), received = List<KeyEvent>()
  for call in calls {
    invariant filter.is_sound() and filter.sent() == received and filter.settings == settings
    invariant every key: KeyId { filter.is_pressed(key) == pressed.has(key) }

    output = match call {
      :feed(event) => {
        if event.is_down { pressed.add(event.key) } else { pressed.swap_remove(event.key) }
        filter.feed(event)
      }
      :advance(now) => filter.advance(now)
      :change_settings(now, changed) => {
        settings = changed
        filter.change_settings(now, changed)
      }
      :release_all(now) => {
        pressed.clear()
        filter.release_all(now)
      }
    }

    received += output.events
  }

  proof_only(
    every key: KeyId {
      if leaves_down(received, key) and not pressed.has(key) {
        key is :modifier(modifier)
          and (not pressed.is_empty()
            or filter.is_latched(modifier) and settings.sticky is not :off
            or filter.is_locked(modifier) and settings.sticky is :latch_or_lock)
      }
    }
  )
}
