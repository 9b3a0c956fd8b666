// Turns raw key events into clean events and cues.
import ./keys { KeyId, Output, RawEvent, Time }
import ./outbox { Outbox }

// The filter for one person's keyboard. It never reads a clock, so each call is told the time.
pub type Filter { now: Time, held: Set<KeyId>, outbox: Outbox }

pub fn Filter.new() -> Filter { Filter { now: 0s, held: Set(), outbox: Outbox.new() } }

// Takes one event from the keyboard. A down for a key that's already down, such as the system's own
// repeat, is ignored, and so is an up for a key that isn't.
pub fn Filter.feed(edit self, event: RawEvent) -> Output {
  @catch_up(event.at)
  if event.is_down { @touch(event.key) } else { @lift(event.key) }
  @outbox.drain()
}

// Lets go of every key. Call it when key events may be missed, as when a window loses the focus or
// the keyboard is unplugged.
pub fn Filter.release_all(edit self, now: Time) -> Output {
  @now = max(@now, now)
  for key in @held.keys() { @lift(key) }
  @outbox.drain()
}

// Whether the events that were returned so far have left this key down.
pub fn Filter.is_down(self, key: KeyId) -> Bool { @outbox.is_down(key) }

// An event can be stamped just before a time that the filter has already been told. Refusing it
// could lose a release, so it counts as happening at the latest time so far.
fn Filter.catch_up(edit self, now: Time) { @now = max(@now, now) }

fn Filter.touch(edit self, key: KeyId) {
  if not @held.add(key) { return }
  @outbox.cue(@now, key, :accepted)
  @outbox.set_down(@now, key, true)
}

fn Filter.lift(edit self, key: KeyId) {
  if @held.swap_remove(key) { @outbox.set_down(@now, key, false) }
}
