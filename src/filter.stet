// Turns raw key events into clean events and cues.
import ./contacts { Contacts }
import ./keys { KeyId, Output, RawEvent, Time }
import ./outbox { Outbox }
import ./settings { Settings }

// The filter for one person's keyboard. It never reads a clock, so each call is told the time.
pub type Filter { pub readonly settings: Settings, now: Time, contacts: Contacts, outbox: Outbox }

pub fn Filter.new(settings: Settings) -> Filter {
  Filter { settings, now: 0s, contacts: Contacts.new(), outbox: Outbox.new() }
}

// Takes one event from the keyboard, after doing whatever was due by its time. A down for a key
// that's already down, such as the system's own repeat, is ignored, and so is an up for a key that
// isn't.
pub fn Filter.feed(edit self, event: RawEvent) -> Output {
  @catch_up(event.at)
  if event.is_down { @touch(event.key) } else { @lift(event.key) }
  @outbox.drain()
}

// When to call `advance` if no event comes first, or none if the filter isn't waiting for anything.
pub fn Filter.next_deadline(self) -> Time? { @contacts.next_candidate(@settings.slow)?.due }

// Does whatever is due by now.
pub fn Filter.advance(edit self, now: Time) -> Output {
  @catch_up(now)
  @outbox.drain()
}

// Lets go of every key, and presses none. Call it when key events may be missed, as when a window
// loses the focus or the keyboard is unplugged.
pub fn Filter.release_all(edit self, now: Time) -> Output {
  @now = max(@now, now)
  for key in @contacts.keys() { @lift(key) }
  @outbox.drain()
}

// Whether the events that were returned so far have left this key down.
pub fn Filter.is_down(self, key: KeyId) -> Bool { @outbox.is_down(key) }

// An event can be stamped just before a time that the filter has already been told. Refusing it
// could lose a release, so it counts as happening at the latest time so far.
fn Filter.catch_up(edit self, time: Time) {
  end = max(@now, time)
  while @contacts.next_candidate(@settings.slow) is some(candidate) and candidate.due <= end {
    @now = max(@now, candidate.due)
    @accept(candidate.key)
  }

  @now = end
}

fn Filter.touch(edit self, key: KeyId) {
  contact = @contacts.touch(key, @now, @settings.bounce) else return
  if contact is :bounced { return @outbox.cue(@now, key, :bounced) }
  if @settings.slow == 0s { @accept(key) } else { @outbox.cue(@now, key, :waiting) }
}

fn Filter.accept(edit self, key: KeyId) {
  @contacts.accept(key)
  @outbox.cue(@now, key, :accepted)
  @outbox.set_down(@now, key, true)
}

fn Filter.lift(edit self, key: KeyId) {
  contact = @contacts.lift(key, @now) else return
  match contact {
    :waiting(_) => @outbox.cue(@now, key, :too_brief)
    :bounced => {}
    :accepted => @outbox.set_down(@now, key, false)
  }
}
