// Turns raw key events into clean events and cues.
import ./contacts { Contacts }
import ./keys { KeyEvent, KeyId, Modifier, Output, RawEvent, Time, deadline }
import ./latch { Latch, after_own_press, cue_for }
import ./outbox { Outbox }
import ./settings { Pause, Settings }

// The key that will repeat if it's still held when it's due.
data Repeating { code: u32, due: Time }

// The filter for one person's keyboard. It never reads a clock, so each call is told the time.
pub type Filter {
  pub readonly settings: Settings,
  now: Time,
  contacts: Contacts,
  latches: [Latch; 8],  // One for each Modifier, in order.
  repeating: Repeating? = none,
  outbox: Outbox,
}
  claim every pub method {
    if (old self).is_sound() { @is_sound() }
  }

pub fn Filter.new(settings: Settings) -> Filter {
  claim result.is_sound() and result.sent() == []
  claim every key: KeyId { not result.is_pressed(key) }

  Filter { settings, now: 0s, contacts: Contacts.new(), latches: [:off; 8], outbox: Outbox.new() }
}

// Takes one event from the keyboard, after doing whatever was due by its time. A down for a key
// that's already down, such as the system's own repeat, is ignored, and so is an up for a key that
// isn't.
pub fn Filter.feed(edit self, event: RawEvent) -> Output {
  claim if (old self).is_sound() { @sent() == (old self).sent() + result.events }
  claim every key: KeyId {
    @is_pressed(key) == if key == event.key { event.is_down } else { (old self).is_pressed(key) }
  }

  @catch_up(event.at)
  if event.is_down { @touch(event.key) } else { @lift(event.key) }
  @outbox.drain()
}

// When to call `advance` if no event comes first, or none if the filter isn't waiting for anything.
pub fn Filter.next_deadline(self) -> Time? {
  candidate = @contacts.next_candidate(@settings.slow) else return @repeating?.due
  if @repeating is some(repeating) { min(candidate.due, repeating.due) } else { candidate.due }
}

// Does whatever is due by now.
pub fn Filter.advance(edit self, now: Time) -> Output {
  claim if (old self).is_sound() { @sent() == (old self).sent() + result.events }
  claim every key: KeyId { @is_pressed(key) == (old self).is_pressed(key) }

  @catch_up(now)
  @outbox.drain()
}

// Feeds a recording, calling `advance` at each deadline as a live caller would. It stops at the
// time of the last event.
pub fn Filter.replay(edit self, events: [RawEvent]) -> Output {
  var output = Output {}
  for event in events {
    while @next_deadline() is some(due) and due < event.at { output.append(@advance(due)) }
    output.append(@feed(event))
  }

  output
}

// Does whatever was due under the old settings, and then switches to the new ones. Keys that are
// held stay down until they're released, and latches stay unless the new settings rule them out.
pub fn Filter.change_settings(edit self, now: Time, settings: Settings) -> Output {
  claim if (old self).is_sound() { @sent() == (old self).sent() + result.events }
  claim every key: KeyId { @is_pressed(key) == (old self).is_pressed(key) }
  claim @settings == settings

  @catch_up(now)
  before = replace(edit @settings, settings)
  @change_latches(latch => latch.under(settings.sticky))
  if settings.repeat != before.repeat and @repeating is some(repeating) {
    @schedule_repeat(repeating.code, settings.repeat?.delay)
  }

  // A press that's waiting may have been held long enough for the new threshold.
  @catch_up(now)
  @outbox.drain()
}

// Lets go of every key, latch and lock, and presses nothing. Call it when key events may be missed,
// as when a window loses the focus or the keyboard is unplugged.
pub fn Filter.release_all(edit self, now: Time) -> Output {
  claim if (old self).is_sound() { @sent() == (old self).sent() + result.events }
  claim every key: KeyId { not @is_pressed(key) }
  claim if (old self).is_sound() {
    every key: KeyId { not @is_down(key) }
  }

  @now = max(@now, now)
  for key in @contacts.keys() { @lift(key) }
  @change_latches(_ => :off)
  @outbox.drain()
}

// Whether the events that were returned so far have left this key down.
pub fn Filter.is_down(self, key: KeyId) -> Bool { @outbox.is_down(key) }

// Whether the modifier is waiting to apply to the next accepted key.
pub fn Filter.is_latched(self, modifier: Modifier) -> Bool { @latch(modifier) is :latched }

pub fn Filter.is_locked(self, modifier: Modifier) -> Bool { @latch(modifier) is :locked }

fn Filter.latch(self, modifier: Modifier) -> Latch { @latches[Int(modifier)] }

// An event can be stamped just before a time that the filter has already been told. Refusing it
// could lose a release, so it counts as happening at the latest time so far.
fn Filter.catch_up(edit self, time: Time) {
  claim if (old self).is_in_step() { @is_in_step() }
  claim every key: KeyId { @is_pressed(key) == (old self).is_pressed(key) }

  end = max(@now, time)
  while @contacts.next_candidate(@settings.slow) is some(candidate) and candidate.due <= end {
    @now = max(@now, candidate.due)
    @accept(candidate.key)
  }

  @now = end
  @repeat_if_due()
}

// Repeats that were missed are skipped, so a program that stalls doesn't get a burst of them.
fn Filter.repeat_if_due(edit self) {
  if @repeating is some(repeating) and repeating.due <= @now {
    code = repeating.code
    @outbox.repeat(@now, :code(code))
    @schedule_repeat(code, @settings.repeat?.interval)
  }
}

fn Filter.schedule_repeat(edit self, code: u32, pause: Pause?) {
  @repeating = none
  if pause is some(wait) and deadline(@now, wait) is some(due) {
    @repeating = Repeating { code, due }
  }
}

fn Filter.touch(edit self, key: KeyId) {
  contact = @contacts.touch(key, @now, @settings.bounce) else return
  if contact is :bounced { return @outbox.cue(@now, key, :bounced) }
  if @settings.slow == 0s { @accept(key) } else { @outbox.cue(@now, key, :waiting) }
}

fn Filter.accept(edit self, key: KeyId) {
  claim if (old self).is_in_step() { @is_in_step() }

  @contacts.accept(key)
  @outbox.cue(@now, key, :accepted)

  // The modifiers that the previous key had must come up before this one goes down.
  @change_latches(latch => latch.after_press(key))
  @sync(key)
  match key {
    :modifier(modifier) => {
      @set_latch(modifier, after_own_press(@latch(modifier), @settings.sticky))
      @repeating = none
    }
    :code(code) => @schedule_repeat(code, @settings.repeat?.delay)
  }
}

fn Filter.lift(edit self, key: KeyId) {
  claim if (old self).is_in_step() { @is_in_step() }

  contact = @contacts.lift(key, @now) else return
  match contact {
    :waiting(_) => @outbox.cue(@now, key, :too_brief)
    :bounced => {}
    :accepted => {
      @sync(key)
      @change_latches(latch => latch.after_release(key))
    }
  }
}

fn Filter.change_latches(edit self, change: pure fn(Latch) -> Latch) {
  claim every modifier: Modifier { @latch(modifier) == change((old self).latch(modifier)) }
  claim every key: KeyId {
    if (old self).is_synced(key) { @is_synced(key) }
  }

  claim @repeating is none or @repeating == old @repeating

  for modifier in Modifier.all { @set_latch(modifier, change(@latch(modifier))) }
}

fn Filter.set_latch(edit self, modifier: Modifier, latch: Latch) {
  claim every other: Modifier {
    @latch(other) == if other == modifier { latch } else { (old self).latch(other) }
  }

  claim every key: KeyId {
    if (old self).is_synced(key) { @is_synced(key) }
  }

  claim @repeating is none or @repeating == old @repeating

  before = replace(edit @latches[Int(modifier)], latch)
  if latch == before { return }
  if cue_for(before, latch) is some(kind) { @outbox.cue(@now, :modifier(modifier), kind) }
  @sync(:modifier(modifier))
}

fn Filter.should_be_down(self, key: KeyId) -> Bool {
  @contacts.is_held(key) or key is :modifier(modifier) and @latch(modifier) is not :off
}

// Tells the receiver if a key is no longer in the position that it should be.
fn Filter.sync(edit self, key: KeyId) {
  is_down = @should_be_down(key)
  if is_down == @outbox.is_down(key) { return }
  @outbox.set_down(@now, key, is_down)

  // A repeat ends with its key, and when the modifiers change, or Control+Z could turn into "zzz".
  if key is :modifier(_) or @repeating is some(repeating) and key == :code(repeating.code) {
    @repeating = none
  }
}

// The claims above are written in terms of these definitions, which are never compiled.

// Every event that the filter has returned.
pub spec fn Filter.sent(self) -> [KeyEvent] { @outbox.drained }

// Whether the keyboard's last word was that the key is down.
pub spec fn Filter.is_pressed(self, key: KeyId) -> Bool { @contacts.has(key) }

// This holds of every filter between calls.
pub spec fn Filter.is_sound(self) -> Bool {
  @is_in_step() and @outbox.output.events == [] and @outbox.output.cues == []
}

// Whatever is down has a reason to be, which a release or the present settings can end.
spec fn Filter.is_in_step(self) -> Bool {
  (every key: KeyId { @is_synced(key) })
    and (every modifier: Modifier { @has_reason(@latch(modifier)) })
    and (if @repeating is some(repeating) { @contacts.is_held(:code(repeating.code)) })
}

spec fn Filter.is_synced(self, key: KeyId) -> Bool { @is_down(key) == @should_be_down(key) }

spec fn Filter.has_reason(self, latch: Latch) -> Bool {
  match latch {
    :off => true
    :latched => @settings.sticky is not :off
    :applied(code) => @contacts.is_held(:code(code))
    :locked => @settings.sticky is :latch_or_lock
  }
}
