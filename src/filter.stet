// Turns raw key events into clean events and cues.
part filter_terms

import ./contacts { Contacts }
import ./keys { Cue, KeyEvent, KeyId, Modifier, Output, RawEvent, Time, deadline }
import ./latch { Latch, after_own_press, cue_for }
import ./outbox { Outbox }
import ./settings { Pause, Settings }

// The key that will repeat if it's still held when it's due.
data Repeating { code: u32, due: Time }

// The filter for one person's keyboard. It never reads a clock, so each call is told the time.
pub type Filter {
  pub readonly settings: Settings,
  now: Time,
  contacts: Contacts,
  latches: [Latch; 8],  // One for each Modifier, in order.
  repeating: Repeating? = none,
  outbox: Outbox,
}
  claim every pub method {
    if (old self).is_sound() { @is_sound() }
  }

pub fn Filter.new(settings: Settings) -> Filter {
  claim result.is_sound() and result.sent() == []
  claim every key: KeyId { not result.is_pressed(key) }

  Filter { settings, now: 0s, contacts: Contacts.new(), latches: [:off; 8], outbox: Outbox.new() }
}

// Takes one event from the keyboard, after doing whatever was due by its time. A down for a key
// that's already down, such as the system's own repeat, is ignored, and so is an up for a key that
// isn't.
pub fn Filter.feed(edit self, event: RawEvent) -> Output {
  claim if (old self).is_sound() { @sent() == (old self).sent() + result.events }
  claim every key: KeyId {
    @is_pressed(key) == if key == event.key { event.is_down } else { (old self).is_pressed(key) }
  }

  claim every modifier: Modifier {
    if (old self).is_sound() and not (event.is_down and event.key == :modifier(modifier)) {
      keeps_latch_rule(old self, self, presses(result.events), modifier)
    }
  }

  // A call that accepts no key presses none, and leaves each latch as it was.
  claim if (old self).is_sound() and acceptances(result.cues) == 0 {
    presses(result.events) == [] and has_same_latches(old self, self)
  }

  @catch_up(event.at)
  if event.is_down { @touch(event.key) } else { @lift(event.key) }
  @outbox.drain()
}

// When to call `advance` if no event comes first, or none if the filter isn't waiting for anything.
pub fn Filter.next_deadline(self) -> Time? {
  candidate = @contacts.next_candidate(@settings.slow) else return @repeating?.due
  if @repeating is some(repeating) { min(candidate.due, repeating.due) } else { candidate.due }
}

// Does whatever is due by now.
pub fn Filter.advance(edit self, now: Time) -> Output {
  claim if (old self).is_sound() { @sent() == (old self).sent() + result.events }
  claim every key: KeyId { @is_pressed(key) == (old self).is_pressed(key) }

  claim every modifier: Modifier {
    if (old self).is_sound() {
      keeps_latch_rule(old self, self, presses(result.events), modifier)
    }
  }

  @catch_up(now)
  @outbox.drain()
}

// Feeds a recording, calling `advance` at each deadline as a live caller would. It stops at the
// time of the last event.
pub fn Filter.replay(edit self, events: [RawEvent]) -> Output {
  var output = Output {}
  for event in events {
    while @next_deadline() is some(due) and due < event.at { output.append(@advance(due)) }
    output.append(@feed(event))
  }

  output
}

// Does whatever was due under the old settings, and then switches to the new ones. Keys that are
// held stay down until they're released, and latches stay unless the new settings rule them out.
pub fn Filter.change_settings(edit self, now: Time, settings: Settings) -> Output {
  claim if (old self).is_sound() { @sent() == (old self).sent() + result.events }
  claim every key: KeyId { @is_pressed(key) == (old self).is_pressed(key) }
  claim @settings == settings

  claim every modifier: Modifier {
    if (old self).is_sound() and settings.sticky is not :off {
      keeps_latch_rule(old self, self, presses(result.events), modifier)
    }
  }

  @catch_up(now)
  before = replace(edit @settings, settings)
  @change_latches(latch => latch.under(settings.sticky))
  if settings.repeat != before.repeat and @repeating is some(repeating) {
    @schedule_repeat(repeating.code, settings.repeat?.delay)
  }

  // A press that's waiting may have been held long enough for the new threshold.
  @catch_up(now)
  @outbox.drain()
}

// Lets go of every key, latch and lock, and presses nothing. Call it when key events may be missed,
// as when a window loses the focus or the keyboard is unplugged.
pub fn Filter.release_all(edit self, now: Time) -> Output {
  claim if (old self).is_sound() { @sent() == (old self).sent() + result.events }
  claim every key: KeyId { not @is_pressed(key) }
  claim if (old self).is_sound() {
    every key: KeyId { not @is_down(key) }
  }

  @now = max(@now, now)
  for key in @contacts.keys() { @lift(key) }
  @change_latches(_ => :off)
  @outbox.drain()
}

// Whether the events that were returned so far have left this key down.
pub fn Filter.is_down(self, key: KeyId) -> Bool { @outbox.is_down(key) }

// Whether the modifier is waiting to apply to the next accepted key.
pub fn Filter.is_latched(self, modifier: Modifier) -> Bool { @latch(modifier) is :latched }

pub fn Filter.is_locked(self, modifier: Modifier) -> Bool { @latch(modifier) is :locked }

fn Filter.latch(self, modifier: Modifier) -> Latch { @latches[Int(modifier)] }

// An event can be stamped just before a time that the filter has already been told. Refusing it
// could lose a release, so it counts as happening at the latest time so far.
fn Filter.catch_up(edit self, time: Time) {
  claim if (old self).is_in_step() { @is_in_step() }
  claim every key: KeyId { @is_pressed(key) == (old self).is_pressed(key) }

  claim @presses_so_far() == (old self).presses_so_far() + @presses_since(old self)
  claim every modifier: Modifier {
    if (old self).is_in_step() {
      keeps_latch_rule(old self, self, @presses_since(old self), modifier)
    }
  }

  claim @acceptances_so_far() >= (old self).acceptances_so_far()
  claim if @acceptances_so_far() == (old self).acceptances_so_far() {
    @presses_so_far() == (old self).presses_so_far() and has_same_latches(old self, self)
  }

  end = max(@now, time)
  while @contacts.next_candidate(@settings.slow) is some(candidate) and candidate.due <= end {
    invariant if (old self).is_in_step() { @is_in_step() }
    invariant every key: KeyId { @is_pressed(key) == (old self).is_pressed(key) }
    invariant @presses_so_far() == (old self).presses_so_far() + @presses_since(old self)
    invariant every modifier: Modifier {
      if (old self).is_in_step() {
        keeps_latch_rule(old self, self, @presses_since(old self), modifier)
      }
    }

    @now = max(@now, candidate.due)
    @accept(candidate.key)
  }

  @now = end
  @repeat_if_due()
}

// Repeats that were missed are skipped, so a program that stalls doesn't get a burst of them.
fn Filter.repeat_if_due(edit self) {
  if @repeating is some(repeating) and repeating.due <= @now {
    code = repeating.code
    @outbox.repeat(@now, :code(code))
    @schedule_repeat(code, @settings.repeat?.interval)
  }
}

fn Filter.schedule_repeat(edit self, code: u32, pause: Pause?) {
  @repeating = none
  if pause is some(wait) and deadline(@now, wait) is some(due) {
    @repeating = Repeating { code, due }
  }
}

fn Filter.touch(edit self, key: KeyId) {
  contact = @contacts.touch(key, @now, @settings.bounce) else return
  if contact is :bounced { return @outbox.cue(@now, key, :bounced) }
  if @settings.slow == 0s { @accept(key) } else { @outbox.cue(@now, key, :waiting) }
}

fn Filter.accept(edit self, key: KeyId) {
  claim if (old self).is_in_step() { @is_in_step() }
  claim @acceptances_so_far() == (old self).acceptances_so_far() + 1

  claim @presses_so_far() == (old self).presses_so_far() + @presses_since(old self)

  // An ordinary key is given every latch, and uses them all up.
  claim if key is :code(_) and (old self).is_in_step() and not (old self).is_down(key) {
    @presses_so_far().last() is some(press)
      and @presses_so_far() == (old self).presses_so_far() + [press]
      and every modifier: Modifier {
        press.modifiers.has(modifier)
          == ((old self).is_latched(modifier)
            or (old self).is_locked(modifier)
            or @contacts.is_held(:modifier(modifier)))
      }
  }

  claim if key is :modifier(_) { @presses_so_far() == (old self).presses_so_far() }
  claim every modifier: Modifier {
    if key == :modifier(modifier) {
      @is_latched(modifier)
        == (@settings.sticky is not :off
          and not (old self).is_latched(modifier)
          and not (old self).is_locked(modifier))
    } else {
      @is_latched(modifier) == ((old self).is_latched(modifier) and key is :modifier(_))
        and @is_locked(modifier) == (old self).is_locked(modifier)
    }
  }

  @contacts.accept(key)
  @outbox.cue(@now, key, :accepted)

  // The modifiers that the previous key had must come up before this one goes down.
  @change_latches(latch => latch.after_press(key))
  spec before = self
  @sync(key)
  prove if key is :code(_) and not (old self).is_down(key) {
    @outbox.output.events.last() is some(press)
      and @outbox.output.events == before.outbox.output.events + [press]
      and @presses_so_far() == before.presses_so_far() + [press]
      and every modifier: Modifier {
        press.modifiers.has(modifier) == before.is_down(:modifier(modifier))
      }
  }

  match key {
    :modifier(modifier) => {
      @set_latch(modifier, after_own_press(@latch(modifier), @settings.sticky))
      @repeating = none
    }
    :code(code) => @schedule_repeat(code, @settings.repeat?.delay)
  }
}

fn Filter.lift(edit self, key: KeyId) {
  claim accepts_nothing(old self, self) and has_same_latches(old self, self)
  claim if (old self).is_in_step() { @is_in_step() }

  contact = @contacts.lift(key, @now) else return
  match contact {
    :waiting(_) => @outbox.cue(@now, key, :too_brief)
    :bounced => {}
    :accepted => {
      @sync(key)
      @change_latches(latch => latch.after_release(key))
    }
  }
}

fn Filter.change_latches(edit self, change: pure fn(Latch) -> Latch) {
  claim every modifier: Modifier { @latch(modifier) == change((old self).latch(modifier)) }
  claim every key: KeyId {
    if (old self).is_synced(key) { @is_synced(key) }
  }

  claim every code: u32 { @is_down(:code(code)) == (old self).is_down(:code(code)) }
  claim @repeating is none or @repeating == old @repeating
  claim accepts_nothing(old self, self)

  for modifier in Modifier.all { @set_latch(modifier, change(@latch(modifier))) }
}

fn Filter.set_latch(edit self, modifier: Modifier, latch: Latch) {
  claim every other: Modifier {
    @latch(other) == if other == modifier { latch } else { (old self).latch(other) }
  }

  claim every key: KeyId {
    if (old self).is_synced(key) { @is_synced(key) }
  }

  claim every code: u32 { @is_down(:code(code)) == (old self).is_down(:code(code)) }
  claim @repeating is none or @repeating == old @repeating
  claim accepts_nothing(old self, self)

  before = replace(edit @latches[Int(modifier)], latch)
  if latch == before { return }
  if cue_for(before, latch) is some(kind) { @outbox.cue(@now, :modifier(modifier), kind) }
  @sync(:modifier(modifier))
}

fn Filter.should_be_down(self, key: KeyId) -> Bool {
  @contacts.is_held(key) or key is :modifier(modifier) and @latch(modifier) is not :off
}

// Tells the receiver if a key is no longer in the position that it should be.
fn Filter.sync(edit self, key: KeyId) {
  is_down = @should_be_down(key)
  if is_down == @outbox.is_down(key) { return }
  @outbox.set_down(@now, key, is_down)

  // A repeat ends with its key, and when the modifiers change, or Control+Z could turn into "zzz".
  if key is :modifier(_) or @repeating is some(repeating) and key == :code(repeating.code) {
    @repeating = none
  }
}
