// Turns raw key events into clean events and cues. The claims hold it to the rules in
// press_rule.stet, latch_rule.stet and repeat_rule.stet, and proved.stet draws laws from those.
part filter_proofs, filter_terms

import ./contacts { Contacts }
import ./keys { Cue, KeyEvent, KeyId, Modifier, Output, RawEvent, Time, deadline }
import ./latch { Latch, after_own_press, cue_for }
import ./latch_rule { ModifierHistory, accepts, cues_in_turn, uses_latch_once }
import ./outbox { Outbox, strokes_in, verdicts_in }
import ./press_rule { KeyHistory }
import ./repeat_rule { has_same_paces, is_paced, repeat_due }
import ./settings { Pause, Settings }

// The key that will repeat if it's still held when it's due.
data Repeating { code: u32, due: Time }

// The filter for one person's keyboard. It never reads a clock, so each call is told the time.
pub type Filter {
  pub readonly settings: Settings,
  now: Time,
  contacts: Contacts,
  latches: [Latch; 8],  // One for each Modifier, in order.
  repeating: Repeating? = none,
  outbox: Outbox,

  // When the settings last changed the pace of the key that had been typed last.
  pub readonly pace_set_at: ProofOnly<Time> = proof_only(0s),
}
  claim every pub method {
    if (old self).is_sound() { @is_sound() }
  }

pub fn Filter.new(settings: Settings) -> Filter {
  claim result.is_sound() and result.sent() == [] and result.settings == settings
  claim result.time() == 0s
  claim every key: KeyId {
    not result.is_pressed(key) and result.released_at(key) is none
  }

  Filter { settings, now: 0s, contacts: Contacts.new(), latches: [:off; 8], outbox: Outbox.new() }
}

// Takes one event from the keyboard, after doing whatever was due by its time. A down for a key
// that's already down, such as the system's own repeat, is ignored, and so is an up for a key that
// isn't.
pub fn Filter.feed(edit self, event: RawEvent) -> Output {
  claim returns_all(old self, self, result)
  claim if (old self).is_sound() { repeats_held_keys(old self, self) }
  claim every key: KeyId {
    @is_pressed(key) == if key == event.key { event.is_down } else { (old self).is_pressed(key) }
  }

  claim every key: KeyId {
    if (old self).is_sound() {
      @key_history(key) == (old self).key_history(key).after_event(event, @settings)
    }
  }

  claim every modifier: Modifier {
    if (old self).is_sound() {
      judged =
        (old self).modifier_history(modifier).after_cues(verdicts_in(result.cues), @settings.sticky)
      @modifier_history(modifier)
        == if event.is_down { judged } else { judged.after_release(event.key) }
    }
  }

  // A call that accepts no key presses none, and leaves each latch as it was.
  claim if (old self).is_sound() and result.cues.all(cue => cue.kind is not :accepted) {
    presses(result.events) == [] and has_same_latches(old self, self)
  }

  @catch_up(event.at)
  spec caught_up = self
  if event.is_down { @touch(event.key) } else { @lift(event.key) }
  spec due = caught_up.verdicts_since(old self)
  spec own = @verdicts_since(caught_up)
  prove if (old self).is_sound() { verdicts_in(@outbox.output.cues) == due + own }
  prove every modifier: Modifier {
    if (old self).is_sound() {
      judged = (old self).modifier_history(modifier).after_cues(due + own, @settings.sticky)
      @modifier_history(modifier)
        == if event.is_down { judged } else { judged.after_release(event.key) }
    }
  } by {
    cues_in_turn((old self).modifier_history(modifier), due, own, @settings.sticky)
  }

  // Any modifier's history has an entry for each press.
  prove if (old self).is_sound() and @outbox.output.cues.all(cue => cue.kind is not :accepted) {
    @modifier_history(:left_shift).applied == (old self).modifier_history(:left_shift).applied
      and @presses().size == (old self).presses().size
  }

  @outbox.drain()
}

// When to call `advance` if no event comes first, or none if the filter isn't waiting for anything.
pub fn Filter.next_deadline(self) -> Time? {
  // A caller who wakes then is never late for a press or a repeat.
  claim every key: KeyId {
    if @is_sound()
        and @waiting_since(key) is some(since)
        and deadline(since, @settings.slow_for(key)) is some(due) {
      result is some(wake) and wake <= due
    }
  }

  claim if @repeating is some(repeating) { result is some(wake) and wake <= repeating.due }

  candidate = @contacts.next_candidate(@settings, @now) else return @repeating?.due
  if @repeating is some(repeating) { min(candidate.due, repeating.due) } else { candidate.due }
}

// Does whatever is due by now.
pub fn Filter.advance(edit self, now: Time) -> Output {
  claim returns_all(old self, self, result)
  claim if (old self).is_sound() { repeats_held_keys(old self, self) }
  claim every key: KeyId { @is_pressed(key) == (old self).is_pressed(key) }

  claim every key: KeyId {
    if (old self).is_sound() {
      @key_history(key) == (old self).key_history(key).after_wait(now, @settings)
    }
  }

  claim every modifier: Modifier {
    if (old self).is_sound() {
      @modifier_history(modifier) == (old self).modifier_history(modifier)
        .after_cues(verdicts_in(result.cues), @settings.sticky)
    }
  }

  @catch_up(now)
  @outbox.drain()
}

// Feeds a recording, calling `advance` at each deadline as a live caller would. It stops at the
// time of the last event.
pub fn Filter.replay(edit self, events: [RawEvent]) -> Output {
  claim returns_all(old self, self, result)
  claim if (old self).is_sound() { keeps_pace(old self, self) }
  claim if (old self).is_sound() { follows_recording(old self, self, result.cues) }
  claim every key: KeyId {
    @is_pressed(key) == leaves_pressed(events, key, (old self).is_pressed(key))
  }

  claim every key: KeyId {
    if (old self).is_sound() {
      @key_history(key) == (old self).key_history(key).after_events(events, @settings)
    }
  }

  var output = Output {}
  for index, event in events {
    invariant is_replaying(old self, self, output)
    invariant every key: KeyId {
      @is_pressed(key) == leaves_pressed(events[..index], key, (old self).is_pressed(key))
    }

    invariant every key: KeyId {
      if (old self).is_sound() {
        @key_history(key) == (old self).key_history(key).after_events(events[..index], @settings)
      }
    }

    spec before = self
    while @next_deadline() is some(due) and due < event.at {
      invariant is_replaying(old self, self, output)
      invariant every key: KeyId { @is_pressed(key) == before.is_pressed(key) }
      invariant every key: KeyId {
        if (old self).is_sound() {
          @key_history(key).after_wait(event.at, @settings)
            == before.key_history(key).after_wait(event.at, @settings)
        }
      }

      spec middle = self
      step = @advance(due)
      proof recording_goes_on(old self, middle, self, output.cues, step.cues)
      output.append(step)
    }

    spec middle = self
    step = @feed(event)
    prove if (old self).is_sound() { follows_recording(middle, self, step.cues) }
    proof recording_goes_on(old self, middle, self, output.cues, step.cues)
    output.append(step)
  }

  output
}

// Does whatever was due under the old settings, and then switches to the new ones. Keys that are
// held stay down until they're released, and latches stay unless the new settings rule them out.
pub fn Filter.change_settings(edit self, now: Time, settings: Settings) -> Output {
  claim returns_all(old self, self, result)
  claim if (old self).is_sound() { repeats_held_keys(old self, self) }
  claim every key: KeyId { @is_pressed(key) == (old self).is_pressed(key) }
  claim identical(@settings, settings)
  claim if has_same_paces(old @settings, settings) { @pace_set_at == old @pace_set_at }
  claim if (old self).is_sound() and @has_new_pace(old @settings) {
    @pace_set_at == @now
      or @strokes().last() is some(stroke) and stroke.action is :down and stroke.at == @now
  }

  // A repeating key starts its delay again if its pace has changed, and otherwise it doesn't.
  claim if (old self).is_sound() and @repeating is some(repeating) {
    key: KeyId = :code(repeating.code)
    if settings.repeat_for(key) != (old @settings).repeat_for(key) {
      @starts_delay_now()
    } else if strokes_in(result.events) == [] {
      @repeating == old @repeating
    }
  }

  claim every key: KeyId {
    if (old self).is_sound() {
      @key_history(key)
        == (old self).key_history(key).after_wait(now, old @settings).after_wait(now, settings)
    }
  }

  // The presses that were due come before the change, and the rest after it.
  claim if (old self).is_sound() {
    verdicts = verdicts_in(result.cues)
    any due in 0..=verdicts.size {
      (every index, cue in verdicts { (index < due) == (old self).is_due(cue.key, now) })
        and every modifier: Modifier {
          @modifier_history(modifier)
            == (old self).modifier_history(modifier)
              .after_cues(verdicts[..due], old @settings.sticky)
              .after_change(settings.sticky)
              .after_cues(verdicts[due..], settings.sticky)
        }
    }
  }

  @catch_up(now)
  spec caught_up = self
  before = replace(edit @settings, settings)
  @change_latches(latch => latch.under(settings.sticky))
  @pace_set_at = proof_only(if @has_new_pace(before) { @now } else { @pace_set_at })
  if @repeating?.code is some(code) {
    pace = settings.repeat_for(:code(code))
    if pace != before.repeat_for(:code(code)) { @schedule_repeat(code, pace?.delay) }
  }

  spec changed = self
  prove if (old self).is_sound() { @is_in_step() }
  prove every modifier: Modifier {
    @modifier_history(modifier)
      == caught_up.modifier_history(modifier).after_change(settings.sticky)
  }

  // A press that's waiting may have been held long enough for the new threshold.
  @catch_up(now)
  spec due = caught_up.verdicts_since(old self)
  spec verdicts = verdicts_in(@outbox.output.cues)
  prove if (old self).is_sound() { verdicts == due + @verdicts_since(changed) }
  prove if (old self).is_sound() {
    verdicts[..due.size] == due and verdicts[due.size..] == @verdicts_since(changed)
  }

  prove every key: KeyId {
    if (old self).is_sound() and changed.is_due(key, now) { not (old self).is_due(key, now) }
  }

  prove if (old self).is_sound() {
    every index, cue in verdicts { (index < due.size) == (old self).is_due(cue.key, now) }
  }

  @outbox.drain()
}

// Lets go of every key, latch and lock, and presses nothing. Call it when key events may be missed,
// as when a window loses the focus or the keyboard is unplugged.
pub fn Filter.release_all(edit self, now: Time) -> Output {
  claim returns_all(old self, self, result)
  claim if (old self).is_sound() { strokes_in(result.events) == [] }
  claim every key: KeyId { not @is_pressed(key) }
  claim every modifier: Modifier { not @is_latched(modifier) and not @is_locked(modifier) }
  claim if (old self).is_sound() {
    every key: KeyId { not @is_down(key) }
  }

  claim every key: KeyId {
    if (old self).is_sound() {
      @key_history(key)
        == KeyHistory { ..(old self).key_history(key), now: max(old @now, now) }.after_up()
    }
  }

  @now = max(@now, now)
  spec before = self
  keys = @contacts.keys()
  for index, key in keys {
    invariant if (old self).is_sound() { @is_in_step() }
    invariant @strokes() == (old self).strokes()
    invariant every other: KeyId {
      if @is_pressed(other) { keys[index..].has(other) }
    }

    invariant every other: KeyId {
      if (old self).is_sound() {
        history = before.key_history(other)
        @key_history(other) == if keys[..index].has(other) { history.after_up() } else { history }
      }
    }

    @lift(key)
  }

  @change_latches(_ => :off)
  @outbox.drain()
}

// Whether the events that were returned so far have left this key down.
pub fn Filter.is_down(self, key: KeyId) -> Bool { @outbox.is_down(key) }

// Whether the modifier is waiting to apply to the next accepted key.
pub fn Filter.is_latched(self, modifier: Modifier) -> Bool { @latch(modifier) is :latched }

pub fn Filter.is_locked(self, modifier: Modifier) -> Bool { @latch(modifier) is :locked }

fn Filter.latch(self, modifier: Modifier) -> Latch { @latches[Int(modifier)] }

// An event can be stamped just before a time that the filter has already been told. Refusing it
// could lose a release, so it counts as happening at the latest time so far.
fn Filter.catch_up(edit self, time: Time) {
  claim if (old self).is_in_step() { @is_in_step() }
  claim every key: KeyId { @is_pressed(key) == (old self).is_pressed(key) }
  claim if (old self).is_in_step() { follows(old self, self, @verdicts_since(old self)) }
  claim if (old self).is_in_step() { repeats_held_keys(old self, self) }
  claim @now == max(old @now, time)
  claim if @repeating is some(repeating) { repeating.due > @now }
  claim if (old self).is_in_step() and time <= old @now and not (old self).is_repeat_due() {
    adds_only_presses(old self, self) and keeps_or_starts_repeat(old self, self)
  }

  claim if (old self).is_in_step() and @strokes() != (old self).strokes() {
    @strokes().last() is some(stroke) and old @now <= stroke.at <= @now
  }

  claim if (old self).is_in_step() and @strokes() == (old self).strokes() {
    @repeating is none or @repeating == old @repeating
  }

  claim if (old self).is_in_step() {
    every cue in @verdicts_since(old self) { (old self).is_due(cue.key, time) }
  }

  claim every key: KeyId {
    if (old self).is_in_step() {
      @key_history(key) == (old self).key_history(key).after_wait(time, @settings)
    }
  }

  end = max(@now, time)
  while @contacts.next_candidate(@settings, @now) is some(candidate) and candidate.due <= end {
    invariant if (old self).is_in_step() { @is_in_step() }
    invariant every key: KeyId { @is_pressed(key) == (old self).is_pressed(key) }
    invariant if (old self).is_in_step() { follows(old self, self, @verdicts_since(old self)) }
    invariant if (old self).is_in_step() { adds_only_presses(old self, self) }
    invariant old @now <= @now <= end
    invariant if (old self).is_in_step() and @strokes() != (old self).strokes() {
      @strokes().last() is some(stroke) and old @now <= stroke.at <= @now
    }

    invariant if time <= old @now { keeps_or_starts_repeat(old self, self) }
    invariant if (old self).is_in_step() and @strokes().size == (old self).strokes().size {
      @repeating is none or @repeating == old @repeating
    }

    invariant if (old self).is_in_step() {
      every cue in @verdicts_since(old self) { (old self).is_due(cue.key, time) }
    }

    invariant every key: KeyId {
      if (old self).is_in_step() and @waiting_since(key) is not none {
        @waiting_since(key) == (old self).waiting_since(key)
      }
    }

    invariant every key: KeyId {
      if (old self).is_in_step() {
        @key_history(key).after_wait(end, @settings)
          == (old self).key_history(key).after_wait(end, @settings)
      }
    }

    @now = candidate.due
    @accept(candidate.key)
  }

  @now = end
  @repeat_if_due()
}

// Repeats that were missed are skipped, so a program that stalls doesn't get a burst of them.
fn Filter.repeat_if_due(edit self) {
  claim if (old self).is_in_step() { @is_in_step() and repeats_held_keys(old self, self) }
  claim @presses() == (old self).presses() and @outbox.verdicts() == (old self).outbox.verdicts()

  if @repeating is some(repeating) and repeating.due <= @now {
    code = repeating.code
    @outbox.repeat(@now, :code(code))
    @schedule_repeat(code, @settings.repeat_for(:code(code))?.interval)
  }
}

fn Filter.schedule_repeat(edit self, code: u32, pause: Pause?) {
  @repeating = none
  if pause is some(wait) and deadline(@now, wait) is some(due) {
    @repeating = Repeating { code, due }
  }
}

fn Filter.touch(edit self, key: KeyId) {
  claim if (old self).is_in_step() { adds_only_presses(old self, self) }
  claim if (old self).is_in_step() {
    @is_in_step() and follows(old self, self, @verdicts_since(old self))
  }

  claim every other: KeyId {
    if (old self).is_in_step() {
      history = (old self).key_history(other)
      @key_history(other) == if other == key { history.after_down(@settings) } else { history }
    }
  }

  contact = @contacts.touch(key, @now, @settings.bounce_for(key)) else return
  if contact is :bounced { return @outbox.cue(@now, key, :bounced) }
  if @settings.slow_for(key) == 0s { @accept(key) } else { @outbox.cue(@now, key, :waiting) }
}

fn Filter.accept(edit self, key: KeyId) {
  spec is_new = (old self).is_in_step() and not (old self).is_held(key)

  claim if is_new { @is_in_step() }
  claim @repeating is none or @starts_delay_now()
  claim if is_new and @strokes() != (old self).strokes() {
    @strokes().last() is some(stroke) and stroke.at == @now
  }

  claim if is_new and @repeating is not none { @strokes().size > (old self).strokes().size }
  claim if is_new {
    has_accepted(old self, self, key) and adds_only_presses(old self, self)
  }

  @contacts.accept(key)
  @outbox.cue(@now, key, :accepted)

  // The modifiers that the previous key had must come up before this one goes down.
  @change_latches(latch => latch.after_press(key))
  spec before = self
  prove if is_new {
    @is_down(key) == (old self).is_down(key) or key is :modifier(_)
  }

  prove every modifier: Modifier {
    if is_new and key is :code(_) {
      @is_down(:modifier(modifier)) == (old self).applies(modifier)
    }
  }

  @sync(key)
  prove if is_new and key is :code(_) { @outbox.has_added(before.outbox, @now, key, :down) }

  match key {
    :modifier(modifier) => {
      @set_latch(modifier, after_own_press(@latch(modifier), @settings.sticky))
      @repeating = none
    }
    :code(code) => @schedule_repeat(code, @settings.repeat_for(key)?.delay)
  }

  prove if is_new { is_acceptance(old self, self, key) }
  proof accepting_follows_rules(old self, self, key)
}

fn Filter.lift(edit self, key: KeyId) {
  claim has_same_latches(old self, self) and @strokes() == (old self).strokes()
  claim @outbox.verdicts()
    == (old self).outbox.verdicts()
      + if (old self).contacts.contact(key) is some(:waiting(_)) {
        [Cue { at: @now, key, kind: :too_brief }]
      } else {
        []
      }

  claim if (old self).is_in_step() { @is_in_step() }

  claim every other: KeyId {
    @contacts.contact(other) == if other == key { none } else { (old self).contacts.contact(other) }
  }

  claim every other: KeyId {
    if (old self).is_in_step() {
      history = (old self).key_history(other)
      @key_history(other) == if other == key { history.after_up() } else { history }
    }
  }

  contact = @contacts.lift(key, @now) else return
  match contact {
    :waiting(_) => @outbox.cue(@now, key, :too_brief)
    :bounced => {}
    :accepted => {
      @sync(key)
      @change_latches(latch => latch.after_release(key))
    }
  }
}

fn Filter.change_latches(edit self, change: pure fn(Latch) -> Latch) {
  claim every modifier: Modifier { @latch(modifier) == change((old self).latch(modifier)) }
  claim every key: KeyId {
    if (old self).is_synced(key) { @is_synced(key) }
  }

  claim every code: u32 { @is_down(:code(code)) == (old self).is_down(:code(code)) }
  claim keeps_repeat(old self, self)
  claim is_quiet(old self, self)

  for modifier in Modifier.all { @set_latch(modifier, change(@latch(modifier))) }
}

fn Filter.set_latch(edit self, modifier: Modifier, latch: Latch) {
  claim every other: Modifier {
    @latch(other) == if other == modifier { latch } else { (old self).latch(other) }
  }

  claim every key: KeyId {
    if (old self).is_synced(key) { @is_synced(key) }
  }

  claim every code: u32 { @is_down(:code(code)) == (old self).is_down(:code(code)) }
  claim keeps_repeat(old self, self)
  claim is_quiet(old self, self)

  before = replace(edit @latches[Int(modifier)], latch)
  if latch == before { return }
  if cue_for(before, latch) is some(kind) { @outbox.cue(@now, :modifier(modifier), kind) }
  @sync(:modifier(modifier))
}

fn Filter.should_be_down(self, key: KeyId) -> Bool {
  @contacts.is_held(key) or key is :modifier(modifier) and @latch(modifier) is not :off
}

// Tells the receiver if a key is no longer in the position that it should be.
fn Filter.sync(edit self, key: KeyId) {
  claim every other: KeyId {
    @is_down(other) == if other == key { @should_be_down(key) } else { (old self).is_down(other) }
  }

  claim @outbox.verdicts() == (old self).outbox.verdicts()
  claim if key is :code(_) and @is_down(key) and not (old self).is_down(key) {
    @outbox.has_added(old @outbox, @now, key, :down)
  } else {
    @strokes() == (old self).strokes()
  }

  claim keeps_repeat(old self, self)

  is_down = @should_be_down(key)
  if is_down == @outbox.is_down(key) { return }
  @outbox.set_down(@now, key, is_down)

  // A repeat ends with its key, and when the modifiers change, or Control+Z could turn into "zzz".
  if key is :modifier(_) or @repeating is some(repeating) and key == :code(repeating.code) {
    @repeating = none
  }
}
