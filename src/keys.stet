// The keys, what a keyboard reports about them, and what the filter passes on.

pub type Modifier =
  | left_shift
  | right_shift
  | left_control
  | right_control
  | left_alt
  | right_alt
  | left_meta
  | right_meta

// The filter only needs to know which keys are modifiers. Any other key is a code of the caller's
// choosing, such as a scan code.
pub type KeyId = modifier(Modifier) | code(u32)

// The time since a starting point of the caller's choosing, on a clock that doesn't jump.
pub type Time = Duration where it >= 0s

// The time at which a wait ends, or none if that's beyond a Duration's range, where `+` would clamp
// it and end the wait early.
pub fn deadline(start: Time, wait: Duration) -> Time? {
  require wait >= 0s

  try Duration.checked_from_micros(start.micros() + wait.micros())
}

// A key went down or came up on the keyboard.
pub data RawEvent { at: Time, key: KeyId, is_down: Bool }

pub fn RawEvent.down(at: Time, key: KeyId) -> RawEvent { RawEvent { at, key, is_down: true } }
pub fn RawEvent.up(at: Time, key: KeyId) -> RawEvent { RawEvent { at, key, is_down: false } }

pub type Action = down | repeat | up

// A clean event. `modifiers` are those that the events so far, including this one, have left down.
pub data KeyEvent { at: Time, key: KeyId, action: Action, modifiers: List<Modifier> }

pub type CueKind =
  | waiting  // The key is down, and has to be held a little longer.
  | accepted
  | too_brief  // The key came up before it was accepted.
  | bounced    // The key was struck again too soon.
  | latched
  | locked
  | unlatched  // The latch was used up or canceled, or the lock was let go.

// Something to tell the person, with a sound or a light.
pub data Cue { at: Time, key: KeyId, kind: CueKind }

// What a call to the filter produced. Each list is in order of time.
pub data Output { events: List<KeyEvent> = [], cues: List<Cue> = [] }

pub fn Output.append(edit self, take later: Output) {
  @events.append(take later.events)
  @cues.append(take later.cues)
}
