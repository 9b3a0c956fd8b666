// The rules of sticky modifiers, for one modifier at a time.
import ./keys { CueKind, KeyId }
import ./settings { Sticky }

// In every state but :off, the modifier is kept down whether or not its key is.
pub type Latch =
  | off
  | latched             // It's waiting for the next accepted key.
  | applied(code: u32)  // That key has it, until it comes up or another key is accepted.
  | locked

// What becomes of a latch when any key is accepted.
pub fn Latch.after_press(self, key: KeyId) -> Latch {
  match self {
    :latched => if key is :code(code) { :applied(code) } else { :latched }
    :off | :applied(_) => :off
    :locked => :locked
  }
}

// What then becomes of it if that key was its own modifier.
pub table after_own_press(latch: Latch, sticky: Sticky) -> Latch {
  _                   | :off           => :off
  :off or :applied(_) | _              => :latched
  :latched            | :latch_or_lock => :locked
  :latched            | :latch         => :off
  :locked             | _              => :off
}

// What becomes of a latch when an accepted key comes up.
pub fn Latch.after_release(self, key: KeyId) -> Latch {
  if self is :applied(code) and key == :code(code) { :off } else { self }
}

// What becomes of a latch when the settings change.
pub fn Latch.under(self, sticky: Sticky) -> Latch {
  match self {
    :latched => if sticky is :off { :off } else { :latched }
    :locked => if sticky is :latch_or_lock { :locked } else { :off }
    :off | :applied(_) => self
  }
}

// The cue for a change from one state to another. To the person, a latch that has been applied is
// already used up.
pub table cue_for(before: Latch, after: Latch) -> CueKind? {
  :latched            | :latched => none
  :locked             | :locked  => none
  _                   | :latched => :latched
  _                   | :locked  => :locked
  :latched or :locked | _        => :unlatched
  :off or :applied(_) | _        => none
}
