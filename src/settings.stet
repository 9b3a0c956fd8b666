// A person's settings. Each filter is off unless it's set.
import ./keys { KeyId }

// A length of time that a press is measured against. Zero turns its filter off.
pub type Threshold = Duration where it >= 0s

pub type Pause = Duration where it > 0s

// A key that's held repeats `delay` after it was accepted, and then once every `interval`.
pub data Repeat { delay: Pause, interval: Pause }

// What pressing a modifier does, besides holding it for as long as its key is down.
pub type Sticky =
  | off
  | latch          // One press latches it for the next key, and a second cancels that.
  | latch_or_lock  // One press latches it, a second locks it, and a third lets it go.

// A key's own repeat. With :off it never repeats, whatever other keys do.
pub type OwnRepeat = off | pace(Repeat)

// A key's own timings. What it doesn't have follows the general setting.
pub data Timings { slow: Threshold? = none, bounce: Threshold? = none, repeat: OwnRepeat? = none }

pub data Settings {
  sticky: Sticky = :off,

  // Slow keys: a press is accepted once its key has been held this long.
  slow: Threshold = 0s,

  // Bounce rejection: a press is rejected if the same key came up less than this long ago.
  bounce: Threshold = 0s,

  // Without this, only a key that has its own repeat does.
  repeat: Repeat? = none,

  // The keys that have timings of their own. These apply even where the general filter is off.
  own: Map<KeyId, Timings> = Map(),
}

// The slow-key time that applies to a key.
pub fn Settings.slow_for(self, key: KeyId) -> Threshold {
  // The filter's rules are written in terms of these three functions, so each says what it means.
  claim result == if @own.get(key) is some(own) and own.slow is some(slow) { slow } else { @slow }

  @timings(key)?.slow else @slow
}

// The bounce time that applies to a key.
pub fn Settings.bounce_for(self, key: KeyId) -> Threshold {
  claim result
    == if @own.get(key) is some(own) and own.bounce is some(time) { time } else { @bounce }

  @timings(key)?.bounce else @bounce
}

// The pace at which a key repeats, or none if it doesn't. A modifier never does.
pub fn Settings.repeat_for(self, key: KeyId) -> Repeat? {
  claim result == match (key, @own.get(key)?.repeat) {
    (:modifier(_), _) | (_, some(:off)) => none
    (_, some(:pace(pace))) => pace
    (_, none) => @repeat
  }

  if key is :modifier(_) { return none }
  own = @timings(key)?.repeat else return @repeat
  if own is :pace(pace) { pace } else { none }
}

// Most people have no own timings, and the filter asks at every event, so that skips the lookup.
fn Settings.timings(self, key: KeyId) -> read Timings? {
  if @own.is_empty() { none } else { @own.get(key) }
}
