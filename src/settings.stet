// A person's settings. Each filter is off unless it's set.

// A length of time that a press is measured against. Zero turns its filter off.
pub type Threshold = Duration where it >= 0s

pub data Settings {
  // Slow keys: a press is accepted once its key has been held this long.
  slow: Threshold = 0s,

  // Bounce rejection: a press is rejected if the same key came up less than this long ago.
  bounce: Threshold = 0s,
}
