// Keyboard access filters for people with limited dexterity. Pass raw key events to a Filter, and
// act on the clean events and cues that it returns.

pub module

import ./src/contacts
import ./src/filter
import ./src/keys
import ./src/layout
import ./src/practice
import ./src/press_rule
import ./src/settings

pub type Filter = filter.Filter
pub type Settings = settings.Settings
pub type Timings = settings.Timings
pub type Sticky = settings.Sticky
pub type Repeat = settings.Repeat
pub type OwnRepeat = settings.OwnRepeat
pub type Threshold = settings.Threshold
pub type Pause = settings.Pause

pub type Modifier = keys.Modifier
pub type KeyId = keys.KeyId
pub type Time = keys.Time
pub type RawEvent = keys.RawEvent
pub type Output = keys.Output
pub type KeyEvent = keys.KeyEvent
pub type Action = keys.Action
pub type Cue = keys.Cue
pub type CueKind = keys.CueKind

pub type Practice = practice.Practice
pub type PracticeError = practice.PracticeError
pub type Score = practice.Score
pub type Advice = practice.Advice
pub type Layout = layout.Layout
pub type Keycap = layout.Keycap

// These two are for a caller's proofs, and no running code needs them. Filter's claims say which
// presses count in terms of `Filter.key_history`, which returns a KeyHistory, and that has a
// Contact.
pub type KeyHistory = press_rule.KeyHistory
pub type Contact = contacts.Contact
