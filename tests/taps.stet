// Presses on a US keyboard, and the practice sessions that they make. This isn't a .tests file, so
// that the script in test/ can use it too.
import keyfilter { KeyId, Layout, Practice, RawEvent }

pub const us = Layout.us()

// The key that has this character on it.
pub fn us_key(character: Char) -> KeyId {
  require us.key_for(character) is not none

  us.key_for(character) else panic("a US keyboard has no such key")
}

pub const a = us_key('a')
pub const b = us_key('b')
pub const c = us_key('c')
pub const d = us_key('d')
pub const e = us_key('e')
pub const h = us_key('h')
pub const i = us_key('i')
pub const s = us_key('s')
pub const x = us_key('x')
pub const z = us_key('z')
pub const space = us_key(' ')
pub const enter = us_key('\n')
pub const backspace: KeyId = :code(14)
pub const caps_lock: KeyId = :code(58)
pub const shift: KeyId = :modifier(:left_shift)

// A key, and when its press starts and how long it lasts, in ms.
pub type Tap = (KeyId, Int, Int)

// The taps may overlap, and be in any order.
pub fn session_of(target: Str, taps: [Tap]) -> Practice {
  events = taps.flat_map(((key, start, hold)) => [
    RawEvent.down(start * 1ms, key),
    RawEvent.up((start + hold) * 1ms, key),
  ])
  Practice.new(target, events.sorted_by(event => event.at), us)
}

// Adds a tap that starts `pause` ms after the last one ends.
pub fn add_tap(edit taps: List<Tap>, key: KeyId, pause: Int, hold: Int) {
  end = if taps.last() is some((_, start, length)) { start + length } else { 0 }
  taps.push((key, end + pause, hold))
}
