// Turns clean events into the text that they would type. Only practice needs this.
import unicode
import ./keys { KeyEvent, KeyId, Modifier }

pub data Keycap { plain: Char, shifted: Char }

// What each key code types. A key that isn't listed types nothing.
pub data Layout {
  keycaps: Map<u32, Keycap>,
  alt_graph: Map<u32, Keycap> = Map(),  // What keys type while right Alt is down.
  caps_lock: u32? = none,
}

// A US keyboard, by its PC scan codes. For these keys, Linux's input codes are the same.
pub fn Layout.us() -> Layout {
  var layout = Layout { keycaps: Map(), caps_lock: 58 }
  layout.add_row(2, "1234567890-=", "!@#$%^&*()_+")
  layout.add_row(15, "\tqwertyuiop[]\n", "\tQWERTYUIOP\{}\n")
  layout.add_row(30, "asdfghjkl;'`", "ASDFGHJKL:\"~")
  layout.add_row(43, "\\zxcvbnm,./", "|ZXCVBNM<>?")
  layout.add_row(57, " ", " ")
  layout
}

fn Layout.add_row(edit self, first_code: Int, plain: Str, shifted: Str) {
  for index, byte in plain.bytes {
    @keycaps[u32(first_code + index)] = Keycap { plain: Char(byte), shifted: Char(shifted[index]) }
  }
}

// The key that has this character on it, with or without Shift.
pub fn Layout.key_for(self, character: Char) -> KeyId? {
  for code, keycap in @keycaps {
    if character == keycap.plain or character == keycap.shifted { return :code(code) }
  }

  none
}

// The characters that these events type, with Caps Lock off at first. Nothing is ever erased.
pub fn Layout.characters(self, events: [KeyEvent]) -> List<Char> {
  var typed = List<Char>(), has_caps_lock = false
  for event in events {
    :code(code) = event.key else continue
    if event.action is :up { continue }
    if code == @caps_lock and event.action is :down { has_caps_lock = not has_caps_lock }
    keycap = @keycap(code, event.modifiers) else continue
    is_flipped = has_caps_lock and unicode.upper_char(keycap.plain) == keycap.shifted
    typed.push(
      if event.modifiers.any(is_shift) != is_flipped { keycap.shifted } else { keycap.plain }
    )
  }

  typed
}

// Returns none for a shortcut, such as Control+C.
fn Layout.keycap(self, code: u32, modifiers: [Modifier]) -> Keycap? {
  if modifiers.all(is_shift) { return try @keycaps.get(code) }

  // Windows reports AltGr as right Alt together with left Control.
  is_alt_graph = modifiers.has(:right_alt)
    and modifiers.all(modifier => is_shift(modifier) or modifier is :right_alt | :left_control)
  if is_alt_graph { try @alt_graph.get(code) } else { none }
}

fn is_shift(modifier: Modifier) -> Bool { modifier is :left_shift | :right_shift }
