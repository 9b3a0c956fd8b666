import keyfilter { Filter, Keycap, Layout, Repeat, Settings }
import ./helpers { play }

// The layout has just A, the comma and Caps Lock, at their US scan codes.
fn typed(script: Str) -> Text {
  layout = Layout {
    keycaps: Map.of_pairs([
      (30, Keycap { plain: 'a', shifted: 'A' }),
      (51, Keycap { plain: ',', shifted: '<' }),
    ]),
    alt_graph: Map.of_pairs([(30, Keycap { plain: 'ą', shifted: 'Ą' })]),
    caps_lock: 58,
  }

  var filter = Filter.new(Settings { repeat: Repeat { delay: 1s, interval: 1s } })
  layout.characters(play(edit filter, script).events).map(character => "{character}").join("")
}

expect typed("0+a 1-a 2+right_shift 3+a 4-a 5+, 6-,") == "aA<"
expect typed("0+a 2500-a") == "aaa"
expect typed("0+x 1-x 2+left_control 3+a") == ""
expect typed("0+right_alt 1+a 2-a 3+, 4+left_control 5+left_shift 6+a") == "ąĄ"

test "Caps Lock flips only letters, and its repeats don't toggle it" {
  expect typed("0+caps_lock 1500-caps_lock 1600+a 1601-a 1602+, 1603+left_shift 1604+a") == "A,a"
  expect typed("0+caps_lock 1-caps_lock 2+caps_lock 3-caps_lock 4+a") == "a"
}

test "the US layout has every printable ASCII character, at its scan code" {
  layout = Layout.us()
  for byte in 32..127 { expect layout.key_for(Char(u8(byte))) is not none }
  expect layout.key_for('q') == :code(16) and layout.key_for('\n') == :code(28)
  expect layout.key_for('~') == :code(41) and layout.key_for('?') == :code(53)
  expect layout.key_for('é') is none
}
