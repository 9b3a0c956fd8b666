// A short notation for key events. "10+a 90-a" presses A at 10 ms and releases it at 90 ms. In
// the output, "60*a" is a repeat.
import keyfilter { Filter, KeyId, Keycap, Layout, Modifier, Output, Practice, RawEvent, Timings }
import ./taps { Tap, each_second }

// A modifier goes by its name, and any other key by one character, whose number is its code.
pub fn key(name: Str) -> KeyId {
  if Modifier.from_name(name) is some(modifier) { :modifier(modifier) } else { :code(name[0]) }
}

// Own timings, by the names of their keys.
pub fn own(timings: [(Str, Timings)]) -> Map<KeyId, Timings> {
  Map.of(timings, ((name, its)) => (key(name), its))
}

fn name_of(id: KeyId) -> Text {
  match id {
    :modifier(modifier) => modifier.name
    :code(code) => "{Char(u8(code))}"
  }
}

pub fn raw(script: Str) -> List<RawEvent> {
  script.words().map(word => {
    split = word.bytes.find_where(byte => not byte.is_digit()) else panic("a word has no sign")
    ms = word[..split].to_int() else panic("a word has no time")
    RawEvent { at: ms * 1ms, key: key(word[split + 1..]), is_down: word[split] == '+' }
  })
}

pub fn play(edit filter: Filter, script: Str) -> Output { filter.replay(raw(script)) }

pub fn events(output: Output) -> Text {
  words = output.events.map(event => {
    sign = match event.action {
      :down => "+"
      :repeat => "*"
      :up => "-"
    }

    "{event.at.ms()}{sign}{name_of(event.key)}"
  })

  words.join(" ")
}

pub fn cues(output: Output) -> Text {
  output.cues.map(cue => "{cue.at.ms()} {name_of(cue.key)} {cue.kind.name}").join(", ")
}

// A session on a keyboard that has only letters. Any other key, such as < for Backspace, types
// nothing.
pub fn session(target: Str, script: Str) -> Practice {
  keycaps = Map.of(
    "abcdefghijklmnopqrstuvwxyz".bytes,
    letter => (u32(letter), Keycap { plain: Char(letter), shifted: Char(letter - 32) }),
  )
  Practice.new(target, raw(script), Layout { keycaps })
}

pub fn only(key: KeyId, timings: Timings) -> Map<KeyId, Timings> { Map.of_pairs([(key, timings)]) }

// "a b c d", with a palm on the space bar before each space.
pub fn palms() -> List<Tap> {
  each_second("a  b  c  d", [100, 150, 400, 100, 150, 400, 100, 150, 400, 100])
}
