// A short notation for a US keyboard's events. "10+a 90-a" presses A at 10 ms and releases it at
// 90 ms. In the output, "60*a" is a repeat.
import keyfilter { Filter, KeyId, Modifier, Output, Practice, RawEvent, Timings }
import ./taps { Tap, backspace, caps_lock, enter, space, us, us_key }

const named_keys: List<(Text, KeyId)> = [
  ("space", space),
  ("enter", enter),
  ("backspace", backspace),
  ("caps_lock", caps_lock),
]

// A modifier or one of those goes by its name, and any other key by its character.
pub fn key(name: Str) -> KeyId {
  if Modifier.from_name(name) is some(modifier) { return :modifier(modifier) }
  if named_keys.first_where(named => named.0 == name) is some((_, id)) { return id }
  [character] = name.char_list() else panic("no key has this name")
  us_key(character)
}

fn name_of(id: KeyId) -> Text {
  if named_keys.first_where(named => named.1 == id) is some((name, _)) { return name }
  match id {
    :modifier(modifier) => modifier.name
    :code(code) => "{us.keycaps[code].plain}"
  }
}

pub fn raw(script: Str) -> List<RawEvent> {
  script.words().map(word => {
    split = word.bytes.find_where(byte => not byte.is_digit()) else panic("a word has no sign")
    ms = word[..split].to_int() else panic("a word has no time")
    RawEvent { at: ms * 1ms, key: key(word[split + 1..]), is_down: word[split] == '+' }
  })
}

pub fn play(edit filter: Filter, script: Str) -> Output { filter.replay(raw(script)) }

pub fn events(output: Output) -> Text {
  words = output.events.map(event => {
    sign = match event.action {
      :down => "+"
      :repeat => "*"
      :up => "-"
    }

    "{event.at.ms()}{sign}{name_of(event.key)}"
  })

  words.join(" ")
}

pub fn cues(output: Output) -> Text {
  output.cues.map(cue => "{cue.at.ms()} {name_of(cue.key)} {cue.kind.name}").join(", ")
}

pub fn session(target: Str, script: Str) -> Practice { Practice.new(target, raw(script), us) }

// Own timings for just one key.
pub fn own(id: KeyId, timings: Timings) -> Map<KeyId, Timings> { Map.of_pairs([(id, timings)]) }

// A key, and how long it's held, in ms.
pub type Hold = (KeyId, Int)

// A press starts at each whole second.
pub fn one_per_second(holds: [Hold]) -> List<Tap> {
  List.filled_by(holds.size, index => (holds[index].0, index * 1000, holds[index].1))
}

// The same for the keys that type this text.
pub fn each_second(text: Str, lengths: [Int]) -> List<Tap> {
  require text.char_count() == lengths.size

  keys = text.char_list().map(us_key)
  one_per_second(List.filled_by(lengths.size, index => (keys[index], lengths[index])))
}

// "a b c d", with a palm on the space bar before each space.
pub fn palms() -> List<Tap> {
  each_second("a  b  c  d", [100, 150, 400, 100, 150, 400, 100, 150, 400, 100])
}
