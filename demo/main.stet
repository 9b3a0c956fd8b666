// Someone with a tremor, who presses one key at a time, practices by typing "Hello". The demo
// recommends thresholds from that, and then filters more of their typing as a live program would.
import keyfilter { Filter, KeyId, Layout, Output, Practice, RawEvent, Repeat, Settings }

// The keys go by their PC scan codes, as Layout.us() expects.
const shift: KeyId = :modifier(:left_shift)
const e: KeyId = :code(18)
const i: KeyId = :code(23)
const o: KeyId = :code(24)
const g: KeyId = :code(34)
const h: KeyId = :code(35)
const l: KeyId = :code(38)

// A key, when it went down, and when it came up.
type Tap = (KeyId, Duration, Duration)

const practice_taps: List<Tap> = [
  (shift, 0ms, 250ms),
  (g, 900ms, 940ms),  // A brush on the way to H.
  (h, 1000ms, 1220ms),
  (e, 1900ms, 2150ms),
  (e, 2210ms, 2420ms),  // A bounce.
  (l, 3000ms, 3200ms),
  (l, 3800ms, 4030ms),
  (o, 4700ms, 5500ms),  // This is held for too long.
]

const live_taps: List<Tap> = [
  (shift, 0ms, 200ms),
  (g, 800ms, 830ms),
  (h, 900ms, 1150ms),
  (h, 1200ms, 1400ms),
  (i, 2000ms, 3400ms),
]

fn raw_events(taps: [Tap]) -> List<RawEvent> {
  var events = List<RawEvent>()
  for (key, down, up) in taps {
    events.extend([RawEvent.down(down, key), RawEvent.up(up, key)])
  }

  events
}

fn name_of(key: KeyId, layout: Layout) -> Text {
  match key {
    :modifier(modifier) => modifier.name
    :code(code) => if layout.keycaps.get(code) is some(keycap) {
      "{keycap.plain}"
    } else {
      "#{code}"
    }
  }
}

// A real program would play a sound for each cue, and pass each event on.
fn deliver(output: Output, layout: Layout) {
  for cue in output.cues {
    Console.print("{"{cue.at.ms()}".pad_start(5)} ms  cue    {name_of(cue.key, layout)} {cue.kind}")
  }

  for event in output.events {
    time = "{event.at.ms()}".pad_start(5)
    held = if event.modifiers.is_empty() { "" } else { " {event.modifiers}" }
    Console.print("{time} ms  event  {name_of(event.key, layout)} {event.action}{held}")
  }
}

fn main() {
  layout = Layout.us()
  current = Settings { sticky: :latch_or_lock, repeat: Repeat { delay: 500ms, interval: 200ms } }
  advice = Practice.new("Hello", raw_events(practice_taps), layout).recommend(current)
  settings = advice.settings
  Console.print("Current settings type {advice.before.typed}, with {advice.before.errors} errors.")
  Console.print("Recommended ones type {advice.after.typed}, with {advice.after.errors} errors.")
  Console.print("Slow keys: {settings.slow}. Bounce time: {settings.bounce}.")
  if settings.repeat is some(repeat) { Console.print("Repeat delay: {repeat.delay}.\n") }

  var filter = Filter.new(settings)
  for event in raw_events(live_taps) {
    // A live program waits for the next event or the next deadline, whichever comes first.
    while filter.next_deadline() is some(due) and due < event.at {
      deliver(filter.advance(due), layout)
    }

    deliver(filter.feed(event), layout)
  }
}
