// A practice session: a text that the person was asked to type, and the raw events of their try.
part advice, advice_rule, general_advice, knob, margin, needed_changes, own_advice
part reach, search, turning_points

import ./cheapest { first_cheapest }
import ./distance { distance_up_to, edit_distance }
import ./filter { Filter }
import ./gap_rule { is_within_usual_gap }
import ./gaps { gap_limit }
import ./keys { Cue, KeyEvent, KeyId, Modifier, Output, RawEvent, Time }
import ./layout { Layout }
import ./settings { Repeat, Settings, Threshold, Timings }

pub type Practice {
  target: List<Char>,
  events: List<RawEvent>,
  layout: Layout,
  presses: List<Press>,  // These are in the order that they ended.
}

// One contact with a key. `gap` is the time since the same key last came up, if it has.
data Press { key: KeyId, start: Time, hold: Duration, gap: Duration? }

// Why a session can't be used. `index` is a position in its list of events.
pub type PracticeError =
  | empty_target  // The best settings for this would reject every key.
  | out_of_order(index: Size)
  | held_too_long(index: Size, max_hold: Duration)

PracticeError is Shown {
  fn text(self) -> Text {
    match self {
      :empty_target => "the target text is empty"
      :out_of_order(index) => "event {index} is earlier than the one before it"
      :held_too_long(index, max_hold) =>
        "the key that event {index} presses is held for longer than max_hold, which is {max_hold}"
    }
  }
}

// What some settings make of a session. An error is a character that's extra, missing or wrong.
pub data Score { typed: Text, errors: Size }

// `events` are the raw ones, from before any filter. An ordinary key that's down for longer than
// `max_hold` probably lost its release, and its endless repeats would swamp the real errors.
pub fn Practice.new(
  target: Str,
  events: [RawEvent],
  take layout: Layout,
  max_hold: Duration = 1m,
) -> Practice fails PracticeError {
  if target.is_empty() { fail :empty_target }
  Practice { target: target.char_list(), events, layout, presses: find_presses(events, max_hold) }
}

fn find_presses(events: [RawEvent], max_hold: Duration) -> List<Press> fails PracticeError {
  var presses = List<Press>(), released = Map<KeyId, Time>()
  var down = Map<KeyId, Size>()  // The index of the event that pressed each key.
  for index, event in events {
    if index > 0 and event.at < events[index - 1].at { fail :out_of_order(index) }
    for key, first in down {
      if key is :code(_) and event.at - events[first].at > max_hold {
        fail :held_too_long(first, max_hold)
      }
    }

    if event.is_down {
      if not down.has(event.key) { down[event.key] = index }
    } else if down.swap_remove(event.key) is some(first) {
      start = events[first].at
      gap = released.put(event.key, event.at).map(previous => start - previous)
      presses.push(Press { key: event.key, start, hold: event.at - start, gap })
    }
  }

  // A key that's still down when the recording stops can be a bounce or a double letter too.
  for key, first in down {
    start = events[first].at
    gap = released.get(key).map(previous => start - previous)
    presses.push(Press { key, start, hold: events[events.size - 1].at - start, gap })
  }

  presses
}

// Replays the session with these settings, and compares what it types with the target.
pub fn Practice.score(self, settings: Settings) -> Score {
  characters = @type_with(settings)
  var typed = ""
  for character in characters { typed.push_char(character) }
  Score { typed, errors: edit_distance(characters, @target) }
}

fn Practice.errors(self, settings: Settings) -> Int { edit_distance(@type_with(settings), @target) }

fn Practice.errors_without_repeats(self, settings: Settings) -> Int {
  @errors(without_repeats(settings))
}

fn Practice.type_with(self, settings: Settings) -> List<Char> {
  @layout.characters(@events_with(settings))
}

fn Practice.events_with(self, settings: Settings) -> List<KeyEvent> {
  @output_with(settings).events
}

fn Practice.output_with(self, settings: Settings) -> Output {
  var filter = Filter.new(settings)
  var output = filter.replay(@events)

  // A recording may stop before its last key comes up. That says nothing against slow keys, so the
  // presses that are still waiting are accepted, by turning every timing off.
  if @events.last() is some(last) {
    output.append(filter.change_settings(last.at, Settings { sticky: settings.sticky }))
  }

  output
}
