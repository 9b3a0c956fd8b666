// Bounds how much of the text one press can change, so that the search for an own time can skip
// values without missing the best.
part of practice

// A key reaches far if one press of it can change more characters than this.
const few_characters = 20

fn Practice.reaches_far(self, settings: Settings, code: u32) -> Bool {
  @reaches(without_repeats(settings), :own_slow(code)).any((_, reach) => reach > few_characters)
}

// For each of these values of an own time, the most characters that can change between zero and it.
// So two values' errors differ by no more than their numbers do. No key may repeat.
fn Practice.changes_below(self, values: [Duration], settings: Settings, knob: Knob) -> List<Int> {
  reaches = @reaches(settings, knob)
  cutoffs = @cutoffs(settings, knob).sorted_by(cutoff => cutoff.length)
  var totals: List<Int> = [0]
  for index, cutoff in cutoffs {
    totals.push(totals[index] + cutoff.presses * reaches[cutoff.start])
  }

  values.map(value => totals[cutoffs.partition_point(cutoff => cutoff.length < value)])
}

// For each press of the knob's key, by its start, the most characters that change if it's dropped.
fn Practice.reaches(self, settings: Settings, knob: Knob) -> Map<Time, Size> {
  key = knob.key() else panic("only an own time has a reach")
  presses = @presses.filter(press => press.key == key)
  if key is :code(code) and code == @layout.caps_lock {
    return Map.of(presses, press => (press.start, @presses.size))
  }

  latchings = @latchings(settings, key)
  bounce = if knob.is_bounce() { @longest_bounce() } else { settings.bounce_for(key) }
  var reaches = Map<Time, Size>(), end: Time = 0s, is_struck_again = false
  for press in reverse presses {
    // A strike that was this one's bounce may be typed instead, so `end` is the last such strike's.
    if not is_struck_again { end = press.start + press.hold }

    // That's two characters, and so is a press that moves behind others as the recording stops.
    var reach = if knob.is_slow() and (is_struck_again or end == @events.last()?.at) {
      2
    } else {
      1
    }

    if latchings.last_where(it => it.start <= end and press.start <= it.end) is some(latching) {
      until = max(latching.settled, end)
      reach = @presses.count(it => it.start <= until and press.start <= it.start + it.hold)
    }

    reaches[press.start] = max(reach, reaches.get(press.start) else 0)
    is_struck_again = press.gap is some(gap) and gap < bounce
  }

  reaches
}

// A press of some key from `start` to `end` may use up a latch, and so change what's typed until
// `settled`.
data Latching { start: Time, end: Time, settled: Time }

// Where `key` may use up a latch, in the order that they're settled. That's usually by the next
// ordinary key. But between two taps of a modifier, it decides whether the modifier locks. That's
// only sure to be settled by a lone tap, which leaves it off after the next key either way.
fn Practice.latchings(self, settings: Settings, key: KeyId) -> List<Latching> {
  if settings.sticky is :off { return [] }
  last = @events.last() else return []
  accepted = @output_with(settings).cues.filter(cue => cue.kind is :accepted and cue.key != key)

  var latchings = List<Latching>()
  for modifier in Modifier.all {
    var next_key = last.at, after_lone_tap = last.at, taps = List<Time>()
    for cue in reverse accepted {
      if cue.key == :modifier(modifier) {
        latchings.push(Latching { start: cue.at, end: next_key, settled: next_key })
        if settings.sticky is :latch_or_lock and taps.last() is some(next_tap) {
          latchings.push(Latching { start: cue.at, end: next_tap, settled: after_lone_tap })
        }

        taps.push(cue.at)
      } else if cue.key is :code(_) {
        if taps.size == 1 { after_lone_tap = next_key }
        next_key = cue.at
        taps.clear()
      }
    }
  }

  latchings.sorted_by(latching => latching.settled)
}
