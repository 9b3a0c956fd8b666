// Gives a chosen threshold some room above the lowest value that does best.
part of practice

// A threshold that only just stops today's mistakes would miss tomorrow's. This raises it by half,
// or by 20 ms if that's more, but only halfway to where it would start to add errors. For the
// slow-key time, that includes losing a repeat that was meant. It's then cut short at its limit.
fn Search.add_margin(self, settings: Settings, knob: Knob) -> Settings {
  claim identical(result, settings)
    or identical(result, knob.set_in(settings, knob.value_in(result)))
      and min(knob.value_in(settings), @limit(knob)) <= knob.value_in(result) <= @limit(knob)

  low = knob.value_in(settings)
  if low == 0s { return settings }

  tried = knob.as_tried(settings)
  errors = @practice.errors(tried)
  var room = max(low, 40ms)
  for point in @practice.turning_points(tried, knob) {
    invariant room >= 0s

    clear = point - 1ms - low
    if 0s <= clear < room and @practice.errors(knob.set_in(tried, point)) > errors { room = clear }
  }

  if knob.is_slow() and tried != settings {
    room = @practice.room_for_repeats(settings, knob, room)
  }

  knob.set_in(settings, min(low + (room / 2).round_down(1ms), @limit(knob)))
}

// How far a slow-key time can rise, up to `room`, before it adds an error by losing a repeat.
// Each step is compared with the one before, or stopping a stray repeat would hide that error. One
// key's own time can also add a stray repeat, by letting the key before it repeat for longer.
fn Practice.room_for_repeats(self, settings: Settings, knob: Knob, room: Duration) -> Duration {
  claim if room >= 0s { result >= 0s }

  start = @events_with(settings)
  var errors = edit_distance(@layout.characters(start), @target), repeats = count_repeats(start)
  for point in @turning_points(settings, knob) {
    clear = point - 1ms - knob.value_in(settings)
    if not (0s <= clear < room) { continue }
    events = @events_with(knob.set_in(settings, point))
    typed = @layout.characters(events)
    lost = repeats - count_repeats(events)

    // Usually all that were lost were strays, and a lower limit is quicker to check.
    no_more_errors = distance_up_to(typed, @target, errors - max(lost, 0))
      else distance_up_to(typed, @target, errors)
    if no_more_errors is none and (lost > 0 or lost < 0 and knob is :own_slow(_)) { return clear }
    errors = no_more_errors else edit_distance(typed, @target)
    repeats = count_repeats(events)
  }

  room
}

fn count_repeats(events: [KeyEvent]) -> Size { events.count(event => event.action is :repeat) }
