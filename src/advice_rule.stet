// What advice may change, and what each change has to be worth. `recommend` is proved to follow
// this. None of it is compiled.
part of practice

// A bounce time that's chosen, whether general or a key's own, is no longer than the person's
// average time per character, nor than three quarters of their usual gap between keys. A slow-key
// time that's chosen is no longer than `max_slow`.
spec fn Practice.may_advise(
  self,
  current: Settings,
  advised: Settings,
  max_slow: Threshold,
) -> Bool {
  changes_only_thresholds(current, advised)
    and keeps_own_timings(current, advised)
    and chooses_slow_within(current, advised, max_slow)
    and (advised.bounce == current.bounce or @is_within_pace(advised.bounce))
    and every key: KeyId {
      if own_timings(advised, key).bounce is some(bounce) {
        own_timings(current, key).bounce == bounce or @is_within_pace(bounce)
      }
    }
}

spec fn chooses_slow_within(current: Settings, advised: Settings, max_slow: Threshold) -> Bool {
  (advised.slow == current.slow or advised.slow <= max_slow) and every key: KeyId {
    if own_timings(advised, key).slow is some(slow) {
      own_timings(current, key).slow == slow or slow <= max_slow
    }
  }
}

// All that may be added is a slow-key time or a bounce time that an ordinary key lacks.
spec fn keeps_own_timings(current: Settings, advised: Settings) -> Bool {
  every key: KeyId {
    had = own_timings(current, key)
    now = own_timings(advised, key)
    now.repeat == had.repeat
      and (now.slow == had.slow or had.slow is none and key is :code(_))
      and (now.bounce == had.bounce or had.bounce is none and key is :code(_))
  }
}

// Putting back any one general threshold that was changed would add errors. Taking away any one
// added time would add three, and its key still has three presses accepted.
spec fn Practice.needs_each_change(self, current: Settings, advised: Settings) -> Bool {
  every knob: Knob {
    if @errors(advised) returns errors
        and @errors(knob.put_back(advised, current)) returns without {
      match knob {
        :slow | :bounce | :repeat_delay =>
          without > errors or knob.put_back(advised, current) == advised
        :own_slow(code) | :own_bounce(code) => if knob.is_added(advised, current) {
          without >= errors + 3
            and if @count_accepted(:code(code), advised) returns accepted { accepted >= 3 }
        }
      }
    }
  }
}

// The repeat delay may only grow, and the rest of the settings are matters of taste.
spec fn changes_only_thresholds(current: Settings, advised: Settings) -> Bool {
  advised.sticky == current.sticky
    and advised.repeat?.interval == current.repeat?.interval
    and if advised.repeat is some(pace) and current.repeat is some(was) { pace.delay >= was.delay }
}

// Whether a time is within both the person's average for one character and their gap's limit.
spec fn Practice.is_within_pace(self, time: Duration) -> Bool {
  time == 0s
    or @events.first() is some(first)
      and @events.last() is some(last)
      and time.micros() * min(@target.size, @presses.size) <= last.at.micros() - first.at.micros()
      and is_within_usual_gap(time, @events)
}

// What each step of the search keeps true of the settings so far.
spec fn Search.allows(self, settings: Settings) -> Bool {
  @practice.may_advise(@current, settings, @max_slow)
}

// The same for a step that leaves own timings alone.
spec fn Search.allows_general_change(self, before: Settings, after: Settings) -> Bool {
  changes_only_thresholds(before, after)
    and identical(after.own, before.own)
    and (after.slow == before.slow or after.slow <= @max_slow)
    and (after.bounce == before.bounce or @practice.is_within_pace(after.bounce))
}

// Whichever of those two suits a search for this knob and its partner.
spec fn Search.allows_turns(self, knob: Knob, before: Settings, after: Settings) -> Bool {
  if knob.is_general() {
    @allows_general_change(before, after)
  } else {
    if @allows(before) { @allows(after) }
  }
}

// Whether these are the general slow-key and bounce times, or one key's own, in either order.
spec fn is_pair(first: Knob, second: Knob) -> Bool {
  first.key() == second.key()
    and (first.is_slow() and second.is_bounce() or first.is_bounce() and second.is_slow())
}
