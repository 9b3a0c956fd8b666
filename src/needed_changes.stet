// Each change is something to get used to, so advice keeps only those that are needed.
part of practice

// A few slips mustn't make a key hard to use. So an added time has to mend this many errors, and
// leave this many of its key's presses accepted.
const least_mended = 3
const least_accepted = 3

// Drops the changes that aren't needed. If that leaves one general time without the other, it's
// chosen again, and so is the repeat delay that suited it.
fn Search.keep_needed_changes(self, settings: Settings) -> Settings {
  claim @practice.needs_each_change(@current, result)
  claim if @allows(settings) { @allows(result) }

  kept = @drop_needless_changes(settings)
  lone = lone_change(kept, @current)
  if lone is none or lone == lone_change(settings, @current) { return kept }
  @drop_needless_changes(@choose_delay(@choose_lone_time_again(kept)))
}

// A margin, or a change to a later threshold, can do the work that an earlier change was made for.
fn Search.drop_needless_changes(self, settings: Settings) -> Settings {
  claim @practice.needs_each_change(@current, result)
  claim if @allows(settings) { @allows(result) }

  var kept = settings
  loop {
    invariant if @allows(settings) { @allows(kept) }

    knobs = added_knobs(kept, @current) + general_knobs
    needless = knobs.first_where(knob => @is_needless(knob, kept)) else return kept
    kept = needless.put_back(kept, @current)
  }
}

fn Search.is_needless(self, knob: Knob, settings: Settings) -> Bool {
  if knob.is_added(settings, @current) { return not @is_warranted(knob, settings) }
  knob.put_back(settings, @current) != settings and @errors_mended(knob, settings) <= 0
}

// Whether an added time mends enough errors, and leaves enough of its key's presses.
fn Search.is_warranted(self, knob: Knob, settings: Settings) -> Bool {
  key = knob.key() else panic("only an own time is added")
  @practice.count_accepted(key, settings) >= least_accepted
    and @errors_mended(knob, settings) >= least_mended
}

// How many more errors there would be with this threshold as the person has it.
fn Search.errors_mended(self, knob: Knob, settings: Settings) -> Int {
  @practice.errors(knob.put_back(settings, @current)) - @practice.errors(settings)
}

fn Practice.count_accepted(self, key: KeyId, settings: Settings) -> Size {
  @events_with(settings).count(event => event.key == key and event.action is :down)
}
