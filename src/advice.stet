// Recommends the thresholds that suit a practice session. The steps go in this order:
//
// 1. Choose the general slow-key time and bounce time (general_advice.stet).
// 2. Choose the repeat delay to suit them (the same file).
// 3. Keep only the changes that are needed (needed_changes.stet).
// 4. Give keys times of their own, in rounds that each end with step 3 (own_advice.stet).
// 5. Keep the current settings after all, if the result types too little.
//
// Each threshold is chosen as the lowest value that does best (search.stet), plus a margin
// (margin.stet). The rules that the answer is held to are in advice_rule.stet.
part of practice

// `before` is the score of the current settings, and `after` is that of the recommended ones.
pub data Advice { settings: Settings, before: Score, after: Score }

// Recommends the general slow-key time, bounce time and repeat delay, and then own times for the
// keys that need them. If it can't find any settings that make fewer errors than the current ones,
// it recommends those, as it does if the best that it finds would type less than half as much as
// the target has. It chooses no slow-key time that's longer than `longest_wait`, though one that
// the person already has may stay.
pub fn Practice.recommend(self, current: Settings, longest_wait: Threshold? = none) -> Advice {
  claim @score(result.settings).errors <= @score(current).errors
  claim result.settings == current or @score(result.settings).errors < @score(current).errors
  claim result.before == @score(current) and result.after == @score(result.settings)
  claim @may_advise(current, result.settings, slow_limit(longest_wait))
  claim @needs_each_change(current, result.settings)

  // New settings type at least half as many characters as the target has.
  claim result.settings == current or 2 * result.after.typed.char_count() >= @target.size

  // If the best that's found type that much, they're the advice. There's no second-best.
  claim if Search.new(self, current, longest_wait).best_settings() returns best
      and @score(best) returns score {
    result.settings == if 2 * score.typed.char_count() >= @target.size { best } else { current }
  }

  // No key is given a new wait that's longer than the person will put up with.
  claim every key: KeyId {
    slow = result.settings.slow_for(key)
    if longest_wait is some(wait) { slow == current.slow_for(key) or slow <= wait }
  }

  settings = Search.new(self, current, longest_wait).best_settings()
  before = @score(current)
  after = @score(settings)

  // They may have stopped early, and then any slip that gets through passes for some of the rest.
  if 2 * after.typed.char_count() < @target.size {
    return Advice { settings: current, before, after: before }
  }

  Advice { settings, before, after }
}

// The best settings that the search can find, by steps 1 to 4.
fn Search.best_settings(self) -> Settings {
  claim identical(result, @current) or @practice.errors(result) < @practice.errors(@current)
  claim @allows(result) and @practice.needs_each_change(@current, result)

  // They do better than the general thresholds alone, or else they're just those.
  claim if @best_general_settings() returns general {
    result == general
      or result.own != @current.own and @practice.errors(result) < @practice.errors(general)
  }

  @add_own_times(@best_general_settings())
}

// The best that it can find without adding own times, by steps 1 to 3.
fn Search.best_general_settings(self) -> Settings {
  claim identical(result, @current) or @practice.errors(result) < @practice.errors(@current)
  claim @allows(result) and @practice.needs_each_change(@current, result)

  with_times = @choose_general_times()
  with_delay = @choose_delay(with_times)
  needed = @keep_needed_changes(with_delay)
  if @practice.errors(needed) < @practice.errors(@current) { needed } else { @current }
}
