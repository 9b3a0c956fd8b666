// Counts the errors in a text, as its edit distance from the target.

// The fewest characters that have to be added, removed or replaced to turn one text into the other.
pub fn edit_distance(typed: [Char], target: [Char]) -> Size {
  distance_up_to(typed, target, max(typed.size, target.size))
    else panic("replacing every character is always enough")
}

// The same, or none if it's more than `limit`.
pub fn distance_up_to(typed: [Char], target: [Char], limit: Int) -> Size? {
  if limit <= few_errors { return by_diagonals(typed, target, limit) }
  by_diagonals(typed, target, few_errors) else by_bands(typed, target, limit)
}

// The first method's time grows with the square of the errors, so past this the second is quicker.
const few_errors = 128

// This is Ukkonen's method, which is quick when the texts are alike. A diagonal pairs typed[i] with
// target[i + diagonal], and each round finds how far along it one more error can reach.
fn by_diagonals(typed: [Char], target: [Char], limit: Int) -> Size? {
  goal = target.size - typed.size
  origin = typed.size + 1  // Where diagonal 0 is kept, with a spare place at each end.
  var reach = List.filled(typed.size + target.size + 3, unreached)
  reach[origin] = -1
  var next = copy reach

  for errors in 0..=limit {
    // A diagonal that's too far from the goal can't get back to it within the limit.
    spare = limit - errors
    first = max(max(-errors, -typed.size), goal - spare)
    last = min(min(errors, target.size), goal + spare)
    for diagonal in first..=last {
      place = origin + diagonal
      end = min(typed.size, target.size - diagonal)
      var at = min(max(max(reach[place], reach[place + 1]) + 1, reach[place - 1]), end)
      while at < end and typed[at] == target[at + diagonal] { at += 1 }
      if diagonal == goal and at == end { return errors }
      next[place] = at
    }

    swap(edit reach, edit next)
  }

  none
}

const unreached = -2

// An alignment with few errors stays in a narrow band of diagonals. So the best one in a narrow
// band says how wide a band is sure to hold the best of all.
fn by_bands(typed: [Char], target: [Char], limit: Int) -> Size? {
  least = (target.size - typed.size).abs()
  if least > limit { return none }

  var numbers = Map<Char, Size>()
  columns = typed.map(character => numbers.get_or_insert(character, numbers.size))
  rows = target.map(character => numbers.get_or_insert(character, numbers.size))

  narrow = min(least + few_errors, limit)
  var errors = distance_in_band(columns, rows, numbers.size, narrow)
  if errors > narrow and narrow < limit {
    errors = distance_in_band(columns, rows, numbers.size, min(errors, limit))
  }

  if errors <= limit { errors } else { none }
}

// The distance if it's at most `width`, and otherwise some number that's no less than the distance.
// The texts are given as numbers below `alphabet`.
//
// This is Myers's method. It works out the textbook table 64 rows at a time, keeping only whether
// each cell is one more or one less than its neighbor.
fn distance_in_band(columns: [Size], rows: [Size], alphabet: Size, width: Int) -> Size {
  goal = rows.size - columns.size
  spare = (width - goal.abs()) / 2
  var steps = List.filled(columns.size, 1)    // Along the lowest row so far, from left to right.
  var places = List.filled(alphabet, u64(0))  // Which of these 64 rows have each character.
  for top in 0..rows.size by 64 {
    block = rows[top..min(top + 64, rows.size)]
    for row, character in block { places[character] |= u64(1) << row }

    last_row = u64(1) << (block.size - 1)
    first = max(top - max(goal, 0) - spare, 0)
    end = min(top + block.size - min(goal, 0) + spare, columns.size)
    var rises = ~u64(0), falls = u64(0)  // Down the latest column.
    for column in first..end {
      rise_above: u64 = if steps[column] > 0 { 1 } else { 0 }
      fall_above: u64 = if steps[column] < 0 { 1 } else { 0 }
      matches = places[columns[column]] | fall_above
      as_diagonal = (((matches & rises) +% rises) ^ rises) | matches | falls
      rises_across = falls | ~(as_diagonal | rises)
      falls_across = rises & as_diagonal
      steps[column] = (if (rises_across & last_row) != 0 { 1 } else { 0 })
        - (if (falls_across & last_row) != 0 { 1 } else { 0 })

      rises_above = (rises_across <<% 1) | rise_above
      rises = (falls_across <<% 1) | fall_above | ~(as_diagonal | rises_above)
      falls = rises_above & as_diagonal
    }

    for character in block { places[character] = 0 }
  }

  rows.size + steps.sum()
}
