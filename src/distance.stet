// Counts the errors in a text, as its edit distance from the target.

// The fewest characters that have to be added, removed or replaced to turn one text into the other.
pub fn edit_distance(typed: [Char], target: [Char]) -> Size {
  distance_up_to(typed, target, max(typed.size, target.size))
    else panic("replacing every character is always enough")
}

// The same, or none if it's more than `limit`.
//
// This is Ukkonen's method, which is quick when the texts are alike. A diagonal pairs typed[i] with
// target[i + diagonal], and each round finds how far along it one more error can reach.
pub fn distance_up_to(typed: [Char], target: [Char], limit: Int) -> Size? {
  goal = target.size - typed.size
  origin = typed.size + 1  // Where diagonal 0 is kept, with a spare place at each end.
  var reach = List.filled(typed.size + target.size + 3, unreached)
  reach[origin] = -1
  var next = copy reach

  for errors in 0..=limit {
    // A diagonal that's too far from the goal can't get back to it within the limit.
    spare = limit - errors
    first = max(max(-errors, -typed.size), goal - spare)
    last = min(min(errors, target.size), goal + spare)
    for diagonal in first..=last {
      place = origin + diagonal
      end = min(typed.size, target.size - diagonal)
      var at = min(max(max(reach[place], reach[place + 1]) + 1, reach[place - 1]), end)
      while at < end and typed[at] == target[at + diagonal] { at += 1 }
      if diagonal == goal and at == end { return errors }
      next[place] = at
    }

    swap(edit reach, edit next)
  }

  none
}

const unreached = -2
