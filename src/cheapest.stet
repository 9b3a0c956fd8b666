// Finds the cheapest of many choices, without pricing them all.

// The first of the cheapest choices, or none if all cost more than `limit`. Each choice has a
// position, and two costs may differ by no more than their positions do. So a choice that's dear
// rules out its neighbors.
pub fn first_cheapest(positions: [Int], limit: Int, cost_of: fn(Size) -> Size) -> Size? {
  var least = List.filled(positions.size, 0)  // The least that each choice could cost.
  var is_priced = List.filled(positions.size, false)
  loop {
    choice = try least.find_min_by(cost => cost)
    if least[choice] > limit { return none }
    if is_priced[choice] { return choice }

    cost = cost_of(choice)
    least[choice] = cost
    is_priced[choice] = true
    for other, position in positions {
      if is_priced[other] { continue }
      least[other] = max(least[other], cost - (position - positions[choice]).abs())
    }
  }
}
