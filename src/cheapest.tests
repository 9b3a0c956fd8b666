import random

test "first_cheapest agrees with pricing every choice" (seed: u64) {
  var rng = random.new(seed), positions = List<Int>(), costs = List<Size>()
  var position = 0, cost = rng.below(10)
  for _ in 0..rng.below(40) {
    step = rng.below(4)
    position += step
    cost = max(cost + rng.between(-step, step), 0)
    positions.push(position)
    costs.push(cost)
  }

  limit = rng.between(-1, 10)
  expected = if costs.min() is some(least) and least <= limit { costs.find(least) } else { none }
  expect first_cheapest(positions, limit, choice => costs[choice]) == expected
}

test "first_cheapest prices few choices where the cost falls and then rises" {
  var priced = 0
  cheapest = first_cheapest(List.filled_by(1000, choice => 2 * choice), 600, choice => {
    priced += 1
    500 + (choice - 300).abs()
  })

  expect cheapest == 300 and priced <= 30
}
