fn distance(typed: Str, target: Str) -> Int { edit_distance(typed.char_list(), target.char_list()) }

expect distance("", "") == 0
expect distance("", "abc") == 3 and distance("abc", "") == 3
expect distance("hhello", "hello") == 1
expect distance("kitten", "sitting") == 3
expect distance("cafe", "café") == 1

test "long texts that are nearly alike" {
  target = "the quick brown fox ".repeat(500)
  expect distance(target.replace("fox", "foox"), target) == 500
  expect distance("x".repeat(20_000), "fox") == 19_999
}

// The textbook method, with a whole table.
fn plain_distance(a: [Char], b: [Char]) -> Int {
  var costs = List.filled_by(a.size + 1, i => List.filled_by(b.size + 1, j => i + j))
  for i in 0..a.size {
    for j in 0..b.size {
      replaced = costs[i][j] + if a[i] == b[j] { 0 } else { 1 }
      costs[i + 1][j + 1] = min(replaced, min(costs[i][j + 1], costs[i + 1][j]) + 1)
    }
  }

  costs[a.size][b.size]
}

// Trying every limit takes cubic time.
type Short = List<u8> where it.size <= 40

fn letters(numbers: [u8]) -> List<Char> { numbers.map(number => Char('a' + number % 3)) }

test "it agrees with the textbook method, at every limit" (first: Short, second: Short) {
  a = letters(first)
  b = letters(second)
  expected = plain_distance(a, b)
  expect edit_distance(a, b) == expected
  for limit in -1..expected { expect distance_up_to(a, b, limit) is none }
  for limit in expected..expected + 3 { expect distance_up_to(a, b, limit) == expected }
}
