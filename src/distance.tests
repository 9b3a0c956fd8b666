import random

fn distance(typed: Str, target: Str) -> Int { edit_distance(typed.char_list(), target.char_list()) }

expect distance("", "") == 0
expect distance("", "abc") == 3 and distance("abc", "") == 3
expect distance("hhello", "hello") == 1
expect distance("kitten", "sitting") == 3
expect distance("cafe", "café") == 1

test "the edit distance is right for texts of thousands of characters" {
  target = "the quick brown fox ".repeat(500)
  expect distance(target.replace("fox", "foox"), target) == 500
  expect distance("x".repeat(20_000), "fox") == 19_999
}

// The textbook method, with a whole table.
fn plain_distance(a: [Char], b: [Char]) -> Int {
  var costs = List.filled_by(a.size + 1, i => List.filled_by(b.size + 1, j => i + j))
  for i in 0..a.size {
    for j in 0..b.size {
      replaced = costs[i][j] + if a[i] == b[j] { 0 } else { 1 }
      costs[i + 1][j + 1] = min(replaced, min(costs[i][j + 1], costs[i + 1][j]) + 1)
    }
  }

  costs[a.size][b.size]
}

// Trying every limit takes cubic time.
type Short = List<u8> where it.size <= 40

fn letters(numbers: [u8]) -> List<Char> { numbers.map(number => Char('a' + number % 3)) }

test "the edit distance is the textbook one, at every limit" (first: Short, second: Short) {
  a = letters(first)
  b = letters(second)
  expected = plain_distance(a, b)
  expect edit_distance(a, b) == expected
  for limit in -1..expected { expect distance_up_to(a, b, limit) is none }
  for limit in expected..expected + 3 { expect distance_up_to(a, b, limit) == expected }
  for limit in -1..expected + 3 { expect by_bands(a, b, limit) == distance_up_to(a, b, limit) }
}

test "the edit distance is the textbook one where long runs are missing or wrong" (seed: u64) {
  var rng = random.new(seed)
  alphabet = rng.between(2, 26)
  target = List.filled_by(rng.below(500), _ => Char(u8(97 + rng.below(alphabet))))
  var typed = copy target
  for _ in 0..rng.below(8) {
    at = rng.between(0, typed.size)
    extra = List.filled_by(max(rng.between(-120, 120), 0), _ => Char(u8(97 + rng.below(alphabet))))
    end = min(at + max(rng.between(-120, 120), 0), typed.size)
    typed = typed[..at] + extra + typed[end..]
  }

  expected = plain_distance(typed, target)
  expect edit_distance(typed, target) == expected
  for limit in [expected - 1, expected, expected + 1, rng.below(600)] {
    within: Int? = if expected <= limit { expected } else { none }
    expect distance_up_to(typed, target, limit) == within
      and by_bands(typed, target, limit) == within
  }
}
