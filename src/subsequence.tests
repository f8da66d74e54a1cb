import random

fn plain_length(left: [Size], right: [Size]) -> Int {
  var above = List.filled(right.size + 1, 0)
  for symbol in left {
    var row: List<Int> = [0]
    for at, other in right {
      row.push(if symbol == other { above[at] + 1 } else { max(above[at + 1], row[at]) })
    }

    above = row
  }

  above[right.size]
}

fn check_random_lists(seed: u32, max_size: Size, symbol_count: Size) {
  var rng = random.new(seed)
  left = List.filled_by(rng.below(max_size), _ => Size(rng.below(symbol_count)))
  right = List.filled_by(rng.below(max_size), _ => Size(rng.below(symbol_count)))
  pairs = longest_common(left, right, symbol_count)
  expect pairs.size == plain_length(left, right)
  expect pairs.all(((ours, theirs)) => left[ours] == right[theirs])
  for at in 1..pairs.size {
    expect pairs[at - 1].0 < pairs[at].0 and pairs[at - 1].1 < pairs[at].1
  }
}

test "the subsequence is in both lists, and none is longer" (seed: u32) {
  check_random_lists(seed, each(8, 200), each(2, 30))
}

test "that holds for long lists with many changes" { check_random_lists(u32(each(0..3)), 3000, 4) }

test "symbols that could pair either way stay in their places" {
  expect longest_common([0, 0, 0, 0, 0], [1, 0, 1, 0, 1], 2) == [(1, 1), (3, 3)]
}
