fn split_of(counts: [Size], limit: Size) -> Size? {
  split_index(List.filled_by(counts.size, i => KeyCount { key: "k{i}", count: counts[i] }), limit)
}

test "a split balances traffic, and not the number of keys" {
  expect split_of([10, 10, 10, 10], 20) == 2
  expect split_of([30, 10, 10, 10], 20) == 1
  expect split_of([1, 1, 1, 27, 30], 20) == 4
  expect split_of([10, 10, 10], 10) == 1
}

test "a shard is busy only if it's over the limit without its busiest key" {
  expect split_of([], 0) is none
  expect split_of([1_000_000], 0) is none
  expect split_of([10, 1_000_000, 10], 20) is none
  expect split_of([10, 1_000_000, 11], 20) == 2
  expect split_of([20, 20], 20) is none
  expect split_of([21, 21], 20) == 1
}
