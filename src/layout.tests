fn Layout.owners(self, keys: [Str]) -> List<Int> { keys.map(key => Int(@open[@find(key)].id)) }

test "a boundary belongs to the shard on its right" {
  var layout = Layout.new()
  expect layout.owners(["!", "ohio", "é"]) == [1, 1, 1]

  layout.split(0, "ohio", ShardId(2), ShardId(3))
  expect layout.owners(["!", "ohi", "ohio", "ohio-1", "é"]) == [2, 2, 3, 3, 3]
}

test "a merge joins two neighbors, even if different splits made them" {
  var layout = Layout.new()
  layout.split(0, "m", ShardId(2), ShardId(3))
  layout.split(1, "t", ShardId(4), ShardId(5))
  layout.merge(0, ShardId(6))
  expect layout.owners(["a", "m", "s", "t"]) == [6, 6, 6, 5]

  layout.merge(0, ShardId(7))
  expect layout.open == [OpenShard { id: ShardId(7), range: Range { low: "", high: none } }]
}
