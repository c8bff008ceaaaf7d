fn new_shards() -> Shards {
  var shards = Shards.new()
  shards.ensure_first_shard()
  shards
}

fn Shards.place(edit self, key: Key) -> (Int, Int) {
  place = @append(Update { key, body: "votes" })
  (Int(place.shard), place.position)
}

test "a split closes a shard, and its successors take over its keys" {
  var shards = new_shards()
  expect shards.place("ohio") == (1, 0)

  shards.reshard(:split("ohio"))
  expect shards.at(ShardId(1)) == Shard {
    range: Range { low: "", high: none },
    parents: [],
    successors: [ShardId(2), ShardId(3)],
    size: 1,
  }

  expect shards.at(ShardId(2))
    == Shard { range: Range { low: "", high: "ohio" }, parents: [ShardId(1)] }
  expect shards.place("iowa") == (2, 0)
  expect shards.place("ohio") == (3, 0)
  expect shards.place("utah") == (3, 1)
}

test "a merge closes two shards, which are both parents of their successor" {
  var shards = new_shards()
  shards.reshard(:split("m"))
  shards.reshard(:split("t"))
  shards.reshard(:merge("m"))
  expect shards.at(ShardId(6))
    == Shard { range: Range { low: "", high: "t" }, parents: [ShardId(2), ShardId(4)] }
  expect [2, 4].all(id => shards.at(ShardId(id)).successors == [ShardId(6)])
  expect shards.place("ohio") == (6, 0)
  expect shards.place("utah") == (5, 0)
}

// Returns whether the rules allow this edit, after shard 1 has taken an update and been split at
// "m".
fn is_allowed(make_edit: fn(edit Shards)) -> Bool {
  var before = new_shards()
  _ = before.place("ohio")
  before.reshard(:split("m"))

  var after = copy before, tx = saved_state.fake_tx("", Moment.epoch())
  make_edit(edit after)
  check_rules(before, after, edit tx)
  tx.broken_rule is none
}

fn Shards.force(edit self, id: Int, key: Key) {
  shard = @at(ShardId(id))
  @updates.put((ShardId(id), shard.size), Update { key, body: "forced" })
  @by_id.put(ShardId(id), Shard { ..shard, size: shard.size + 1 })
}

test "the rules refuse a change that would break a key's order" {
  expect is_allowed(shards => shards.force(3, "ohio"))
  expect is_allowed(shards => shards.reshard(:merge("m")))
  expect not is_allowed(shards => shards.force(1, "ohio"))
  expect not is_allowed(shards => shards.force(2, "ohio"))
  expect not is_allowed(shards => shards.updates.remove((ShardId(1), 0)))
  expect not is_allowed(shards => shards.close(ShardId(2), [ShardId(3)]))
}
