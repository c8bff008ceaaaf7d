// Returns whether the rules allow "map" to be given this cursor, when it has just joined and shard
// 1 has taken an update and been split.
fn is_allowed(id: Int, cursor: Cursor) -> Bool {
  var log = Shards.new(), before = Consumers.new()
  log.ensure_first_shard()
  _ = log.append(shards.Update { key: "ohio", body: "votes" })
  log.reshard(:split("m"))
  before.join("map")

  var after = copy before, tx = saved_state.fake_tx("", Moment.epoch())
  after.cursors.put(("map", ShardId(id)), cursor)
  check_rules(before, after, log, edit tx)
  tx.broken_rule is none
}

test "the rules refuse a cursor that skips a parent, or the last of a shard's updates" {
  expect is_allowed(1, Cursor { checkpoint: 1, is_finished: true })
  expect not is_allowed(1, Cursor { checkpoint: 0, is_finished: true })
  expect not is_allowed(2, Cursor {})
}

// Has a consumer leave as if a crash had come before any of its history was forgotten.
pub fn leave_without_forgetting(edit consumers: Consumers, name: Name) {
  consumers.names.remove(name)
  consumers.to_forget.put(name, ())
}
