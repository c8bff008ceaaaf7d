// How far each consumer has got. A consumer has a cursor on a shard only once that shard is ready
// for it, and can read only where it has a cursor.
import server/saved_state
import server/store
import ./keys { Key }
import ./layout { first_shard, ShardId }
import ./rejection { Rejection }
import ./shards { Page, Place, Shards }

const max_consumers = 10_000

// The most cursors that one change may remove. A history has no limit, but the store refuses a very
// large change, and appends wait for any that it takes.
pub const max_removed_cursors = 1_000

// A name is spelled as a key is.
pub type Name = Key

// A checkpoint is the position of the next update to read. A cursor is finished once its consumer
// has confirmed the shard's end.
pub data Cursor { checkpoint: Size = 0, is_finished: Bool = false }

pub data CursorIndexes { unfinished: store.Index<Name> }

pub CursorIndexes is store.Indexes<(Name, ShardId), Cursor> {
  fn add_keys(edit self, key: (Name, ShardId), cursor: Cursor) {
    if not cursor.is_finished { @unfinished.add(key.0) }
  }
}

pub type Consumers {
  pub readonly cursors: store.Table<(Name, ShardId), Cursor, store.InMemory, CursorIndexes> =
    store.Table(),
  names: store.Table<Name, ()> = store.Table(max_rows: max_consumers),
  to_forget: store.Table<Name, ()> = store.Table(),  // These have left, but still have cursors.
}

// A name can't be joined until its last consumer has been forgotten.
pub data NotYetForgotten {}

pub Consumers is store.Tables { to_forget as "leaving" }

pub fn Consumers.new() -> Consumers { Consumers {} }

pub spec fn Consumers.has_confirmed(self, name: Name, id: ShardId) -> Bool {
  @cursors.row((name, id)) is some(cursor) and cursor.is_finished
}

// Whether a consumer has joined, and has confirmed the end of all a shard's parents.
spec fn Consumers.has_reached(self, shards: Shards, name: Name, id: ShardId) -> Bool {
  @has_joined(name)
    and if shards.by_id.row(id) is some(shard) {
      every parent in shard.parents { @has_confirmed(name, parent) }
    } else {
      id == first_shard
    }
}

// Whether a consumer may read a shard now.
pub spec fn Consumers.is_ready(self, shards: Shards, name: Name, id: ShardId) -> Bool {
  @has_reached(shards, name, id) and not @has_confirmed(name, id)
}

// The same, going by the cursors alone.
pub spec fn Consumers.is_unfinished(self, name: Name, id: ShardId) -> Bool {
  @cursors.row((name, id)) is some(cursor) and not cursor.is_finished
}

// Whether a shard is ready, and has updates past the checkpoint or an end to confirm.
pub spec fn Consumers.is_pending(self, shards: Shards, name: Name, id: ShardId) -> Bool {
  @is_ready(shards, name, id)
    and @cursors.row((name, id)) is some(cursor)
    and shards.by_id.row(id) is some(shard)
    and (cursor.checkpoint < shard.size or not shard.is_open())
}

pub spec fn Consumers.has_joined(self, name: Name) -> Bool { @names.row(name) is not none }

// What holds of every stored Consumers, as state.stet proves. A consumer has a cursor on just the
// shards that it has reached, no checkpoint is past its shard's updates, and each end that it has
// confirmed is a closed shard's real end. Any other cursors are listed to be forgotten.
pub spec fn Consumers.is_valid(self, shards: Shards) -> Bool {
  every name: Name, id: ShardId {
    if @is_being_forgotten(name) {
      not @has_joined(name)
    } else {
      (@cursors.row((name, id)) is not none) == @has_reached(shards, name, id)
        and (@cursors.row((name, id))?.checkpoint else 0) <= (shards.by_id.row(id)?.size else 0)
        and if @has_confirmed(name, id) {
          shards.by_id.row(id) is some(shard)
            and not shard.is_open()
            and @cursors.row((name, id))?.checkpoint == shard.size
        }
    }
  }
}

// No consumer has lost a checkpoint or a confirmation, except by leaving.
pub spec fn Consumers.follows(self, before: Consumers) -> Bool {
  every name: Name, id: ShardId {
    if @has_joined(name) and before.cursors.row((name, id)) is some(was) {
      @cursors.row((name, id)) is some(now)
        and now.checkpoint >= was.checkpoint
        and (now.is_finished or not was.is_finished)
    }
  }
}

// **Key order.** By the time that a consumer can read a shard, it has confirmed the end of every
// older shard that covered any of the same keys, however many splits and merges lie between them.
pub proof fn older_shards_come_first(
  consumers: Consumers,
  shards: Shards,
  name: Name,
  key: Text,
  older: ShardId,
  newer: ShardId,
) {
  require shards.is_valid() and consumers.is_valid(shards)
  require older < newer and shards.covers(older, key) and shards.covers(newer, key)
  require consumers.has_reached(shards, name, newer)
  claim consumers.has_confirmed(name, older)
  decreases Int(newer)

  if shards.by_id.row(newer) is some(shard)
      and shard.parents.first_where(id => shards.covers(id, key) and older <= id < newer)
        is some(parent)
      and parent != older {
    older_shards_come_first(consumers, shards, name, key, older, parent)
  }
}

// A shard that isn't confirmed is either ready, or waits for an ancestor that WAIT lists.
proof fn is_ready_or_has_pending_ancestor(
  consumers: Consumers,
  shards: Shards,
  name: Name,
  id: ShardId,
) {
  require shards.is_valid() and consumers.is_valid(shards) and consumers.has_joined(name)
  require shards.by_id.row(id) is not none and not consumers.has_confirmed(name, id)
  claim consumers.is_ready(shards, name, id)
    or any older: ShardId { consumers.is_pending(shards, name, older) }
  decreases Int(id)

  if shards.by_id.row(id) is some(shard)
      and shard.parents.first_where(each => not consumers.has_confirmed(name, each))
        is some(parent) {
    is_ready_or_has_pending_ancestor(consumers, shards, name, parent)
    prove if consumers.is_ready(shards, name, parent) { consumers.is_pending(shards, name, parent) }
  }
}

// **Never stranded.** A consumer that has joined always has a shard that it may read.
pub proof fn some_shard_is_ready(consumers: Consumers, shards: Shards, name: Name) {
  require shards.is_valid() and consumers.is_valid(shards) and consumers.has_joined(name)
  require shards.by_id.row(first_shard) is not none
  claim any id: ShardId {
    shards.by_id.row(id) is not none and consumers.is_ready(shards, name, id)
  }

  is_ready_or_has_pending_ancestor(consumers, shards, name, shards.layout.open[0].id)
}

// **Nothing is held back.** WAIT lists a shard for as long as any update, in any shard, isn't
// behind the consumer's checkpoint.
pub proof fn unread_updates_are_announced(
  consumers: Consumers,
  shards: Shards,
  name: Name,
  id: ShardId,
  position: Int,
) {
  require shards.is_valid() and consumers.is_valid(shards) and consumers.has_joined(name)
  require shards.updates.row((id, position)) is not none
  require position >= (consumers.cursors.row((name, id))?.checkpoint else 0)
  claim any listed: ShardId { consumers.is_pending(shards, name, listed) }

  is_ready_or_has_pending_ancestor(consumers, shards, name, id)
}

// **No overtaking.** A consumer can't read an update while one for the same key, in an older shard,
// isn't behind its checkpoint.
pub proof fn older_updates_come_first(
  consumers: Consumers,
  shards: Shards,
  name: Name,
  earlier: Place,
  later: Place,
) {
  require shards.is_valid() and consumers.is_valid(shards)
  require earlier.shard < later.shard and consumers.has_reached(shards, name, later.shard)
  require shards.updates.row((earlier.shard, earlier.position)) is some(first)
    and shards.updates.row((later.shard, later.position)) is some(second)
    and first.key == second.key
  claim consumers.cursors.row((name, earlier.shard)) is some(cursor)
    and earlier.position < cursor.checkpoint

  if shards.updates.row((later.shard, later.position)) is some(update) {
    older_shards_come_first(consumers, shards, name, update.key, earlier.shard, later.shard)
  }
}

pub proof fn stays_valid(consumers: Consumers, before: Shards, after: Shards) {
  claim if before.is_valid()
      and after.is_valid()
      and after.follows(before)
      and consumers.is_valid(before) {
    consumers.is_valid(after)
  }
}

// A new consumer starts at the first shard. Joining again changes nothing.
pub fn Consumers.join(edit self, name: Name) {
  claim succeeds
    == ((old self).has_joined(name)
      or ((old @names).size() < max_consumers and not (old self).is_being_forgotten(name)))
  claim if succeeds { @has_joined(name) }
  claim every who: Name {
    who == name or @has_joined(who) == (old self).has_joined(who)
  }

  claim every who: Name, id: ShardId {
    is_new = succeeds and who == name and id == first_shard and not (old self).has_joined(name)
    @cursors.row((who, id)) == if is_new { some(Cursor {}) } else { (old @cursors).row((who, id)) }
  }

  claim every shards: Shards {
    if shards.is_valid() and (old self).is_valid(shards) { @is_valid(shards) }
  }

  if @names.has(name) { return }
  if @names.size() >= max_consumers { fail Rejection.too_many }
  if @is_being_forgotten(name) { fail NotYetForgotten {} }
  @names.insert(name, ())
  @cursors.insert((name, first_shard), Cursor {})

  // It has confirmed nothing yet, so it hasn't reached any shard that has a parent.
  prove every shards: Shards, id: ShardId {
    if (old self).is_valid(shards)
        and shards.by_id.row(id) is some(shard)
        and shard.parents.size > 0 {
      not @has_confirmed(name, shard.parents[0]) and not @has_reached(shards, name, id)
    }
  }
}

// The consumer is gone at once, but a long history leaves cursors for `forget_some`.
pub fn Consumers.leave(edit self, name: Name) {
  claim succeeds == (old self).has_joined(name) and not @has_joined(name)

  // No other consumer loses its place.
  claim every who: Name {
    who == name or @has_joined(who) == (old self).has_joined(who)
  }

  claim every who: Name, id: ShardId {
    (succeeds and who == name) or @cursors.row((who, id)) == (old @cursors).row((who, id))
  }

  claim (old @cursors).size() - @cursors.size() <= max_removed_cursors

  claim every shards: Shards {
    if shards.is_valid() and (old self).is_valid(shards) { @is_valid(shards) }
  }

  @check_joined(name)
  @names.remove(name)
  @to_forget.put(name, ())
  @forget_some(name)
}

pub fn Consumers.is_being_forgotten(self, name: Name) -> Bool { @to_forget.has(name) }

pub fn Consumers.names_to_forget(self) -> List<Name> { @to_forget.all().keys() }

pub fn Consumers.forget_some(edit self, name: Name) {
  // It removes only cursors of this name, and only if its consumer has left.
  claim identical(@names, old @names)
  claim every who: Name, id: ShardId {
    (who == name and (old self).is_being_forgotten(name))
      or @cursors.row((who, id)) == (old @cursors).row((who, id))
  }

  // The name stays listed until the last of them has gone.
  claim every who: Name {
    who == name or @is_being_forgotten(who) == (old self).is_being_forgotten(who)
  }

  claim @is_being_forgotten(name)
    == ((old self).is_being_forgotten(name)
      and any id: ShardId { @cursors.row((name, id)) is not none })
  claim (old @cursors).size() - @cursors.size() <= max_removed_cursors
  claim every shards: Shards {
    if shards.is_valid() and (old self).is_valid(shards) { @is_valid(shards) }
  }

  if not @is_being_forgotten(name) { return }
  for key in @cursors.all().under(name).limit(max_removed_cursors).keys() { @cursors.remove(key) }
  if @cursors.count_under(name) == 0 { @to_forget.remove(name) }
}

pub fn Consumers.has(self, name: Name) -> Bool { @names.has(name) }

pub fn Consumers.check_joined(self, name: Name) {
  if not @has(name) { fail Rejection.no_consumer }
}

// Whether a list has just the wanted shards, oldest first, each with the consumer's cursor on it.
pub spec fn Consumers.lists(
  self,
  name: Name,
  listed: [(ShardId, Cursor)],
  is_wanted: fn(ShardId) -> Bool,
) -> Bool {
  (every (id, cursor) in listed { is_wanted(id) and @cursors.row((name, id)) == some(cursor) })
    and (every id: ShardId {
      if is_wanted(id) {
        any each in listed { each.0 == id }
      }
    })
    and every i in 0..listed.size, j in 0..i { listed[j].0 < listed[i].0 }
}

// Returns the shards that a consumer may read now, oldest first.
pub fn Consumers.ready(self, name: Name) -> List<(ShardId, Cursor)> {
  claim succeeds == @has_joined(name)
  claim every shards: Shards {
    if @is_valid(shards) and succeeds { @lists(name, result, id => @is_ready(shards, name, id)) }
  }

  @check_joined(name)
  rows = @cursors.all_with_key(it => it.unfinished, name).to_list()
  prove every i in 0..rows.size { @cursors.row(rows[i].0) == some(rows[i].1) }
  prove every i in 0..rows.size { rows[i].0.0 == name and not rows[i].1.is_finished }
  prove every i in 0..rows.size, j in 0..i { rows[j].0.1 < rows[i].0.1 }
  rows.map((((_, id), cursor)) => (id, cursor))
}

// The same without the cursors, and none for a consumer that hasn't joined.
pub fn Consumers.ready_ids(self, name: Name) -> List<ShardId> {
  claim every id: ShardId { result.has(id) == @is_unfinished(name, id) }

  @cursors.all_with_key(it => it.unfinished, name).keys().map(key => key.1)
}

fn Consumers.cursor(self, shards: Shards, name: Name, id: ShardId) -> Cursor {
  @check_joined(name)
  _ = shards.get(id)
  @cursors.get((name, id)) else fail Rejection.not_ready
}

// For a shard that the consumer is known to have reached.
pub fn Consumers.cursor_at(self, name: Name, id: ShardId) -> Cursor {
  @cursors.get((name, id)) else panic("the consumer has reached the shard")
}

// A finished shard is off limits too, since its updates are older than its successors'.
fn Consumers.unfinished_cursor(self, shards: Shards, name: Name, id: ShardId) -> Cursor {
  cursor = @cursor(shards, name, id)
  if cursor.is_finished { fail Rejection.finished }
  cursor
}

// Reads from `start`, or else from the checkpoint.
pub fn Consumers.read(self, shards: Shards, name: Name, id: ShardId, start: Size?) -> Page {
  // **Parents first.** A consumer gets nothing from a shard until it has confirmed all its parents.
  claim if @is_valid(shards) and succeeds {
    shards.by_id.row(id) is some(shard)
      and every parent in shard.parents { @has_confirmed(name, parent) }
  }

  // From then on it isn't refused, until it confirms this shard too, unless it names a position
  // that's past the end.
  claim if @is_valid(shards) and shards.by_id.row(id) is some(shard) {
    succeeds
      == (@is_ready(shards, name, id) and (start is not some(position) or position <= shard.size))
  }

  claim if shards.is_valid() and succeeds {
    @cursors.row((name, id)) is some(stored)
      and shards.has_page(id, start else stored.checkpoint, result)
  }

  cursor = @unfinished_cursor(shards, name, id)
  shards.page(id, start else cursor.checkpoint)
}

pub fn Consumers.checkpoint(edit self, shards: Shards, name: Name, id: ShardId, position: Size) {
  // It's accepted exactly on a ready shard, from the last checkpoint up to the shard's size.
  claim if (old self).is_valid(shards) {
    succeeds
      == ((old self).is_ready(shards, name, id)
        and (old @cursors).row((name, id)) is some(was)
        and shards.by_id.row(id) is some(shard)
        and was.checkpoint <= position <= shard.size)
  }

  // It moves that one cursor.
  claim every who: Name, other: ShardId {
    @cursors.row((who, other))
      == if succeeds and who == name and other == id {
        some(Cursor { checkpoint: position })
      } else {
        (old @cursors).row((who, other))
      }
  }

  claim if shards.is_valid() and (old self).is_valid(shards) { @is_valid(shards) }

  cursor = @unfinished_cursor(shards, name, id)
  if position < cursor.checkpoint { fail Rejection.behind }
  if position > shards.at(id).size { fail Rejection.ahead }
  @cursors.put((name, id), Cursor { checkpoint: position })
}

// The shard is confirmed, and no other has stopped being ready. Any that have become ready are this
// consumer's. No other consumer's cursor has changed, and none has if it was confirmed already.
pub spec fn Consumers.only_finished(self, before: Consumers, name: Name, id: ShardId) -> Bool {
  @has_confirmed(name, id) and identical(@names, before.names) and every who: Name, other: ShardId {
    @cursors.row((who, other)) == before.cursors.row((who, other))
      or (who == name
        and before.is_unfinished(name, id)
        and (other == id or @is_unfinished(who, other)))
  }
}

// Confirms that a consumer has dealt with all of a closed shard, and makes ready each successor
// that isn't waiting for another parent. It's safe to repeat.
pub fn Consumers.finish(edit self, shards: Shards, name: Name, id: ShardId, position: Size) {
  // **Real ends.** It's accepted exactly at the end of a closed shard that the consumer has
  // reached.
  claim if (old self).is_valid(shards) {
    succeeds
      == ((old self).has_reached(shards, name, id)
        and shards.by_id.row(id) is some(ended)
        and not ended.is_open()
        and position == ended.size)
  }

  // It confirms that one shard for that one consumer.
  claim every who: Name, other: ShardId {
    @has_confirmed(who, other)
      == ((old self).has_confirmed(who, other) or (succeeds and who == name and other == id))
  }

  // It moves no other checkpoint, and a shard that it makes ready is read from its first update.
  claim every who: Name, other: ShardId {
    (who == name and other == id)
      or (@cursors.row((who, other))?.checkpoint else 0)
        == ((old @cursors).row((who, other))?.checkpoint else 0)
  }

  claim if shards.is_valid() and (old self).is_valid(shards) { @is_valid(shards) }
  claim if succeeds { @only_finished(old self, name, id) }

  cursor = @cursor(shards, name, id)
  shard = shards.at(id)
  if shard.is_open() { fail Rejection.open }
  if position < shard.size { fail Rejection.unread }
  if position > shard.size { fail Rejection.ahead }
  if cursor.is_finished { return }

  @cursors.put((name, id), Cursor { checkpoint: position, is_finished: true })
  spec confirmed = self
  for done, successor in shard.successors {
    invariant every who: Name, other: ShardId {
      @cursors.row((who, other)) == confirmed.cursors.row((who, other))
        or (who == name
          and confirmed.cursors.row((who, other)) is none
          and @cursors.row((who, other)) == some(Cursor {})
          and confirmed.has_reached(shards, who, other))
    }

    invariant every next in shard.successors[..done] {
      if confirmed.has_reached(shards, name, next) { @cursors.row((name, next)) is not none }
    }

    if @has_finished_all(name, shards.at(successor).parents) {
      @cursors.insert((name, successor), Cursor {})
    }
  }

  // The new cursors confirm nothing, and only this shard's successors can have been reached.
  prove every who: Name, other: ShardId {
    @has_reached(shards, who, other) == confirmed.has_reached(shards, who, other)
  }

  prove every who: Name, other: ShardId {
    if shards.is_valid() and confirmed.has_reached(shards, who, other) {
      (old self).has_reached(shards, who, other) or (who == name and shard.successors.has(other))
    }
  }
}

fn Consumers.has_finished_all(self, name: Name, ids: [ShardId]) -> Bool {
  ids.all(id => @cursors.get((name, id))?.is_finished == true)
}

// Returns those of a shard's successors that a consumer may read now.
pub fn Consumers.ready_after(
  self,
  shards: Shards,
  name: Name,
  id: ShardId,
) -> List<(ShardId, Cursor)> {
  claim if shards.is_valid() and @is_valid(shards) and @has_joined(name) {
    @lists(name, result, next => shards.has_parent(next, id) and @is_ready(shards, name, next))
  }

  shards.at(id).successors.filter_map(successor => {
    cursor = try @cursors.get((name, successor))
    if cursor.is_finished { none } else { (successor, cursor) }
  })
}

// ## Rules for every change

pub fn check_rules(before: Consumers, after: Consumers, shards: Shards, edit tx: saved_state.Tx) {
  parents_come_first = after.cursors.all_changes(before.cursors, ((name, id), _, changed) => {
    changed is none or after.has_finished_all(name, shards.at(id).parents)
  })

  tx.guard_rule("a consumer gets to a shard only after all its parents", parents_come_first)

  ends_are_real = after.cursors.all_changes(before.cursors, ((_, id), _, changed) => {
    cursor = changed else return true
    shard = shards.at(id)
    not cursor.is_finished or (not shard.is_open() and cursor.checkpoint == shard.size)
  })

  tx.guard_rule("a consumer finishes only a closed shard, at its end", ends_are_real)
}
