// How far each consumer has got. A consumer has a cursor on a shard only once that shard is ready
// for it, and can read only where it has a cursor.
import server/store
import ./keys { Key }
import ./layout { first_shard, ShardId }
import ./rejection { Rejection }
import ./shards { Page, Shards }

const max_consumers = 10_000

// A name is spelled as a key is.
pub type Name = Key

// A checkpoint is the position of the next update to read.
pub data Cursor { checkpoint: Size = 0 }

pub type Consumers {
  pub readonly cursors: store.Table<(Name, ShardId), Cursor> = store.Table(),
  names: store.Table<Name, ()> = store.Table(max_rows: max_consumers),
}

pub Consumers is store.Tables

pub fn Consumers.new() -> Consumers { Consumers {} }

// A new consumer starts at the first shard. Joining again changes nothing.
pub fn Consumers.join(edit self, name: Name) {
  if @names.has(name) { return }
  if @names.size() >= max_consumers { fail Rejection.too_many }
  @names.insert(name, ())
  @cursors.insert((name, first_shard), Cursor {})
}

pub fn Consumers.leave(edit self, name: Name) {
  @check_joined(name)
  @names.remove(name)
  _ = @cursors.remove_range(:under(name))
}

fn Consumers.check_joined(self, name: Name) {
  if not @names.has(name) { fail Rejection.no_consumer }
}

// Returns the shards that a consumer may read now, oldest first.
pub fn Consumers.ready(self, name: Name) -> List<(ShardId, Cursor)> {
  @check_joined(name)
  @cursors.all().under(name).to_list().map((((_, id), cursor)) => (id, cursor))
}

fn Consumers.cursor(self, shards: Shards, name: Name, id: ShardId) -> Cursor {
  @check_joined(name)
  _ = shards.get(id)
  @cursors.get((name, id)) else fail Rejection.not_ready
}

// Reads from `start`, or else from the checkpoint.
pub fn Consumers.read(self, shards: Shards, name: Name, id: ShardId, start: Size?) -> Page {
  cursor = @cursor(shards, name, id)
  shards.page(id, start else cursor.checkpoint)
}

pub fn Consumers.checkpoint(edit self, shards: Shards, name: Name, id: ShardId, position: Size) {
  cursor = @cursor(shards, name, id)
  if position < cursor.checkpoint { fail Rejection.behind }
  if position > shards.at(id).size { fail Rejection.ahead }
  @cursors.put((name, id), Cursor { checkpoint: position })
}
