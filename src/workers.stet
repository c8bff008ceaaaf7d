// Shares each consumer's shards among its workers. While a consumer has any, each shard that it may
// read is held by one of them.
import server/store
import ./consumers { Consumers, Cursor, Name }
import ./layout { ShardId }
import ./rejection { Rejection }
import ./shards { Page }

// One connection's time as a worker. No two workers have the same id.
pub data Worker { consumer: Name, name: Name, id: Text }

// `given` is the position after the last update that the holder has been given, or else 0.
data Hold { holder: Name, given: Size = 0 }

data HoldIndexes { holder: store.Index<(Name, Name)> }

HoldIndexes is store.Indexes<(Name, ShardId), Hold> {
  fn add_keys(edit self, key: (Name, ShardId), hold: Hold) { @holder.add((key.0, hold.holder)) }
}

// Each key begins with a consumer's name. A restart ends every worker, so nothing here is saved.
pub type Workers {
  ids: store.Table<(Name, Name), Text, store.Unsaved> = store.Table(),
  holds: store.Table<(Name, ShardId), Hold, store.Unsaved, HoldIndexes> = store.Table(),
}

pub Workers is store.Tables

pub fn Workers.new() -> Workers { Workers {} }

// Returns the names of a consumer's workers, in order.
pub fn Workers.names(self, consumer: Name) -> List<Name> {
  @ids.all().under(consumer).keys().map(key => key.1)
}

fn Workers.has_ended(self, worker: Worker) -> Bool {
  @ids.get((worker.consumer, worker.name)) != worker.id
}

// Returns a worker's shards, oldest first.
fn Workers.held_by(self, consumer: Name, name: Name) -> List<ShardId> {
  @holds.all_with_key(it => it.holder, (consumer, name)).keys().map(key => key.1)
}

// The same, with the consumer's cursor on each.
pub fn Workers.cursors(
  self,
  consumers: Consumers,
  consumer: Name,
  name: Name,
) -> List<(ShardId, Cursor)> {
  @held_by(consumer, name).map(id => (id, consumers.cursor_at(consumer, id)))
}

// ## Who may use a shard
// A `caller` is the worker that a connection became, if it has become one.

// To every consumer but its own, a worker is an ordinary connection.
pub fn worker_for(caller: Worker?, consumer: Name) -> Worker? {
  if caller?.consumer == consumer { caller } else { none }
}

fn Workers.check_not_ended(self, caller: Worker?, consumer: Name) {
  if worker_for(caller, consumer) is some(worker) and @has_ended(worker) { fail Rejection.ended }
}

// A shard that nobody holds is left to the consumer's own rules.
pub fn Workers.may_use(self, caller: Worker?, consumer: Name, id: ShardId) -> Bool {
  hold = @holds.get((consumer, id)) else return true
  worker_for(caller, consumer)?.name == hold.holder
}

pub fn Workers.check_may_use(self, caller: Worker?, consumer: Name, id: ShardId) {
  @check_not_ended(caller, consumer)
  if not @may_use(caller, consumer, id) { fail Rejection.not_held }
}

// Returns those of a consumer's ready shards that the caller may use, oldest first. It doesn't look
// at other workers' shards, so that their traffic doesn't wake a WAIT.
pub fn Workers.ready(
  self,
  consumers: Consumers,
  caller: Worker?,
  consumer: Name,
) -> List<(ShardId, Cursor)> {
  @check_not_ended(caller, consumer)
  if worker_for(caller, consumer) is some(worker) {
    return @cursors(consumers, consumer, worker.name)
  }

  if @ids.count_under(consumer) > 0 { [] } else { consumers.ready(consumer) }
}

// ## Starting and ending

// This ends any earlier worker with the same names, and takes over its shards, all idle.
pub fn Workers.begin(edit self, consumers: Consumers, worker: Worker) {
  consumers.check_joined(worker.consumer)
  @ids.put((worker.consumer, worker.name), worker.id)
  for id in @held_by(worker.consumer, worker.name) {
    @holds.put((worker.consumer, id), Hold { holder: worker.name })
  }

  @share(consumers, worker.consumer)
}

// It's safe to repeat.
pub fn Workers.end(edit self, consumers: Consumers, worker: Worker) {
  if @has_ended(worker) { return }
  @ids.remove((worker.consumer, worker.name))
  for id in @held_by(worker.consumer, worker.name) { @holds.remove((worker.consumer, id)) }
  @share(consumers, worker.consumer)
}

pub fn Workers.end_all(edit self, consumer: Name) {
  _ = @ids.remove_range(:under(consumer))
  _ = @holds.remove_range(:under(consumer))
}

// ## Sharing

// Keeps a shard with its holder until this page of it is behind the checkpoint.
pub fn Workers.record_given(edit self, consumer: Name, id: ShardId, page: Page) {
  if page.updates.is_empty() { return }
  hold = @holds.get((consumer, id)) else return
  @holds.put((consumer, id), Hold {
    ..hold,
    given: max(hold.given, page.start + page.updates.size),
  })
}

fn Workers.is_idle(self, consumers: Consumers, consumer: Name, id: ShardId) -> Bool {
  hold = @holds.get((consumer, id)) else return true
  hold.given <= consumers.cursor_at(consumer, id).checkpoint
}

// Lets go of a shard that has been finished, and shares out its successors.
pub fn Workers.release(edit self, consumers: Consumers, consumer: Name, id: ShardId) {
  if not @holds.has((consumer, id)) { return }
  @holds.remove((consumer, id))
  @share(consumers, consumer)
}

fn Workers.share(edit self, consumers: Consumers, consumer: Name) {
  for id in consumers.ready_ids(consumer) {
    if @holds.has((consumer, id)) { continue }
    taker = fewest(@loads(consumer)) else return
    @holds.put((consumer, id), Hold { holder: taker.name })
  }

  @even_out(consumers, consumer)
}

// How many shards a worker holds.
data Load { name: Name, count: Int }

// These are in the order of the names, which settles ties.
fn Workers.loads(self, consumer: Name) -> List<Load> {
  @names(consumer)
    .map(name => Load { name, count: @holds.count_by(it => it.holder, (consumer, name)) })
}

fn fewest(loads: [Load]) -> Load? { loads.min_by(load => load.count) }

// Passes idle shards from the workers with the most to those with the fewest.
pub fn Workers.even_out(edit self, consumers: Consumers, consumer: Name) {
  while @next_move(consumers, consumer) is some((id, taker)) {
    @holds.put((consumer, id), Hold { holder: taker })
  }
}

// Returns a shard that should change hands, and who should take it.
fn Workers.next_move(self, consumers: Consumers, consumer: Name) -> (ShardId, Name)? {
  loads = @loads(consumer)
  taker = try fewest(loads)
  givers = loads.filter(load => load.count - taker.count >= 2).sorted_by(load => -load.count)
  for giver in givers {
    held = @held_by(consumer, giver.name)
    if held.last_where(id => @is_idle(consumers, consumer, id)) is some(id) {
      return (id, taker.name)
    }
  }

  none
}
