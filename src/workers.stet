// Shares each consumer's shards among its workers. While a consumer has any, each shard that it may
// read is held by one of them.
import server/store
import ./consumers { Consumers, Cursor, Name }
import ./layout { ShardId }
import ./rejection { Rejection }
import ./shards { Page, Shards }

// One connection's time as a worker. No two workers have the same id.
pub data Worker { consumer: Name, name: Name, id: Text }

// The worker that has a name now. A pause is kept with its id, so that it ends with the worker.
data Member { id: Text, is_paused: Bool = false }

data MemberIndexes { paused: store.Index<Name>, unpaused: store.Index<Name> }

MemberIndexes is store.Indexes<(Name, Name), Member> {
  fn add_keys(edit self, key: (Name, Name), member: Member) {
    if member.is_paused { @paused.add(key.0) } else { @unpaused.add(key.0) }
  }
}

// `given` is the position after the last update that the holder has been given, or else 0.
data Hold { holder: Name, given: Size = 0 }

// A shard is idle once all that its holder was given is behind the checkpoint.
fn Hold.is_idle(self, cursor: Cursor) -> Bool { @given <= cursor.checkpoint }

data HoldIndexes { holder: store.Index<(Name, Name)> }

HoldIndexes is store.Indexes<(Name, ShardId), Hold> {
  fn add_keys(edit self, key: (Name, ShardId), hold: Hold) { @holder.add((key.0, hold.holder)) }
}

// Each key begins with a consumer's name. A restart ends every worker, so nothing here is saved.
pub type Workers {
  members: store.Table<(Name, Name), Member, store.Unsaved, MemberIndexes> = store.Table(),
  holds: store.Table<(Name, ShardId), Hold, store.Unsaved, HoldIndexes> = store.Table(),
}

pub Workers is store.Tables

pub fn Workers.new() -> Workers { Workers {} }

pub spec fn Workers.has_any(self, consumer: Name) -> Bool {
  any name: Name { @members.row((consumer, name)) is not none }
}

pub spec fn Workers.is_live(self, worker: Worker) -> Bool {
  @members.row((worker.consumer, worker.name))?.id == worker.id
}

spec fn Workers.is_holder(self, worker: Worker, id: ShardId) -> Bool {
  @is_live(worker)
    and @holds.row((worker.consumer, id)) is some(hold)
    and hold.holder == worker.name
}

// Whether a worker holds a shard, and is on record as having been given it up to this position.
pub spec fn Workers.has_given(self, worker: Worker, id: ShardId, position: Int) -> Bool {
  @is_holder(worker, id)
    and @holds.row((worker.consumer, id)) is some(hold)
    and position <= hold.given
}

// Workers belong to consumers that have joined, and hold only shards that those may read.
spec fn Workers.has_no_leftovers(self, consumers: Consumers) -> Bool {
  (every consumer: Name, name: Name {
    @members.row((consumer, name)) is none or consumers.has_joined(consumer)
  })
    and every consumer: Name, id: ShardId {
      if @holds.row((consumer, id)) is some(hold) {
        consumers.is_unfinished(consumer, id) and @members.row((consumer, hold.holder)) is not none
      }
    }
}

// If a consumer has a worker, each included shard that it may read is held.
spec fn Workers.is_shared(
  self,
  consumers: Consumers,
  is_included: fn(Name, ShardId) -> Bool,
) -> Bool {
  every consumer: Name, name: Name, id: ShardId {
    if is_included(consumer, id)
        and @members.row((consumer, name)) is not none
        and consumers.is_unfinished(consumer, id) {
      @holds.row((consumer, id)) is not none
    }
  }
}

spec fn Workers.is_idle(self, consumers: Consumers, consumer: Name, id: ShardId) -> Bool {
  @holds.row((consumer, id)) is some(hold)
    and consumers.cursors.row((consumer, id)) is some(cursor)
    and hold.given <= cursor.checkpoint
}

// Whether a worker is paused while another of its consumer's isn't.
spec fn Workers.is_set_aside(self, consumer: Name, name: Name) -> Bool {
  @members.row((consumer, name))?.is_paused == true
    and any other: Name { @members.row((consumer, other))?.is_paused == false }
}

// **Pauses take effect.** No included consumer has an idle shard with a worker that's set aside.
spec fn Workers.respects_pauses(self, consumers: Consumers, is_included: fn(Name) -> Bool) -> Bool {
  every consumer: Name, id: ShardId {
    if is_included(consumer)
        and @holds.row((consumer, id)) is some(hold)
        and @is_set_aside(consumer, hold.holder) {
      not @is_idle(consumers, consumer, id)
    }
  }
}

// What holds after every change, as state.stet proves.
pub spec fn Workers.is_valid(self, consumers: Consumers) -> Bool {
  @has_no_leftovers(consumers)
    and @is_shared(consumers, (_, _) => true)
    and @respects_pauses(consumers, _ => true)
}

// **Busy shards stay.** Unless it has ended, a worker still holds each unfinished shard whose
// checkpoint is short of what it was given, even if it has been paused.
pub spec fn Workers.follows(self, before: Workers, consumers: Consumers) -> Bool {
  every consumer: Name, id: ShardId {
    if before.holds.row((consumer, id)) is some(was)
        and @members.row((consumer, was.holder))?.id
          == before.members.row((consumer, was.holder))?.id
        and consumers.cursors.row((consumer, id)) is some(cursor)
        and not cursor.is_finished
        and cursor.checkpoint < was.given {
      @holds.row((consumer, id)) is some(now)
        and now.holder == was.holder
        and now.given >= was.given
    }
  }
}

// Returns the names of a consumer's workers, in order.
pub fn Workers.names(self, consumer: Name) -> List<Name> {
  claim every name: Name {
    result.has(name) == (@members.row((consumer, name)) is not none)
  }

  @members.all().under(consumer).keys().map(key => key.1)
}

// The same, for just those that aren't paused.
fn Workers.unpaused_names(self, consumer: Name) -> List<Name> {
  claim every name: Name {
    result.has(name) == (@members.row((consumer, name))?.is_paused == false)
  }

  @members.all_with_key(it => it.unpaused, consumer).keys().map(key => key.1)
}

pub fn Workers.is_paused(self, consumer: Name, name: Name) -> Bool {
  @members.get((consumer, name))?.is_paused == true
}

// Whether a worker has begun, and hasn't ended.
fn Workers.is_member(self, worker: Worker) -> Bool {
  @members.get((worker.consumer, worker.name))?.id == worker.id
}

// Returns a worker's shards, oldest first.
fn Workers.held_by(self, consumer: Name, name: Name) -> List<ShardId> {
  claim every id: ShardId {
    result.has(id) == (@holds.row((consumer, id))?.holder == name)
  }

  claim every i in 0..result.size, j in 0..i { result[j] < result[i] }

  @holds.all_with_key(it => it.holder, (consumer, name)).keys().map(key => key.1)
}

// The same, with the consumer's cursor on each.
pub fn Workers.cursors(
  self,
  consumers: Consumers,
  consumer: Name,
  name: Name,
) -> List<(ShardId, Cursor)> {
  @held_by(consumer, name).map(id => (id, consumers.cursor_at(consumer, id)))
}

// ## Who may use a shard
// A `sender` is the worker that a request's connection became, if it has become one.

// To every consumer but its own, a worker is an ordinary connection.
pub fn worker_for(sender: Worker?, consumer: Name) -> Worker? {
  if sender?.consumer == consumer { sender } else { none }
}

pub spec fn Workers.is_ended(self, sender: Worker?, consumer: Name) -> Bool {
  sender is some(worker) and worker.consumer == consumer and not @is_live(worker)
}

// Whether a ready shard is the sender's to use.
pub spec fn Workers.admits(self, sender: Worker?, consumer: Name, id: ShardId) -> Bool {
  if sender is some(worker) and worker.consumer == consumer {
    @is_holder(worker, id)
  } else {
    not @has_any(consumer)
  }
}

// **One holder.** While a consumer has workers, each shard that it may read admits one of them,
// and no other sender.
pub proof fn one_worker_holds(workers: Workers, consumers: Consumers, consumer: Name, id: ShardId) {
  require workers.is_valid(consumers) and workers.has_any(consumer)
  require consumers.is_unfinished(consumer, id)
  claim workers.holds.row((consumer, id)) is some(hold)
    and workers.members.row((consumer, hold.holder)) is some(member)
    and every sender: Worker? {
      workers.admits(sender, consumer, id)
        == (sender == Worker { consumer, name: hold.holder, id: member.id })
    }
}

fn Workers.check_not_ended(self, sender: Worker?, consumer: Name) {
  if worker_for(sender, consumer) is some(worker) and not @is_member(worker) {
    fail Rejection.ended
  }
}

// A shard that nobody holds is left to the consumer's own rules.
pub fn Workers.may_use(self, sender: Worker?, consumer: Name, id: ShardId) -> Bool {
  hold = @holds.get((consumer, id)) else return true
  worker_for(sender, consumer)?.name == hold.holder
}

pub fn Workers.check_may_use(self, sender: Worker?, consumer: Name, id: ShardId) {
  @check_not_ended(sender, consumer)
  if not @may_use(sender, consumer, id) { fail Rejection.not_held }
}

// Returns those of a consumer's ready shards that the sender may use, oldest first. It doesn't look
// at other workers' shards, so that their traffic doesn't wake a WAIT.
pub fn Workers.ready(
  self,
  consumers: Consumers,
  sender: Worker?,
  consumer: Name,
) -> List<(ShardId, Cursor)> {
  claim if @is_valid(consumers) {
    succeeds == (consumers.has_joined(consumer) and not @is_ended(sender, consumer))
  }

  claim every shards: Shards {
    if @is_valid(consumers) and consumers.is_valid(shards) and succeeds {
      consumers.lists(
        consumer,
        result,
        id => consumers.is_ready(shards, consumer, id) and @admits(sender, consumer, id),
      )
    }
  }

  @check_not_ended(sender, consumer)
  if worker_for(sender, consumer) is some(worker) {
    return @cursors(consumers, consumer, worker.name)
  }

  if @members.count_under(consumer) > 0 { [] } else { consumers.ready(consumer) }
}

// ## Starting and ending

// This ends any earlier worker with the same names, and takes over its shards, all idle.
pub fn Workers.begin(edit self, consumers: Consumers, worker: Worker) {
  claim succeeds == consumers.has_joined(worker.consumer)
  claim every other: Worker {
    is_namesake = succeeds and other.consumer == worker.consumer and other.name == worker.name
    @is_live(other) == if is_namesake { other.id == worker.id } else { (old self).is_live(other) }
  }

  claim if (old self).is_valid(consumers) { @is_valid(consumers) and @follows(old self, consumers) }

  // A new worker isn't paused, even if the one that it replaces was.
  claim if succeeds { not @is_paused(worker.consumer, worker.name) }

  consumers.check_joined(worker.consumer)
  if @is_member(worker) { panic("a worker begins only once") }
  @members.put((worker.consumer, worker.name), Member { id: worker.id })
  for id in @held_by(worker.consumer, worker.name) {
    invariant every who: Name, other: ShardId {
      @holds.row((who, other)) == (old @holds).row((who, other))
        or (who == worker.consumer
          and (old @holds).row((who, other))?.holder == worker.name
          and @holds.row((who, other))?.holder == worker.name)
    }

    @holds.put((worker.consumer, id), Hold { holder: worker.name })
  }

  // Only this consumer's shards now need sharing.
  prove if (old self).is_valid(consumers) {
    @has_no_leftovers(consumers)
      and @is_shared(consumers, (who, _) => who != worker.consumer)
      and @respects_pauses(consumers, who => who != worker.consumer)
  }

  @share(consumers, worker.consumer, consumers.ready_ids(worker.consumer))
}

// It's safe to repeat.
pub fn Workers.end(edit self, consumers: Consumers, worker: Worker) {
  claim every other: Worker {
    @is_live(other) == ((old self).is_live(other) and other != worker)
  }

  claim if (old self).is_valid(consumers) { @is_valid(consumers) and @follows(old self, consumers) }

  if not @is_member(worker) { return }
  @members.remove((worker.consumer, worker.name))
  held = @held_by(worker.consumer, worker.name)
  for id in held { @holds.remove((worker.consumer, id)) }

  // Its shards are ready, and are the only ones that now lack a holder.
  prove if (old self).is_valid(consumers) {
    (every id in held { consumers.is_unfinished(worker.consumer, id) })
      and @has_no_leftovers(consumers)
      and @is_shared(consumers, (who, id) => who != worker.consumer or not held.has(id))
  }

  @share(consumers, worker.consumer, held)
}

pub fn Workers.end_all(edit self, consumer: Name) {
  claim every who: Name, name: Name {
    @members.row((who, name))
      == if who == consumer { none } else { (old @members).row((who, name)) }
  }

  claim every who: Name, id: ShardId {
    @holds.row((who, id)) == if who == consumer { none } else { (old @holds).row((who, id)) }
  }

  _ = @members.remove_range(:under(consumer))
  _ = @holds.remove_range(:under(consumer))
}

// ## Pausing

pub fn Workers.set_paused(
  edit self,
  consumers: Consumers,
  consumer: Name,
  name: Name,
  is_paused: Bool,
) {
  claim succeeds
    == (consumers.has_joined(consumer) and (old @members).row((consumer, name)) is not none)

  // It pauses or resumes that one worker and ends none, and a repeat changes nothing.
  claim every who: Name, other: Name {
    is_named = succeeds and who == consumer and other == name
    @is_paused(who, other) == if is_named { is_paused } else { (old self).is_paused(who, other) }
  }

  claim every worker: Worker { @is_live(worker) == (old self).is_live(worker) }
  claim if (old self).is_paused(consumer, name) == is_paused { identical(self, old self) }
  claim if (old self).is_valid(consumers) { @is_valid(consumers) and @follows(old self, consumers) }

  consumers.check_joined(consumer)
  member = @members.get((consumer, name)) else fail Rejection.no_worker
  if member.is_paused == is_paused { return }
  @members.put((consumer, name), Member { ..member, is_paused })
  @share(consumers, consumer)
}

// ## Sharing

// Keeps a shard with its holder until this page of it is behind the checkpoint.
pub fn Workers.record_given(edit self, consumer: Name, id: ShardId, page: Page) {
  if page.updates.is_empty() { return }
  hold = @holds.get((consumer, id)) else return
  @holds.put((consumer, id), Hold {
    ..hold,
    given: max(hold.given, page.start + page.updates.size),
  })
}

// Lets go of a shard that has been finished, and shares out its successors that are ready.
pub fn Workers.release(
  edit self,
  consumers: Consumers,
  consumer: Name,
  id: ShardId,
  successors: [ShardId],
) {
  claim every before: Consumers {
    if (old self).is_valid(before)
        and consumers.only_finished(before, consumer, id)
        and (every next in successors { consumers.is_unfinished(consumer, next) })
        and (every next: ShardId {
          successors.has(next)
            or before.is_unfinished(consumer, next)
            or not consumers.is_unfinished(consumer, next)
        }) {
      @is_valid(consumers) and @follows(old self, consumers)
    }
  }

  if not @holds.has((consumer, id)) { return }
  @holds.remove((consumer, id))
  @share(consumers, consumer, successors)
}

// All that has changed is that shards that were idle, or that nobody held, were given to workers
// that aren't set aside.
spec fn Workers.only_shared(self, before: Workers, consumers: Consumers) -> Bool {
  identical(@members, before.members) and every consumer: Name, id: ShardId {
    @holds.row((consumer, id)) == before.holds.row((consumer, id))
      or (@holds.row((consumer, id)) is some(hold)
        and @members.row((consumer, hold.holder)) is not none
        and not @is_set_aside(consumer, hold.holder)
        and consumers.cursors.row((consumer, id)) is some(cursor)
        and if before.holds.row((consumer, id)) is some(was) {
          was.given <= cursor.checkpoint
        } else {
          not cursor.is_finished
        })
  }
}

// Takes README.md's two steps. `ids` has any shards that may lack a holder, oldest first.
pub fn Workers.share(edit self, consumers: Consumers, consumer: Name, ids: [ShardId] = []) {
  spec are_ready = every id in ids { consumers.is_unfinished(consumer, id) }
  claim identical(@members, old @members)
  claim if are_ready { @only_shared(old self, consumers) }
  claim if are_ready
      and (old self).has_no_leftovers(consumers)
      and (old self).is_shared(consumers, (who, id) => who != consumer or not ids.has(id))
      and (old self).respects_pauses(consumers, who => who != consumer) {
    @is_valid(consumers)
  }

  unheld = ids.filter(id => not @holds.has((consumer, id)))
  unpaused = @unpaused_names(consumer)
  if unpaused.is_empty() {
    // If every worker is paused, they keep what they have, but each shard still needs a holder.
    if unheld.is_empty() { return }
    var paused = @tally(consumer, @names(consumer))
    if not paused.names.is_empty() { @hand_out(edit paused, unheld) }
    return
  }

  // After any one change, at most one of these two lists has shards, so the oldest still go first.
  var tally = @tally(consumer, unpaused)
  @hand_out(edit tally, unheld + @idle_of_paused(consumers, consumer))
  @even_out(consumers, edit tally)
}

// The workers that may be given a consumer's shards, in name order, and how many each holds.
data Tally { consumer: Name, names: List<Name>, counts: List<Int> }

fn Workers.tally(self, consumer: Name, take names: List<Name>) -> Tally {
  counts = names.map(name => @holds.count_by(it => it.holder, (consumer, name)))
  Tally { consumer, names, counts }
}

spec fn Tally.has_workers_of(self, other: Tally) -> Bool {
  @consumer == other.consumer and @names == other.names
}

spec fn Workers.is_held_within(self, tally: Tally, id: ShardId) -> Bool {
  @holds.row((tally.consumer, id)) is some(hold) and tally.names.has(hold.holder)
}

// The first name wins a tie.
fn Tally.find_fewest(self) -> Size {
  @counts.find_min_by(count => count) else panic("there's a worker to give to")
}

fn Workers.give_to_fewest(edit self, edit tally: Tally, id: ShardId) {
  taker = tally.find_fewest()
  @holds.put((tally.consumer, id), Hold { holder: tally.names[taker] })
  tally.counts[taker] += 1
}

// **Step 1.** Each of these shards in turn goes to the worker with the fewest.
fn Workers.hand_out(edit self, edit tally: Tally, ids: [ShardId]) {
  claim identical(@members, old @members) and tally.has_workers_of(old tally)
  claim every who: Name, id: ShardId {
    if who == tally.consumer and ids.has(id) {
      @is_held_within(tally, id)
    } else {
      @holds.row((who, id)) == (old @holds).row((who, id))
    }
  }

  for id in ids { @give_to_fewest(edit tally, id) }
}

fn Workers.held_by_paused(self, consumer: Name) -> List<ShardId> {
  claim every id: ShardId {
    result.has(id)
      == (@holds.row((consumer, id)) is some(hold)
        and @members.row((consumer, hold.holder))?.is_paused == true)
  }

  names = @members.all_with_key(it => it.paused, consumer).keys().map(key => key.1)
  var held = List<ShardId>()
  for done, name in names {
    invariant every id: ShardId {
      held.has(id) == (@holds.row((consumer, id)) is some(hold) and names[..done].has(hold.holder))
    }

    held += @held_by(consumer, name)
  }

  held
}

// Returns the idle shards that paused workers hold, oldest first.
fn Workers.idle_of_paused(self, consumers: Consumers, consumer: Name) -> List<ShardId> {
  claim every id: ShardId {
    result.has(id)
      == (@is_idle(consumers, consumer, id)
        and @holds.row((consumer, id)) is some(hold)
        and @members.row((consumer, hold.holder))?.is_paused == true)
  }

  var idle = @held_by_paused(consumer).filter(id => {
    @holds.get((consumer, id)) is some(hold) and hold.is_idle(consumers.cursor_at(consumer, id))
  })

  idle.sort()
  idle
}

// **Step 2.** Idle shards go from the workers with the most to the one with the fewest.
fn Workers.even_out(edit self, consumers: Consumers, edit tally: Tally) {
  claim @only_moved_idle(old self, consumers, old tally)

  while @next_to_give(consumers, tally) is some((giver, id)) {
    @give_to_fewest(edit tally, id)
    tally.counts[giver] -= 1
  }
}

// All that has changed is that idle shards were given to workers in this tally.
spec fn Workers.only_moved_idle(self, before: Workers, consumers: Consumers, tally: Tally) -> Bool {
  identical(@members, before.members) and every who: Name, id: ShardId {
    @holds.row((who, id)) == before.holds.row((who, id))
      or (who == tally.consumer
        and before.is_idle(consumers, who, id)
        and @is_held_within(tally, id))
  }
}

// Of the workers that have an idle shard and at least two more than the fewest, returns the index
// of the one with the most, and its newest idle shard.
fn Workers.next_to_give(self, consumers: Consumers, tally: Tally) -> (Int, ShardId)? {
  claim if result is some((_, id)) { @is_idle(consumers, tally.consumer, id) }

  counts = tally.counts
  fewest = counts[tally.find_fewest()]
  givers = List.filled_by(counts.size, i => i).filter(i => counts[i] - fewest >= 2)
  for giver in givers.sorted_by(i => -counts[i]) {
    if @newest_idle(consumers, tally.consumer, tally.names[giver]) is some(id) {
      return (giver, id)
    }
  }

  none
}

fn Workers.newest_idle(self, consumers: Consumers, consumer: Name, name: Name) -> ShardId? {
  claim if result is some(id) { @is_idle(consumers, consumer, id) }

  for row in @holds.all_with_key(it => it.holder, (consumer, name)).reversed() {
    id = row.key().1
    if row.value().is_idle(consumers.cursor_at(consumer, id)) { return id }
  }

  none
}
