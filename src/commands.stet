// Carries out requests on the State. The proofs reach as far as the pages and lists that these
// return, and replies.stet turns those into text. Nothing here waits.
import ./consumers { Cursor, Name }
import ./editions { Edition, Reader }
import ./layout { ShardId }
import ./producers { Producer }
import ./shards { Page, Place, Update }
import ./state { State }
import ./workers { Worker }

// Who is asking: the worker that a connection became, if any, and the charts that it has read for.
pub data Caller { worker: Worker?, reader: read Reader }

pub fn Caller.works_for(self, consumer: Name) -> Bool {
  workers.worker_for(@worker, consumer) is not none
}

// `producer` is none for a connection that hasn't named its producer.
pub fn append(edit state: State, producer: Producer?, updates: [Update]) -> List<Place> {
  // **No late updates.** A connection that has been replaced adds nothing, and no other is refused.
  claim succeeds == (producer is not some(named) or (old state).producers.is_current(named))
  claim succeeds or identical(state, old state)
  claim identical(state.workers, (old state).workers)

  if producer is some(named) { state.producers.check_current(named) }
  updates.map(update => state.shards.append(update))
}

pub fn join(edit state: State, name: Name) -> Edition {
  claim if (old state).is_valid() and succeeds { state.workers.is_valid(state.consumers) }
  claim if succeeds { result == state.editions.current(name) }
  claim identical(state.workers, (old state).workers)

  is_new = not state.consumers.has(name)
  state.consumers.join(name)
  if is_new { state.editions.begin(name) }
  state.editions.current(name)
}

pub fn leave(edit state: State, name: Name) {
  claim if (old state).is_valid() and succeeds { keeps_workers_valid(old state, state) }
  claim removes_few_cursors(old state, state)

  // A consumer that's still there keeps its place.
  claim every who: Name, id: ShardId {
    if state.consumers.has_joined(who) { keeps_cursor(old state, state, who, id) }
  }

  // It ends its own consumer's workers, and no others.
  claim every worker: Worker {
    has_left = succeeds and worker.consumer == name
    state.workers.is_live(worker) == ((old state).workers.is_live(worker) and not has_left)
  }

  state.consumers.leave(name)
  state.editions.end(name)
  state.workers.end_all(name)
}

pub fn set_paused(edit state: State, consumer: Name, name: Name, is_paused: Bool) {
  claim if (old state).is_valid() and succeeds { keeps_workers_valid(old state, state) }

  // **A pause does no harm.** Pausing and resuming end no worker, and move no checkpoint.
  claim ends_no_worker(old state, state)
  claim identical(state.consumers, (old state).consumers)

  state.workers.set_paused(state.consumers, consumer, name, is_paused)
}

spec fn keeps_workers_valid(before: State, after: State) -> Bool {
  after.workers.is_valid(after.consumers) and after.workers.follows(before.workers, after.consumers)
}

// **Workers stay.** No request ends a worker, except a takeover or its own consumer's leaving.
spec fn ends_no_worker(before: State, after: State) -> Bool {
  every worker: Worker {
    after.workers.is_live(worker) == before.workers.is_live(worker)
  }
}

spec fn removes_few_cursors(before: State, after: State) -> Bool {
  before.consumers.cursors.size() - after.consumers.cursors.size() <= consumers.max_removed_cursors
}

spec fn keeps_cursor(before: State, after: State, name: Name, id: ShardId) -> Bool {
  after.consumers.cursors.row((name, id)) == before.consumers.cursors.row((name, id))
}

// **No skipped updates.** A connection that read for a chart that has left moves none of the new
// chart's checkpoints, and confirms none of its shards.
spec fn skips_no_updates(before: State, after: State, caller: Caller) -> Bool {
  every name: Name, id: ShardId {
    if is_outdated(before, caller, name) { keeps_cursor(before, after, name, id) }
  }
}

spec fn is_outdated(state: State, caller: Caller, name: Name) -> Bool {
  caller.reader.is_outdated(state.editions, state.consumers, name)
}

// Whether a shard is ready, and is the caller's to use.
spec fn may_read(state: State, caller: Caller, name: Name, id: ShardId) -> Bool {
  state.consumers.is_ready(state.shards, name, id)
    and state.workers.admits(caller.worker, name, id)
    and not is_outdated(state, caller, name)
}

// Refuses a caller that read for an earlier chart with this name.
pub fn check_chart(state: State, caller: Caller, name: Name) {
  caller.reader.check_current(state.editions, state.consumers, name)
}

// Makes every refusal that depends on who is asking.
fn check_caller(state: State, caller: Caller, name: Name, id: ShardId) {
  check_chart(state, caller, name)
  state.workers.check_may_use(caller.worker, name, id)
}

// Whether this is the page from `start`, or else from the checkpoint.
spec fn is_page(state: State, name: Name, id: ShardId, start: Size?, page: Page) -> Bool {
  state.consumers.cursors.row((name, id)) is some(cursor)
    and state.shards.has_page(id, start else cursor.checkpoint, page)
}

spec fn is_within(state: State, id: ShardId, position: Size?) -> Bool {
  state.shards.by_id.row(id) is some(shard) and (position else 0) <= shard.size
}

// For a connection that never became one of this consumer's workers.
pub fn read_page(state: State, caller: Caller, name: Name, id: ShardId, start: Size?) -> Page {
  proved require not caller.works_for(name)
  claim if state.is_valid() {
    succeeds == (may_read(state, caller, name, id) and is_within(state, id, start))
  }

  claim if state.is_valid() and succeeds { is_page(state, name, id, start, result) }

  check_caller(state, caller, name, id)
  state.consumers.read(state.shards, name, id, start)
}

// A worker's read is a change, so that its shard can't be passed on between reading the page and
// recording that it was given.
pub fn give_page(edit state: State, caller: Caller, name: Name, id: ShardId, start: Size?) -> Page {
  proved require caller.works_for(name)
  claim if (old state).is_valid() {
    succeeds == (may_read(old state, caller, name, id) and is_within(old state, id, start))
  }

  claim if (old state).is_valid() and succeeds {
    is_page(state, name, id, start, result)
      and (result.updates.is_empty()
        or (caller.worker is some(worker)
          and state.workers.has_given(worker, id, result.start + result.updates.size)))
  }

  claim ends_no_worker(old state, state)

  check_caller(state, caller, name, id)
  page = state.consumers.read(state.shards, name, id, start)
  state.workers.record_given(name, id, page)
  page
}

pub fn checkpoint(edit state: State, caller: Caller, name: Name, id: ShardId, position: Size) {
  claim if (old state).is_valid() {
    succeeds
      == (may_read(old state, caller, name, id)
        and is_within(old state, id, position)
        and (old state).consumers.cursors.row((name, id)) is some(was)
        and was.checkpoint <= position)
  }

  claim if (old state).is_valid() { state.is_valid() }
  claim if (old state).is_valid() and succeeds { keeps_workers_valid(old state, state) }
  claim ends_no_worker(old state, state)
  claim removes_few_cursors(old state, state)
  claim skips_no_updates(old state, state, caller)

  check_caller(state, caller, name, id)
  state.consumers.checkpoint(state.shards, name, id, position)
  state.workers.share(state.consumers, name)
}

// Returns the shard's successors that the caller may now read.
pub fn finish(
  edit state: State,
  caller: Caller,
  name: Name,
  id: ShardId,
  position: Size,
) -> List<(ShardId, Cursor)> {
  // Anyone but an ended worker or an outdated reader may repeat a confirmation.
  claim if (old state).is_valid() {
    is_repeat = (old state).consumers.has_joined(name)
      and (old state).consumers.has_confirmed(name, id)
      and not (old state).workers.is_ended(caller.worker, name)
      and not is_outdated(old state, caller, name)
    succeeds
      == ((may_read(old state, caller, name, id) or is_repeat)
        and state.shards.by_id.row(id) is some(shard)
        and not shard.is_open()
        and position == shard.size)
  }

  claim if (old state).is_valid() and succeeds {
    state.is_valid()
      and state.consumers.lists(
        name,
        result,
        next => state.shards.has_parent(next, id) and may_read(state, caller, name, next),
      )
  }

  claim if (old state).is_valid() and succeeds { keeps_workers_valid(old state, state) }
  claim ends_no_worker(old state, state)
  claim removes_few_cursors(old state, state)
  claim skips_no_updates(old state, state, caller)

  check_caller(state, caller, name, id)
  state.consumers.finish(state.shards, name, id, position)
  successors = state.consumers.ready_after(state.shards, name, id)
  state.workers.release(state.consumers, name, id, successors.map(each => each.0))
  successors.filter(((successor, _)) => state.workers.may_use(caller.worker, name, successor))
}

spec fn is_news(state: State, caller: Caller, name: Name, id: ShardId) -> Bool {
  state.consumers.is_pending(state.shards, name, id)
    and state.workers.admits(caller.worker, name, id)
}

pub fn pending(state: State, caller: Caller, name: Name) -> List<(ShardId, Cursor)> {
  claim if state.is_valid() {
    succeeds
      == (state.consumers.has_joined(name) and not state.workers.is_ended(caller.worker, name))
  }

  claim if state.is_valid() and succeeds {
    state.consumers.lists(name, result, id => is_news(state, caller, name, id))
  }

  ready = state.workers.ready(state.consumers, caller.worker, name)

  // Each shard that has news is there for the filter to keep.
  prove every id: ShardId {
    if state.is_valid() and is_news(state, caller, name, id) {
      state.consumers.cursors.row((name, id)) is some(cursor) and ready.has((id, cursor))
    }
  }

  ready.filter(((id, cursor)) => {
    shard = state.shards.at(id)
    cursor.checkpoint < shard.size or not shard.is_open()
  })
}

// A wait is over when there's something to tell the caller, even that it has ended or that its
// consumer no longer exists.
pub fn has_news(state: State, caller: Caller, name: Name) -> Bool {
  claim if state.is_valid() {
    result
      == (not state.consumers.has_joined(name)
        or state.workers.is_ended(caller.worker, name)
        or any id: ShardId { is_news(state, caller, name, id) })
  }

  listed = pending(state, caller, name) catch _ { return true }
  not listed.is_empty()
}
