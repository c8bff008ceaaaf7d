// How each request reaches the store. A write gets its reply only once it's safely on disk, and a
// read sees only what's on disk.
import semaphore
import tasks
import server/listener
import server/store
import ./changes
import ./commands { Caller }
import ./consumers { Name }
import ./editions { Edition, Reader }
import ./forgetting
import ./layout { ShardId }
import ./producers { Producer }
import ./protocol
import ./rejection { Rejection }
import ./replies
import ./shards { Page, Update }
import ./shifts { Shift }
import ./state { database }
import ./traffic { Meter }
import ./turns { Turn }

const max_batch_size = 1_000

// The store makes one change at a time. Only this many workers may wait for it at once, or every
// append would wait behind all of them.
pub const max_workers_at_store = 16

pub shared port WorkerQueue = semaphore.Semaphore

// What the server remembers about one connection. Dropping it ends its turn and its shift.
pub data Session {
  worker_timeout: Duration,
  turn: Turn? = none,
  shift: Shift? = none,
  reader: Reader = Reader.new(),
  has_hung_up: Bool = false,
}

fn Session.caller(self) -> Caller { Caller { worker: @shift?.sender(), reader: @reader } }

pub fn respond(
  edit connection: listener.Connection,
  edit session: Session,
  request: protocol.Request,
) -> Text {
  match request {
    :producer(name) => {
      if session.turn is not none { fail Rejection.named }
      session.turn = turns.begin(name)
      replies.ok
    }
    :worker(consumer, name) => {
      if session.shift is not none { fail Rejection.named }
      (shift, edition) = shifts.begin(consumer, name, session.worker_timeout)
      session.shift = shift
      session.reader.record_join(consumer, edition)
      replies.ok
    }
    :join(name) => {
      edition = join(session.caller(), name)
      session.reader.record_join(name, edition)
      replies.ok
    }
    :append(update) =>
      append(session.turn?.producer, [update] + take_arrived_updates(edit connection))
    :query(query) =>
      store.read_state(database.state(), state => replies.answer(state, session.caller(), query))
    :leave(name) => {
      leave(session.caller(), name)
      replies.ok
    }
    :checkpoint(name, id, position) => {
      checkpoint(session.caller(), name, id, position)
      replies.ok
    }
    :finish(name, id, position) => finish(session.caller(), name, id, position)
    :set_paused(consumer, name, is_paused) => {
      set_paused(session.caller(), consumer, name, is_paused)
      replies.ok
    }
    :read(name, id, start) => {
      (page, edition) = read_page(session.caller(), name, id, start)
      session.reader.record_read(name, edition)
      replies.page_listing(page)
    }
    :wait(name, limit) => wait_for_news(edit connection, edit session, name, limit)
  }
}

fn queue_if_worker<R, E>(caller: Caller, answer: fn() -> R fails E) -> R {
  if caller.worker is none { return answer() }
  semaphore.with_permit(WorkerQueue, () => answer()) catch tasks.CancelReason(_) {
    fail listener.EndReason.aborted
  }
}

fn join(caller: Caller, name: Name) -> Edition {
  loop {
    return queue_if_worker(
      caller,
      () => changes.make(:join, (state, _) => commands.join(edit state, name)),
    ) catch consumers.NotYetForgotten(_) {
      forgetting.forget(name)
      continue
    }
  }
}

fn leave(caller: Caller, name: Name) {
  queue_if_worker(
    caller,
    () => changes.make(:leave, (state, _) => commands.leave(edit state, name)),
  )

  // The consumer has left even if this fails, and the background task then finishes it.
  if database.state().consumers.is_being_forgotten(name) {
    forgetting.forget(name) catch _ {}
  }
}

fn checkpoint(caller: Caller, name: Name, id: ShardId, position: Size) {
  queue_if_worker(caller, () => {
    check_chart_first(caller, name)
    changes.make(
      :checkpoint,
      (state, _) => commands.checkpoint(edit state, caller, name, id, position),
    )
  })
}

fn finish(caller: Caller, name: Name, id: ShardId, position: Size) -> Text {
  queue_if_worker(caller, () => {
    check_chart_first(caller, name)
    changes.make(:finish, (state, _) => {
      successors = commands.finish(edit state, caller, name, id, position)
      replies.cursor_listing(state, successors)
    })
  })
}

// The change checks this too, but while syncs fail, the store refuses it without running it.
fn check_chart_first(caller: Caller, name: Name) {
  commands.check_chart(database.state(), caller, name)
}

fn set_paused(caller: Caller, consumer: Name, name: Name, is_paused: Bool) {
  queue_if_worker(caller, () => changes.make(:set_paused, (state, _) => {
    commands.set_paused(edit state, consumer, name, is_paused)
  }))
}

// Takes the APPEND requests that have already arrived, up to the first line that's anything else.
// Saving them together costs one sync of the disk, which is what lets a producer keep up in a
// flood.
fn take_arrived_updates(edit connection: listener.Connection) -> List<Update> {
  var updates = List<Update>()
  while updates.size < max_batch_size and connection.buffered().find('\n') is some(end) {
    line = connection.buffered()[..end]
    request = protocol.parse(line.strip_suffix("\r") else line) catch _ { break }
    :append(update) = take request else break
    updates.push(update)
    connection.skip(end + 1)
  }

  updates
}

fn append(producer: Producer?, updates: [Update]) -> Text {
  places = changes.make(:append, (state, _) => commands.append(edit state, producer, updates))
  for update in updates { Meter.record(update.key) }
  replies.appended(places)
}

// The page and its edition come from one state, since the chart may be started afresh at any time.
fn read_page(caller: Caller, name: Name, id: ShardId, start: Size?) -> (Page, Edition) {
  queue_if_worker(caller, () => {
    if caller.works_for(name) {
      changes.make(:give_page, (state, _) => {
        (commands.give_page(edit state, caller, name, id, start), state.editions.current(name))
      })
    } else {
      store.read_state(database.state(), state => {
        (commands.read_page(state, caller, name, id, start), state.editions.current(name))
      })
    }
  })
}

fn wait_for_news(
  edit connection: listener.Connection,
  edit session: Session,
  name: Name,
  limit: Duration,
) -> Text {
  deadline = Clock.monotonic() + limit
  loop {
    caller = session.caller()
    if listener.is_draining() and caller.works_for(name) { fail Rejection.ended }

    // One read both finds the news and words it, since a shard can be passed on between two.
    left = deadline - Clock.monotonic()
    is_over = left <= 0s or listener.is_draining() or session.has_hung_up
    reply: Text? = store.read_state(database.state(), state => {
      if is_over or commands.has_news(state, caller, name) {
        some(replies.cursor_listing(state, commands.pending(state, caller, name)))
      } else {
        none
      }
    })

    if reply is some(text) { return text }

    // A shutdown doesn't end a wait, so this one is short.
    watch = database.watch(state => commands.has_news(state, caller, name))
    outcome = connection.wait_for(watch.key, min(left, 1s), () => watch.is_due())

    // A client that has closed its sending side may still be reading, so it's answered. But it may
    // have gone, and mustn't keep others from connecting. The close is only reported once.
    if outcome is :peer_closed { session.has_hung_up = true }
  }
}
