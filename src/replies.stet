// The text of replies, as README.md gives it. This is only tested.
import ./commands { Caller }
import ./consumers { Cursor, Name }
import ./layout { ShardId }
import ./protocol { Query }
import ./rejection { Rejection }
import ./shards { Page, Place, Shard }
import ./state { State }

pub const ok = "OK\n"
pub const down = "ERR down\n"
pub const busy = "ERR busy\n"
pub const too_long = "ERR too_long\n"

pub fn rejected(reason: Rejection) -> Text { "ERR {reason.name}\n" }

pub fn appended(places: [Place]) -> Text {
  places.map(place => "OK {place.shard} {place.position}\n").join("")
}

pub fn answer(state: State, caller: Caller, query: Query) -> Text {
  match query {
    :shards =>
      listing(state.shards.layout.open.map(open => shard_line(open.id, state.shards.at(open.id))))
    :shard(id) => "OK {shard_line(id, state.shards.get(id))}\n"
    :workers(consumer) => {
      state.consumers.check_joined(consumer)
      listing(state.workers.names(consumer).map(name => worker_line(state, consumer, name)))
    }
    :ready(name) => cursor_listing(state, state.workers.ready(state.consumers, caller.worker, name))
  }
}

pub fn cursor_listing(state: State, cursors: [(ShardId, Cursor)]) -> Text {
  listing(cursors.map(((id, cursor)) => {
    shard = state.shards.at(id)
    "{id} {status(shard)} size={shard.size} checkpoint={cursor.checkpoint}"
  }))
}

pub fn page_listing(page: Page) -> Text {
  var reply = "OK {page.updates.size} {page.start + page.updates.size} {page.rest.name}\n"
  for index, update in page.updates {
    reply.add("{page.start + index} {update.key} {update.body}\n")
  }

  reply
}

fn listing(lines: [Text]) -> Text { "OK {lines.size}\n" + lines.map(line => "{line}\n").join("") }

fn status(shard: Shard) -> Str {
  if shard.is_open() { "open" } else { "closed" }
}

fn id_list(ids: [ShardId]) -> Text { ids.map(id => "{id}").join(",") }

fn shard_line(id: ShardId, shard: Shard) -> Text {
  ancestry = "parents={id_list(shard.parents)} successors={id_list(shard.successors)}"
  range = "from={shard.range.low} before={shard.range.high else ""}"
  "{id} {status(shard)} size={shard.size} {ancestry} {range}"
}

fn worker_line(state: State, consumer: Name, name: Name) -> Text {
  cursors = state.workers.cursors(state.consumers, consumer, name)
  behind = cursors.sum(((id, cursor)) => state.shards.at(id).size - cursor.checkpoint)
  mark = if state.workers.is_paused(consumer, name) { " paused" } else { "" }
  "{name} shards={id_list(cursors.map(each => each.0))} behind={behind}{mark}"
}
