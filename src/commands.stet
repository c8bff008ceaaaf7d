// Carries out requests on the State, and words their replies. Nothing here waits.
import ./layout { ShardId }
import ./protocol { Query }
import ./shards { Place, Shard }
import ./state { State }

pub fn answer(state: State, query: Query) -> Text {
  match query {
    :shards =>
      listing(state.shards.layout.open.map(open => shard_line(open.id, state.shards.at(open.id))))
    :shard(id) => "OK {shard_line(id, state.shards.get(id))}\n"
  }
}

pub fn appended(place: Place) -> Text { "OK {place.shard} {place.position}\n" }

fn listing(lines: [Text]) -> Text { "OK {lines.size}\n" + lines.map(line => "{line}\n").join("") }

fn status(shard: Shard) -> Str {
  if shard.is_open() { "open" } else { "closed" }
}

fn id_list(ids: [ShardId]) -> Text { ids.map(id => "{id}").join(",") }

fn shard_line(id: ShardId, shard: Shard) -> Text {
  ancestry = "parents={id_list(shard.parents)} successors={id_list(shard.successors)}"
  range = "from={shard.range.low} before={shard.range.high else ""}"
  "{id} {status(shard)} size={shard.size} {ancestry} {range}"
}
