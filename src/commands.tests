import ./rejection { Rejection }

fn new_state() -> State {
  var state = State {}
  state.shards.ensure_first_shard()
  state
}

// Returns the reply to a line. As in the store, a rejected request's edits are discarded.
fn State.send(edit self, line: Str) -> Text {
  var draft = copy self
  reply = match protocol.parse(line) {
    :append(update) => appended(draft.shards.append(update))
    :query(query) => answer(draft, query)
  } catch Rejection(reason) {
    return "ERR {reason.name}"
  }

  self = draft
  reply.trim_end()
}

test "SHARDS lists the open shards in the order of their keys, and SHARD shows any shard" {
  var state = new_state()
  expect state.send("SHARDS") == "OK 1\n1 open size=0 parents= successors= from= before="
  expect state.send("APPEND ohio 12 of 88 counties") == "OK 1 0"

  for step in [shards.Reshard.split("t"), :split("m"), :merge("t")] { state.shards.reshard(step) }
  expect state.send("SHARDS") == """
    OK 2
    4 open size=0 parents=2 successors= from= before=m
    6 open size=0 parents=5,3 successors= from=m before=
    """
  expect state.send("SHARD 1") == "OK 1 closed size=1 parents= successors=2,3 from= before="
  expect state.send("SHARD 7") == "ERR no_shard"
}

test "a malformed request is rejected" {
  var state = new_state()
  expect state.send(each("", "append ohio 1", " SHARDS", "GET / HTTP/1.1")) == "ERR unknown"
  for line in [
    "APPEND",
    "APPEND ohio",
    "APPEND ohio ",
    "APPEND  ohio 1",
    "APPEND oh\tio 1",
    "APPEND ohio a\rb",
    "APPEND {"k".repeat(129)} 1",
    "APPEND ohio {"b".repeat(65_537)}",
    "SHARDS 1",
    "SHARD",
    "SHARD -1",
    "SHARD 99999999999999999999",
  ] {
    expect state.send(line) == "ERR bad"
  }
}

test "no bytes after a command make the parser panic" (arguments: List<u8>) {
  _ = protocol.parse(concat([each("APPEND ", "SHARD "), arguments])) catch reason {
    expect reason is :bad
    return
  }
}
