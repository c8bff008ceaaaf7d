// A chart builder for tests. It knows only the protocol.

// Reads and confirms all that the server offers, and returns the updates as "key body", in the
// order that it got them. It takes the newest ready shard first, which is the likeliest to upset an
// order.
pub fn read_all(name: Str, send: fn(Str) -> Text) -> List<Text> {
  var seen = List<Text>()
  loop {
    pending = send("WAIT {name} 0").lines().map(line => copy line)
    expect pending[0] == "OK {pending.size - 1}"
    if pending.size == 1 { return seen }

    shard = pending[pending.size - 1].cut(' ').0
    page = send("READ {name} {shard}")
    lines = page.lines()
    ["OK", _, next, rest] = lines[0].words().list() else panic("a pending shard can't be read")
    for line in lines[1..] {
      seen.push(line.cut(' ').1 else panic("a line has no update"))
    }

    command = if rest == "end" { "FINISH" } else { "CHECKPOINT" }
    expect send("{command} {name} {shard} {next}").starts_with("OK")
  }
}

pub fn with_key(updates: [Text], key: Str) -> List<Text> {
  updates.filter(update => update.starts_with("{key} "))
}
