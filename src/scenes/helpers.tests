// What the scenes share. A scene runs the real main on a simulated network, disk and clock, and
// each file in this folder has the scenes for one subject.
import server/scenarios { power_loss, start, wait, write_bytes }
import ../client
import ../main

// ## Starting the server

// With these, `flood` is enough to split a shard.
pub const low_limits = "--busy-above 2 --quiet-up-to 1"

// A simulation lets minutes pass after a fault, and most scenes' shards mustn't merge in that time.
pub const no_merges = "{low_limits} --calm-windows 1000000"

pub fn arguments(flags: Str) -> List<Text> {
  "--listen 127.0.0.1:8090 {flags}".words().map(word => copy word)
}

pub fn with_flags(flags: Str, scenario: fn()) {
  scenarios.run(main.main, settings: arguments(flags), scenario)
}

pub fn with_server(scenario: fn()) { with_flags("{low_limits} --calm-windows 2", scenario) }

// For a scene that starts the server itself.
pub fn without_server(scenario: fn()) { scenarios.run(main.main, autostart: false, scenario) }

// Kills the server, and starts it with these flags or else with those that it had.
pub fn restart(flags: Str? = none) {
  scenarios.kill()
  start(if flags is some(given) { arguments(given) } else { [] })
}

pub fn restart_after_power_loss() {
  power_loss()
  start([])
}

// ## Requests

// Sends requests on the named connection, which stays open, and returns what comes back.
pub fn send(connection: Str, requests: Str) -> Text {
  write_bytes(connection, "{requests}\n", 5s).bytes().utf8_lossy().trim_end()
}

// Returns what arrives on a connection within this time.
pub fn receive(connection: Str, limit: Duration) -> Text {
  write_bytes(connection, "", limit).bytes().utf8_lossy().trim_end()
}

// Sends any requests, and returns what comes back if the server then closes the connection in time.
pub fn last_reply(connection: Str, requests: Str? = none, limit: Duration = 10ms) -> Text? {
  lines = if requests is some(given) { "{given}\n" } else { "" }
  reply = scenarios.write_bytes_until(connection, lines, limit, got => got.is_closed())
  if not reply.is_closed() { return none }
  copy try reply.bytes().utf8_lossy().strip_suffix("\n")
}

pub fn open_count() -> Int { send("observer", "SHARDS").lines().size - 1 }

pub fn read_all(name: Str) -> List<Text> { client.read_all(name, line => send(name, line)) }

pub fn start_workers(names: [Str]) {
  for name in names { expect send(name, "WORKER map {name}") == "OK" }
}

pub fn map_workers() -> Text { send("observer", "WORKERS map") }

// ## A first split

// Enough traffic for a split at "ohio" when the window ends, which is after 10 seconds by default.
pub const flood = "APPEND iowa 1\nAPPEND maine 1\nAPPEND ohio 1\nAPPEND utah 1"

pub const all_of_shard_1 = "OK 4 4 end\n0 iowa 1\n1 maine 1\n2 ohio 1\n3 utah 1"
pub const only_shard_1 = "OK 1\n1 closed size=4 checkpoint=0"
pub const only_shard_3 = "OK 1\n3 open size=1 checkpoint=0"

// Shard 1 is closed with the flood's four updates. Shards 2 and 3 are empty, and never merge.
pub fn with_split(scenario: fn()) {
  with_flags(no_merges, () => {
    _ = send("producer", flood)
    wait(10s)
    scenario()
  })
}

// After that split, "map" may read shard 2, which is empty, and shard 3, which has "ohio 2".
pub fn with_two_shards(scenario: fn()) {
  with_split(() => {
    expect send("producer", "APPEND ohio 2\nJOIN map\nFINISH map 1 4").contains("OK 2")
    scenario()
  })
}
