// These tests run the real main on a simulated network, disk and clock.
import tasks
import server/scenarios { checkpoint, power_loss, send_sigterm, set_disk_fault, start, write_bytes }

with scenarios

const flags: [Str] = ["--listen", "127.0.0.1:8090"]

fn with_server(scenario: fn()) { scenarios.run(main, settings: flags, scenario) }

// Sends requests on the named connection, which stays open, and returns what comes back.
fn send(connection: Str, requests: Str) -> Text {
  write_bytes(connection, "{requests}\n", 5s).bytes().utf8_lossy().trim_end()
}

test "confirmed updates survive a power failure" {
  with_server(() => {
    expect send("before", "APPEND ohio 1\nAPPEND utah 2") == "OK 1 0\nOK 1 1"
    power_loss()
    start([])
    expect send("after", "APPEND ohio 3") == "OK 1 2"
  })
}

test "producers that append at once each get a position of their own" {
  with_server(() => {
    replies =
      simulate(only: [], () => tasks.map_index(3, i => send("client-{i}", "APPEND ohio {i}")))
    expect replies.sorted() == ["OK 1 0", "OK 1 1", "OK 1 2"]
  })
}

test "a line that isn't a command closes the connection, and the lines after it aren't run" {
  with_server(() => {
    reply = write_bytes("stranger", "HELLO\nAPPEND ohio 1\n", 1s)
    expect reply.bytes() == "ERR unknown\n" and reply.is_closed()
    expect send("client", "APPEND ohio\nAPPEND ohio 1") == "ERR bad\nOK 1 0"
  })
}

test "the longest update is accepted, and a longer line closes the connection" {
  with_server(() => {
    longest = "APPEND {"k".repeat(128)} {"b".repeat(65_536)}"
    expect send("client", longest) == "OK 1 0"
    expect send("client", "{longest}b") == "ERR too_long"
  })
}

test "an update that can't be saved closes the connection, so that no later one overtakes it" {
  with_server(() => {
    set_disk_fault(:full)
    reply = write_bytes("first", "APPEND ohio 1\nAPPEND ohio 2\n", 5s)
    expect reply.bytes() == "ERR down\n" and reply.is_closed()

    set_disk_fault(:ok)
    expect send("second", "APPEND ohio 1") == "OK 1 0"
  })
}

test "a shutdown doesn't wait for an idle client" {
  with_server(() => {
    expect send("client", "APPEND ohio 1") == "OK 1 0"
    since = checkpoint()
    send_sigterm()
    expect since.exit_codes() == [0]
    expect checkpoint().at - since.at < 1000
  })
}

test "the server restarts on a full disk, and still answers queries" {
  with_server(() => {
    expect send("before", "APPEND ohio 1") == "OK 1 0"
    send_sigterm()
    set_disk_fault(:full)
    start([])
    expect send("after", "SHARD 1") == "OK 1 open size=1 parents= successors= from= before="
  })
}
