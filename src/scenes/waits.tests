// When a consumer's WAIT is answered. workers.tests has a worker's.
import server/scenarios { checkpoint, send_sigterm }
import ./helpers { flood, receive, send, with_server }

with scenarios

test "a waiting consumer is told of an update at once, and of a shard's end" {
  with_server(() => {
    expect send("map", "JOIN map\nWAIT map 60") == "OK"
    _ = send("producer", "APPEND ohio 0")
    expect receive("map", 10ms) == "OK 1\n1 open size=1 checkpoint=0"

    _ = send("producer", flood)
    expect send("map", "CHECKPOINT map 1 5\nWAIT map 60") == "OK"
    expect receive("map", 5s) == ""
    expect receive("map", 5s) == "OK 1\n1 closed size=5 checkpoint=5"
  })
}

test "a wait ends when its time is up, its consumer leaves or the server shuts down" {
  with_server(() => {
    expect send("map", "JOIN map\nWAIT map 3") == "OK"
    expect receive("map", 2s) == ""
    expect receive("map", 1s) == "OK 0"

    expect send("map", "WAIT map 300") == ""
    expect send("other", "LEAVE map") == "OK"
    expect receive("map", 10ms) == "ERR no_consumer"

    expect send("map", "JOIN map\nWAIT map 300") == "OK"
    since = checkpoint()
    send_sigterm()
    expect since.exit_codes() == [0] and checkpoint().at - since.at < 2000
    expect receive("map", 10ms) == "OK 0"
  })
}
