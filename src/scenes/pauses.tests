// Pausing and resuming workers.
import tasks
import server/scenarios { wait, write_bytes }
import ./helpers {
  last_reply, map_workers, only_shard_3, receive, restart, send, start_workers, with_split,
  with_two_shards,
}

with scenarios

test "paused workers are passed over until they're resumed or replaced" {
  with_split(() => {
    expect send("producer", "APPEND iowa 30% counted\nAPPEND ohio 40% counted\nJOIN map")
      == "OK 2 0\nOK 3 0\nOK"

    restart()
    expect send("plain", "FINISH map 1 4").starts_with("OK 2")
    two_of_three_workers_are_paused()
    one_is_resumed_and_the_other_replaced()
  })
}

fn two_of_three_workers_are_paused() {
  start_workers(["a", "b", "c"])
  expect send("c", "WAIT map 20") == ""
  expect send("plain", "PAUSE map a") == "OK"
  expect receive("c", 10ms) == "OK 1\n2 open size=1 checkpoint=0"
  shares = "OK 3\na shards= behind=0 paused\nb shards=3 behind=1\nc shards=2 behind=1"
  expect map_workers() == shares

  expect send("a", "READY map\nREAD map 2") == "OK 0\nERR not_held"
  expect write_bytes("a", "WAIT map 1\n", 900ms).bytes() == ""
  expect receive("a", 200ms) == "OK 0"
  expect send("plain", "PAUSE map a\nRESUME map b") == "OK\nOK"
  expect map_workers() == shares

  expect send("b", "READ map 3") == "OK 1 1 live\n0 ohio 40% counted"
  expect send("b", "CHECKPOINT map 3 1\nPAUSE map b") == "OK\nOK"
  expect map_workers()
    == "OK 3\na shards= behind=0 paused\nb shards= behind=0 paused\nc shards=2,3 behind=1"
}

fn one_is_resumed_and_the_other_replaced() {
  expect send("a", "WAIT map 20") == ""
  expect send("plain", "APPEND utah 50% counted") == "OK 3 1"
  expect receive("a", 1s) == ""
  expect send("plain", "RESUME map a") == "OK"
  expect receive("a", 10ms) == "OK 1\n3 open size=2 checkpoint=1"

  scenarios.close("c")
  wait(1s)
  expect map_workers() == "OK 2\na shards=2,3 behind=2\nb shards= behind=0 paused"

  expect send("d", "WORKER map b") == "OK"
  shares = "OK 2\na shards=2 behind=1\nb shards=3 behind=1"
  expect map_workers() == shares
  expect last_reply("b", "READY map") == "ERR ended"

  expect send("plain", "PAUSE bars a\nPAUSE map c\nRESUME map c\nPAUSE map\nRESUME bars a b")
    == "ERR no_consumer\nERR no_worker\nERR no_worker\nERR bad\nERR bad"
  expect send("plain", "WORKERS map") == shares
}

test "a pause ends when its worker hangs up, its consumer leaves or the server restarts" {
  with_two_shards(() => {
    expect send("a", "WORKER map a\nPAUSE map a") == "OK\nOK"
    match each("hang up", "leave", "restart") {
      "hang up" => scenarios.close("a")
      "leave" => _ = send("desk", "LEAVE map\nJOIN map\nFINISH map 1 4")
      else => restart("")
    }

    wait(1s)
    expect send("new", "PAUSE map a\nWORKER map a\nWORKERS map")
      == "ERR no_worker\nOK\nOK 1\na shards=2,3 behind=1"
  })
}

// ## Races and crashes

test "a read that races a pause either keeps its shard or gets nothing" {
  with_two_shards(() => {
    start_workers(["a", "b"])
    (page, paused) = simulate(
      only: [],
      () => tasks.all(() => send("b", "READ map 3"), () => send("desk", "PAUSE map b")),
    )

    expect paused == "OK"
    expect [page, send("a", "READ map 3")].sorted() == ["ERR not_held", "OK 1 1 live\n0 ohio 2"]
  })
}

test "two workers that pause each other at once leave every shard with one of them" {
  with_two_shards(() => {
    start_workers(["a", "b"])
    replies = simulate(
      only: [],
      () => tasks.all(() => send("a", "PAUSE map b"), () => send("b", "PAUSE map a")),
    )

    expect replies == ("OK", "OK")
    expect [send("a", "WAIT map 0"), send("b", "WAIT map 0")].sorted() == ["OK 0", only_shard_3]
    expect map_workers().contains(" shards=2,3 behind=1 paused")
  })
}

test "whatever fails, a pause that got OK lasts as long as its worker" {
  with_two_shards(() => {
    start_workers(["a", "b"])
    (_, paused, _) = simulate(
      () => tasks.all(
        () => send("first", "APPEND iowa 2"),
        () => send("desk", "PAUSE map a"),
        () => send("second", "APPEND iowa 3"),
      )
    )

    wait(2s)
    shares = send("later", "WORKERS map")
    expect shares.starts_with("OK")
    if paused == "OK" and shares.lines().first_where(line => line.starts_with("a ")) is some(line) {
      expect line.ends_with(" paused")
    }
  })
}
