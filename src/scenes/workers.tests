// How workers begin, share a consumer's shards and end. commands.tests tries the sharing on a
// model.
import tasks
import server/scenarios { send_sigterm, wait }
import ./helpers {
  last_reply, map_workers, only_shard_3, open_count, receive, restart, send, start_workers,
  with_split, with_two_shards,
}

with scenarios

test "a connection becomes a worker once, whether or not it's a producer" {
  with_two_shards(() => {
    expect send("a", "WORKER bars a\nWORKERS bars") == "ERR no_consumer\nERR no_consumer"
    expect send("a", each("PRODUCER a\nWORKER map a", "WORKER map a\nPRODUCER a")) == "OK\nOK"
    expect send("a", "WORKER map a\nWORKER bars b") == "ERR named\nERR named"
    expect map_workers() == "OK 1\na shards=2,3 behind=1"
  })
}

test "workers share a split, come and go, and are forgotten at a restart" {
  with_split(() => {
    expect send("plain", "APPEND ohio 40% counted\nJOIN map") == "OK 3 0\nOK"
    two_workers_share_a_split()
    workers_hang_up_arrive_and_are_replaced()

    restart()
    expect send("later", "WORKERS map\nREADY map")
      == "OK 0\nOK 2\n2 open size=1 checkpoint=1\n3 open size=1 checkpoint=0"
  })
}

fn two_workers_share_a_split() {
  start_workers(["a", "b"])
  expect map_workers() == "OK 2\na shards=1 behind=4\nb shards= behind=0"
  for connection in ["b", "plain"] {
    expect send(connection, "READY map\nREAD map 1\nCHECKPOINT map 1 9\nREAD map 3")
      == "OK 0\nERR not_held\nERR not_held\nERR not_ready"
  }

  expect send("a", "WORKER bars x") == "ERR named"
  expect send("plain", "WORKER bars x") == "ERR no_consumer"

  expect send("b", "WAIT map 20") == ""
  expect send("a", "READ map 1").starts_with("OK 4 4 end")
  expect send("a", "FINISH map 1 4") == "OK 1\n2 open size=0 checkpoint=0"
  expect receive("b", 10ms) == only_shard_3
  expect send("plain", "FINISH map 1 4") == "OK 0"
}

fn workers_hang_up_arrive_and_are_replaced() {
  expect send("b", "READ map 3") == "OK 1 1 live\n0 ohio 40% counted"
  scenarios.close("b")
  wait(1s)
  expect map_workers() == "OK 1\na shards=2,3 behind=1"
  expect send("a", "READ map 3") == "OK 1 1 live\n0 ohio 40% counted"

  expect send("plain", "APPEND iowa 30% counted") == "OK 2 0"
  expect send("a", "READ map 2") == "OK 1 1 live\n0 iowa 30% counted"
  start_workers(["c"])
  expect map_workers() == "OK 2\na shards=2,3 behind=2\nc shards= behind=0"
  expect send("a", "CHECKPOINT map 2 1") == "OK"
  expect map_workers() == "OK 2\na shards=3 behind=1\nc shards=2 behind=0"
  expect send("a", "READ map 2") == "ERR not_held"

  expect send("d", "WORKER map a") == "OK"
  expect last_reply("a", "CHECKPOINT map 3 1") == "ERR ended"
  expect send("d", "READY map") == only_shard_3
}

// ## What ends a worker

test "a worker that has been replaced doesn't end its replacement by closing" {
  with_two_shards(() => {
    start_workers(["b", "a"])
    expect send("new", "WORKER map a") == "OK"
    scenarios.close("a")
    wait(2s)
    expect map_workers() == "OK 2\na shards=3 behind=1\nb shards=2 behind=0"
  })
}

test "a worker that hangs up during a wait is ended" {
  with_two_shards(() => {
    start_workers(["a", "b"])
    expect send("a", "WAIT map 300\nWAIT map 300") == ""
    scenarios.close("a")
    wait(1s)
    expect map_workers() == "OK 1\nb shards=2,3 behind=1"
  })
}

test "no other request ends a worker, whoever sends it, and nor does a split" {
  with_two_shards(() => {
    start_workers(["a", "b"])
    sender = each("a", "other")
    for line in [
      "JOIN map",
      "JOIN maps",
      "WORKER maps a",
      "WORKER maps b",
      "LEAVE maps",
      "LEAVE ma",
      "PRODUCER a",
      "APPEND a 1\nAPPEND b 1\nAPPEND c 1\nAPPEND d 1",
      "PAUSE map b\nRESUME map b",
      "SHARDS\nSHARD 2\nREADY map\nWAIT map 0\nREAD map",
      "READ map 2\nCHECKPOINT map 2 4\nCHECKPOINT map 3 1\nFINISH map 1 4",
    ] {
      expect not send(sender, line).contains("ERR ended")
      expect map_workers().starts_with("OK 2\n")
    }

    wait(10s)
    expect open_count() == 3
    for name in ["a", "b"] { expect send(name, "READY map").starts_with("OK 1\n") }
  })
}

test "joining again takes no shard from a worker that's reading it" {
  with_two_shards(() => {
    expect send("producer", "APPEND iowa 2\nAPPEND utah 2\nCHECKPOINT map 3 1").ends_with("\nOK")
    restart("--window 1h")
    expect send("f", "WORKER map f\nREAD map 2") == "OK\nOK 1 1 live\n0 iowa 2"
    expect send("g", "JOIN map\nWORKER map g") == "OK\nOK"
    expect map_workers() == "OK 2\nf shards=2 behind=1\ng shards=3 behind=1"
    expect send("f", "CHECKPOINT map 2 1") == "OK"
  })
}

// ## Waits

test "a worker's wait ends when it's replaced, its consumer leaves or the server stops" {
  with_two_shards(() => {
    start_workers(["a", "b"])
    expect send("a", "WAIT map 300") == ""
    match each("WORKER map a", "LEAVE map", "") {
      "" => send_sigterm()
      line => { expect send("other", line) == "OK" }
    }

    expect last_reply("a") == "ERR ended"
  })
}

test "a wait wakes when its worker is given a shard, and another's when the last worker ends" {
  with_two_shards(() => {
    start_workers(["a", "b"])
    for connection in ["a", "plain"] { expect send(connection, "WAIT map 300") == "" }

    scenarios.close("b")
    expect receive("a", 10ms) == only_shard_3
    expect receive("plain", 10ms) == ""

    scenarios.close("a")
    expect receive("plain", 10ms) == only_shard_3
  })
}

// ## Races and crashes

test "a read that races a new worker either keeps its shard or gets nothing" {
  with_two_shards(() => {
    start_workers(["a"])
    (page, _) =
      simulate(only: [], () => tasks.all(() => send("a", "READ map 3"), () => start_workers(["b"])))
    expect [page, send("b", "READ map 3")].sorted() == ["ERR not_held", "OK 1 1 live\n0 ohio 2"]
  })
}

test "a checkpoint that races a takeover is either refused or seen by the new worker" {
  with_two_shards(() => {
    expect send("old", "WORKER map a\nREAD map 3") == "OK\nOK 1 1 live\n0 ohio 2"
    (checkpointed, page) = simulate(
      only: [],
      () => tasks.all(
        () => send("old", "CHECKPOINT map 3 1"),
        () => {
          start_workers(["a"])
          send("a", "READ map 3")
        },
      ),
    )

    expect (checkpointed == "OK" and page == "OK 0 1 live")
      or (checkpointed == "ERR ended" and page == "OK 1 1 live\n0 ohio 2")
  })
}

test "whatever fails as a worker hangs up, its shard is passed on, from a confirmed checkpoint" {
  with_two_shards(() => {
    expect send("a", "WORKER map a\nREAD map 3") == "OK\nOK 1 1 live\n0 ohio 2"
    checkpointed = simulate(() => {
      reply = send("a", "CHECKPOINT map 3 1")
      _ = tasks.all(() => send("producer", "APPEND iowa 2"), () => scenarios.close("a"))
      reply
    })

    wait(2s)
    expect map_workers() == "OK 0"
    start_workers(["b"])
    page = send("b", "READ map 3")
    expect page == "OK 0 1 live" or (checkpointed != "OK" and page == "OK 1 1 live\n0 ohio 2")
  })
}
