// What the server does while its disk is slow, full or failing.
import server/scenarios { checkpoint, send_sigterm, set_disk_fault, start, wait, write_bytes }
import ./helpers {
  all_of_shard_1, flood, last_reply, map_workers, only_shard_3, open_count, receive, send,
  start_workers, with_flags, with_server, with_split, with_two_shards,
}

with scenarios

// What a connection may have become before the disk goes wrong.
const roles: [Str] = ["SHARDS", "PRODUCER a", "WORKER map a", "PRODUCER a\nWORKER map a"]

// ## A slow disk

// Otherwise a power failure could give the same position to another update, which it would skip.
test "a consumer isn't shown an update until it's on disk" {
  with_server(() => {
    expect send("map", "JOIN map") == "OK"
    set_disk_fault(:slow(3s))
    expect write_bytes("producer", "APPEND ohio 1\n", 1s).bytes() == ""
    expect send("map", "READ map 1\nWAIT map 0") == "OK 0 0 live\nOK 0"
    expect receive("producer", 5s) == "OK 1 0"
    expect send("map", "READ map 1") == "OK 1 1 live\n0 ohio 1"
  })
}

test "a worker isn't given an update until it's on disk" {
  with_two_shards(() => {
    start_workers(["a"])
    set_disk_fault(:slow(3s))
    (start_at, reply) = each((0, "OK 1 1 live\n0 iowa 2"), (1, "OK 0 1 live"))
    expect write_bytes("producer", "APPEND iowa 2\n", 1s).bytes() == ""
    expect write_bytes("a", "READ map 2 {start_at}\n", 1s).bytes() == ""
    expect receive("a", 5s) == reply
  })
}

test "a merge is made just once, even if saving it takes several windows" {
  with_server(() => {
    _ = send("producer", flood)
    wait(25s)
    since = checkpoint()
    set_disk_fault(:slow(45s))
    wait(1m)
    set_disk_fault(:ok)
    wait(1m)
    expect since.exit_codes() == []
    expect send("observer", "SHARDS") == "OK 1\n4 open size=0 parents=2,3 successors= from= before="
  })
}

test "no connection's close waits for a disk that has stalled or failed" {
  with_flags("--worker-timeout 1s", () => {
    expect not send("a", "JOIN map\n{each(roles)}").contains("ERR")
    set_disk_fault(each(scenarios.DiskFault.error, :slow(1m)))
    _ = write_bytes("writer", "APPEND ohio 1\n", 100ms)
    wait(each(0s, 2s))
    expect last_reply("a", "HELLO", 1s) == "ERR unknown"
  })
}

// ## A full disk

test "an update that can't be saved closes the connection, so that no later one overtakes it" {
  with_server(() => {
    set_disk_fault(:full)
    expect last_reply("first", "APPEND ohio 1\nAPPEND ohio 2", 5s) == "ERR down"

    set_disk_fault(:ok)
    expect send("second", "APPEND ohio 1") == "OK 1 0"
  })
}

test "a split that can't be saved is made in a later window" {
  with_server(() => {
    _ = send("producer", flood)
    set_disk_fault(:full)
    wait(10s)
    expect open_count() == 1

    set_disk_fault(:ok)
    wait(10s)  // The store takes a moment to notice that there's room.
    expect send("producer", flood).ends_with("OK 1 7")
    wait(10s)
    expect open_count() == 2
  })
}

test "the server restarts on a full disk, and still answers queries" {
  with_server(() => {
    expect send("before", "APPEND ohio 1") == "OK 1 0"
    send_sigterm()
    set_disk_fault(:full)
    start([])
    expect send("after", "SHARD 1") == "OK 1 open size=1 parents= successors= from= before="
  })
}

test "a worker can start and read on a full disk, and ends when it can't checkpoint" {
  with_two_shards(() => {
    set_disk_fault(:full)
    expect send("producer", "APPEND ohio 3") == "ERR down"
    expect send("a", "WORKER map a\nREAD map 3") == "OK\nOK 1 1 live\n0 ohio 2"
    expect send("a", "CHECKPOINT map 3 1") == "ERR down"
    expect map_workers() == "OK 0"
  })
}

test "a worker's shards are passed on however its connection closes, even on a full disk" {
  with_two_shards(() => {
    start_workers(["a", "b"])
    expect map_workers() == "OK 2\na shards=2 behind=0\nb shards=3 behind=1"

    set_disk_fault(:full)
    expect send("producer", "APPEND ohio 3") == "ERR down"
    last_line = each("", "HELLO", "APPEND ohio 3", "APPEND ohio {"b".repeat(70_000)}")
    if last_line == "" { scenarios.close("a") } else { _ = send("a", last_line) }
    wait(1s)
    expect map_workers() == "OK 1\nb shards=2,3 behind=1"
  })
}

test "a worker can be paused and resumed on a full disk" {
  with_two_shards(() => {
    start_workers(["a", "b"])
    set_disk_fault(:full)
    expect send("producer", "APPEND ohio 3") == "ERR down"
    expect send("a", "PAUSE map a") == "OK"
    expect map_workers() == "OK 2\na shards= behind=0 paused\nb shards=2,3 behind=1"
    expect send("a", "RESUME map a\nREADY map") == "OK\n{only_shard_3}"
  })
}

// ## Syncs that fail

test "while syncs fail, any connection's change gets ERR down and a close within two seconds" {
  with_flags("--worker-timeout 1s", () => {
    expect not send("a", "JOIN map\n{each(roles)}").contains("ERR")
    set_disk_fault(:error)
    expect last_reply("writer", "APPEND ohio 1", 2s) == "ERR down"
    wait(each(0s, 2s))  // By the later time, a worker has timed out.
    expect last_reply("a", each("APPEND ohio 2", "JOIN bars", "LEAVE map"), 2s) == "ERR down"
    for request in ["PRODUCER b", "WORKER map b", "WORKER map a"] {
      expect last_reply(request, request, 2s) == "ERR down"
    }

    set_disk_fault(:ok)
    wait(1900ms)
    expect map_workers() == "OK 0"
  })
}

// A scene has room for too many connections to fill, so test/failing_disk.py tries that.
test "while syncs fail, a worker's READ is refused and ends it, but others can still read" {
  with_two_shards(() => {
    expect send("desk", "JOIN bars\nCHECKPOINT bars 1 4") == "OK\nOK"
    start_workers(["f", "g"])
    set_disk_fault(:error)
    expect last_reply("writer", "APPEND ohio 3", 2s) == "ERR down"
    expect last_reply("h", "WORKER map h", 2s) == "ERR down"
    expect last_reply("g", "READ map 3", 2s) == "ERR down"
    expect send("reader", "READY bars") == "OK 1\n1 closed size=4 checkpoint=4"

    set_disk_fault(:ok)
    wait(1900ms)
    expect map_workers().starts_with("OK 1\nf shards=2,3 ")
  })
}

test "an ending that a failed sync rolls back is made again once the disk works" {
  with_two_shards(() => {
    start_workers(["a", "b"])
    set_disk_fault(:slow(1s))
    for connection in ["first", "second"] {
      expect write_bytes(connection, "APPEND iowa 2\n", 100ms).bytes() == ""
    }

    scenarios.close("a")
    wait(100ms)
    set_disk_fault(:error)
    expect receive("second", 2s) == "ERR down"
    wait(20s)  // This is too short for "b" to time out.
    set_disk_fault(:ok)
    wait(2s)
    expect map_workers().starts_with("OK 1\nb shards=2,3 ")
  })
}

test "a pause that a failed sync rolls back gets ERR down, and leaves the workers as they were" {
  with_two_shards(() => {
    start_workers(["a", "b"])
    set_disk_fault(:slow(1s))
    for connection in ["first", "second"] {
      expect write_bytes(connection, "APPEND ohio 3\n", 100ms).bytes() == ""
    }

    expect write_bytes("desk", "PAUSE map a\n", 100ms).bytes() == ""
    set_disk_fault(:error)
    expect receive("desk", 2s) == "ERR down"
    set_disk_fault(:ok)
    wait(2s)
    expect map_workers().starts_with("OK 2\na shards=2 behind=0\nb shards=3 ")
  })
}

test "an old chart's reader is told that it has ended, even while the disk fails or is full" {
  with_split(() => {
    expect send("A", "JOIN bars\nREAD bars 1") == "OK\n{all_of_shard_1}"
    expect send("P", "LEAVE bars\nJOIN bars") == "OK\nOK"
    set_disk_fault(each(scenarios.DiskFault.error, :full))
    expect last_reply("writer", "APPEND ohio 3", 2s) == "ERR down"
    expect send("A", each("READ bars 1", "CHECKPOINT bars 1 4", "FINISH bars 1 4")) == "ERR ended"
  })
}
