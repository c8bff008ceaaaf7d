// When silent connections and workers are timed out, even by a server that was held up.
import random
import tasks
import server/scenarios { set_disk_fault, wait, write_bytes }
import ./helpers {
  last_reply, map_workers, no_merges, only_shard_3, receive, restart, send, start_workers,
  with_flags, with_server, with_split, with_two_shards,
}

with scenarios

// ## Connections

test "a connection is closed after 5 idle minutes, or 30 seconds into a request" {
  with_server(() => {
    (unfinished, limit) = each(("", 5m), ("APPEND ohio", 30s))
    expect send("client", each("JOIN map", "JOIN map\nWORKER map a")).ends_with("OK")
    expect not write_bytes("client", unfinished, limit - 2s).is_closed()
    expect write_bytes("client", "", 4s).is_closed()
  })
}

test "a request that trickles in is cut off after 30 seconds too, even a worker's" {
  with_flags("--worker-timeout {each("10s", "5m")}", () => {
    expect send("client", each("JOIN map", "JOIN map\nWORKER map a")).ends_with("OK")
    for _ in 0..4 { expect not write_bytes("client", "A", 7s).is_closed() }
    expect write_bytes("client", "A", 4s).is_closed()
  })
}

// ## Workers

test "a worker ends 30 seconds after its last reply, and part of a line doesn't put that off" {
  with_two_shards(() => {
    start_workers(["a"])
    for request in ["SHARDS", "READ map", "APPEND iowa 2", "READY map"] {
      wait(29s)
      expect send("a", request) != "ERR ended"
    }

    expect write_bytes("a", "", 20s).bytes() == "" and write_bytes("a", "SHARD", 9s).bytes() == ""
    expect map_workers() == "OK 1\na shards=2,3 behind=2"
    wait(1s)
    expect map_workers() == "OK 0"
    expect send("a", " 9\nWORKER map a") == "ERR no_shard\nERR named"
    expect last_reply("a", "READY map\nLEAVE map") == "ERR ended"
    expect map_workers() == "OK 0"
  })
}

test "a silent worker's shard goes to one that's waiting, which stays until its consumer leaves" {
  with_two_shards(() => {
    expect send("producer", "APPEND iowa 2\nCHECKPOINT map 2 1") == "OK 2 0\nOK"
    restart("{no_merges} --worker-timeout 1s")
    start_workers(["e", "f"])
    expect write_bytes("e", "WAIT map 20\n", 850ms).bytes() == ""
    expect receive("e", 200ms) == only_shard_3
    expect last_reply("f", "READY map") == "ERR ended"

    expect send("e", "CHECKPOINT map 3 1\nWAIT map 20") == "OK"
    wait(4s)
    expect send("later", "WORKERS map") == "OK 1\ne shards=2,3 behind=0"
    expect send("later", "LEAVE map") == "OK"
    expect last_reply("e") == "ERR ended"
    expect send("later", "JOIN map\nWORKERS map") == "OK\nOK 0"
  })
}

test "time in a wait, or waiting for the disk, doesn't count toward a worker's timeout" {
  with_flags("--worker-timeout 1s", () => {
    expect send("a", "JOIN map\nWORKER map a\nWAIT map 10") == "OK\nOK"
    expect receive("a", 11s) == "OK 0"
    set_disk_fault(:slow(3s))
    expect send("a", "APPEND ohio 1") == "OK 1 0"
    expect map_workers() == "OK 1\na shards=1 behind=1"
    wait(1s)
    expect map_workers() == "OK 0"
  })
}

test "a worker that stops reading partway through a reply times out too" {
  with_flags("--worker-timeout 1s", () => {
    for _ in 0..4 { _ = send("producer", "APPEND ohio {"b".repeat(65_536)}") }
    expect send("a", "JOIN map\nWORKER map a") == "OK\nOK"
    expect write_bytes("a", "JOIN bars\nCHECKPOINT bars 1 4\nWAIT bars 2\nREAD map 1\n", 1s).bytes()
      == "OK\nOK\n"
    wait(2s)
    expect map_workers() == "OK 1\na shards=1 behind=4"
    wait(1s)
    expect map_workers() == "OK 0"
  })
}

test "a request that comes after the timeout is too late, even if the disk has held up the ending" {
  with_flags("--worker-timeout 1s", () => {
    expect send("a", "JOIN map\nWORKER map a") == "OK\nOK"
    set_disk_fault(:slow(3s))
    expect write_bytes("producer", "APPEND ohio 1\n", 2s).bytes() == ""
    expect send("a", "READY map") == "ERR ended"
  })
}

test "a paused worker times out like any other, and its pause ends with it" {
  with_flags("--worker-timeout 1s", () => {
    expect send("a", "JOIN map\nWORKER map a\nPAUSE map a\nWAIT map 10") == "OK\nOK\nOK"
    expect receive("a", 11s) == "OK 0"
    expect map_workers() == "OK 1\na shards=1 behind=0 paused"
    wait(1s)
    expect send("a", "RESUME map a") == "ERR no_worker"
    expect send("new", "WORKER map a\nWORKERS map") == "OK\nOK 1\na shards=1 behind=0"
  })
}

// ## A server that's held up

fn random_time(edit rng: random.Rng, below: Duration) -> Duration {
  Duration.from_ms(rng.below(below.ms()))
}

// Takes well under a second over each request, and over each page. A page is more than the network
// holds, so the server has to wait for it to be read.
fn work_promptly(seed: u64) {
  var rng = random.new(seed)
  for _ in 0..4 {
    line = if rng.below(2) == 0 { "READ map 1\n" } else { "READY map\n" }
    cut = rng.below(line.size)
    for part in [line[..cut], line[cut..]] {
      wait(random_time(edit rng, 300ms))
      _ = write_bytes("prompt", part, 0s)
    }

    wait(random_time(edit rng, 300ms))
    last_line = if line == "READY map\n" { "checkpoint=0\n" } else { "!\n" }
    reply = scenarios.write_bytes_until("prompt", "", 10m, got => got.bytes().ends_with(last_line))
    expect reply.bytes().ends_with(last_line)
  }

  expect write_bytes("prompt", "READY map\n", 10m).bytes().starts_with("OK 1")
}

test "whenever the server is held up, a prompt worker stays and a silent one ends" (seed: u64) {
  set_time_limit(120s)
  with_flags("--window 1h --worker-timeout 1s", () => {
    for end in ["b", "b", "b", "!"] {
      _ = send("producer", "APPEND ohio {"b".repeat(65_535)}{end}")
    }

    expect send("producer", "JOIN map\nJOIN bars") == "OK\nOK"

    var rng = random.new(seed)
    expect send("silent", "WORKER bars silent") == "OK"
    expect send("prompt", "WORKER map prompt") == "OK"
    _ = write_bytes("silent", ["", "READY ba", "READ bars 1\n"][rng.below(3)], 0s)

    // In a scene, the listener itself drops a connection that's frozen for over a minute partway
    // through a request or a reply. The built server doesn't. The next test has a longer freeze.
    (delay, freeze) = (random_time(edit rng, 2s), [500ms, 2s, 40s, 55s][rng.below(4)])
    _ = tasks.all(
      () => {
        wait(delay)
        scenarios.main_host().pause(freeze)
        wait(freeze + 2s)
        expect send("later", "WORKERS bars") == "OK 0"
      },
      () => work_promptly(seed),
    )
  })
}

test "a freeze ends the one silent worker, and none of 100 prompt ones" {
  with_split(() => {
    expect send("desk", "JOIN bars") == "OK"
    restart("--window 1h --worker-timeout 1s")
    (_, listed) = tasks.all(
      () => tasks.each_index(100, number => {
        expect send("w{number}", "WORKER bars w{number}") == "OK"
        for _ in 0..30 { expect send("w{number}", "READY bars").starts_with("OK") }
      }),
      () => {
        wait(200ms)
        expect send("mute", "WORKER bars mute") == "OK"
        scenarios.main_host().pause(2s)
        wait(4s)
        send("later", "WORKERS bars")
      },
    )

    expect listed.starts_with("OK 100\n") and not listed.contains("mute")
  })
}

test "a worker outlasts a freeze that's longer than a connection may be idle" {
  with_flags("--worker-timeout {each("1s", "5m")}", () => {
    expect send("a", "JOIN map\nWORKER map a") == "OK\nOK"
    scenarios.main_host().pause(6m)
    expect write_bytes("a", "READY map\n", 7m).bytes() == "OK 1\n1 open size=0 checkpoint=0\n"
  })
}
