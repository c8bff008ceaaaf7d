// When shards are split and merged, and how a consumer is led through that.
import tasks
import server/scenarios { send_sigterm, start, wait }
import ../client
import ./helpers {
  arguments, flood, low_limits, open_count, read_all, send, with_flags, with_server, without_server,
}

with scenarios

test "a flood splits a shard, calm merges it again, and a consumer is led through both" {
  with_server(() => {
    expect send("producer", flood) == "OK 1 0\nOK 1 1\nOK 1 2\nOK 1 3"
    wait(10s)
    expect send("producer", "APPEND ohio 2\nAPPEND maine 2") == "OK 3 0\nOK 2 0"
    wait(10s)
    expect open_count() == 2
    wait(10s)
    expect send("producer", "APPEND ohio 3") == "OK 4 0"

    expect send("map", "JOIN map\nREAD map 4") == "OK\nERR not_ready"
    expect send("map", "READ map 1 2") == "OK 2 4 end\n2 ohio 1\n3 utah 1"
    expect send("map", "FINISH map 1 4")
      == "OK 2\n2 closed size=1 checkpoint=0\n3 closed size=1 checkpoint=0"
    expect send("map", "READ map 3\nFINISH map 3 1") == "OK 1 1 end\n0 ohio 2\nOK 0"
    expect send("map", "FINISH map 2 1") == "OK 1\n4 open size=1 checkpoint=0"
    expect send("map", "READ map 4") == "OK 1 1 live\n0 ohio 3"
  })
}

test "a flood on one key splits nothing" {
  with_server(() => {
    for _ in 0..3 {
      _ = send("producer", "APPEND ohio 1\n".repeat(50) + "APPEND utah 1")
      wait(10s)
    }

    expect send("observer", "SHARD 1").starts_with("OK 1 open size=153 ")
  })
}

test "each update counts once, in its own window, whether it came alone or with others" {
  with_flags("--busy-above 200 --window 1m", () => {
    batch = "APPEND iowa 1\n".repeat(300) + "APPEND ohio 1\n".repeat(198) + "APPEND ohio 1"
    for alone in [1, 1, 2] {
      expect open_count() == 1
      expect send("producer", batch).lines().size == 499
      for _ in 0..alone { expect send("producer", "APPEND utah 1").starts_with("OK") }
      wait(30s)
      expect open_count() == 1
      wait(30s)
    }

    expect open_count() == 2
  })
}

test "--max-shards stops splits, and restarting with a lower one forces no merges" {
  without_server(() => {
    for limit in [3, 2] {
      start(arguments("{low_limits} --max-shards {limit}"))
      for _ in 0..3 {
        _ = send("producer", "{flood}\n{flood}\n{flood}")
        wait(10s)
      }

      expect open_count() == 3
      send_sigterm()
      for connection in ["producer", "observer"] { scenarios.close(connection) }
    }
  })
}

test "a restart measures afresh, and keeps the shards" {
  with_server(() => {
    _ = send("first", flood)
    wait(20s)  // The halves have now been quiet for one window.
    _ = send("first", "APPEND a 1\nAPPEND b 1\nAPPEND c 1\nAPPEND d 1")
    send_sigterm()
    start([])
    wait(15s)
    expect open_count() == 2
    wait(10s)
    expect open_count() == 1
  })
}

// ## Races

const districts: [Str] = ["iowa", "maine", "ohio", "utah"]

test "producers and a consumer that work through a split keep each key in order" {
  // The race begins just before the first window ends. A simulation tries fewer orders the more
  // work a run takes, and the server's timers work every second, so the window is short.
  with_flags("{low_limits} --window 3s", () => {
    _ = send("producer", flood)
    expect send("map", "JOIN map") == "OK"
    wait(2500ms)

    (_, early) = simulate(
      only: [],
      () => tasks.all(
        () => tasks.map(districts, district => {
          for number in 2..=6 {
            expect send(district, "APPEND {district} {number}").starts_with("OK")
          }
        }),
        () => read_all("map"),
      ),
    )

    seen = early + read_all("map")
    for district in districts {
      expect client.with_key(seen, district) == List.filled_by(6, i => "{district} {i + 1}")
    }

    listed = send("observer", "SHARDS")
    expect listed.starts_with("OK 2\n") and not listed.contains("size=0")
  })
}

test "when a merge's two parents are confirmed at once, exactly one reply names the successor" {
  with_server(() => {
    _ = send("producer", flood)
    wait(30s)
    _ = send("map", "JOIN map\nFINISH map 1 4")
    replies =
      simulate(only: [], () => tasks.map([2, 3], id => send("worker-{id}", "FINISH map {id} 0")))
    expect replies.sorted() == ["OK 0", "OK 1\n4 open size=0 checkpoint=0"]
  })
}
