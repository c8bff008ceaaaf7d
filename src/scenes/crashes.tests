// That what got OK is kept through a crash or a power failure, at any moment.
import tasks
import server/scenarios { wait }
import ../client
import ./helpers {
  flood, only_shard_1, open_count, read_all, restart_after_power_loss, send, with_server,
  with_split,
}

with scenarios

test "confirmed updates survive a power failure" {
  with_server(() => {
    expect send("before", "APPEND ohio 1\nAPPEND utah 2") == "OK 1 0\nOK 1 1"
    restart_after_power_loss()
    expect send("after", "APPEND ohio 3") == "OK 1 2"
  })
}

test "so do checkpoints and confirmations" {
  with_split(() => {
    _ = send("before", "APPEND ohio 2\nJOIN map\nFINISH map 1 4")
    expect send("before", "CHECKPOINT map 3 1") == "OK"
    restart_after_power_loss()
    expect send("after", "READY map")
      == "OK 2\n2 open size=0 checkpoint=0\n3 open size=1 checkpoint=1"
  })
}

// This runs many times, each with a different fault inside `simulate`: a crash, a power loss, a
// full disk or a failed sync, at each write and sync in turn.
test "whatever fails during a split, confirmed updates are kept, in order" {
  with_server(() => {
    _ = send("producer", flood)
    wait(9s)
    replies = simulate(() => {
      before = send("before", "APPEND ohio 2")
      wait(1s)
      [before, send("after", "APPEND ohio 3")]
    })

    wait(10s)
    expect send("last", "APPEND ohio 4\nJOIN map").ends_with("\nOK")
    restart_after_power_loss()

    ohio = client.with_key(read_all("map"), "ohio")
    var expected: List<Text> = ["ohio 1"]
    for index, reply in replies {
      update = "ohio {index + 2}"
      if reply.starts_with("OK") or ohio.has(update) { expected.push(update) }
    }

    expect ohio == expected + ["ohio 4"]
  })
}

test "whatever fails during a merge, both parents' updates come before their successor's" {
  with_server(() => {
    _ = send("producer", flood)
    wait(29s)
    replies = simulate(() => {
      before = tasks.map(["iowa", "utah"], key => send("before-{key}", "APPEND {key} 2"))
      wait(1s)
      before
    })

    wait(30s)
    expect open_count() == 1
    expect send("last", "APPEND iowa 3\nAPPEND utah 3\nJOIN map") == "OK 4 0\nOK 4 1\nOK"
    restart_after_power_loss()

    seen = read_all("map")
    for index, key in ["iowa", "utah"] {
      is_saved = replies[index].starts_with("OK") or seen.has("{key} 2")
      numbers: List<Int> = if is_saved { [1, 2, 3] } else { [1, 3] }
      expect client.with_key(seen, key) == numbers.map(number => "{key} {number}")
    }
  })
}

test "whatever fails, confirmed progress is kept, and an end opens all its successors or none" {
  with_split(() => {
    _ = send("producer", "APPEND ohio 2\nJOIN map")
    (finished, checkpointed) =
      simulate(() => (send("first", "FINISH map 1 4"), send("second", "CHECKPOINT map 3 1")))

    ready = send("map", "READY map")
    successors = "OK 2\n2 open size=0 checkpoint=0\n3 open size=1 checkpoint="
    expect ready == "{successors}1"
      or (checkpointed != "OK" and ready == "{successors}0")
      or (not finished.starts_with("OK") and ready == only_shard_1)
  })
}
