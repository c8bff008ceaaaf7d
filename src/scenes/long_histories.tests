// Forgetting a consumer that has left with a long history.
import tasks
import server/rules
import server/saved_state
import server/saved_state_disk
import server/scenarios { checkpoint, set_disk_fault, wait, write_bytes }
import ../consumers
import ../layout { ShardId }
import ../main
import ../shards
import ../state { database, State }
import ./helpers { arguments, receive, restart, send }

with scenarios

// Runs the server on a store that `fill` has set up. Each start prints how many cursors are saved.
fn with_store(fill: pure fn(edit State), scenario: fn()) {
  scenarios.run(
    () => {
      fill_and_count(fill) catch e { panic("{e}") }
      main.main()
    },
    settings: arguments("").map(word => word[..]),
    scenario,
  )
}

fn fill_and_count(fill: pure fn(edit State)) {
  with saved_state.Store = saved_state_disk.open_in(database, "data") {
    database.change(rules.no_caller(), (state, _) => {
      if state.shards.by_id.size() == 0 { fill(edit state) }
    })

    Console.line("{database.state().consumers.cursors.size()} cursors")
    database.close()
  }
}

// Each round is a split and a merge, which close three shards. "map" and "maps" finish them all.
fn make_history(edit state: State, rounds: Int) {
  state.shards.ensure_first_shard()
  for _ in 0..rounds {
    for step in [shards.Reshard.split("m"), :merge("m")] { state.shards.reshard(step) }
  }

  for name in ["map", "maps"] {
    state.consumers.join(name)
    for id in 1..=3 * rounds { state.consumers.finish(state.shards, name, ShardId(id), 0) }
  }
}

// 2,101 shards are more than two changes can forget. slow/long_history.py has 520,000.
fn with_long_history(scenario: fn()) {
  with_store(state => make_history(edit state, 700), scenario)
}

const caught_up = "OK 1\n2101 open size=0 checkpoint=0"
const at_the_start = "OK 1\n1 closed size=0 checkpoint=0"

// Restarts the server, to see how many cursors it had saved.
fn has_cursors(count: Int) -> Bool {
  since = checkpoint()
  restart()
  since.output().starts_with("{count} cursors\n")
}

test "a long history is forgotten by the time that LEAVE answers, and no other consumer's is" {
  with_long_history(() => {
    expect send("desk", "LEAVE map") == "OK"
    expect has_cursors(2_101)
    expect send("later", "READY map\nREADY maps") == "ERR no_consumer\n{caught_up}"
  })
}

// Two clients join "map", while two others go on from its old place in this shard.
fn race_to_join(open_shard: Int) {
  lines = ["JOIN map", "JOIN map", "FINISH map {open_shard - 1} 0", "CHECKPOINT map {open_shard} 0"]
  replies = simulate(only: [], () => tasks.map_index(4, i => send("client-{i}", lines[i])))
  expect replies[..2] == ["OK", "OK"]
  expect replies[2..].all(reply => reply is "ERR no_consumer" | "ERR not_ready")
}

test "a consumer that's being forgotten is gone, and its name is joined afresh" {
  with_long_history(() => {
    expect send("desk", "READY map") == caught_up
    set_disk_fault(:slow(1s))
    expect write_bytes("desk", "LEAVE map\n", 1200ms).bytes() == ""
    for line in ["READY map", "WAIT map 0", "READ map 2101", "WORKERS map"] {
      expect send("other", line) == "ERR no_consumer"
    }

    set_disk_fault(:ok)
    race_to_join(2_101)

    expect receive("desk", 1s) == "OK"
    wait(2s)
    expect send("desk", "READY map") == at_the_start and has_cursors(2_102)
  })
}

// A history that's long enough to keep a LEAVE busy leaves the race above time for only a few
// orders. This one is short, and it's the background task that's forgetting it.
test "so it is in many more orders, when a crash has left a short history to be forgotten" {
  with_store(
    state => {
      make_history(edit state, 1)
      consumers.leave_without_forgetting(edit state.consumers, "map")
    },
    () => {
      // The task begins after a second, while the clients' changes are being saved.
      set_disk_fault(:slow(200ms))
      wait(900ms)
      race_to_join(4)

      set_disk_fault(:ok)
      expect send("desk", "READY map\nFINISH map 1 0")
        == "{at_the_start}\nOK 2\n2 closed size=0 checkpoint=0\n3 closed size=0 checkpoint=0"
    },
  )
}

test "whatever fails while a consumer leaves, it's wholly there or gone, and its memory is freed" {
  set_time_limit(120s)
  with_long_history(() => {
    expect send("before", "READY map") == caught_up
    reply = simulate(() => send("desk", "LEAVE map"))
    wait(5s)
    if send("after", "READY map") == "ERR no_consumer" {
      expect has_cursors(2_101)
      expect send("later", "JOIN map\nREADY map") == "OK\n{at_the_start}"
    } else {
      expect reply != "OK" and has_cursors(2 * 2_101)
      expect send("later", "READY map") == caught_up
    }
  })
}
