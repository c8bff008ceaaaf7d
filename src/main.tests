// These tests run the real main on a simulated network, disk and clock.
import random
import runtime
import tasks
import server/scenarios { checkpoint, set_disk_fault, start, wait, write_bytes }
import ./client
import ./layout { ShardId }
import ./shards
import ./scenes/helpers {
  all_of_shard_1, arguments, flood, last_reply, map_workers, no_merges, only_shard_1, open_count,
  read_all, receive, restart, restart_after_power_loss, send, start_workers, with_flags,
  with_server, with_split, with_two_shards, without_server,
}

with scenarios

test "confirmed updates survive a power failure" {
  with_server(() => {
    expect send("before", "APPEND ohio 1\nAPPEND utah 2") == "OK 1 0\nOK 1 1"
    restart_after_power_loss()
    expect send("after", "APPEND ohio 3") == "OK 1 2"
  })
}

test "so do checkpoints and confirmations" {
  with_server(() => {
    _ = send("producer", flood)
    wait(10s)
    _ = send("before", "APPEND ohio 2\nJOIN map\nFINISH map 1 4")
    expect send("before", "CHECKPOINT map 3 1") == "OK"
    restart_after_power_loss()
    expect send("after", "READY map")
      == "OK 2\n2 open size=0 checkpoint=0\n3 open size=1 checkpoint=1"
  })
}

test "limits that would undo each other, and a window of no time, are refused" {
  without_server(() => {
    since = checkpoint()
    start(arguments(each("--busy-above 199", "--window 0s")))
    expect since.exit_codes() == [2]
  })
}

// ## Races and faults

// This runs many times, each with a different fault inside `simulate`: a crash, a power loss, a
// full disk or a failed sync, at each write and sync in turn.
test "whatever fails during a split, confirmed updates are kept, in order" {
  with_server(() => {
    _ = send("producer", flood)
    wait(9s)
    replies = simulate(() => {
      before = send("before", "APPEND ohio 2")
      wait(1s)
      [before, send("after", "APPEND ohio 3")]
    })

    wait(10s)
    expect send("last", "APPEND ohio 4\nJOIN map").ends_with("\nOK")
    restart_after_power_loss()

    ohio = client.with_key(read_all("map"), "ohio")
    var expected: List<Text> = ["ohio 1"]
    for index, reply in replies {
      update = "ohio {index + 2}"
      if reply.starts_with("OK") or ohio.has(update) { expected.push(update) }
    }

    expect ohio == expected + ["ohio 4"]
  })
}

test "whatever fails during a merge, both parents' updates come before their successor's" {
  with_server(() => {
    _ = send("producer", flood)
    wait(29s)
    replies = simulate(() => {
      before = tasks.map(["iowa", "utah"], key => send("before-{key}", "APPEND {key} 2"))
      wait(1s)
      before
    })

    wait(30s)
    expect open_count() == 1
    expect send("last", "APPEND iowa 3\nAPPEND utah 3\nJOIN map") == "OK 4 0\nOK 4 1\nOK"
    restart_after_power_loss()

    seen = read_all("map")
    for index, key in ["iowa", "utah"] {
      is_saved = replies[index].starts_with("OK") or seen.has("{key} 2")
      numbers: List<Int> = if is_saved { [1, 2, 3] } else { [1, 3] }
      expect client.with_key(seen, key) == numbers.map(number => "{key} {number}")
    }
  })
}

test "whatever fails, confirmed progress is kept, and an end opens all its successors or none" {
  with_split(() => {
    _ = send("producer", "APPEND ohio 2\nJOIN map")
    (finished, checkpointed) =
      simulate(() => (send("first", "FINISH map 1 4"), send("second", "CHECKPOINT map 3 1")))

    ready = send("map", "READY map")
    successors = "OK 2\n2 open size=0 checkpoint=0\n3 open size=1 checkpoint="
    expect ready == "{successors}1"
      or (checkpointed != "OK" and ready == "{successors}0")
      or (not finished.starts_with("OK") and ready == only_shard_1)
  })
}

// ## Workers

test "--worker-timeout is from 100ms to 5m" {
  without_server(() => {
    (timeout, is_valid) = each(("99ms", false), ("100ms", true), ("5m", true), ("301s", false))
    since = checkpoint()
    start(arguments("--worker-timeout {timeout}"))
    expect if is_valid { open_count() == 1 } else { since.exit_codes() == [2] }
  })
}

// ## Workers in races and faults

test "whatever fails as a worker hangs up, its shard is passed on, from a confirmed checkpoint" {
  with_two_shards(() => {
    expect send("a", "WORKER map a\nREAD map 3") == "OK\nOK 1 1 live\n0 ohio 2"
    checkpointed = simulate(() => {
      reply = send("a", "CHECKPOINT map 3 1")
      _ = tasks.all(() => send("producer", "APPEND iowa 2"), () => scenarios.close("a"))
      reply
    })

    wait(2s)
    expect map_workers() == "OK 0"
    start_workers(["b"])
    page = send("b", "READ map 3")
    expect page == "OK 0 1 live" or (checkpointed != "OK" and page == "OK 1 1 live\n0 ohio 2")
  })
}

// ## Pauses with timeouts, races and faults

test "whatever fails, a pause that got OK lasts as long as its worker" {
  with_two_shards(() => {
    start_workers(["a", "b"])
    (_, paused, _) = simulate(
      () => tasks.all(
        () => send("first", "APPEND iowa 2"),
        () => send("desk", "PAUSE map a"),
        () => send("second", "APPEND iowa 3"),
      )
    )

    wait(2s)
    shares = send("later", "WORKERS map")
    expect shares.starts_with("OK")
    if paused == "OK" and shares.lines().first_where(line => line.starts_with("a ")) is some(line) {
      expect line.ends_with(" paused")
    }
  })
}

test "a chart that's started afresh ends the old one's readers, until they join it" {
  with_two_shards(() => {
    restart("--window 1h")
    a_chart_is_started_afresh_under_its_readers()
    a_reader_joins_the_new_chart()
  })
}

fn a_chart_is_started_afresh_under_its_readers() {
  expect send("P", "JOIN bars") == "OK"
  for reader in ["A", "B", "C", "D"] { expect send(reader, "READ bars 1") == all_of_shard_1 }
  expect send("P", "LEAVE bars") == "OK"
  expect send("A", "CHECKPOINT bars 1 4") == "ERR no_consumer"

  expect send("P", "JOIN bars") == "OK"
  expect last_reply("A", "CHECKPOINT bars 1 4") == "ERR ended"
  expect last_reply("B", "FINISH bars 1 4") == "ERR ended"
  expect last_reply("C", "READ bars 1 4") == "ERR ended"
  expect send("P", "READY bars") == only_shard_1
}

fn a_reader_joins_the_new_chart() {
  expect send("D", "READY bars") == only_shard_1
  expect send("D", "READ map 3") == "OK 1 1 live\n0 ohio 2"
  expect send("D", "JOIN bars\nREAD bars 1\nCHECKPOINT bars 1 2") == "OK\n{all_of_shard_1}\nOK"
  expect send("P", "JOIN bars") == "OK"
  expect send("D", "CHECKPOINT bars 1 3") == "OK"
  expect send("E", "CHECKPOINT bars 1 4") == "OK"
}

// Each chart is on shard 1, which is closed with four updates. Its workers all have one name, so it
// has at most one, which is kept here as its connection.
data Chart { checkpoint: Int = 0, is_finished: Bool = false, worker: Int? = none }

// `outdated` has the consumers that have left since this connection read for them or joined them.
data Builder { has_read: Set<Text> = Set(), outdated: Set<Text> = Set(), worker_of: Text? = none }

type Newsroom {
  charts: Map<Text, Chart> = Map(),
  builders: List<Builder> = List.filled(3, Builder {}),
}

fn Newsroom.is_ended(self, who: Int, name: Str) -> Bool {
  builder = @builders[who]
  if builder.worker_of == name { return @charts.get(name)?.worker != who }
  builder.outdated.has(name) and @charts.has(name)
}

// Returns the reply to a READ, a CHECKPOINT or a FINISH.
fn Newsroom.use_shard(edit self, who: Int, command: Str, name: Str, id: Int, at: Int) -> Text {
  if @is_ended(who, name) { return "ERR ended" }
  edit chart = @charts.get(name) else return "ERR no_consumer"
  if id != 1 { return "ERR no_shard" }
  if not chart.is_finished and (chart.worker else who) != who { return "ERR not_held" }
  if command == "FINISH" {
    if at < 4 { return "ERR unread" }
    chart.is_finished = true
    return if (chart.worker else who) == who { "OK 2" } else { "OK 0" }
  }

  if chart.is_finished { return "ERR finished" }
  if command == "READ" {
    @builders[who].has_read.add(name)
    return "OK {4 - at} 4 end"
  }

  if at < chart.checkpoint { return "ERR behind" }
  chart.checkpoint = at
  "OK"
}

fn Newsroom.join(edit self, who: Int, name: Str) -> Text {
  _ = @charts.get_or_insert(name, Chart {})
  @builders[who].outdated.swap_remove(name)
  "OK"
}

fn Newsroom.leave(edit self, name: Str) -> Text {
  _ = @charts.swap_remove(name) else return "ERR no_consumer"
  for edit builder in @builders {
    if builder.has_read.has(name) { builder.outdated.add(name) }
  }

  "OK"
}

fn Newsroom.start_worker(edit self, who: Int, name: Str) -> Text {
  if @builders[who].worker_of is not none { return "ERR named" }
  edit chart = @charts.get(name) else return "ERR no_consumer"
  chart.worker = who
  @builders[who].worker_of = name
  "OK"
}

fn Newsroom.reconnect(edit self, who: Int) {
  scenarios.close("builder-{who}")
  @builders[who] = Builder {}
  for _, edit chart in @charts {
    if chart.worker == who { chart.worker = none }
  }
}

fn Newsroom.take_random_step(edit self, edit rng: random.Rng) {
  (who, name) = (rng.below(@builders.size), if rng.below(5) == 0 { "pie" } else { "bars" })
  (line, expected) = match rng.below(20) {
    0..=4 => ("JOIN {name}", @join(who, name))
    5..=7 => ("LEAVE {name}", @leave(name))
    8 => ("WORKER {name} w", @start_worker(who, name))
    else => {
      command = ["READ", "READ", "CHECKPOINT", "FINISH"][rng.below(4)]
      (id, at) = (if rng.below(6) == 0 { 9 } else { 1 }, rng.below(5))
      ("{command} {name} {id} {at}", @use_shard(who, command, name, id, at))
    }
  }

  reply = write_bytes("builder-{who}", "{line}\n", 1s)
  expect reply.bytes().utf8_lossy().cut('\n').0 == expected
  expect reply.is_closed() == (expected == "ERR ended")
  if reply.is_closed() { @reconnect(who) }

  chart = @charts.get(name) else return
  ready =
    send(if chart.worker is some(holder) { "builder-{holder}" } else { "desk" }, "READY {name}")
  expect if chart.is_finished {
    ready.starts_with("OK 2\n2 ")
  } else {
    ready == "OK 1\n1 closed size=4 checkpoint={chart.checkpoint}"
  }
}

test "a connection that read for a chart that has left can't move the next one's place" (
  seed: u64,
) {
  set_time_limit(120s)
  with_split(() => {
    expect send("producer", "JOIN bars") == "OK"
    restart("{no_merges} --worker-timeout 5m")

    var rng = random.new(seed)
    var newsroom = Newsroom { charts: Map.of_pairs([("bars", Chart {})]) }
    for _ in 0..80 { newsroom.take_random_step(edit rng) }
  })
}

// ## Full memory

// Splits until this many shards are open, and has a new consumer finish all the closed ones.
fn catch_up_over(count: Int, consumer: Str) {
  appends = List.filled_by(4 * count, number => "APPEND k{number.zero_pad(5)} 1").join("\n")
  while open_count() < count {
    _ = send("producer", appends)
    wait(10s)
  }

  ends = List.filled_by(
    count - 1,
    index => "FINISH {consumer} {index + 1} {(4 * count) >> depth(index + 1)}",
  )
  expect not send("producer", "JOIN {consumer}\n{ends.join("\n")}").contains("ERR")
}

// How many splits lie between the first shard and this one, if every shard was split in each
// window.
fn depth(id: Int) -> Int {
  if id <= 1 { 0 } else { 1 + depth(id / 2) }
}

fn share_sizes(consumer: Str) -> List<Int> {
  send("observer", "WORKERS {consumer}").lines()[1..].map(line => line.count(",") + 1)
}

test "with memory full, producers and workers come and go, whatever their names and shards" {
  set_time_limit(120s)
  with_flags("{no_merges} --worker-timeout 5m", () => {
    // The last takes more memory over its rounds than the server sets aside, so that has to come
    // back.
    (count, name_size, rounds) = each((4, 3, 2), (4, 128, 2), (256, 3, 2), (256, 128, 10))
    (chart, long) = ("m".repeat(name_size), "w".repeat(128))
    catch_up_over(count, chart)
    runtime.simulate_memory_shortage(true)
    expect send("late", "JOIN bars") == "ERR down"

    for round in 0..rounds {
      expect send("ap-{round}", "PRODUCER ap\nAPPEND k00000 2") == "OK\nOK {count} {round}"
      expect send("a", "JOIN {chart}\nWORKER {chart} a") == "OK\nOK"
      expect send("a", "READY {chart}").starts_with("OK {count}\n")
      expect send("a", "READ {chart} {count}").starts_with("OK 1 ")

      // Each of these passes shards to a worker with a longer name, which takes more memory.
      expect send("long", "WORKER {chart} {long}") == "OK"
      expect share_sizes(chart) == [count / 2, count / 2]
      expect send("a", "PAUSE {chart} a\nCHECKPOINT {chart} {count} {round + 1}") == "OK\nOK"
      expect send("a", "READY {chart}\nRESUME {chart} a") == "OK 0\nOK"
      scenarios.close("a")
      wait(1s)
      expect share_sizes(chart) == [count]

      scenarios.close("long")
      wait(1s)
      expect share_sizes(chart) == []
    }

    expect send("desk", "LEAVE {chart}") == "OK"
  })
}

// ## Long histories

// Runs the server on a store where "map" and "maps" have each finished all but the last of 2,101
// shards, which is more than two changes can forget. slow/long_history.py has 520,000.
fn with_long_history(scenario: fn()) {
  scenarios.run(
    () => {
      make_history() catch e { panic("{e}") }
      main()
    },
    settings: ["--listen", "127.0.0.1:8090"],
    scenario,
  )
}

fn make_history() {
  with saved_state.Store = saved_state_disk.open_in(database, "data") {
    database.change(rules.no_caller(), (state, _) => {
      if state.shards.by_id.size() > 0 { return }
      state.shards.ensure_first_shard()
      for _ in 0..700 {
        for step in [shards.Reshard.split("m"), :merge("m")] { state.shards.reshard(step) }
      }

      for name in ["map", "maps"] {
        state.consumers.join(name)
        for id in 1..=2_100 { state.consumers.finish(state.shards, name, ShardId(id), 0) }
      }
    })

    Console.line("{database.state().consumers.cursors.size()} cursors")
    database.close()
  }
}

const caught_up = "OK 1\n2101 open size=0 checkpoint=0"
const at_the_start = "OK 1\n1 closed size=0 checkpoint=0"

// Restarts the server, to see how many cursors it had saved.
fn has_cursors(count: Int) -> Bool {
  since = checkpoint()
  restart()
  since.output().starts_with("{count} cursors\n")
}

test "a long history is forgotten by the time that LEAVE answers, and no other consumer's is" {
  with_long_history(() => {
    expect send("desk", "LEAVE map") == "OK"
    expect has_cursors(2_101)
    expect send("later", "READY map\nREADY maps") == "ERR no_consumer\n{caught_up}"
  })
}

test "a consumer that's being forgotten is gone, and its name is joined afresh" {
  with_long_history(() => {
    expect send("desk", "READY map") == caught_up
    set_disk_fault(:slow(1s))
    expect write_bytes("desk", "LEAVE map\n", 1200ms).bytes() == ""
    for line in ["READY map", "WAIT map 0", "READ map 2101", "WORKERS map"] {
      expect send("other", line) == "ERR no_consumer"
    }

    set_disk_fault(:ok)
    lines = ["JOIN map", "JOIN map", "FINISH map 2100 0", "CHECKPOINT map 2101 0"]
    replies = simulate(only: [], () => tasks.map_index(4, i => send("client-{i}", lines[i])))
    expect replies[..2] == ["OK", "OK"]
    expect replies[2..].all(reply => reply is "ERR no_consumer" | "ERR not_ready")

    expect receive("desk", 1s) == "OK"
    wait(2s)
    expect send("desk", "READY map") == at_the_start and has_cursors(2_102)
  })
}

test "whatever fails while a consumer leaves, it's wholly there or gone, and its memory is freed" {
  set_time_limit(120s)
  with_long_history(() => {
    expect send("before", "READY map") == caught_up
    reply = simulate(() => send("desk", "LEAVE map"))
    wait(5s)
    if send("after", "READY map") == "ERR no_consumer" {
      expect has_cursors(2_101)
      expect send("later", "JOIN map\nREADY map") == "OK\n{at_the_start}"
    } else {
      expect reply != "OK" and has_cursors(2 * 2_101)
      expect send("later", "READY map") == caught_up
    }
  })
}
