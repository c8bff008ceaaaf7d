// What becomes of a chart's readers when it leaves, and its name is joined again.
import random
import server/scenarios { write_bytes }
import ./helpers {
  all_of_shard_1, last_reply, no_merges, only_shard_1, restart, send, with_split, with_two_shards,
}

with scenarios

test "a chart that's started afresh ends the old one's readers, until they join it" {
  with_two_shards(() => {
    restart("--window 1h")
    a_chart_is_started_afresh_under_its_readers()
    a_reader_joins_the_new_chart()
  })
}

fn a_chart_is_started_afresh_under_its_readers() {
  expect send("P", "JOIN bars") == "OK"
  for reader in ["A", "B", "C", "D"] { expect send(reader, "READ bars 1") == all_of_shard_1 }
  expect send("P", "LEAVE bars") == "OK"
  expect send("A", "CHECKPOINT bars 1 4") == "ERR no_consumer"

  expect send("P", "JOIN bars") == "OK"
  expect last_reply("A", "CHECKPOINT bars 1 4") == "ERR ended"
  expect last_reply("B", "FINISH bars 1 4") == "ERR ended"
  expect last_reply("C", "READ bars 1 4") == "ERR ended"
  expect send("P", "READY bars") == only_shard_1
}

fn a_reader_joins_the_new_chart() {
  expect send("D", "READY bars") == only_shard_1
  expect send("D", "READ map 3") == "OK 1 1 live\n0 ohio 2"
  expect send("D", "JOIN bars\nREAD bars 1\nCHECKPOINT bars 1 2") == "OK\n{all_of_shard_1}\nOK"
  expect send("P", "JOIN bars") == "OK"
  expect send("D", "CHECKPOINT bars 1 3") == "OK"
  expect send("E", "CHECKPOINT bars 1 4") == "OK"
}

// ## A model, which shares no code with the server

// Each chart is on shard 1, which is closed with four updates. Its workers all have one name, so it
// has at most one, which is kept here as its connection.
data Chart { checkpoint: Int = 0, is_finished: Bool = false, worker: Int? = none }

// `outdated` has the consumers that have left since this connection read for them or joined them.
data Builder { has_read: Set<Text> = Set(), outdated: Set<Text> = Set(), worker_of: Text? = none }

type Newsroom {
  charts: Map<Text, Chart> = Map(),
  builders: List<Builder> = List.filled(3, Builder {}),
}

fn Newsroom.is_ended(self, who: Int, name: Str) -> Bool {
  builder = @builders[who]
  if builder.worker_of == name { return @charts.get(name)?.worker != who }
  builder.outdated.has(name) and @charts.has(name)
}

// Returns the reply to a READ, a CHECKPOINT or a FINISH.
fn Newsroom.use_shard(edit self, who: Int, command: Str, name: Str, id: Int, at: Int) -> Text {
  if @is_ended(who, name) { return "ERR ended" }
  edit chart = @charts.get(name) else return "ERR no_consumer"
  if id != 1 { return "ERR no_shard" }
  if not chart.is_finished and (chart.worker else who) != who { return "ERR not_held" }
  if command == "FINISH" {
    if at < 4 { return "ERR unread" }
    chart.is_finished = true
    return if (chart.worker else who) == who { "OK 2" } else { "OK 0" }
  }

  if chart.is_finished { return "ERR finished" }
  if command == "READ" {
    @builders[who].has_read.add(name)
    return "OK {4 - at} 4 end"
  }

  if at < chart.checkpoint { return "ERR behind" }
  chart.checkpoint = at
  "OK"
}

fn Newsroom.join(edit self, who: Int, name: Str) -> Text {
  _ = @charts.get_or_insert(name, Chart {})
  @builders[who].outdated.swap_remove(name)
  "OK"
}

fn Newsroom.leave(edit self, name: Str) -> Text {
  _ = @charts.swap_remove(name) else return "ERR no_consumer"
  for edit builder in @builders {
    if builder.has_read.has(name) { builder.outdated.add(name) }
  }

  "OK"
}

fn Newsroom.start_worker(edit self, who: Int, name: Str) -> Text {
  if @builders[who].worker_of is not none { return "ERR named" }
  edit chart = @charts.get(name) else return "ERR no_consumer"
  chart.worker = who
  @builders[who].worker_of = name
  "OK"
}

fn Newsroom.reconnect(edit self, who: Int) {
  scenarios.close("builder-{who}")
  @builders[who] = Builder {}
  for _, edit chart in @charts {
    if chart.worker == who { chart.worker = none }
  }
}

fn Newsroom.take_random_step(edit self, edit rng: random.Rng) {
  (who, name) = (rng.below(@builders.size), if rng.below(5) == 0 { "pie" } else { "bars" })
  (line, expected) = match rng.below(20) {
    0..=4 => ("JOIN {name}", @join(who, name))
    5..=7 => ("LEAVE {name}", @leave(name))
    8 => ("WORKER {name} w", @start_worker(who, name))
    else => {
      command = ["READ", "READ", "CHECKPOINT", "FINISH"][rng.below(4)]
      (id, at) = (if rng.below(6) == 0 { 9 } else { 1 }, rng.below(5))
      ("{command} {name} {id} {at}", @use_shard(who, command, name, id, at))
    }
  }

  reply = write_bytes("builder-{who}", "{line}\n", 1s)
  expect reply.bytes().utf8_lossy().cut('\n').0 == expected
  expect reply.is_closed() == (expected == "ERR ended")
  if reply.is_closed() { @reconnect(who) }

  chart = @charts.get(name) else return
  ready =
    send(if chart.worker is some(holder) { "builder-{holder}" } else { "desk" }, "READY {name}")
  expect if chart.is_finished {
    ready.starts_with("OK 2\n2 ")
  } else {
    ready == "OK 1\n1 closed size=4 checkpoint={chart.checkpoint}"
  }
}

test "a connection that read for a chart that has left can't move the next one's place" (
  seed: u64,
) {
  set_time_limit(120s)
  with_split(() => {
    expect send("producer", "JOIN bars") == "OK"
    restart("{no_merges} --worker-timeout 5m")

    var rng = random.new(seed)
    var newsroom = Newsroom { charts: Map.of_pairs([("bars", Chart {})]) }
    for _ in 0..80 { newsroom.take_random_step(edit rng) }
  })
}
