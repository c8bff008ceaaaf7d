import random
import ./client
import ./keys { Key }
import ./rejection { Rejection }
import ./replies
import ./shards { Body }
import ./protocol

fn new_state() -> State {
  var state = State {}
  state.shards.ensure_first_shard()
  state
}

fn State.send(edit self, line: Str) -> Text { @send_as(none, line) }

// Returns the reply to a line. As in the store, a rejected request's edits are discarded.
fn State.send_as(edit self, worker: Worker?, line: Str) -> Text {
  var draft = copy self
  reader = Reader.new()
  caller = Caller { worker, reader }
  reply = match protocol.parse(line) {
    :producer(_) | :worker(_, _) => panic("only a connection can name itself")
    :join(name) => {
      _ = join(edit draft, name)
      replies.ok
    }
    :append(update) => replies.appended(append(edit draft, none, [update]))
    :query(query) => replies.answer(draft, caller, query)
    :leave(name) => {
      leave(edit draft, name)
      replies.ok
    }
    :checkpoint(name, id, position) => {
      checkpoint(edit draft, caller, name, id, position)
      replies.ok
    }
    :finish(name, id, position) => {
      successors = finish(edit draft, caller, name, id, position)
      replies.cursor_listing(draft, successors)
    }
    :set_paused(consumer, name, is_paused) => {
      set_paused(edit draft, consumer, name, is_paused)
      replies.ok
    }
    :read(name, id, start) => replies.page_listing(
      if caller.works_for(name) {
        give_page(edit draft, caller, name, id, start)
      } else {
        read_page(draft, caller, name, id, start)
      }
    )
    :wait(name, _) => replies.cursor_listing(draft, pending(draft, caller, name))
  } catch Rejection(reason) {
    return "ERR {reason.name}"
  }

  self = draft
  reply.trim_end()
}

fn state_after(lines: [Str]) -> State {
  var state = new_state()
  for line in lines { expect state.send(line).starts_with("OK") }
  state
}

test "SHARDS lists the open shards in the order of their keys, and SHARD shows any shard" {
  var state = new_state()
  expect state.send("SHARDS") == "OK 1\n1 open size=0 parents= successors= from= before="
  expect state.send("APPEND ohio 12 of 88 counties") == "OK 1 0"

  for step in [shards.Reshard.split("t"), :split("m"), :merge("t")] { state.shards.reshard(step) }
  expect state.send("SHARDS") == """
    OK 2
    4 open size=0 parents=2 successors= from= before=m
    6 open size=0 parents=5,3 successors= from=m before=
    """
  expect state.send("SHARD 1") == "OK 1 closed size=1 parents= successors=2,3 from= before="
  expect state.send("SHARD 7") == "ERR no_shard"
}

test "a consumer reads from its own checkpoint, or from where it says" {
  var state = state_after(["APPEND ohio 1 in", "APPEND utah 2 in", "JOIN map", "JOIN bars"])
  expect state.send("READ map 1") == "OK 2 2 live\n0 ohio 1 in\n1 utah 2 in"
  expect state.send("CHECKPOINT map 1 1") == "OK"
  expect state.send("READ map 1") == "OK 1 2 live\n1 utah 2 in"
  expect state.send("READ map 1 0") == "OK 2 2 live\n0 ohio 1 in\n1 utah 2 in"
  expect state.send("READ map 1 2") == "OK 0 2 live"
  expect state.send("READ map 1 3") == "ERR ahead"
  expect state.send("READY map") == "OK 1\n1 open size=2 checkpoint=1"
  expect state.send("READY bars") == "OK 1\n1 open size=2 checkpoint=0"

  state.shards.reshard(:split("p"))
  expect state.send("READ map 1") == "OK 1 2 end\n1 utah 2 in"
  expect state.send("READ map 2") == "ERR not_ready"
  expect state.send("READ map 4") == "ERR no_shard"
  expect state.send("READ pie 1") == "ERR no_consumer"
}

// `send` trims a reply, which would hide a change to the end of a body.
fn check_round_trip(key: Key, body: Body) {
  var state = state_after(["JOIN map"])
  expect state.send("APPEND {key} {body}") == "OK 1 0"
  caller = Caller { worker: none, reader: Reader.new() }
  expect replies.page_listing(read_page(state, caller, "map", ShardId(1), none))
    == "OK 1 1 live\n0 {key} {body}\n"
}

test "an update is read back byte for byte" (key: Key, body: Body) { check_round_trip(key, body) }

test "so is one with capitals, accents, or spaces and tabs around its body" {
  check_round_trip(each("Ohio", "Doña-Ana", "~"), each(" ", "  Two  spaces ", "\t12%\t", "é OK"))
}

test "a checkpoint only moves forward, and no further than the shard's end" {
  var state = state_after(["APPEND ohio 1", "APPEND ohio 2", "JOIN map", "CHECKPOINT map 1 2"])
  expect state.send("CHECKPOINT map 1 2") == "OK"
  expect state.send("CHECKPOINT map 1 1") == "ERR behind"
  expect state.send("CHECKPOINT map 1 3") == "ERR ahead"
}

test "a split's successors are ready once their parent's real end is confirmed" {
  var state = state_after(["APPEND ohio 1", "JOIN map", "JOIN bars"])
  expect state.send("FINISH map 1 1") == "ERR open"

  // An update slips in between the consumer's last read and the split.
  expect state.send("APPEND ohio 2") == "OK 1 1"
  state.shards.reshard(:split("m"))
  expect state.send("APPEND ohio 3") == "OK 3 0"
  expect state.send("FINISH map 1 1") == "ERR unread"
  expect state.send("FINISH map 1 3") == "ERR ahead"

  // Reading to the end and checkpointing there don't confirm it.
  expect state.send("READ map 1 1") == "OK 1 2 end\n1 ohio 2"
  expect state.send("CHECKPOINT map 1 2") == "OK"
  expect state.send(each("READ map 3", "CHECKPOINT map 3 0", "FINISH map 3 1")) == "ERR not_ready"

  successors = "OK 2\n2 open size=0 checkpoint=0\n3 open size=1 checkpoint=0"
  expect state.send("FINISH map 1 2") == successors
  expect state.send("READY map") == successors
  expect state.send("READ map 3") == "OK 1 1 live\n0 ohio 3"
  expect state.send("READ map 1 0") == "ERR finished"
  expect state.send("CHECKPOINT map 1 2") == "ERR finished"
  expect state.send("READ bars 3") == "ERR not_ready"
}

test "a merged shard waits for both its parents, in either order, even if they're empty" {
  var state = state_after(["JOIN map"])
  state.shards.reshard(:split("m"))
  state.shards.reshard(:merge("m"))
  _ = state.send("FINISH map 1 0")

  (first, second) = each((2, 3), (3, 2))
  expect state.send("FINISH map {first} 0") == "OK 0"
  expect state.send("READ map 4") == "ERR not_ready"
  expect state.send("READY map") == "OK 1\n{second} closed size=0 checkpoint=0"
  expect state.send("FINISH map {second} 0") == "OK 1\n4 open size=0 checkpoint=0"
}

test "confirming an end again doesn't move a consumer back" {
  var state = state_after(["JOIN map"])
  state.shards.reshard(:split("m"))
  for line in ["APPEND ohio 1", "FINISH map 1 0", "CHECKPOINT map 3 1"] { _ = state.send(line) }
  state.shards.reshard(:split("c"))
  _ = state.send("FINISH map 2 0")
  expect state.send("FINISH map 1 0") == "OK 1\n3 open size=1 checkpoint=1"
}

test "joining again keeps a consumer's place, and leaving forgets only its own" {
  var state = state_after(["APPEND ohio 1", "JOIN map", "JOIN maps"])
  for line in ["CHECKPOINT map 1 1", "CHECKPOINT maps 1 1", "JOIN maps", "LEAVE map"] {
    expect state.send(line) == "OK"
  }

  expect state.send(each("READY map", "LEAVE map")) == "ERR no_consumer"
  expect state.send("JOIN map") == "OK"
  expect state.send("READY map") == "OK 1\n1 open size=1 checkpoint=0"
  expect state.send("READY maps") == "OK 1\n1 open size=1 checkpoint=1"
}

test "there's room for 10,000 consumers" {
  var state = new_state()
  for number in 0..10_000 { state.consumers.join("chart-{number}") }
  expect state.send("JOIN map") == "ERR too_many"
  expect state.send("JOIN chart-0") == "OK"
  expect state.send("LEAVE chart-0") == "OK"
  expect state.send("JOIN map") == "OK"
}

test "a page ends after 1,000 updates or 256 KiB" {
  var state = state_after(["JOIN map"])
  for _ in 0..1_000 {
    _ = state.shards.append(shards.Update { key: "a", body: "1" })
  }

  for _ in 0..5 { _ = state.send("APPEND a {"b".repeat(65_535)}") }
  state.shards.reshard(:split("m"))

  expect state.send("READ map 1").lines()[0] == "OK 1000 1000 more"
  expect state.send("READ map 1 1000").lines()[0] == "OK 4 1004 more"
  expect state.send("READ map 1 1001").lines()[0] == "OK 4 1005 end"
}

test "a malformed request is rejected" {
  var state = new_state()
  expect state.send(each("", "append ohio 1", " SHARDS", "GET / HTTP/1.1")) == "ERR unknown"
  for line in [
    "APPEND",
    "APPEND ohio",
    "APPEND ohio ",
    "APPEND  ohio 1",
    "APPEND oh\tio 1",
    "APPEND ohio a\rb",
    "APPEND {"k".repeat(129)} 1",
    "APPEND ohio {"b".repeat(65_537)}",
    "PRODUCER",
    "PRODUCER wire desk",
    "WORKER map",
    "WORKER map a b",
    "WORKER map {"n".repeat(129)}",
    "WORKERS",
    "WORKERS map a",
    "PAUSE",
    "PAUSE map",
    "PAUSE map a b",
    "PAUSE map {"n".repeat(129)}",
    "RESUME map",
    "RESUME map a b",
    "RESUME {"n".repeat(129)} a",
    "SHARDS 1",
    "SHARD",
    "SHARD -1",
    "JOIN",
    "JOIN {"n".repeat(129)}",
    "READ map 1 x",
    "CHECKPOINT map 1",
    "WAIT map 301",
    "SHARD 99999999999999999999",
  ] {
    expect state.send(line) == "ERR bad"
  }
}

test "no bytes after a command make the parser panic" (arguments: List<u8>) {
  _ = protocol.parse(concat([
    each("APPEND ", "SHARD ", "READ map ", "JOIN "),
    arguments,
  ])) catch reason {
    expect reason is :bad
    return
  }
}

// ## Workers

fn State.start_worker(edit self, name: Name, id: Str = "first") -> Worker {
  worker = Worker { consumer: "map", name, id }
  @workers.begin(@consumers, worker)
  worker
}

test "only a shard's holder is told of it or may use it, whatever else is wrong with a request" {
  var state = state_after(["APPEND ohio 1", "APPEND ohio 2", "JOIN map", "CHECKPOINT map 1 1"])
  (holder, other) = (state.start_worker("a"), state.start_worker("b"))
  if each(false, true) { state.shards.reshard(:split("m")) }

  caller = each(none, some(other), some(Worker { ..holder, consumer: "bars" }))
  for line in ["READY map", "WAIT map 0"] {
    expect state.send_as(caller, line) == "OK 0"
    expect state.send_as(holder, line).starts_with("OK 1\n1 ")
  }

  for command in ["READ", "CHECKPOINT", "FINISH"] {
    expect state.send_as(caller, "{command} map 9 0") == "ERR no_shard"
    for position in 0..=3 {
      expect state.send_as(caller, "{command} map 1 {position}") == "ERR not_held"
    }
  }
}

test "a worker stays ended when its consumer joins again, but only for that consumer" {
  var state = state_after(["JOIN map", "JOIN bars"])
  worker = state.start_worker("a")
  expect state.send("LEAVE map") == "OK"
  if each(false, true) { expect state.send("JOIN map") == "OK" }

  for line in ["READY map", "WAIT map 0", "READ map 9", "CHECKPOINT map 1 0", "FINISH map 1 0"] {
    expect state.send_as(worker, line) == "ERR ended"
  }

  expect state.send_as(worker, "READY bars") == "OK 1\n1 open size=0 checkpoint=0"
  expect state.send_as(worker, "READ bars 1") == "OK 0 0 live"
}

// "map" may read shard 2, which has two updates, and shard 3, which has one.
fn state_with_two_shards() -> State {
  var state = state_after(["JOIN map"])
  state.shards.reshard(:split("m"))
  for line in ["FINISH map 1 0", "APPEND iowa 1", "APPEND iowa 2", "APPEND ohio 1"] {
    expect state.send(line).starts_with("OK")
  }

  state
}

test "a shard stays with its worker until all that it was given is behind the checkpoint" {
  var state = state_with_two_shards()
  worker = state.start_worker("a")
  for line in ["READ map 2", "READ map 3", "APPEND iowa 3"] { _ = state.send_as(worker, line) }
  _ = state.start_worker("b")
  expect state.send_as(worker, "CHECKPOINT map 2 1") == "OK"
  expect state.send("WORKERS map") == "OK 2\na shards=2,3 behind=3\nb shards= behind=0"
  expect state.send_as(worker, "CHECKPOINT map 2 2") == "OK"
  expect state.send("WORKERS map") == "OK 2\na shards=3 behind=1\nb shards=2 behind=1"
}

test "reading an earlier page again doesn't make a shard idle" {
  var state = state_with_two_shards()
  for _ in 0..5 { _ = state.send("APPEND iowa {"b".repeat(65_536)}") }
  worker = state.start_worker("a")
  for line in ["READ map 3", "READ map 2 6"] { _ = state.send_as(worker, line) }
  expect state.send_as(worker, "READ map 2 0").starts_with("OK 6 6 more")
  expect state.send_as(worker, "CHECKPOINT map 2 6") == "OK"
  _ = state.start_worker("b")
  expect state.send("WORKERS map") == "OK 2\na shards=2,3 behind=2\nb shards= behind=0"
}

test "a read that gives nothing leaves a shard idle, and a takeover makes them all idle" {
  var state = state_with_two_shards()
  worker = state.start_worker("a")
  is_replaced = each(false, true)
  _ = state.send_as(worker, "READ map 2")
  _ = state.send_as(worker, if is_replaced { "READ map 3" } else { "READ map 3 1" })
  _ = state.start_worker("b")
  if is_replaced { _ = state.start_worker("a", "second") }
  expect state.send("WORKERS map") == "OK 2\na shards=2 behind=2\nb shards=3 behind=1"
}

test "a paused worker keeps a shard that isn't idle, until it checkpoints all that it was given" {
  var state = state_with_two_shards()
  slow = state.start_worker("a")
  _ = state.send_as(slow, "READ map 2")
  other = state.start_worker("b")
  expect state.send("PAUSE map a") == "OK"
  expect state.send("APPEND iowa 3") == "OK 2 2"
  expect state.send_as(slow, "CHECKPOINT map 2 1") == "OK"
  expect state.send("WORKERS map") == "OK 2\na shards=2 behind=2 paused\nb shards=3 behind=1"
  expect state.send_as(other, "READ map 2") == "ERR not_held"

  expect state.send_as(slow, "CHECKPOINT map 2 2") == "OK"
  expect state.send_as(slow, "READ map 2") == "ERR not_held"
  expect state.send_as(other, "READ map 2") == "OK 1 3 live\n2 iowa 3"
}

test "a paused worker may finish the shard that it was reading, and gets none of its successors" {
  var state = state_after(["APPEND ohio 1", "JOIN map"])
  state.shards.reshard(:split("m"))
  (slow, _) = (state.start_worker("a"), state.start_worker("b"))
  _ = state.send_as(slow, "READ map 1")
  expect state.send("PAUSE map a") == "OK"
  expect state.send_as(slow, "FINISH map 1 1") == "OK 0"
  expect state.send("WORKERS map") == "OK 2\na shards= behind=0 paused\nb shards=2,3 behind=0"
}

test "while every worker is paused they hold the shards, until one is resumed or starts" {
  var state = state_with_two_shards()
  (first, _, last) = (state.start_worker("a"), state.start_worker("b"), state.start_worker("c"))
  for name in ["a", "b", "c"] { expect state.send("PAUSE map {name}") == "OK" }
  expect state.send("WORKERS map").ends_with("\nc shards=2,3 behind=3 paused")

  state.workers.end(state.consumers, last)
  expect state.send("WORKERS map") == "OK 2\na shards=2 behind=2 paused\nb shards=3 behind=1 paused"
  expect state.send_as(first, "WAIT map 0") == "OK 1\n2 open size=2 checkpoint=0"

  if each(false, true) {
    _ = state.send("RESUME map b")
  } else {
    _ = state.start_worker("b", "new")
  }

  expect state.send("WORKERS map") == "OK 2\na shards= behind=0 paused\nb shards=2,3 behind=3"
}

test "a pause doesn't touch another consumer's worker of the same name" {
  var state = state_after(["JOIN map", "JOIN bars"])
  for name in ["a", "b"] {
    worker = state.start_worker(name)
    state.workers.begin(state.consumers, Worker { ..worker, consumer: "bars" })
  }

  for line in ["PAUSE map a", "PAUSE bars b", "RESUME bars b"] { expect state.send(line) == "OK" }
  expect state.send("WORKERS map") == "OK 2\na shards= behind=0 paused\nb shards=1 behind=0"
  expect state.send("WORKERS bars") == "OK 2\na shards=1 behind=0\nb shards= behind=0"
}

// ## A model, written from the spec's words

type District = a | b | c | d
type Pick = Int where 0 <= it < 16

type Step =
  | append(District)
  | toggle_boundary(District)
  | read(shard: Pick, count: Pick)  // The consumer tries any shard, ready or not.
  | read_from(shard: Pick, position: Pick)
  | finish(shard: Pick)

data ModelShard {
  districts: List<District>,
  parents: List<Int>,
  is_open: Bool = true,
  updates: List<Text> = [],
}

// Shards are numbered from 1, as the server's are.
type Model {
  shards: Map<Int, ModelShard> =
    Map.of_pairs([(1, ModelShard { districts: District.all, parents: [] })]),
  checkpoints: Map<Int, Int> = Map(),
  confirmed: Set<Int> = Set(),
  sent: List<Text> = [],
  seen: List<Text> = [],
}

fn Model.owner(self, district: District) -> Int {
  owners = @shards.keys().filter(id => @shards[id].is_open and @shards[id].districts.has(district))
  expect owners.size == 1
  owners[0]
}

fn Model.may_read(self, id: Int) -> Bool {
  not @confirmed.has(id) and @shards[id].parents.all(parent => @confirmed.has(parent))
}

fn Model.checkpoint(self, id: Int) -> Int { @checkpoints.get(id) else 0 }

fn Model.has_work(self, id: Int) -> Bool {
  not @shards[id].is_open or @checkpoint(id) < @shards[id].updates.size
}

// The reply that lists those of the readable shards that are wanted.
fn Model.listing(self, is_wanted: fn(Int) -> Bool) -> Text {
  ids = @shards.keys().filter(id => @may_read(id) and is_wanted(id))
  var reply = "OK {ids.size}"
  for id in ids {
    state = if @shards[id].is_open { "open" } else { "closed" }
    reply.add("\n{id} {state} size={@shards[id].updates.size} checkpoint={@checkpoint(id)}")
  }

  reply
}

// The reply to a read. The model's shards never fill a page.
fn Model.page(self, id: Int, start: Int) -> Text {
  shard = @shards[id]
  if @confirmed.has(id) { return "ERR finished" }
  if not @may_read(id) { return "ERR not_ready" }
  if start > shard.updates.size { return "ERR ahead" }

  rest = if shard.is_open { "live" } else { "end" }
  var reply = "OK {shard.updates.size - start} {shard.updates.size} {rest}"
  for position in start..shard.updates.size { reply.add("\n{position} {shard.updates[position]}") }
  reply
}

fn Model.add_successor(edit self, parents: List<Int>, districts: List<District>) {
  for parent in parents { @shards[parent].is_open = false }
  @shards[@shards.size + 1] = ModelShard { districts, parents }
}

fn Model.toggle_boundary(edit self, edit state: State, district: District) {
  if district is :a { return }
  (left, right) = (@owner(District.all[Int(district) - 1]), @owner(district))
  districts = copy @shards[right].districts
  if left == right {
    state.shards.reshard(:split(district.name))
    @add_successor([right], districts.filter(each => Int(each) < Int(district)))
    @add_successor([right], districts.filter(each => Int(each) >= Int(district)))
  } else {
    state.shards.reshard(:merge(district.name))
    @add_successor([left, right], @shards[left].districts + districts)
  }
}

fn Model.take_step(edit self, edit state: State, step: Step) {
  match step {
    :append(district) => {
      (id, update) = (@owner(district), "{district.name} {@sent.size}")
      expect state.send("APPEND {update}") == "OK {id} {@shards[id].updates.size}"
      @shards[id].updates.push(update)
      @sent.push(update)
    }
    :toggle_boundary(district) => @toggle_boundary(edit state, district)
    :read(pick, count) => {
      id = 1 + pick % @shards.size
      reply = state.send("READ map {id}")
      expect reply == @page(id, @checkpoint(id))
      for line in reply.lines()[1..].first_items(count) {
        @seen.push(line.cut(' ').1 else "")
        @checkpoints.increment(id)
        expect state.send("CHECKPOINT map {id} {@checkpoints[id]}") == "OK"
      }
    }
    :read_from(pick, position) => {
      id = 1 + pick % @shards.size
      expect state.send("READ map {id} {position}") == @page(id, position)
    }
    :finish(pick) => {
      id = 1 + pick % @shards.size
      is_end = not @shards[id].is_open and @checkpoint(id) == @shards[id].updates.size
      reply = state.send("FINISH map {id} {@checkpoint(id)}")
      if is_end and (@may_read(id) or @confirmed.has(id)) {
        @confirmed.add(id)
        expect reply == @listing(next => @shards[next].parents.has(id))
      } else {
        expect reply.starts_with("ERR")
      }
    }
  }
}

fn check_history(steps: [Step]) {
  var state = state_after(["JOIN map", "JOIN late"]), model = Model {}
  for step in steps {
    model.take_step(edit state, step)
    expect state.send("READY map") == model.listing(_ => true)
    expect state.send("WAIT map 0") == model.listing(id => model.has_work(id))
  }

  seen = model.seen + client.read_all("map", line => state.send(line))
  seen_late = client.read_all("late", line => state.send(line))
  for district in District.all {
    sent = client.with_key(model.sent, district.name)
    expect client.with_key(seen, district.name) == sent
    expect client.with_key(seen_late, district.name) == sent
  }
}

test "whatever a consumer tries, it gets each key's updates once and in order" (steps: List<Step>) {
  check_history(steps)
}

// Generated lists are short, and seldom take the consumer past the first few shards.
test "the same holds over long histories" (seed: u64) {
  set_time_limit(120s)
  var rng = random.new(seed)
  check_history(List.filled_by(130, _ => {
    (district, pick) = (District.all[rng.below(4)], rng.below(16))
    match rng.below(13) {
      0 => Step.toggle_boundary(district)
      1..=3 => Step.append(district)
      4..=7 => Step.read(pick, rng.below(4))
      8 => Step.read_from(pick, rng.below(3))
      else => Step.finish(pick)
    }
  }))
}

// ## A model of workers, written from the words of the requests for them and for pausing

const worker_names: [Str] = ["b", "a", "B", "a1"]

// `given` has the positions that each shard's present holder has been given.
type Crew {
  log: Model = Model {},
  connections: List<Worker?> = [none],
  live: Map<Text, Worker> = Map(),
  paused: Set<Text> = Set(),  // These are workers' ids, and not their names.
  holders: Map<Int, Text> = Map(),
  given: Map<Int, List<Int>> = Map(),
}

fn Crew.held_by(self, name: Str) -> List<Int> {
  @holders.keys().filter(id => @holders[id] == name).sorted()
}

fn Crew.is_idle(self, id: Int) -> Bool {
  @given[id].all(position => position < @log.checkpoint(id))
}

fn Crew.is_paused(self, name: Str) -> Bool { @paused.has(@live[name].id) }

// This is a paused worker only if they all are.
fn Crew.fewest(self) -> Text {
  @live.keys().sorted_by(name => (@is_paused(name), @held_by(name).size, copy name))[0]
}

fn Crew.give_to_fewest(edit self, id: Int) {
  @holders[id] = @fewest()
  @given[id] = []
}

fn Crew.share(edit self) {
  @holders.retain((id, name) => @log.may_read(id) and @live.has(name))
  if @live.is_empty() { return }
  for id in @log.shards.keys() {
    if @log.may_read(id) and not @holders.has(id) { @give_to_fewest(id) }
  }

  if @live.keys().all(name => @is_paused(name)) { return }
  for id in @holders.keys().sorted() {
    if @is_paused(@holders[id]) and @is_idle(id) { @give_to_fewest(id) }
  }

  loop {
    least = @held_by(@fewest()).size
    movable =
      @holders.keys().filter(id => @is_idle(id) and @held_by(@holders[id]).size >= least + 2)
    first = movable.min_by(id => (-@held_by(@holders[id]).size, copy @holders[id], -id)) else return
    @give_to_fewest(first)
  }
}

fn Crew.listing(self) -> Text {
  var reply = "OK {@live.size}"
  for name in @live.keys().sorted() {
    ids = @held_by(name)
    behind = ids.sum(id => @log.shards[id].updates.size - @log.checkpoint(id))
    reply.add("\n{name} shards={ids.map(id => "{id}").join(",")} behind={behind}")
    if @is_paused(name) { reply.add(" paused") }
  }

  reply
}

fn Crew.has_ended(self, caller: Worker?) -> Bool {
  caller is some(worker) and @live.get(worker.name)?.id != worker.id
}

fn Crew.is_anothers(self, caller: Worker?, id: Int) -> Bool {
  @holders.get(id) is some(holder) and (caller is not some(worker) or worker.name != holder)
}

// A request that isn't refused because of who sent it is answered as if there were no workers.
fn Crew.request(edit self, edit state: State, caller: Worker?, command: Str, id: Int, at: Int) {
  line = "{command} map {id} {at}"
  var without_workers = copy state
  without_workers.workers = workers.Workers.new()
  plain_reply = without_workers.send(line)
  reply = state.send_as(caller, line)
  if @has_ended(caller) {
    expect reply == "ERR ended"
  } else if @is_anothers(caller, id) {
    expect reply == "ERR not_held"
  } else if plain_reply.starts_with("ERR") {
    expect reply == plain_reply
  } else if command == "FINISH" {
    @log.confirmed.add(id)
    @share()
    expect reply
      == @log.listing(next => @log.shards[next].parents.has(id) and not @is_anothers(caller, next))
  } else {
    expect reply == plain_reply
    if command == "CHECKPOINT" {
      @log.checkpoints[id] = at
    } else if @holders.has(id) {
      for position in at..@log.shards[id].updates.size { @given[id].push(position) }
    }
  }
}

// Most requests are a holder's, at a likely position, or the consumer would seldom get anywhere.
fn Crew.make_random_request(edit self, edit state: State, edit rng: random.Rng) {
  is_wild = rng.below(4) == 0
  ids = @log.shards.keys().filter(id => is_wild or @log.may_read(id))
  id = ids[rng.below(ids.size)]
  var caller = copy @connections[rng.below(@connections.size)]
  if rng.below(5) > 0 and @holders.get(id) is some(name) { caller = @live[name] }

  size = @log.shards[id].updates.size
  (command, at) = match rng.below(5) {
    0 | 1 => ("READ", @log.checkpoint(id))
    2 => ("CHECKPOINT", min(@log.checkpoint(id) + 1, size))
    else => ("FINISH", size)
  }

  @request(
    edit state,
    caller,
    command,
    id,
    if rng.below(4) == 0 { rng.below(size + 2) } else { at },
  )
}

// Four districts make too few shards to share unevenly, so this splits off some that have none.
fn Crew.add_spare_shards(edit self, edit state: State) {
  for boundary in ["z", "y", "x"] {
    parent = @log.owner(:a)
    state.shards.reshard(:split(boundary))
    @log.add_successor([parent], District.all)
    @log.add_successor([parent], [])
    @request(edit state, none, "FINISH", parent, 0)
  }
}

fn Crew.pause_or_resume(edit self, edit state: State, edit rng: random.Rng) {
  (name, is_pause) = (worker_names[rng.below(worker_names.size)], rng.below(2) == 0)
  reply = state.send(if is_pause { "PAUSE map {name}" } else { "RESUME map {name}" })
  expect reply == if @live.has(name) { "OK" } else { "ERR no_worker" }
  worker = @live.get(name) else return
  if is_pause { @paused.add(worker.id) } else { @paused.swap_remove(worker.id) }
  @share()
}

fn Crew.take_random_step(edit self, edit state: State, edit rng: random.Rng) {
  district = District.all[rng.below(District.all.size)]
  match rng.below(20) {
    0 | 1 => @log.take_step(edit state, :toggle_boundary(district))
    2..=6 => @log.take_step(edit state, :append(district))
    7 => {
      worker = state.start_worker(worker_names[rng.below(worker_names.size)], "{@connections.size}")
      @live[worker.name] = worker
      @connections.push(worker)
      for id in @held_by(worker.name) { @given[id] = [] }
    }
    8 | 9 => if @connections[rng.below(@connections.size)] is some(worker) {
      state.workers.end(state.consumers, worker)
      @live.retain((_, each) => each != worker)
    }
    else => @make_random_request(edit state, edit rng)
  }

  @share()
}

fn check_crew(seed: u64, has_pauses: Bool) {
  var rng = random.new(seed), state = state_after(["JOIN map"]), crew = Crew {}
  crew.add_spare_shards(edit state)
  for _ in 0..250 {
    if has_pauses and rng.below(6) == 0 {
      crew.pause_or_resume(edit state, edit rng)
    } else {
      crew.take_random_step(edit state, edit rng)
    }

    expect state.send("WORKERS map") == crew.listing()

    caller = crew.connections[rng.below(crew.connections.size)]
    (ready, news) = (state.send_as(caller, "READY map"), state.send_as(caller, "WAIT map 0"))
    if crew.has_ended(caller) {
      expect ready == "ERR ended" and news == "ERR ended"
    } else {
      expect ready == crew.log.listing(id => not crew.is_anothers(caller, id))
      expect news
        == crew.log.listing(id => not crew.is_anothers(caller, id) and crew.log.has_work(id))
    }
  }
}

test "whatever workers do, shards are shared and requests are answered as the model says" (
  seed: u64,
) {
  set_time_limit(120s)
  check_crew(seed, has_pauses: false)
}

test "the same holds while they're paused and resumed" (seed: u64) {
  set_time_limit(120s)
  check_crew(seed, has_pauses: true)
}
