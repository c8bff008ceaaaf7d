import ./keys { Key }
import ./shards { Shards }

// A balancer and the shards that it changes.
type Desk { balancer: Balancer, log: Shards }

fn Desk.new(boundaries: [Text], max_shards: Size = 100) -> Desk {
  var log = Shards.new()
  log.ensure_first_shard()
  for boundary in boundaries { log.reshard(:split(boundary)) }
  Desk {
    balancer: Balancer(Policy { busy_above: 20, quiet_up_to: 10, calm_windows: 2, max_shards }),
    log,
  }
}

// Ends a window that had this traffic, and returns the steps that were taken.
fn Desk.window(edit self, counts: [(Key, Int)], is_partial: Bool = false) -> List<Reshard> {
  steps = @balancer.plan(@log.layout, Traffic { counts: Map.of_pairs(counts), is_partial })
  @log.reshard_all(steps)
  steps
}

test "each shard is split by its own traffic, in whatever order the keys arrived" {
  var desk = Desk(["m"])
  expect desk.window([("z", 15), ("c", 15), ("m", 15), ("a", 15), ("d", 15), ("b", 15)])
    == [:split("c")]
}

test "when there's room for only some splits, the busiest shards get them" {
  var desk = Desk(["m"], max_shards: 3)
  flood: List<(Key, Int)> = [("a", 30), ("b", 30), ("x", 40), ("y", 40)]
  expect desk.window(flood) == [:split("y")]
  expect desk.window(flood) == []

  // A merge makes room.
  expect desk.window(flood[..2]) == []
  expect desk.window(flood[..2]) == [:merge("y"), :split("b")]
}

test "neighbors are merged only when both have been quiet for long enough" {
  var desk = Desk(["m"])
  expect desk.window([]) == []
  expect desk.window([("x", 11)]) == []
  expect desk.window([("a", 10), ("x", 10)]) == []
  expect desk.window([("a", 10), ("x", 10)]) == [:merge("m")]
}

test "quiet shards aren't merged across a shard that isn't" {
  var desk = Desk(["g", "p"])
  for _ in 0..5 { expect desk.window([("h", 11)]) == [] }
}

test "after a flood, the shards merge back into one" {
  var desk = Desk(["b", "c", "d", "e"])
  expect desk.window([]) == []
  expect desk.window([]) == [:merge("b"), :merge("d")]
  for _ in 0..4 { _ = desk.window([]) }
  expect desk.log.layout.open.size == 1
}

test "a window that wasn't all counted isn't taken for a quiet one" {
  var desk = Desk(["m"]), counted = Traffic {}
  for _ in 0..3 { expect desk.window([], is_partial: true) == [] }

  for number in 0..250_001 { counted.record("k{number}") }
  expect counted.end_window().is_partial and counted == Traffic {}
}

test "one busy key splits nothing, even as new keys close in on it from both sides" {
  var desk = Desk([])
  for round in 1..100 {
    (below, above): (Key, Key) = ("l{"z".repeat(round)}", "m{"0".repeat(round)}1")
    expect desk.window([(below, 10), ("m", 1_000_000), (above, 10)]) == []
  }
}

test "under any steady traffic, the shards settle" (counts: [u8; 8], boundaries: [Bool; 8]) {
  var desk = Desk(List.filled_by(8, i => i).filter(i => boundaries[i]).map(i => "k{i}"))
  steady = List.filled_by(8, i => (Key("k{i}"), Int(counts[i]))).filter(((_, count)) => count > 0)
  for _ in 0..30 { _ = desk.window(steady) }
  for _ in 0..5 { expect desk.window(steady) == [] }
}
