// What still works when memory is full. slow/full_memory.py really fills it.
import runtime
import server/scenarios { wait }
import ./helpers { no_merges, open_count, send, with_flags }

with scenarios

// Splits until this many shards are open, and has a new consumer finish all the closed ones.
fn catch_up_over(count: Int, consumer: Str) {
  appends = List.filled_by(4 * count, number => "APPEND k{number.zero_pad(5)} 1").join("\n")
  while open_count() < count {
    _ = send("producer", appends)
    wait(10s)
  }

  ends = List.filled_by(
    count - 1,
    index => "FINISH {consumer} {index + 1} {(4 * count) >> depth(index + 1)}",
  )
  expect not send("producer", "JOIN {consumer}\n{ends.join("\n")}").contains("ERR")
}

// How many splits lie between the first shard and this one, if every shard was split in each
// window.
fn depth(id: Int) -> Int {
  if id <= 1 { 0 } else { 1 + depth(id / 2) }
}

fn share_sizes(consumer: Str) -> List<Int> {
  send("observer", "WORKERS {consumer}").lines()[1..].map(line => line.count(",") + 1)
}

test "with memory full, producers and workers come and go, whatever their names and shards" {
  set_time_limit(120s)
  with_flags("{no_merges} --worker-timeout 5m", () => {
    // The last takes more memory over its rounds than the server sets aside, so that has to come
    // back.
    (count, name_size, rounds) = each((4, 3, 2), (4, 128, 2), (256, 3, 2), (256, 128, 10))
    (chart, long) = ("m".repeat(name_size), "w".repeat(128))
    catch_up_over(count, chart)
    runtime.simulate_memory_shortage(true)
    expect send("late", "JOIN bars") == "ERR down"

    for round in 0..rounds {
      expect send("ap-{round}", "PRODUCER ap\nAPPEND k00000 2") == "OK\nOK {count} {round}"
      expect send("a", "JOIN {chart}\nWORKER {chart} a") == "OK\nOK"
      expect send("a", "READY {chart}").starts_with("OK {count}\n")
      expect send("a", "READ {chart} {count}").starts_with("OK 1 ")

      // Each of these passes shards to a worker with a longer name, which takes more memory.
      expect send("long", "WORKER {chart} {long}") == "OK"
      expect share_sizes(chart) == [count / 2, count / 2]
      expect send("a", "PAUSE {chart} a\nCHECKPOINT {chart} {count} {round + 1}") == "OK\nOK"
      expect send("a", "READY {chart}\nRESUME {chart} a") == "OK 0\nOK"
      scenarios.close("a")
      wait(1s)
      expect share_sizes(chart) == [count]

      scenarios.close("long")
      wait(1s)
      expect share_sizes(chart) == []
    }

    expect send("desk", "LEAVE {chart}") == "OK"
  })
}
