// Appending, and producers that reconnect.
import random
import tasks
import server/scenarios { set_disk_fault, wait, write_bytes }
import ../client
import ./helpers { last_reply, read_all, send, with_server }

with scenarios

test "producers that append at once each get a position of their own" {
  with_server(() => {
    replies =
      simulate(only: [], () => tasks.map_index(3, i => send("client-{i}", "APPEND ohio {i}")))
    expect replies.sorted() == ["OK 1 0", "OK 1 1", "OK 1 2"]
  })
}

test "updates that arrive together share a sync, and every request is answered in its turn" {
  with_server(() => {
    set_disk_fault(:slow(1s))
    expect send("producer", "APPEND ohio 1\r\n".repeat(99) + "APPEND ohio 1").lines().size == 100

    set_disk_fault(:ok)
    expect send(
      "producer",
      "APPEND a 1\nAPPEND b\nAPPEND c 1\r\nAPPEND d 1\r\nJOIN map\nAPPEND e 1",
    ) == "OK 1 100\nERR bad\nOK 1 101\nOK 1 102\nOK\nOK 1 103"
    expect send("map", "READ map 1 102") == "OK 2 104 live\n102 d 1\n103 e 1"
  })
}

// ## Reconnecting

// Opens a producer's connection in the way that README.md says to.
fn connect_producer(connection: Str, name: Str) {
  expect send(connection, "PRODUCER {name}") == "OK"
}

test "a producer that gives up on a connection, and sends again, ends with its latest total" {
  with_server(() => {
    connect_producer("lost", "wire")
    set_disk_fault(:slow(3s))
    for total in [100, 200] {
      expect write_bytes("lost", "APPEND ohio {total}\n", 1s).bytes() == ""
    }

    connect_producer("new", "wire")
    replies = send("new", "APPEND ohio 100\nAPPEND ohio 200\nAPPEND ohio 300")
    expect replies.lines().count(line => line.starts_with("OK")) == 3

    set_disk_fault(:ok)
    expect send("map", "JOIN map") == "OK"
    expect read_all("map").last() == "ohio 300"
  })
}

test "a replaced connection is told so and closed, even after its replacement has gone" {
  with_server(() => {
    for connection in ["first", "second", "third"] { connect_producer(connection, "wire") }
    scenarios.close("second")
    wait(1s)
    expect send("third", "PRODUCER desk\nAPPEND ohio 2") == "ERR named\nOK 1 0"

    scenarios.close("third")
    wait(1s)
    expect last_reply("first", "APPEND ohio 1\nJOIN map", 1s) == "ERR replaced"
    expect send("unnamed", "APPEND utah 1") == "OK 1 1"
  })
}

test "whatever fails while a producer takes over, no old update follows its new one" {
  with_server(() => {
    connect_producer("lost", "wire")
    (_, is_saved) = simulate(
      () => tasks.all(
        () => send("lost", "APPEND ohio 1"),
        () => send("new", "PRODUCER wire") == "OK"
          and send("new", "APPEND ohio 2").starts_with("OK"),
      )
    )

    wait(10s)
    expect send("map", "JOIN map") == "OK"
    seen = read_all("map")
    expect seen.is_sorted() and (seen.has("ohio 2") or not is_saved)
  })
}

// A producer's connections are numbered as they're made, and it has given up on all but the last.
// What it sent on those may still arrive at any time, and so may their closing.
type Producer { name: Text, connections: List<Int> = [] }

fn Producer.reconnect(edit self) {
  number = (@connections.last() else 0) + 1
  @connections.push(number)
  connect_producer("{@name}-{number}", @name)
}

fn Producer.take_random_step(edit self, edit rng: random.Rng) {
  index = rng.below(@connections.size)
  (number, is_lost) = (@connections[index], index < @connections.size - 1)
  match rng.below(5) {
    0 => @reconnect()
    1 if is_lost => scenarios.close("{@name}-{@connections.remove(index)}")
    else => if write_bytes("{@name}-{number}", "APPEND {@name} {number}\n", 10ms).is_closed() {
      expect is_lost
      _ = @connections.remove(index)
    }
  }
}

test "a lost connection's updates never follow those of its producer's later ones" (seed: u64) {
  set_time_limit(120s)
  with_server(() => {
    var rng = random.new(seed)
    var producers = [Producer { name: "wire" }, Producer { name: "stringer" }]
    for edit producer in producers { producer.reconnect() }
    for _ in 0..60 {
      set_disk_fault(if rng.below(2) == 0 { :ok } else { :slow(300ms) })
      index = rng.below(producers.size)
      producers[index].take_random_step(edit rng)
    }

    set_disk_fault(:ok)
    for Producer { name, connections } in producers {
      _ = send("{name}-{connections[connections.size - 1]}", "APPEND {name} 99")
    }

    wait(1s)
    expect send("map", "JOIN map") == "OK"
    seen = read_all("map")
    for producer in producers {
      numbers = client.with_key(seen, producer.name).filter_map(line => line.cut(' ').1?.to_int())
      expect numbers.is_sorted() and numbers.last() == 99
    }
  })
}
