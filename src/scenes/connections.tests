// How a connection reads its lines, sends its replies and is closed.
import server/scenarios { checkpoint, send_sigterm, set_disk_fault, wait, write_bytes }
import ./helpers { last_reply, send, with_server }

with scenarios

test "a reply doesn't wait for the requests behind it to be saved" {
  with_server(() => {
    set_disk_fault(:slow(2s))
    (request, reply) = each(("APPEND ohio 1", "OK 1 0\n"), ("SHARD 2", "ERR no_shard\n"))
    behind = each("JOIN map\nLEAVE map\n", "JOIN map\nAPPEND utah 1\n")
    expect write_bytes("client", "{request}\n{behind.repeat(10)}", 3s).bytes() == reply
  })
}

test "an update whose line is cut off isn't saved" {
  with_server(() => {
    expect write_bytes("producer", "APPEND ohio 1\nAPPEND ohio 2", 1s).bytes() == "OK 1 0\n"
    scenarios.close("producer")
    expect send("other", "APPEND ohio 3") == "OK 1 1"
  })
}

test "a line that isn't a command closes the connection, and the lines after it aren't run" {
  with_server(() => {
    expect last_reply("stranger", "HELLO\nAPPEND ohio 1", 1s) == "ERR unknown"
    expect send("client", "APPEND ohio\nAPPEND ohio 1") == "ERR bad\nOK 1 0"
  })
}

test "the longest update is accepted, and a longer line closes the connection" {
  with_server(() => {
    longest = "APPEND {"k".repeat(128)} {"b".repeat(65_536)}"
    expect send("client", longest) == "OK 1 0"
    expect send("client", "{longest}b") == "ERR too_long"
  })
}

test "so it is for a worker, even if the line never ends" {
  with_server(() => {
    longest = "APPEND {"k".repeat(128)} {"b".repeat(65_536)}"
    expect send("a", "JOIN map\nWORKER map a\n{longest}\r") == "OK\nOK\nOK 1 0"
    expect write_bytes("a", "{longest}bb", 1s).bytes() == "ERR too_long\n"
  })
}

test "a shutdown doesn't wait for an idle client" {
  with_server(() => {
    expect send("client", "APPEND ohio 1") == "OK 1 0"
    expect send("worker", "JOIN map\nWORKER map a") == "OK\nOK"
    wait(each(0s, 40s))  // By the later time, the worker has ended.
    since = checkpoint()
    send_sigterm()
    expect since.exit_codes() == [0]
    expect checkpoint().at - since.at < 1000
  })
}
