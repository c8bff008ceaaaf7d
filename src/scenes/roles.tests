// One connection can be a producer, a worker and a reader of several charts. Each of those ends by
// itself, and is refused only its own requests. A close ends them all.
import server/scenarios { wait }
import ./helpers { all_of_shard_1, last_reply, only_shard_1, restart, send, with_split }

with scenarios

test "a connection's roles end one by one, or all at once when it's closed" {
  with_split(() => {
    restart("--window 1h")
    expect send("P", "JOIN pie\nJOIN dots") == "OK\nOK"
    a_worker_is_closed_for_reading_another_chart_that_has_left()
    only_a_read_that_is_answered_ties_a_reader_to_its_chart()
    an_ended_worker_is_refused_only_its_own_shards()
    a_replaced_producer_is_a_worker_until_it_appends()
    a_reader_of_a_chart_that_has_left_can_work_for_the_next()
  })
}

fn start_dots_afresh() { expect send("P", "LEAVE dots\nJOIN dots") == "OK\nOK" }

fn a_worker_is_closed_for_reading_another_chart_that_has_left() {
  expect send("A", "WORKER pie a") == "OK" and send("B", "WORKER pie b") == "OK"
  for chart in ["pie", "dots"] { expect send("A", "READ {chart} 1") == all_of_shard_1 }
  start_dots_afresh()
  expect send("A", "READY pie") == only_shard_1
  expect last_reply("A", "CHECKPOINT dots 1 4") == "ERR ended"
  wait(1s)
  expect send("P", "WORKERS pie") == "OK 1\nb shards=1 behind=4"
}

fn only_a_read_that_is_answered_ties_a_reader_to_its_chart() {
  expect send("C", "READ dots 1 4") == "OK 0 4 end"
  expect send("D", "READ dots 1 5") == "ERR ahead"
  start_dots_afresh()
  expect send("C", "WAIT dots 0") == only_shard_1
  expect last_reply("C", "CHECKPOINT dots 1 1") == "ERR ended"
  expect send("D", "CHECKPOINT dots 1 1") == "OK"
}

fn an_ended_worker_is_refused_only_its_own_shards() {
  expect send("E", "WORKER pie b") == "OK"
  expect send("B", "PAUSE pie b\nWORKERS pie") == "OK\nOK 1\nb shards=1 behind=4 paused"
  expect send("B", "RESUME pie b\nJOIN pie\nREAD dots 1 4") == "OK\nOK\nOK 0 4 end"
  expect last_reply("B", "READY pie") == "ERR ended"
}

fn a_replaced_producer_is_a_worker_until_it_appends() {
  expect send("F", "PRODUCER ap\nWORKER dots f") == "OK\nOK"
  expect send("G", "PRODUCER ap") == "OK"
  expect send("F", "CHECKPOINT dots 1 2") == "OK"
  expect last_reply("F", "APPEND ohio 60% counted") == "ERR replaced"
  wait(1s)
  expect send("P", "WORKERS dots\nREADY dots") == "OK 0\nOK 1\n1 closed size=4 checkpoint=2"
}

fn a_reader_of_a_chart_that_has_left_can_work_for_the_next() {
  expect send("H", "READ dots 1 4\nLEAVE dots\nLEAVE dots") == "OK 0 4 end\nOK\nERR no_consumer"
  expect send("P", "JOIN dots") == "OK"
  expect send("H", "WORKER dots h\nCHECKPOINT dots 1 3") == "OK\nOK"
  expect send("P", "WORKERS dots") == "OK 1\nh shards=1 behind=1"
}
