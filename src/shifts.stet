// Ties a worker to its connection, so that its shards are passed on if that closes or falls silent.
import codec
import error
import tasks
import server/listener
import ./changes
import ./consumers { Name }
import ./editions { Edition }
import ./endings { Endings }
import ./protocol
import ./workers { Worker }

const sleep_steps = 20
const never_woken = tasks.Notify.new()

// The worker ends when this is dropped, even by a panic or a limit.
pub unique type Shift { worker: Worker, timeout: Duration, has_timed_out: Bool = false }
  cleanup end(worker)

fn end(worker: Worker) { Endings.add(:worker(worker)) }

fn Shift.time_out(edit self) {
  @has_timed_out = true
  end(@worker)
}

// After a timeout, this has an id that no live worker has. So its requests are refused from then
// on, even if the disk holds up the ending.
pub fn Shift.sender(self) -> Worker {
  if @has_timed_out { Worker { ..@worker, id: "" } } else { @worker }
}

// Also returns the edition that the worker is for.
pub fn begin(consumer: Name, name: Name, timeout: Duration) -> (Shift, Edition) {
  worker = Worker { consumer, name, id: codec.hex(Random.bytes(16)) }

  // This comes first, since a change that fails or is stopped may still have taken effect.
  shift = Shift { worker, timeout }
  edition = changes.make(:begin_worker, (state, _) => {
    state.workers.begin(state.consumers, worker)
    state.editions.current(consumer)
  }) catch error.Error(failure) {
    // Otherwise, tries would pile up in memory for as long as the disk failed.
    if failure.had_no_effect() { shift.cancel_cleanup() }
    fail failure
  }

  (shift, edition)
}

// Ends the connection's worker if no request arrives within its timeout. The wait goes on, so that
// the client can be told at its next request.
pub fn read_request(edit connection: listener.Connection, edit shift: Shift?) -> List<u8> {
  if edit shift is some(timed)
      and not timed.has_timed_out
      and not wait_for_line(edit connection, timed.timeout) {
    timed.time_out()

    // The timeout was part of the time that any connection may be idle.
    idle_left = connection.idle_timeout - timed.timeout
    if connection.wait_for_input_or(never_woken, idle_left, () => false) is :timed_out {
      fail listener.EndReason.idle
    }
  }

  connection.read_line(protocol.max_line_size)
}

// Returns false only once the time is up and all that has arrived has been looked at. The clock
// alone can't tell a silent client from a server that was too busy to read.
fn wait_for_line(edit connection: listener.Connection, timeout: Duration) -> Bool {
  deadline = Clock.monotonic() + timeout
  while not connection.buffered().has('\n')
      and connection.buffered_size() <= protocol.max_line_size + "\r".size {
    left = deadline - Clock.monotonic()
    if left > 0s {
      _ = connection.wait_for_more_input_or(never_woken, left, () => false)
    } else if Net.peek(connection.socket) is :quiet {
      return false
    } else {
      connection.fill_buffer()
    }
  }

  true
}

// Runs the sending of a reply, and ends the connection's worker if that outlasts its timeout.
pub fn time_reply(edit shift: Shift?, send: fn() fails listener.EndReason) {
  edit timed = shift else return send()
  if timed.has_timed_out { return send() }
  tasks.cancel_when_with(edit timed, send, sending => {
    if sleep_through_hold_ups(sending.timeout) {
      sending.time_out()
      _ = tasks.sleep(forever)
    }
  })
}

// Sleeps the last second in steps. If the server is held up past the time, the remaining steps let
// it go on sending to a client that's reading. Returns false if it's canceled.
fn sleep_through_hold_ups(time: Duration) -> Bool {
  stepped = min(time, 1s)
  if tasks.sleep(time - stepped) is not :woke { return false }
  for _ in 0..sleep_steps {
    if tasks.sleep(stepped / sleep_steps) is not :woke { return false }
  }

  true
}
