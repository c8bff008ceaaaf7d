// One connection's loop, which reads each line, sends its reply and decides when to close.
import error
import net
import server/listener
import server/saved_state
import ./protocol
import ./rejection { Rejection }
import ./replies
import ./requests { Session }
import ./shards
import ./shifts

pub const options: listener.Options = listener.Options {
  idle_timeout: 5m,
  request_read_timeout: 30s,
  shutdown_timeout: 4s,
  files_per_connection: 0,
  memory_per_connection: 4 * shards.full_page_size,
}

pub fn handle_connection(edit connection: listener.Connection, worker_timeout: Duration) {
  // Only a request may wait for the store. A connection that's idle or over never does, or it would
  // keep its place for as long as the disk is stalled or failing.
  claim never uses saved_state.Store except [requests.respond]

  var session = Session { worker_timeout }
  loop {
    connection.mark_idle()  // A shutdown doesn't wait for a connection that is between requests.
    line = shifts.read_request(edit connection, edit session.shift)
    reply = requests.respond(edit connection, edit session, protocol.parse(line)) catch e {
      match e {
        Rejection(reason) if closes_connection(reason) =>
          return send_now(edit connection, edit session, replies.rejected(reason))
        Rejection(reason) => replies.rejected(reason)
        listener.EndReason(reason) => fail reason

        // Updates that were sent after a failed one mustn't overtake it, so this closes too.
        error.Error(failure) => {
          Log.line("the store failed: {failure}")
          return send_now(edit connection, edit session, replies.down)
        }
      }
    }

    send_now(edit connection, edit session, reply)
  }
}

// After `unknown`, the client may be speaking another protocol, so its later lines mustn't be run.
fn closes_connection(reason: Rejection) -> Bool { reason is :unknown | :replaced | :ended }

// `send` alone holds a reply back while more requests have arrived, and each may wait for the disk.
fn send_now(edit connection: listener.Connection, edit session: Session, reply: Str) {
  shifts.time_reply(edit session.shift, () => {
    connection.send(reply)
    connection.flush()
  })
}

// The listener calls this whenever a connection ends, unless handle_connection returned normally.
pub fn send_goodbye(socket: net.Conn, reason: listener.EndReason) {
  match reason {
    :full => _ = Net.write(socket, replies.busy)
    :too_long => _ = Net.write(socket, replies.too_long)
    :draining | :idle | :stopped(_) | :closed | :aborted => {}
  }
}
