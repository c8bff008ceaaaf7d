// Handles one connection. A write gets its reply only once it's safely on disk, and a read sees
// only what's on disk.
import error
import net
import server/listener
import server/rules
import server/store
import ./commands
import ./protocol
import ./rejection { Rejection }
import ./shards
import ./state { database }
import ./traffic { Meter }

pub const options: listener.Options = listener.Options {
  idle_timeout: 5m,
  request_read_timeout: 30s,
  shutdown_timeout: 4s,
  files_per_connection: 0,
  memory_per_connection: 4 * shards.full_page_size,
}

pub fn handle_connection(edit connection: listener.Connection) {
  loop {
    connection.mark_idle()  // A shutdown doesn't wait for a connection that is between requests.
    line = connection.read_line(protocol.max_line_size)
    reply = respond(protocol.parse(line)) catch e {
      match e {
        // The client may be speaking another protocol, so its later lines mustn't run as commands.
        Rejection(:unknown) => return connection.send("ERR unknown\n")
        Rejection(reason) => "ERR {reason.name}\n"

        // Updates that were sent after a failed one mustn't overtake it, so this closes too.
        error.Error(failure) => {
          Log.line("the store failed: {failure}")
          return connection.send("ERR down\n")
        }
      }
    }

    connection.send(reply)
  }
}

fn respond(request: protocol.Request) -> Text {
  match request {
    :append(update) => {
      place = database.change(rules.no_caller(), (state, _) => state.shards.append(update))
      Meter.record(update.key)
      commands.appended(place)
    }
    :query(query) => store.read_state(database.state(), state => commands.answer(state, query))
    :command(command) =>
      database.change(rules.no_caller(), (state, _) => commands.run(edit state, command))
  }
}

// The listener calls this whenever a connection ends, unless handle_connection returned normally.
pub fn send_goodbye(socket: net.Conn, reason: listener.EndReason) {
  match reason {
    :full => _ = Net.write(socket, "ERR busy\n")
    :too_long => _ = Net.write(socket, "ERR too_long\n")
    :draining | :idle | :stopped(_) | :closed | :aborted => {}
  }
}
