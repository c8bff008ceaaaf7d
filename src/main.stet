// A log server that splits busy ranges of keys and merges quiet ones. README.md has the protocol.
import cli
import net
import semaphore
import system
import tasks
import server/listener
import server/saved_state
import server/saved_state_disk
import ./balancing { Policy }
import ./changes
import ./commands
import ./endings { Backlog, Endings }
import ./forgetting
import ./requests { WorkerQueue }
import ./resharding
import ./shifts
import ./spare
import ./state { database }
import ./talk
import ./traffic { Meter, Traffic }
import ./turns
import ./workers

// **A worker ends only as README.md says:** with its shift, by a takeover or by a LEAVE.
claim never uses Endings.add except [shifts.end, turns.end]
claim never uses workers.Workers.end except [endings.make]
claim never uses workers.Workers.begin except [shifts.begin]
claim never uses workers.Workers.end_all except [commands.leave]

// No change goes around the table of what each may use when memory is full.
claim never uses saved_state.Database.change except [changes.make]

// A limit has to stay under the number of keys that a window counts, or it might never be reached.
type Limit = Int where 0 <= it <= 100_000
type WindowCount = Int where 1 <= it <= 1_000_000
type ShardCount = Int where 1 <= it <= 4_096

data Options is cli.Cli {
  listen: net.Address,             // where clients connect
  data: cli.File?,                 // the folder that holds the log (data by default)
  window: Duration = 10s,          // how long traffic is measured before each decision
  busy_above: Limit = 1_000,       // split above this many a window, without the busiest key
  quiet_up_to: Limit = 100,        // a shard is quiet with at most this many updates a window
  calm_windows: WindowCount = 6,   // merge neighbors that have been quiet for this many windows
  max_shards: ShardCount = 256,    // the most shards that may be open
  worker_timeout: Duration = 30s,  // a worker that sends no request for this long is ended
}

fn Options.policy(self) -> Policy {
  if @window < 10ms {
    fail cli.invalid("shards", "--window has to be at least 10ms")
  }

  if 2 * @quiet_up_to > @busy_above {
    fail cli.invalid("shards", "--quiet-up-to can be at most half of --busy-above")
  }

  Policy {
    busy_above: @busy_above,
    quiet_up_to: @quiet_up_to,
    calm_windows: @calm_windows,
    max_shards: @max_shards,
  }
}

fn Options.check_worker_timeout(self) {
  if not (100ms <= @worker_timeout <= 5m) {
    fail cli.invalid("shards", "--worker-timeout has to be from 100ms to 5m")
  }
}

fn serve(address: net.Address, window: Duration, worker_timeout: Duration, policy: Policy) {
  has_listened = listener.serve(
    address.host,
    address.port,
    talk.options,
    port => Console.line("listening on {address.line_with_port(port)}"),
    connection => talk.handle_connection(edit connection, worker_timeout),
    talk.send_goodbye,
    background: () => _ =
      tasks.all(() => resharding.run(window, policy), endings.run, spare.run, forgetting.run),
  )
  if not has_listened { tasks.quit(1) }
}

// The exit code is 2 for a bad option, 3 if the data is in use, 4 if it's damaged, and 1 for any
// other failure.
fn main() {
  system.private_file_modes()  // so that this machine's other users can't read what it saves
  options = cli.read<Options>("shards")
  policy = options.policy()
  options.check_worker_timeout()
  folder: Path = options.data?.path() else "data"
  with saved_state.Store = saved_state_disk.open_in(database, folder),
      Meter = Traffic {},
      Endings = Backlog {},
      WorkerQueue = semaphore.Semaphore.new(requests.max_workers_at_store) {
    changes.make(:reshard, (state, _) => state.shards.ensure_first_shard())
    spare.refill()
    database.upkeep()
      .run(() => serve(options.listen, options.window, options.worker_timeout, policy))
  }
}
