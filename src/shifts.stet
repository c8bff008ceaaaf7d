// Ties a worker to its connection, so that its shards are passed on if that closes or falls silent.
import codec
import tasks
import server/listener
import server/rules
import ./consumers { Name }
import ./editions { Edition }
import ./state { database }
import ./workers { Worker }

const retry_delay = 200ms

// The worker ends when this is dropped, even by a panic or a limit.
pub unique type Shift { pub readonly worker: Worker, timeout: Duration } cleanup end(worker)

// Also returns the edition that the worker is for.
pub fn begin(consumer: Name, name: Name, timeout: Duration) -> (Shift, Edition) {
  worker = Worker { consumer, name, id: codec.hex(Random.bytes(16)) }

  // This comes first, since a change that fails or is stopped may still have taken effect.
  shift = Shift { worker, timeout }
  edition = database.change(rules.no_caller(), (state, _) => {
    state.workers.begin(state.consumers, worker)
    state.editions.current(consumer)
  })

  (shift, edition)
}

// Runs a wait for the client, and ends its worker if that outlasts the timeout. The wait goes on,
// so that the client can be told at its next request.
pub fn time_client<R: Any>(shift: Shift?, wait: fn() -> R fails listener.EndReason) -> R {
  timed = shift else return wait()
  tasks.cancel_when(wait, () => {
    if tasks.sleep(timed.timeout) is :woke {
      as_cleanup(() => end(timed.worker))  // A request that arrives now is too late to stop this.
      _ = tasks.sleep(forever)
    }
  })
}

// Nobody can read the worker's shards until this succeeds, so it keeps trying. A shutdown ends
// every worker without it.
fn end(worker: Worker) {
  while not listener.is_draining() {
    database.change(rules.no_caller(), (state, tx) => {
      tx.allow_when_full()
      state.workers.end(state.consumers, worker)
    }) catch _ {
      if tasks.sleep(retry_delay) is :woke { continue }
    }

    return
  }
}
