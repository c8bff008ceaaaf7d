// The background task that ends workers and producers' turns. That takes a change to the store, so
// a connection that did it for itself would keep its place for as long as the disk didn't work.
import tasks
import server/listener
import ./changes
import ./producers { Producer }
import ./workers { Worker }

const retry_delay = 200ms

// Endings that are made together wait for the same sync.
const max_at_once = 256

const added = tasks.Notify.new()

pub type Ending = worker(Worker) | producer(Producer)

pub data Backlog { waiting: Deque<Ending> = Deque() }

pub shared port Endings = Backlog { add, next }

pub fn Backlog.add(edit self, ending: Ending) {
  @waiting.push_back(ending)
  added.wake_all()
}

pub fn Backlog.next(edit self) -> Ending? { @waiting.pop_front() }

// Runs until it's canceled.
pub fn run() {
  tasks.workers(max_tasks: max_at_once, () => added.wait_for_item(() => Endings.next()), make)
}

// Nobody can read a worker's shards until this succeeds, so it keeps trying, even if it's stopped
// for lack of memory. A shutdown ends everything without it.
fn make(ending: Ending) {
  while not listener.is_draining() {
    tasks.isolated(() => match ending {
      :worker(worker) =>
        changes.make(:end_worker, (state, _) => state.workers.end(state.consumers, worker))
      :producer(producer) =>
        changes.make(:end_producer, (state, _) => state.producers.end(producer))
    }) catch _ {
      if tasks.sleep(retry_delay) is :woke { continue }
    }

    return
  }
}
