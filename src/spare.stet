// Memory that's set aside so that producers and workers can come and go when consumers have taken
// the rest. `allow_when_full` isn't enough for that. It only lets a change add about a kilobyte,
// and only until a few thousand appends have used the store's own reserve. But the store always
// takes a change that removes as much as it adds, so these rows are there to be removed.
import error
import tasks
import server/rules
import server/saved_state { Edit }
import server/store
import ./state { database, State }

const row_size = 512
const row_count = 4_096
const rows_per_change = 512

// Its rows have the keys from 0 up to its size.
pub type Spare { rows: store.Table<Int, Text, store.Unsaved> = store.Table() }

pub Spare is store.Tables

pub fn Spare.new() -> Spare { Spare {} }

fn missing() -> Int { row_count - database.state().spare.rows.size() }

// Adds up to this many rows, or gives them up if it's negative.
fn Spare.grow(edit self, count: Int) {
  (size, wanted) = (@rows.size(), (@rows.size() + count).clamp(0, row_count))
  for key in size..wanted { @rows.insert(key, " ".repeat(row_size)) }
  for key in wanted..size { @rows.remove(key) }
}

// Makes a change, and gives up spare rows in it if the store would otherwise refuse it. It's only
// for what lasts no longer than a connection, or the rows would never come back.
//
// While memory is short, rows come back only in the change that makes room for them, which should
// pass `frees_memory`. Only the store knows what a change costs, so this asks for less at each try.
pub inline fn change<T: Copy + Owned, E: Copy + Owned>(
  frees_memory: Bool = false,
  f: Edit<State, T, E>,
) -> T {
  var growth = if frees_memory { min(missing(), rows_per_change) } else { 0 }
  loop {
    return database.change(rules.no_caller(), (state, tx) => {
      state.spare.grow(growth)
      f(edit state, edit tx)
    }) catch error.Error(failure) {
      if failure.cause is not :no_memory or growth <= -row_count { fail failure }
      growth -= max(growth.abs() / 8, 1)
      continue
    }
  }
}

// Sets aside as much as the store allows. It takes one row at a time when memory is short, and so
// still gets some that consumers are refused.
pub fn refill() {
  for count in [rows_per_change, 1] {
    while missing() > 0 {
      database.change(rules.no_caller(), (state, tx) => {
        tx.allow_when_full()
        state.spare.grow(count)
      }) catch _ {
        break
      }
    }
  }
}

// Runs until it's canceled.
pub fn run() {
  while tasks.sleep(1s) is :woke { refill() }
}
