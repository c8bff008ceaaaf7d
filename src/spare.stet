// Memory that's set aside so that producers and workers can come and go when consumers have taken
// the rest. `allow_when_full` isn't enough for that. It only lets a change add about a kilobyte,
// and only until a few thousand appends have used the store's own reserve. But the store always
// takes a change that removes as much as it adds, so these rows are there to be removed.
import error
import tasks
import server/rules
import server/saved_state { Edit }
import server/store
import ./state { database, State }

// These are in bytes.
const full_size = 2_000_000
const row_size = 16_000
const large_step = 256_000
const small_step = 250

// Its rows have the keys from 0 up, and all but the last are full.
pub type Spare { rows: store.Table<Int, Text, store.Unsaved> = store.Table() }

pub Spare is store.Tables

pub fn Spare.new() -> Spare { Spare {} }

fn Spare.size(self) -> Int {
  last = @rows.size() - 1
  if @rows.get(last) is some(text) { last * row_size + text.size } else { 0 }
}

fn missing() -> Int { full_size - database.state().spare.size() }

// Sets aside up to this many more bytes, or gives them up if it's negative.
fn Spare.grow(edit self, bytes: Int) {
  if bytes == 0 { return }
  (size, wanted) = (@size(), (@size() + bytes).clamp(0, full_size))
  for key in min(size, wanted) / row_size..max(size, wanted).ceil_div(row_size) {
    length = min(wanted - key * row_size, row_size)
    if length > 0 { @rows.put(key, " ".repeat(length)) } else { @rows.remove(key) }
  }
}

// Makes a change, and gives up spare memory in it if the store would otherwise refuse it. It's only
// for what lasts no longer than a connection, or that would never come back.
//
// While memory is short, it comes back only in the change that makes room for it, which should
// pass `frees_memory`. Only the store knows what a change costs, so this asks for less at each try.
pub inline fn change<T: Copy + Owned, E: Copy + Owned>(
  frees_memory: Bool = false,
  f: Edit<State, T, E>,
) -> T {
  var growth = if frees_memory { min(missing(), large_step) } else { 0 }
  loop {
    return database.change(rules.no_caller(), (state, tx) => {
      state.spare.grow(growth)
      f(edit state, edit tx)
    }) catch error.Error(failure) {
      if failure.cause is not :no_memory or growth <= -full_size { fail failure }
      growth -= max(growth.abs() / 8, small_step)
      continue
    }
  }
}

// Sets aside as much as the store allows. It takes small steps when memory is short, and so
// still gets some that consumers are refused.
pub fn refill() {
  for step in [large_step, small_step] {
    while missing() > 0 {
      database.change(rules.no_caller(), (state, tx) => {
        tx.allow_when_full()
        state.spare.grow(step)
      }) catch _ {
        break
      }
    }
  }
}

// Runs until it's canceled.
pub fn run() {
  while tasks.sleep(1s) is :woke { refill() }
}
