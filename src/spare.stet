// Memory that's set aside so that producers and workers can come and go when consumers have taken
// the rest. `allow_when_full` isn't enough for that. It only lets a change add about a kilobyte,
// and only until a few thousand appends have used the store's own reserve. But the store always
// takes a change that removes as much as it adds, so these rows are there to be removed.
// changes.stet says which changes may do that.
import tasks
import server/store
import ./changes
import ./state { database }

// These are in bytes.
const full_size = 2_000_000
const large_step = 256_000
const small_step = 250

// Every start fills the rows, and so does every run of a simulation. With thousands of small ones,
// that took so long that the races in scenes/ were tried in far fewer orders.
const row_size = 16_000

// Its rows have the keys from 0 up, and all but the last are full.
pub type Spare { rows: store.Table<Int, Text, store.Unsaved> = store.Table() }

pub Spare is store.Tables

pub fn Spare.new() -> Spare { Spare {} }

fn Spare.size(self) -> Int {
  last = @rows.size() - 1
  if @rows.get(last) is some(text) { last * row_size + text.size } else { 0 }
}

fn missing() -> Int { full_size - database.state().spare.size() }

fn Spare.resize(edit self, wanted: Int) {
  size = @size()
  for key in min(size, wanted) / row_size..max(size, wanted).ceil_div(row_size) {
    length = min(wanted - key * row_size, row_size)
    if length > 0 { @rows.put(key, " ".repeat(length)) } else { @rows.remove(key) }
  }
}

// What one try of a change does with the spare memory, in bytes.
pub type Trade = set_aside(Int) | give_up(Int)

pub fn Spare.trade(edit self, trade: Trade) {
  match trade {
    :set_aside(0) | :give_up(0) => {}
    :set_aside(bytes) => @resize(min(@size() + bytes, full_size))
    :give_up(bytes) => @resize(max(@size() - bytes, 0))
  }
}

// The first trade to try in a change that frees memory. While memory is short, that change is the
// only one with room to set any aside again.
pub fn reclaim() -> Trade { :set_aside(min(missing(), large_step)) }

// Returns the trade to try once the store has refused this one, which leaves the change more room.
// There's none after all the spare memory has been offered.
pub fn Trade.next(self) -> Trade? {
  match self {
    :set_aside(bytes) if bytes > small_step => :set_aside(bytes - step_from(bytes))
    :set_aside(bytes) => :give_up(small_step - bytes)
    :give_up(bytes) if bytes < full_size => :give_up(bytes + step_from(bytes))
    :give_up(_) => none
  }
}

// Only the store knows what a change costs, so that's found by trying. Each try runs the whole
// change, and what it gives up beyond its need may be lost to consumers. Steps of an eighth keep
// that loss to an eighth, and still get from nothing to `full_size` in under 70 tries.
fn step_from(bytes: Int) -> Int { max(bytes / 8, small_step) }

// Sets aside as much as the store allows. It takes small steps when memory is short, and so
// still gets some that consumers are refused.
pub fn refill() {
  for step in [large_step, small_step] {
    while missing() > 0 {
      changes.make(:refill_spare, (state, _) => state.spare.trade(:set_aside(step))) catch _ {
        break
      }
    }
  }
}

// Runs until it's canceled.
pub fn run() {
  while tasks.sleep(1s) is :woke { refill() }
}
