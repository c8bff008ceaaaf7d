// The one way to change the store, and what each kind of change may use when memory is full.
import error
import server/rules
import server/saved_state { Edit }
import ./spare { Trade }
import ./state { database, State }

// Whether a change may give up some of spare.stet's memory to make room for itself. That's only for
// what lasts no longer than a connection, or the memory would never come back. One that `reclaims`
// may too, but first tries to set aside again whatever it frees.
pub type SpareUse = unused | draws | reclaims

// A change that `is_allowed_when_full` may use the store's own small reserve, and is tried even on
// a full disk. That's for those that write nothing to the disk, or only remove from it.
pub table Kind   | spare_use: SpareUse | is_allowed_when_full: Bool {
  // What these add is kept, so they're the first to be refused.
  append         | :unused             | false
  join           | :unused             | false
  finish         | :unused             | false
  reshard        | :unused             | false

  // These have to be saved. A checkpoint may also pass shards to a worker with a longer name.
  checkpoint     | :draws              | false
  leave          | :draws              | false

  // Producers and workers still have to come and go, and be paused.
  begin_producer | :draws              | true
  end_producer   | :draws              | true
  begin_worker   | :draws              | true
  end_worker     | :reclaims           | true
  set_paused     | :draws              | true

  // A worker's read has to work when anyone else's does, and the others make or keep room.
  give_page      | :unused             | true
  forget         | :unused             | true
  refill_spare   | :unused             | true
}

fn SpareUse.first_trade(self) -> Trade? {
  match self {
    :unused => none
    :draws => Trade.give_up(0)
    :reclaims => spare.reclaim()
  }
}

// Returns once the change is on disk. `f` is run again for each trade that's tried.
pub inline fn make<T: Copy + Owned, E: Copy + Owned>(kind: Kind, f: Edit<State, T, E>) -> T {
  var trade = kind.spare_use.first_trade()
  loop {
    return database.change(rules.no_caller(), (state, tx) => {
      if kind.is_allowed_when_full { tx.allow_when_full() }
      if trade is some(offered) { state.spare.trade(offered) }
      f(edit state, edit tx)
    }) catch error.Error(failure) {
      if failure.cause is not :no_memory { fail failure }
      trade = trade?.next() else fail failure
      continue
    }
  }
}
