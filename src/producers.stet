// Which connection speaks for each producer. The server can't tell that a producer has given up on
// a connection, and updates that are still on it would land after the producer's newer ones. So a
// producer names itself on each connection, which ends the turn of the one before.
import server/store
import ./keys { Key }
import ./rejection { Rejection }

// One connection's right to append as a producer. No two turns have the same id.
pub data Turn { name: Key, id: Text }

// A restart ends every connection, so the turns aren't saved.
pub type Producers { turn_ids: store.Table<Key, Text, store.Unsaved> = store.Table() }

pub Producers is store.Tables

pub fn Producers.new() -> Producers { Producers {} }

pub spec fn Producers.is_current(self, turn: Turn) -> Bool {
  @turn_ids.row(turn.name) == some(turn.id)
}

pub fn Producers.begin(edit self, turn: Turn) {
  // This ends the same producer's earlier turns, and nobody else's.
  claim every other: Turn {
    @is_current(other)
      == if other.name == turn.name { other.id == turn.id } else { (old self).is_current(other) }
  }

  @turn_ids.put(turn.name, turn.id)
}

pub fn Producers.end(edit self, turn: Turn) {
  // This neither ends a later turn nor brings back an earlier one.
  claim every other: Turn {
    @is_current(other) == ((old self).is_current(other) and other != turn)
  }

  if @turn_ids.get(turn.name) == turn.id { @turn_ids.remove(turn.name) }
}

pub fn Producers.check_current(self, turn: Turn) {
  claim succeeds == @is_current(turn)

  if @turn_ids.get(turn.name) != turn.id { fail Rejection.replaced }
}
