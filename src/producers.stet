// Which connection speaks for each producer. The server can't tell that a producer has given up on
// a connection, and updates that are still on it would land after the producer's newer ones. So a
// producer names itself on each connection, which ends the turn of the one before.
import server/store
import ./keys { Key }
import ./rejection { Rejection }

// One connection's turn as a producer. No two have the same id.
pub data Producer { name: Key, id: Text }

// A restart ends every connection, so the turns aren't saved.
pub type Producers { turn_ids: store.Table<Key, Text, store.Unsaved> = store.Table() }

pub Producers is store.Tables

pub fn Producers.new() -> Producers { Producers {} }

pub spec fn Producers.is_current(self, producer: Producer) -> Bool {
  @turn_ids.row(producer.name) == some(producer.id)
}

pub fn Producers.begin(edit self, producer: Producer) {
  // This ends the same producer's earlier turns, and nobody else's.
  claim every other: Producer {
    @is_current(other)
      == if other.name == producer.name {
        other.id == producer.id
      } else {
        (old self).is_current(other)
      }
  }

  @turn_ids.put(producer.name, producer.id)
}

pub fn Producers.end(edit self, producer: Producer) {
  // This neither ends a later turn nor brings back an earlier one.
  claim every other: Producer {
    @is_current(other) == ((old self).is_current(other) and other != producer)
  }

  if @turn_ids.get(producer.name) == producer.id { @turn_ids.remove(producer.name) }
}

pub fn Producers.check_current(self, producer: Producer) {
  claim succeeds == @is_current(producer)

  if @turn_ids.get(producer.name) != producer.id { fail Rejection.replaced }
}
