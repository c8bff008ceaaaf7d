// The log of updates.
import server/store
import ./keys { Key }

pub const max_body_size = 64 << 10

// What a producer says about a key. It's the rest of a line, so it can't hold a line break.
pub type Body = Text
  where 1 <= it.size <= max_body_size and it.bytes.all(byte => byte >= ' ' or byte == '\t')

pub data Update { key: Key, body: Body }

pub type Shards { updates: store.Table<Int, Update, store.OnDisk> = store.Table() }

pub Shards is store.Tables

pub fn Shards.new() -> Shards { Shards {} }

// Returns the update's position.
pub fn Shards.append(edit self, update: Update) -> Size {
  position = @updates.size()
  @updates.insert(position, update)
  position
}
