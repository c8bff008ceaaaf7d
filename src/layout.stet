// Which open shard takes each key. Other modules can change that only by a split or a merge.
import server/store
import ./keys { Range }

pub type ShardId = distinct Int

pub const first_shard: ShardId = ShardId(1)

pub data OpenShard { id: ShardId, range: Range }

// The ranges run from the first key to the last, and each begins where the one before it ends.
pub type Layout { pub readonly open: List<OpenShard> }
  claim @open.size > 0 and @open[0].range.low == "" and @open[@open.size - 1].range.high is none
  claim every i in 1..@open.size { @open[i - 1].range.high == some(@open[i].range.low) }
  // allow(slow-guard): It's read once, at startup, and only lists the shards that are open.
  claim every i in 0..@open.size, j in 0..i { @open[j].range.low < @open[i].range.low }

pub Layout is store.Row

pub fn Layout.new() -> Layout {
  Layout { open: [OpenShard { id: first_shard, range: Range { low: "", high: none } }] }
}

// This holds of every stored layout, as shards.stet proves.
pub spec fn Layout.has_distinct_ids(self) -> Bool {
  every i in 0..@open.size, j in 0..i { @open[j].id != @open[i].id }
}

pub spec fn Layout.has_shard_from(self, low: Str) -> Bool {
  any shard in @open { shard.range.low == low }
}

// Returns the index in `open` of the shard that takes this key.
pub fn Layout.find(self, key: Str) -> Size {
  // **Coverage.** Whatever the key, this shard covers it and no other does.
  claim result < @open.size
  claim every i in 0..@open.size { @open[i].range.covers(key) == (i == result) }

  @open.partition_point(shard => shard.range.low <= key) - 1
}

// Replaces the shard at `index` with two that meet at `boundary`.
pub fn Layout.split(edit self, index: Size, boundary: Str, left: ShardId, right: ShardId) {
  require index < @open.size
  require @open[index].range.covers(boundary) and @open[index].range.low != boundary
  proved require index < @open.size
    and @open[index].range.covers(boundary)
    and @open[index].range.low != boundary
  claim @open.size == (old @open).size + 1
  claim every low: Text {
    @has_shard_from(low) == ((old self).has_shard_from(low) or low == boundary)
  }

  Range { low, high } = copy @open[index].range
  @open[index] = OpenShard { id: left, range: Range { low, high: boundary } }
  @open.insert(index + 1, OpenShard { id: right, range: Range { low: boundary, high } })
}

// Replaces the shard at `index` and the one after it with a single shard.
pub fn Layout.merge(edit self, index: Size, merged: ShardId) {
  require index + 1 < @open.size
  claim @open.size == (old @open).size - 1
  claim every low: Text {
    @has_shard_from(low)
      == ((old self).has_shard_from(low) and low != (old @open)[index + 1].range.low)
  }

  right = @open.remove(index + 1)
  @open[index].id = merged
  @open[index].range.high = right.range.high
}
