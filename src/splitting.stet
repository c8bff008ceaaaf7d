// Decides whether a shard is busy, and where to split it.
import ./keys { Key }

// How many updates a key got in one window.
pub data KeyCount { key: Key, count: Size } where count > 0

pub spec fn load(counts: [KeyCount]) -> Int { counts.sum(each => each.count) }

pub spec fn load_before(counts: [KeyCount], boundary: Str) -> Int {
  counts.sum(each => if each.key < boundary { each.count } else { 0 })
}

pub spec fn is_in_key_order(counts: [KeyCount]) -> Bool {
  every i in 0..counts.size, j in 0..i { counts[j].key < counts[i].key }
}

// How far apart the two halves' loads are, if the right one begins at `index`.
spec fn imbalance(counts: [KeyCount], index: Int) -> Int {
  require 0 <= index <= counts.size

  (load(counts[..index]) - load(counts[index..])).abs()
}

pub fn total(counts: [KeyCount]) -> Int {
  claim result == load(counts)

  counts.sum(each => each.count)
}

// If a shard is busy, returns the key that should begin its right half.
pub fn split_key(counts: [KeyCount], limit: Size) -> Key? {
  proved require is_in_key_order(counts)
  claim (result is not none)
    == (counts.size > 0 and every each in counts { load(counts) - each.count > limit })

  claim if result is some(key) {
    (any each in counts { each.key == key })
      and counts[0].key < key
      and 2 * load_before(counts, key) > limit
      and 2 * (load(counts) - load_before(counts, key)) > limit
  }

  // No boundary at all is more even, even one between keys that had traffic.
  claim if result is some(key) {
    every other: Text {
      (2 * load_before(counts, key) - load(counts)).abs()
        <= (2 * load_before(counts, other) - load(counts)).abs()
    }
  }

  index = try split_index(counts, limit)
  proof boundary_cuts_at(counts, counts[index].key, index)
  prove load(counts[..index]) + load(counts[index..]) == load(counts)
  prove every other: Text {
    imbalance(counts, index) <= (2 * load_before(counts, other) - load(counts)).abs()
  } by {
    spec cut = counts.find_where(each => each.key >= other) else counts.size
    boundary_cuts_at(counts, other, cut)
  }

  counts[index].key
}

proof fn boundary_cuts_at(counts: [KeyCount], boundary: Str, index: Int) {
  require 0 <= index <= counts.size
  require every i in 0..counts.size { (counts[i].key < boundary) == (i < index) }
  claim load_before(counts, boundary) == load(counts[..index])
}

// Takes a shard's counts in the order of their keys. If the shard is busy, returns the index of the
// key that should begin its right half.
//
// The busiest key doesn't count toward the limit. No split can divide its traffic, so a shard that
// was busy because of it would be just as busy after each split.
fn split_index(counts: [KeyCount], limit: Size) -> Size? {
  // **One busy key.** A shard is split exactly when it would be over the limit without any one key.
  claim (result is not none)
    == (counts.size > 0 and every each in counts { load(counts) - each.count > limit })

  // **Balance.** No other split is more even.
  claim if result is some(index) {
    0 < index < counts.size
      and every other in 1..counts.size { imbalance(counts, index) <= imbalance(counts, other) }
  }

  // No split shaves off a sliver, which could be merged back and then split off again.
  claim if result is some(index) {
    2 * load(counts[..index]) > limit and 2 * load(counts[index..]) > limit
  }

  busiest = try counts.max_by(each => each.count)
  if total(counts) - busiest.count <= limit { return none }
  index = most_even_index(counts)

  // If a half were that light, moving the split by one key toward the other would be more even.
  prove load(counts[..index]) + load(counts[index..]) == load(counts)
  prove load(counts[..index + 1]) == load(counts[..index]) + counts[index].count
  prove load(counts[index - 1..]) == load(counts[index..]) + counts[index - 1].count
  index
}

// Of two equally even splits, this chooses the earlier.
fn most_even_index(counts: [KeyCount]) -> Size {
  require counts.size >= 2
  claim 0 < result < counts.size
  claim every other in 1..counts.size { imbalance(counts, result) <= imbalance(counts, other) }

  whole = total(counts)
  var best = 1, best_gap = Int.max_value(), left = 0
  for index in 1..counts.size {
    invariant left == load(counts[..index - 1]) and 0 < best < counts.size
    invariant if index == 1 {
      best == 1 and best_gap == Int.max_value()
    } else {
      best_gap == imbalance(counts, best)
    }

    invariant every other in 1..index { best_gap <= imbalance(counts, other) }

    left += counts[index - 1].count
    gap = (whole - 2 * left).abs()
    if gap < best_gap {
      best = index
      best_gap = gap
    }
  }

  best
}
