// Decides whether a shard is busy, and where to split it.
import ./keys { Key }

// How many updates a key got in one window.
pub data KeyCount { key: Key, count: Size }

pub fn total(counts: [KeyCount]) -> Int { counts.sum(each => each.count) }

// Takes a shard's counts in the order of their keys. If the shard is busy, returns the index of the
// key that should begin its right half.
//
// The busiest key doesn't count toward the limit. No split can divide its traffic, so a shard that
// was busy because of it would be just as busy after each split.
pub fn split_index(counts: [KeyCount], limit: Size) -> Size? {
  busiest = try counts.max_by(each => each.count)
  if total(counts) - busiest.count <= limit { return none }
  most_even_index(counts)
}

// Of two equally even splits, this chooses the earlier.
fn most_even_index(counts: [KeyCount]) -> Size {
  require counts.size >= 2

  whole = total(counts)
  var best = 1, best_gap = Int.max_value(), left = 0
  for index in 1..counts.size {
    left += counts[index - 1].count
    gap = (whole - 2 * left).abs()
    if gap < best_gap {
      best = index
      best_gap = gap
    }
  }

  best
}
