// Divides a window's counts among the open shards.
import ./keys { Range }
import ./layout { Layout }
import ./splitting { KeyCount }
import ./traffic { sum_where, Traffic }

// Whether these are the counts of all the keys in a range and of no others, in any order.
pub spec fn are_counts_of(counts: [KeyCount], range: Range, traffic: Traffic) -> Bool {
  (every each in counts {
    range.covers(each.key) and traffic.counts.get(each.key) == some(each.count)
  })
    and (every key, _ in traffic.counts {
      if range.covers(key) {
        any each in counts { each.key == key }
      }
    })
    and counts.all_distinct(each => each.key)
    and splitting.load(counts) == traffic.load(range)
    and every boundary: Text {
      splitting.load_before(counts, boundary) == traffic.load_before(range, boundary)
    }
}

// Whether each open shard has the counts of its own keys, in order.
pub spec fn are_by_shard(counts: [List<KeyCount>], layout: Layout, traffic: Traffic) -> Bool {
  counts.size == layout.open.size and every i in 0..counts.size {
    are_counts_of(counts[i], layout.open[i].range, traffic) and splitting.is_in_key_order(counts[i])
  }
}

pub fn counts_by_shard(layout: Layout, traffic: Traffic) -> List<List<KeyCount>> {
  claim are_by_shard(result, layout, traffic)
  claim every _, count in traffic.counts { count > 0 }

  var counts = group_by_shard(layout, traffic)
  for edit of_shard in counts { sort_by_key(edit of_shard) }
  counts
}

fn sort_by_key(edit counts: List<KeyCount>) {
  claim every range: Range, traffic: Traffic {
    if are_counts_of(old counts, range, traffic) {
      are_counts_of(counts, range, traffic) and splitting.is_in_key_order(counts)
    }
  }

  counts.sort_by(each => each.key[..])

  prove if (old counts).all_distinct(each => each.key) { splitting.is_in_key_order(counts) }
}

fn group_by_shard(layout: Layout, traffic: Traffic) -> List<List<KeyCount>> {
  claim result.size == layout.open.size
  claim every i in 0..result.size { are_counts_of(result[i], layout.open[i].range, traffic) }
  claim every _, count in traffic.counts { count > 0 }

  var counts = List.filled(layout.open.size, List<KeyCount>())
  for key, count in traffic.counts {
    invariant counts.size == layout.open.size
    invariant every i in 0..counts.size {
      every each in counts[i] {
        layout.open[i].range.covers(each.key)
          and traffic.counts.get(each.key) == some(each.count)
          and not _rest.has(each.key)
      }
    }

    invariant every i in 0..counts.size {
      every counted, _ in traffic.counts {
        if layout.open[i].range.covers(counted) and not _rest.has(counted) {
          any each in counts[i] { each.key == counted }
        }
      }
    }

    invariant every i in 0..counts.size { counts[i].all_distinct(each => each.key) }
    invariant every i in 0..counts.size {
      range = layout.open[i].range
      splitting.load(counts[i]) + sum_where(_rest, each => range.covers(each))
        == traffic.load(range)
    }

    invariant every i in 0..counts.size, boundary: Text {
      range = layout.open[i].range
      to_come = sum_where(_rest, each => range.covers(each) and each < boundary)
      splitting.load_before(counts[i], boundary) + to_come == traffic.load_before(range, boundary)
    }

    counts[layout.find(key)].push(KeyCount { key, count })
  }

  counts
}
