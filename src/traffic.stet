// Counts the updates that each key gets. The counts aren't saved, so a restart begins a new window.
import ./keys { Key, Range }

// This bounds the memory that one window takes.
const max_counted_keys = 250_000

// One window's counts. If it had too many keys, they cover only its first part.
pub data Traffic { counts: Map<Key, Int> = Map(), is_partial: Bool = false }

pub shared port Meter = Traffic { record, end_window }

pub spec fn sum_where(counts: SpecMap<Key, Int>, is_included: fn(Key) -> Bool) -> Int {
  counts.entry_list().sum(entry => if is_included(entry.key) { entry.value } else { 0 })
}

// How many updates the keys in a range got.
pub spec fn Traffic.load(self, range: Range) -> Int {
  sum_where(SpecMap.of(@counts), key => range.covers(key))
}

// The same for just those of its keys that come before a boundary.
pub spec fn Traffic.load_before(self, range: Range, boundary: Str) -> Int {
  sum_where(SpecMap.of(@counts), key => range.covers(key) and key < boundary)
}

// How many updates all the keys but one got.
pub spec fn Traffic.load_without(self, left_out: Key) -> Int {
  sum_where(SpecMap.of(@counts), key => key != left_out)
}

pub fn Traffic.record(edit self, key: Key) {
  // An update is counted once, for its own key, or else the window is marked as partial.
  claim @is_partial == (old @is_partial or (old @counts).size >= max_counted_keys)
  claim if not @is_partial {
    @counts.get(key) == some(((old @counts).get(key) else 0).saturating_add(1))
  }

  claim every other: Key {
    other == key or @counts.get(other) == (old @counts).get(other)
  }

  if @counts.size >= max_counted_keys { @is_partial = true } else { @counts.increment(key) }
}

pub fn Traffic.end_window(edit self) -> Traffic {
  claim identical(result, old self) and @counts.is_empty() and not @is_partial

  replace(edit self, Traffic {})
}
