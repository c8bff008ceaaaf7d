// Counts the updates that each key gets. The counts aren't saved, so a restart begins a new window.
import ./keys { Key }

// This bounds the memory that one window takes.
const max_counted_keys = 250_000

// One window's counts. If it had too many keys, they cover only its first part.
pub data Traffic { counts: Map<Key, Int> = Map(), is_partial: Bool = false }

pub shared port Meter = Traffic { record, end_window }

pub fn Traffic.record(edit self, key: Key) {
  if @counts.size >= max_counted_keys { @is_partial = true } else { @counts.increment(key) }
}

pub fn Traffic.end_window(edit self) -> Traffic { replace(edit self, Traffic {}) }
