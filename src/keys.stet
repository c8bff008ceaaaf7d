// Keys, which are compared byte by byte, and ranges of them.

pub const max_key_size = 128

// A key is one word of a request, so it has no spaces or control characters.
pub type Key = Text
  where 1 <= it.size <= max_key_size and it.bytes.all(byte => byte > ' ' and byte != 0x7f)

// The keys from `low` up to, but not including, `high`. The first range begins at "", which sorts
// before every key, and the last has no `high`.
pub data Range { low: Text, high: Text? }

pub fn Range.covers(self, key: Str) -> Bool {
  @low <= key and (@high is not some(high) or key < high)
}
