// Keys, which are compared byte by byte.

pub const max_key_size = 128

// A key is one word of a request, so it has no spaces or control characters.
pub type Key = Text
  where 1 <= it.size <= max_key_size and it.bytes.all(byte => byte > ' ' and byte != 0x7f)
