// Why a request was rejected. The client gets "ERR" and the case's name.
pub type Rejection =
  | unknown      // There's no such command.
  | bad          // An argument is missing, extra, malformed or out of range.
  | no_shard     // No shard has that id.
  | no_consumer  // No consumer has joined under that name.
  | no_worker    // The consumer has no worker of that name now.
  | too_many     // There's no room for another consumer.
  | not_ready    // The consumer hasn't confirmed the end of all the shard's parents.
  | ahead        // The position is past the shard's last update.
  | behind       // The position is before the consumer's checkpoint.
  | open         // The shard is still open, so it has no end yet.
  | unread       // The shard has more updates after the position.
  | finished     // The consumer has already confirmed the shard's end.
  | named        // The connection has already named its producer, or its worker.
  | replaced     // Another connection has named the same producer since.
  | not_held     // The consumer has workers, and another connection holds the shard.
  | ended        // The connection's worker has ended, or the chart that it read for has left.
