// Parses a line into a request. README.md lists the commands.
import ./keys { Key }
import ./layout { ShardId }
import ./rejection { Rejection }
import ./shards { Body, Update }

pub const max_line_size = "APPEND ".size + keys.max_key_size + " ".size + shards.max_body_size

pub type Request = append(Update) | query(Query)

pub type Query = shards | shard(ShardId)

pub fn parse(line: [u8]) -> Request {
  (command, arguments) = line.cut(' ')
  if not is_command(command.utf8() else "") { fail Rejection.unknown }
  if command == "APPEND" {
    return :append(parse_update(arguments else []) else fail Rejection.bad)
  }

  match (line.utf8() else fail Rejection.bad).words().list() {
    ["SHARDS"] => :query(:shards)
    ["SHARD", id] => :query(:shard(parse_shard(id)))
    else => fail Rejection.bad
  }
}

fn is_command(word: Str) -> Bool { word is "APPEND" | "SHARDS" | "SHARD" }

fn parse_update(arguments: [u8]) -> Update? {
  (key, body) = (try arguments.utf8()).cut(' ')
  Update { key: try Key.of(key), body: try Body.of(try body) }
}

fn parse_number(word: Str) -> Size {
  Size.of(word.parse_digits(10) else fail Rejection.bad) else fail Rejection.bad
}

fn parse_shard(word: Str) -> ShardId { ShardId(parse_number(word)) }
