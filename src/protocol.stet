// Parses a line into a request. README.md lists the commands.
import ./consumers { Name }
import ./keys { Key }
import ./layout { ShardId }
import ./rejection { Rejection }
import ./shards { Body, Update }

pub const max_line_size = "APPEND ".size + keys.max_key_size + " ".size + shards.max_body_size

const max_wait_seconds = 300

pub type Request =
  | producer(Name)
  | worker(consumer: Name, name: Name)
  | append(Update)
  | join(Name)
  | leave(Name)
  | checkpoint(name: Name, shard: ShardId, position: Size)
  | finish(name: Name, shard: ShardId, position: Size)
  | set_paused(consumer: Name, name: Name, is_paused: Bool)
  | query(Query)
  | read(name: Name, shard: ShardId, start: Size?)
  | wait(name: Name, limit: Duration)

pub type Query = shards | shard(ShardId) | workers(Name) | ready(Name)

pub fn parse(line: [u8]) -> Request {
  // An update is exactly what the producer sent.
  claim if succeeds and result is :append(update) {
    line == "APPEND ".bytes + update.key.bytes + [' '] + update.body.bytes
  }

  (command, arguments) = line.cut(' ')
  if not is_command(command.utf8() else "") { fail Rejection.unknown }
  if command == "APPEND" {
    return :append(parse_update(arguments else []) else fail Rejection.bad)
  }

  match (line.utf8() else fail Rejection.bad).words().list() {
    ["PRODUCER", name] => :producer(parse_name(name))
    ["WORKER", consumer, name] => :worker(parse_name(consumer), parse_name(name))
    ["WORKERS", name] => :query(:workers(parse_name(name)))
    ["PAUSE", consumer, name] => :set_paused(parse_name(consumer), parse_name(name), true)
    ["RESUME", consumer, name] => :set_paused(parse_name(consumer), parse_name(name), false)
    ["SHARDS"] => :query(:shards)
    ["SHARD", id] => :query(:shard(parse_shard(id)))
    ["READY", name] => :query(:ready(parse_name(name)))
    ["READ", name, id] => :read(parse_name(name), parse_shard(id), none)
    ["READ", name, id, start] => :read(parse_name(name), parse_shard(id), parse_number(start))
    ["JOIN", name] => :join(parse_name(name))
    ["LEAVE", name] => :leave(parse_name(name))
    ["CHECKPOINT", name, id, position] =>
      :checkpoint(parse_name(name), parse_shard(id), parse_number(position))
    ["FINISH", name, id, position] =>
      :finish(parse_name(name), parse_shard(id), parse_number(position))
    ["WAIT", name, seconds] => :wait(parse_name(name), parse_wait(seconds))
    else => fail Rejection.bad
  }
}

fn is_command(word: Str) -> Bool {
  word is "APPEND" | "SHARDS" | "SHARD" | "READY" | "READ" | "JOIN" | "LEAVE" | "CHECKPOINT"
    | "FINISH" | "WAIT" | "PRODUCER" | "WORKER" | "WORKERS" | "PAUSE" | "RESUME"
}

fn parse_update(arguments: [u8]) -> Update? {
  claim if result is some(update) { arguments == update.key.bytes + [' '] + update.body.bytes }

  (key, body) = (try arguments.utf8()).cut(' ')
  Update { key: try Key.of(key), body: try Body.of(try body) }
}

fn parse_number(word: Str) -> Size {
  Size.of(word.parse_digits(10) else fail Rejection.bad) else fail Rejection.bad
}

fn parse_shard(word: Str) -> ShardId { ShardId(parse_number(word)) }

fn parse_name(word: Str) -> Name { Name.of(word) else fail Rejection.bad }

fn parse_wait(word: Str) -> Duration {
  seconds = parse_number(word)
  if seconds > max_wait_seconds { fail Rejection.bad }
  Duration.from_seconds(seconds)
}
