// Parses a line into a request. README.md lists the commands.
import ./keys { Key }
import ./rejection { Rejection }
import ./shards { Body, Update }

pub const max_line_size = "APPEND ".size + keys.max_key_size + " ".size + shards.max_body_size

pub type Request = append(Update)

pub fn parse(line: [u8]) -> Request {
  (command, rest) = line.cut(' ')
  if command != "APPEND" { fail Rejection.unknown }
  :append(parse_update(rest else []) else fail Rejection.bad)
}

fn parse_update(arguments: [u8]) -> Update? {
  (key, body) = (try arguments.utf8()).cut(' ')
  Update { key: try Key.of(key), body: try Body.of(try body) }
}
