// Reads a line as a request. README.md describes the protocol.
import ./shaft
import ./units { Meters, millimeter }

pub type Query = limit(depth: Int)

pub type BadRequest = unknown_request | bad_argument

pub fn parse(line: [u8]) -> Query {
  text = line.utf8() else fail BadRequest.unknown_request
  match text.words().list() {
    ["limit", depth] => :limit(parse_depth(depth) else fail BadRequest.bad_argument)
    else => fail BadRequest.unknown_request
  }
}

fn parse_depth(word: Str) -> Int? {
  depth = try Meters.read(word)
  if depth < units.meters(shaft.top) or depth > units.meters(shaft.bottom) { return none }
  depth.units * millimeter
}
