// Reads a line as a request. README.md describes the protocol.
import ./faults { Fault }
import ./flow { TonsPerHour }
import ./hoist { Command }
import ./landings { LoadSetting }
import ./shaft
import ./state { Step }
import ./stocks { BinSize }
import ./units { Meters, Seconds, millimeter }

pub type Request = query(Query) | command(Command) | advance(Step)

pub type Query =
  | status
  | production
  | stocks
  | times
  | limit(depth: Int)
  | cycles(after: Size)
  | trips(after: Size)

pub type BadRequest = unknown_request | bad_argument

// The word that begins a request, and how many words may follow it.
table Verb   | fewest: Int | most: Int {
  status     | 0           | 0
  production | 0           | 0
  stocks     | 0           | 0
  times      | 0           | 0
  limit      | 1           | 1
  cycles     | 0           | 1
  trips      | 0           | 1
  start      | 0           | 0
  stop       | 0           | 0
  estop      | 0           | 0
  reset      | 0           | 0
  load       | 1           | 1
  feed       | 1           | 1
  draw       | 1           | 1
  bin_size   | 1           | 1
  fault      | 2           | 2
  advance    | 1           | 1
}

// Whether a line has no words, and so asks for nothing.
pub fn is_blank(line: [u8]) -> Bool { line.trim().is_empty() }

// Returns none for a blank line.
pub fn parse(line: [u8]) -> Request? {
  if is_blank(line) { return none }

  words = line.words().list()
  verb = Verb.from_name(decode(words[0])) else fail BadRequest.unknown_request

  // The arguments are counted before they're decoded. A known word with too few or too many is a
  // slip, whatever their bytes, and `unknown_request` would close the connection.
  arguments = words[1..]
  if arguments.size < verb.fewest or arguments.size > verb.most { fail BadRequest.bad_argument }
  parse_arguments(verb, arguments.map(word => decode(word)))
}

// Bytes that aren't UTF-8 suggest another protocol.
fn decode(word: [u8]) -> Str { word.utf8() else fail BadRequest.unknown_request }

// ## Arguments

// This and each function below fails with `bad_argument` for a word that it can't accept.
fn parse_arguments(verb: Verb, arguments: [Str]) -> Request {
  require verb.fewest <= arguments.size <= verb.most

  match verb {
    :status => :query(:status)
    :production => :query(:production)
    :stocks => :query(:stocks)
    :times => :query(:times)
    :limit => :query(:limit(parse_depth(arguments[0])))
    :cycles => :query(:cycles(parse_entry_number(arguments.first() else "0")))
    :trips => :query(:trips(parse_entry_number(arguments.first() else "0")))
    :start => :command(:start)
    :stop => :command(:stop)
    :estop => :command(:emergency_stop)
    :reset => :command(:reset)
    :load => :command(:set_load(parse_load(arguments[0])))
    :feed => :command(:set_feed(parse_rate(arguments[0])))
    :draw => :command(:set_draw(parse_rate(arguments[0])))
    :bin_size => :command(:set_bin_size(parse_bin_size(arguments[0])))
    :fault => :command(parse_fault(arguments[0], arguments[1]))
    :advance => :advance(parse_step(arguments[0]))
  }
}

fn parse_depth(word: Str) -> Int {
  depth = Meters.read(word) else fail BadRequest.bad_argument
  is_in_shaft = units.meters(shaft.top) <= depth <= units.meters(shaft.bottom)
  if not is_in_shaft { fail BadRequest.bad_argument }
  depth.units * millimeter
}

fn parse_int(word: Str) -> Int { word.to_int() else fail BadRequest.bad_argument }

// The number of a cycle or a stop.
fn parse_entry_number(word: Str) -> Size {
  Size.of(parse_int(word)) else fail BadRequest.bad_argument
}

fn parse_load(word: Str) -> LoadSetting {
  LoadSetting.of(parse_int(word)) else fail BadRequest.bad_argument
}

fn parse_bin_size(word: Str) -> BinSize {
  BinSize.of(parse_int(word)) else fail BadRequest.bad_argument
}

// As in a Flow, there's no rate if it's unlimited.
fn parse_rate(word: Str) -> TonsPerHour? {
  if word == "unlimited" { return none }
  TonsPerHour.of(parse_int(word)) else fail BadRequest.bad_argument
}

fn parse_fault(name: Str, switch: Str) -> Command {
  fault = Fault.from_name(name) else fail BadRequest.bad_argument
  if switch is not "on" | "off" { fail BadRequest.bad_argument }
  :set_fault(fault, switch == "on")
}

// A tenth of a second is a tick.
fn parse_step(word: Str) -> Step {
  seconds = Seconds.read(word) else fail BadRequest.bad_argument
  Step.of(seconds.units) else fail BadRequest.bad_argument
}
