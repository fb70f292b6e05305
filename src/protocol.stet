// Reads a line as a request. README.md describes the protocol.
import ./faults { Fault }
import ./flow { TonsPerHour }
import ./hoist { Command }
import ./landings { LoadSetting }
import ./shaft
import ./state { Step }
import ./stocks { BinSize }
import ./units { Meters, Seconds, millimeter }

pub type Request = query(Query) | command(Command) | advance(Step)

pub type Query =
  | status
  | production
  | stocks
  | times
  | limit(depth: Int)
  | cycles(after: Size)
  | trips(after: Size)

pub type BadRequest = unknown_request | bad_argument

// The word that begins a request, and how many words may follow it.
table Verb   | fewest: Int | most: Int {
  status     | 0           | 0
  production | 0           | 0
  stocks     | 0           | 0
  times      | 0           | 0
  limit      | 1           | 1
  cycles     | 0           | 1
  trips      | 0           | 1
  start      | 0           | 0
  stop       | 0           | 0
  estop      | 0           | 0
  reset      | 0           | 0
  load       | 1           | 1
  feed       | 1           | 1
  draw       | 1           | 1
  bin_size   | 1           | 1
  fault      | 2           | 2
  advance    | 1           | 1
}

// Whether a line has no words, and so asks for nothing.
pub fn is_blank(line: [u8]) -> Bool { line.trim().is_empty() }

pub fn parse(line: [u8]) -> Request {
  text = line.utf8_lossy()
  words = text.words().list()
  name = words.first() else fail BadRequest.unknown_request
  verb = Verb.from_name(name) else fail BadRequest.unknown_request
  arguments = words[1..]
  if arguments.size < verb.fewest or arguments.size > verb.most { fail BadRequest.bad_argument }
  if line.utf8() is none { fail BadRequest.unknown_request }

  parse_arguments(verb, arguments) else fail BadRequest.bad_argument
}

fn parse_arguments(verb: Verb, arguments: [Str]) -> Request? {
  require verb.fewest <= arguments.size <= verb.most

  match verb {
    :status => :query(:status)
    :production => :query(:production)
    :stocks => :query(:stocks)
    :times => :query(:times)
    :limit => :query(:limit(try parse_depth(arguments[0])))
    :cycles => :query(:cycles(try parse_number(arguments.first() else "0")))
    :trips => :query(:trips(try parse_number(arguments.first() else "0")))
    :start => :command(:start)
    :stop => :command(:stop)
    :estop => :command(:emergency_stop)
    :reset => :command(:reset)
    :load => :command(:set_load(try parse_load(arguments[0])))
    :feed => :command(:set_feed(parse_rate(arguments[0])))
    :draw => :command(:set_draw(parse_rate(arguments[0])))
    :bin_size => :command(:set_bin_size(try parse_size(arguments[0])))
    :fault => :command(try parse_fault(arguments[0], arguments[1]))
    :advance => :advance(try parse_step(arguments[0]))
  }
}

fn parse_depth(word: Str) -> Int? {
  depth = try Meters.read(word)
  if depth < units.meters(shaft.top) or depth > units.meters(shaft.bottom) { return none }
  depth.units * millimeter
}

fn parse_number(word: Str) -> Size? { Size.of(try word.to_int()) }

fn parse_load(word: Str) -> LoadSetting? { LoadSetting.of(try word.to_int()) }

fn parse_size(word: Str) -> BinSize? { BinSize.of(try word.to_int()) }

fn parse_rate(word: Str) -> TonsPerHour? {
  if word == "unlimited" { return none }
  number = word.to_int() else fail BadRequest.bad_argument
  TonsPerHour.of(number) else fail BadRequest.bad_argument
}

fn parse_fault(name: Str, switch: Str) -> Command? {
  if switch is not "on" | "off" { return none }
  :set_fault(try Fault.from_name(name), switch == "on")
}

// A tenth of a second is a tick.
fn parse_step(word: Str) -> Step? { Step.of((try Seconds.read(word)).units) }
