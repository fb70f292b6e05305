// Reads a line as a request. README.md describes the protocol.
import ./faults { Fault }
import ./flow { TonsPerHour }
import ./hoist { Command }
import ./landings { LoadSetting }
import ./shaft
import ./state { Step }
import ./stocks { BinSize }
import ./units { Meters, Seconds, millimeter }

pub type Request = query(Query) | command(Command) | advance(Step)

pub type Query =
  | status
  | production
  | stocks
  | times
  | limit(depth: Int)
  | cycles(after: Size)
  | trips(after: Size)

pub type BadRequest = unknown_request | bad_argument

pub fn parse(line: [u8]) -> Request {
  text = line.utf8() else fail BadRequest.unknown_request
  match text.words().list() {
    ["status"] => :query(:status)
    ["production"] => :query(:production)
    ["stocks"] => :query(:stocks)
    ["times"] => :query(:times)
    ["limit", depth] => :query(:limit(parse_depth(depth) else fail BadRequest.bad_argument))
    ["cycles"] => :query(:cycles(0))
    ["cycles", after] => :query(:cycles(parse_number(after) else fail BadRequest.bad_argument))
    ["trips"] => :query(:trips(0))
    ["trips", after] => :query(:trips(parse_number(after) else fail BadRequest.bad_argument))
    ["start"] => :command(:start)
    ["stop"] => :command(:stop)
    ["estop"] => :command(:emergency_stop)
    ["reset"] => :command(:reset)
    ["load", kg] => :command(:set_load(parse_load(kg) else fail BadRequest.bad_argument))
    ["feed", rate] => :command(:set_feed(parse_rate(rate)))
    ["draw", rate] => :command(:set_draw(parse_rate(rate)))
    ["bin_size", kg] => :command(:set_bin_size(parse_size(kg) else fail BadRequest.bad_argument))
    ["fault", name, switch] => :command(parse_fault(name, switch) else fail BadRequest.bad_argument)
    ["advance", seconds] => :advance(parse_step(seconds) else fail BadRequest.bad_argument)
    else => fail BadRequest.unknown_request
  }
}

fn parse_depth(word: Str) -> Int? {
  depth = try Meters.read(word)
  if depth < units.meters(shaft.top) or depth > units.meters(shaft.bottom) { return none }
  depth.units * millimeter
}

fn parse_number(word: Str) -> Size? { Size.of(try word.to_int()) }

fn parse_load(word: Str) -> LoadSetting? { LoadSetting.of(try word.to_int()) }

fn parse_size(word: Str) -> BinSize? { BinSize.of(try word.to_int()) }

fn parse_rate(word: Str) -> TonsPerHour? {
  if word == "unlimited" { return none }
  number = word.to_int() else fail BadRequest.bad_argument
  TonsPerHour.of(number) else fail BadRequest.bad_argument
}

fn parse_fault(name: Str, switch: Str) -> Command? {
  if switch is not "on" | "off" { return none }
  :set_fault(try Fault.from_name(name), switch == "on")
}

// A tenth of a second is a tick.
fn parse_step(word: Str) -> Step? { Step.of((try Seconds.read(word)).units) }
