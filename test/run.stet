// Tries the built server on real sockets, with many callers and the largest requests.
// PROGRAM is the program's path, and PORT is a free port.
import exec
import json
import net
import settings
import unix

const caller_count = 100

// In a round, every caller advances the hoist by an hour, with the mine and the mill at these
// rates.
table Round         | feed: Str   | draw: Str {
  free              | "unlimited" | "unlimited"
  short_of_ore      | "200"       | "unlimited"
  short_of_room     | "unlimited" | "200"
  fill_largest_bin  | "unlimited" | "200"
  empty_largest_bin | "unlimited" | "unlimited"
  set_smallest_bin  | "unlimited" | "unlimited"
}

const mine_trouble: List<Round> = [:free, :free, :free, :short_of_ore, :free, :free, :free]
const mill_trouble: List<Round> = [:short_of_room, :free, :free]
const resizing: List<Round> = [:fill_largest_bin, :empty_largest_bin, :set_smallest_bin]
const both_troubles: List<Round> = mine_trouble + mill_trouble

// These 50 rounds are 5,000 hours, which is more cycles than the logbook keeps.
const trial: List<Round> = both_troubles + mine_trouble + resizing + both_troubles.repeat(3)

fn main() {
  port = settings.port("PORT") else panic("PORT isn't set")
  server = start_server(port)
  var callers = List<net.Conn>()
  for _ in 0..caller_count { callers.push(net.connect("127.0.0.1", port)) }

  _ = ask(callers[0], "start")
  for round in trial { run_round(round, callers) }
  check_after_trial(callers[0])

  check_slips(net.connect("127.0.0.1", port))
  if ask(callers[0], "status").at("trip").text() != "operator" { panic("the estop was lost") }
  stop_server(server)
}

fn start_server(port: net.Port) -> exec.Child {
  program = Env.get("PROGRAM") else panic("PROGRAM isn't set")
  command = exec.any_program(program, ["--listen", "127.0.0.1:{port}", "--rate", "0"])
  :started(server) = exec.start(command, exec.Start { output: :pipe, error: :inherit })
    else panic("the server didn't start")
  if Exec.stream(server, :output)?.next() is none { panic("the server didn't start") }
  server
}

fn stop_server(server: exec.Child) {
  // On Windows, :term is a kill.
  stopped = exec.stop(server, :term, 10s)
  if stopped is not :exited(0) and Process.system() is not :windows {
    panic("the server didn't stop cleanly")
  }
}

fn run_round(round: Round, callers: [net.Conn]) {
  _ = ask(callers[0], "feed {round.feed}")
  _ = ask(callers[0], "draw {round.draw}")
  match round {
    :free | :short_of_ore | :short_of_room => {}
    :fill_largest_bin => _ = ask(callers[0], "bin_size 2000000")
    :empty_largest_bin => check_full_bin(callers[0])
    :set_smallest_bin => _ = ask(callers[0], "bin_size 20000")
  }

  for caller in callers { caller.add("advance 3600\n".bytes) }
  for caller in callers { _ = read_reply(caller) }
  check_production(ask(callers[0], "production"))
  check_stocks(ask(callers[0], "stocks"), ask(callers[0], "production"))
}

fn check_after_trial(caller: net.Conn) {
  if ask(caller, "status").at("time_s").float() != 5000.0 * 3600.0 { panic("time was lost") }
  if ask(caller, "stocks").at("bin_size_kg").int() != 20_000 { panic("the size was lost") }
  check_times(ask(caller, "times"))
  page = ask(caller, "cycles")
  oldest = page.at("cycles").item(0).at("number").int()
  if oldest != page.at("total").int() - 99_999 { panic("the wrong cycles were kept") }
}

fn check_production(report: json.Tree) {
  counted = ["aboard_kg", "delivered_kg", "spilled_kg"].map(name => report.at(name).int()).sum()
  if counted != report.at("loaded_kg").int() { panic("ore was lost") }
  if report.at("trips").int() != 0 { panic("a healthy hoist tripped") }
}

fn check_stocks(stocks: json.Tree, production: json.Tree) {
  below = stocks.at("pocket_kg").int() + stocks.at("flask_kg").int()
  above = stocks.at("bin_kg").int() + stocks.at("drawn_kg").int()
  if below + production.at("loaded_kg").int() != stocks.at("fed_kg").int() {
    panic("fed ore was lost")
  }

  if above != production.at("delivered_kg").int() { panic("delivered ore was lost") }
  if stocks.at("bin_kg").int() > stocks.at("bin_size_kg").int() { panic("the bin overflowed") }
}

fn check_full_bin(caller: net.Conn) {
  if ask(caller, "stocks").at("bin_kg").int() < 1_980_000 { panic("the largest bin didn't fill") }
  if ask(caller, "bin_size 20000").at("error").text() != "bin_too_full" {
    panic("a full bin was shrunk")
  }
}

fn check_times(times: json.Tree) {
  parts = ["working_s", "waiting_for_ore_s", "waiting_for_room_s"]
  tenths = parts.map(name => (times.at(name).float() * 10.0).round())
  if tenths.has(0.0) { panic("the hoist wasn't held up in both ways") }
  if tenths.sum() != times.at("time_s").float() * 10.0 { panic("the times don't add up") }
}

// An estop comes after a million blank lines and a thousand slips, and before a line that's cut
// off.
fn check_slips(caller: net.Conn) {
  caller.add(concat(["\n".repeat(1_000_000), "load\n".repeat(1000), "estop\nreset"]))
  Net.shutdown(caller)
  var received = List<u8>()
  while caller.next() is some(more) { received.extend(more) }

  expected = [`{"error":"bad_argument"}`].repeat(1000)
    + [`{"ok":true,"time_s":18000000.0}`, `{"error":"unfinished_line"}`]
  if received.utf8_lossy().lines() != expected { panic("a reply to a slip was lost") }
}

fn ask(caller: net.Conn, request: Str) -> json.Tree {
  caller.add("{request}\n".bytes)
  json.parse(read_reply(caller)).root().tree()
}

fn read_reply(caller: net.Conn) -> List<u8> {
  var reply = List<u8>()
  while not reply.ends_with("\n") { reply.extend(caller.next() else panic("no reply")) }
  reply
}
