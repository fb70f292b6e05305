// Tries the built server on real sockets, with many callers and the largest requests.
// PROGRAM is the program's path, and PORT is a free port.
import exec
import json
import net
import settings
import unix

fn main() {
  program = Env.get("PROGRAM") else panic("PROGRAM isn't set")
  port = settings.port("PORT") else panic("PORT isn't set")
  command = exec.any_program(program, ["--listen", "127.0.0.1:{port}", "--rate", "0"])
  :started(server) = exec.start(command, exec.Start { output: :pipe, error: :inherit })
    else panic("the server didn't start")
  if Exec.stream(server, :output)?.next() is none { panic("the server didn't start") }

  var callers = List<net.Conn>()
  for _ in 0..100 { callers.push(net.connect("127.0.0.1", port)) }
  _ = ask(callers[0], "start")

  // Together they run the hoist for 5,000 hours, which is more cycles than the logbook keeps.
  for round in 0..50 {
    // The mine holds it up for some of that time, and the mill for some.
    _ = ask(callers[0], if round % 10 == 3 { "feed 200" } else { "feed unlimited" })
    _ = ask(callers[0], if round % 10 == 7 { "draw 200" } else { "draw unlimited" })

    // The largest bin fills in round 17, and can shrink again only once it's been emptied.
    if round == 17 { _ = ask(callers[0], "bin_size 2000000") }
    if round == 18 { check_full_bin(callers[0]) }
    if round == 19 { _ = ask(callers[0], "bin_size 20000") }
    for caller in callers { caller.add("advance 3600\n".bytes) }
    for caller in callers { _ = read_reply(caller) }
    check_production(ask(callers[0], "production"))
    check_stocks(ask(callers[0], "stocks"), ask(callers[0], "production"))
  }

  if ask(callers[0], "status").at("time_s").float() != 5000.0 * 3600.0 { panic("time was lost") }
  if ask(callers[0], "stocks").at("bin_size_kg").int() != 20_000 { panic("the size was lost") }
  check_times(ask(callers[0], "times"))
  page = ask(callers[0], "cycles")
  oldest = page.at("cycles").item(0).at("number").int()
  if oldest != page.at("total").int() - 99_999 { panic("the wrong cycles were kept") }

  check_slips(net.connect("127.0.0.1", port))
  if ask(callers[0], "status").at("trip").text() != "operator" { panic("the estop was lost") }

  // On Windows, :term is a kill.
  stopped = exec.stop(server, :term, 10s)
  if stopped is not :exited(0) and Process.system() is not :windows {
    panic("the server didn't stop cleanly")
  }
}

fn check_production(report: json.Tree) {
  counted = ["aboard_kg", "delivered_kg", "spilled_kg"].map(name => report.at(name).int()).sum()
  if counted != report.at("loaded_kg").int() { panic("ore was lost") }
  if report.at("trips").int() != 0 { panic("a healthy hoist tripped") }
}

fn check_stocks(stocks: json.Tree, production: json.Tree) {
  below = stocks.at("pocket_kg").int() + stocks.at("flask_kg").int()
  above = stocks.at("bin_kg").int() + stocks.at("drawn_kg").int()
  if below + production.at("loaded_kg").int() != stocks.at("fed_kg").int() {
    panic("fed ore was lost")
  }

  if above != production.at("delivered_kg").int() { panic("delivered ore was lost") }
  if stocks.at("bin_kg").int() > stocks.at("bin_size_kg").int() { panic("the bin overflowed") }
}

fn check_full_bin(caller: net.Conn) {
  if ask(caller, "stocks").at("bin_kg").int() < 1_980_000 { panic("the largest bin didn't fill") }
  if ask(caller, "bin_size 20000").at("error").text() != "bin_too_full" {
    panic("a full bin was shrunk")
  }
}

fn check_times(times: json.Tree) {
  parts = ["working_s", "waiting_for_ore_s", "waiting_for_room_s"]
  tenths = parts.map(name => (times.at(name).float() * 10.0).round())
  if tenths.has(0.0) { panic("the hoist wasn't held up in both ways") }
  if tenths.sum() != times.at("time_s").float() * 10.0 { panic("the times don't add up") }
}

// An estop comes after a million blank lines and a thousand slips, and before a line that's cut
// off.
fn check_slips(caller: net.Conn) {
  caller.add(concat(["\n".repeat(1_000_000), "load\n".repeat(1000), "estop\nreset"]))
  Net.shutdown(caller)
  var received = List<u8>()
  while caller.next() is some(more) { received.extend(more) }

  expected = [`{"error":"bad_argument"}`].repeat(1000)
    + [`{"ok":true,"time_s":18000000.0}`, `{"error":"unfinished_line"}`]
  if received.utf8_lossy().lines() != expected { panic("a reply to a slip was lost") }
}

fn ask(caller: net.Conn, request: Str) -> json.Tree {
  caller.add("{request}\n".bytes)
  json.parse(read_reply(caller)).root().tree()
}

fn read_reply(caller: net.Conn) -> List<u8> {
  var reply = List<u8>()
  while not reply.ends_with("\n") { reply.extend(caller.next() else panic("no reply")) }
  reply
}
