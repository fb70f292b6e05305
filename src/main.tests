// These tests run the real main on a simulated network and clock. The shared helpers come first,
// and then each subject's tests, with any setup that only they use.
import json
import net
import tasks
import server/scenarios { checkpoint, close, move_clock, send_sigterm, wait, write_bytes }

with scenarios

// ## Helpers that start the server

const host = "127.0.0.1"
const port = 8090
const address: Text = "{host}:{port}"

fn with_options(options: List<Text>, scenario: fn()) {
  scenarios.run(main, settings: options + ["--listen", address], scenario)
}

// The hoist's time only moves on `advance`.
fn with_server(scenario: fn()) { with_options(["--rate", "0"], scenario) }

// Inside `with_server`, replaces the server with a fresh one. Close any named connections first.
fn restart_server(options: List<Text> = []) {
  scenarios.start(options + ["--listen", address, "--rate", "0"])
}

// ## Helpers that talk to it

data Heard { replies: List<Text>, is_closed: Bool }

// Sends these bytes as they are on the named connection, which stays open unless the server closes
// it. The other helpers are built on this one, except for `send_and_finish`.
fn send_bytes(connection: Str, bytes: [u8]) -> Heard {
  received = write_bytes(connection, bytes, 1s)
  Heard { replies: replies_in(received.bytes()), is_closed: received.is_closed() }
}

// Sends these bytes on a new connection, and then closes its sending side or else falls silent.
// Returns all the replies, and fails if the server resets the connection instead of closing it.
// It uses a socket, since a named connection can't be half closed.
fn send_and_finish(bytes: [u8], closes: Bool = true) -> List<Text> {
  caller = net.connect(host, port)
  caller.add(bytes)
  if closes { Net.shutdown(caller) }
  var received = List<u8>()
  while caller.next() is some(more) { received.extend(more) }
  replies_in(received)
}

fn replies_in(received: [u8]) -> List<Text> { received.utf8_lossy().lines().map(line => "{line}") }

fn is_closed(connection: Str) -> Bool { send_bytes(connection, "").is_closed }

// Sends a request, and returns its reply.
fn send(connection: Str, request: Str) -> Text {
  [reply] = send_bytes(connection, "{request}\n").replies else panic("there wasn't just one reply")
  reply
}

// Each request comes from a caller of its own, and the test is run with them in various orders.
fn send_together(requests: [Str]) -> List<Text> {
  simulate(only: [], () => tasks.map_index(requests.size, i => send("caller-{i}", requests[i])))
}

// Sends requests that have to be accepted.
fn command(requests: [Str]) {
  for request in requests { expect send("driver", request).starts_with(`{"ok":true,`) }
}

fn ask(query: Str) -> json.Tree { json.parse(send("office", query)).root().tree() }

// ## Helpers for its replies

fn ok_at(seconds: F64) -> Text { `{"ok":true,"time_s":` + seconds.to_fixed(1) + `}` }

fn refusal(reason: Str) -> Text { `{"error":"` + reason + `"}` }

fn hoist_state() -> Text { ask("status").at("state").text() }

fn stock(field: Str) -> Int { ask("stocks").at(field).int() }

fn state_bin_and_aboard() -> (Text, Int, Int) {
  (hoist_state(), stock("bin_kg"), ask("production").at("aboard_kg").int())
}

fn work_and_wait_for_room() -> (F64, F64) {
  times = ask("times")
  (times.at("working_s").float(), times.at("waiting_for_room_s").float())
}

// The emergency stop, of which there has to have been just one.
fn only_trip() -> json.Tree {
  page = ask("trips")
  expect page.at("total").int() == 1
  page.at("trips").item(0).tree()
}

fn cycle_numbered(number: Int) -> json.Tree {
  ask("cycles {number - 1}").at("cycles").item(0).tree()
}

fn times_of(cycle: json.Tree) -> List<F64> {
  fields = ["cycle_s", "delay_s", "waiting_for_ore_s", "waiting_for_room_s"]
  fields.map(field => cycle.at(field).float())
}

fn kilograms_of(cycle: json.Tree) -> List<Int> {
  ["weighed_kg", "delivered_kg", "spilled_kg"].map(field => cycle.at(field).int())
}

// ## The example in README.md

test "the example in README.md gives the replies that it shows" {
  with_server(() => {
    expect send("office", "start") == `{"ok":true,"time_s":0.0}`
    expect send("office", "advance 200") == `{"ok":true,"time_s":200.0}`
    expect send("office", "production")
      == `{"time_s":200.0,"delivered_t":12.111,"loaded_kg":24058,"aboard_kg":11871,`
        + `"delivered_kg":12111,"spilled_kg":76,"cycles":1,"last_cycle_s":137.6,`
        + `"mean_cycle_s":137.6,"trips":0}`
    expect send("office", "stocks")
      == `{"time_s":200.0,"feed_tph":null,"draw_tph":null,"fed_kg":236052,"pocket_kg":200000,`
        + `"flask_kg":11994,"bin_kg":0,"bin_size_kg":300000,"drawn_kg":12111}`
    expect send("office", "fault stuck_drive on") == `{"ok":true,"time_s":200.0}`
    expect send("office", "advance 100") == `{"ok":true,"time_s":300.0}`
    expect send("office", "trips")
      == `{"total":1,"trips":[{"number":1,"time_s":264.9,"cause":"too_fast_to_stop",`
        + `"a_depth_m":1174.948,"b_depth_m":25.118,"speed_mps":11.990}]}`
    expect send("office", "start") == `{"error":"tripped"}`
  })
}

// ## Starting and ending the server

// Starts the server afresh, and returns what it reports after ten minutes' work.
fn run_with_seed(seed: Int) -> Text {
  restart_server(["--seed={seed}"])
  answers = ["start", "advance 600", "cycles", "status"].map(request => send("office", request))
  close("office")
  answers.join("\n")
}

test "each seed gives a run of its own, and gives it again after a restart" {
  seeds = [0, 1, 2, 3, -1, 257, (1 << 32) + 1, Int.min_value(), Int.max_value()]
  with_server(() => {
    runs = seeds.map(seed => run_with_seed(seed))
    expect Set.of(runs).size == seeds.size
    expect seeds.map(seed => run_with_seed(seed)) == runs
  })
}

test "a bad option ends the program with code 2" {
  option = each("--rate=-1", "--rate=10001", "--rate=0.5", "--seed=lucky", "--speed=3")
  with_server(() => {
    expect scenarios.run_command("--listen {host}:{port + 1} {option}").exit_code == 2
  })
}

test "a port that's in use ends the program with code 1" {
  with_server(() => {
    expect scenarios.run_command("--listen {address}").exit_code == 1
  })
}

test "a shutdown doesn't wait for an idle caller" {
  with_server(() => {
    _ = send("office", "limit 0")
    since = checkpoint()
    send_sigterm()
    expect since.exit_codes() == [0]
    elapsed_ms = checkpoint().at - since.at
    expect elapsed_ms < 1000
  })
}

test "a line that's unfinished at a shutdown gets no reply" {
  with_server(() => {
    expect send_bytes("slow", "estop") == Heard { replies: [], is_closed: false }
    since = checkpoint()
    send_sigterm()
    expect send_bytes("slow", "") == Heard { replies: [], is_closed: true }
    expect since.exit_codes() == [0]
  })
}

// ## The clock

test "time passes as it really does, unless a rate is chosen" {
  with_options([], () => {
    wait(10s)
    expect 9.8 <= ask("status").at("time_s").float() <= 10.2
  })
}

test "time passes by itself at the chosen rate, even if the date is changed" {
  rate = each(0, 1, 60, 10_000)
  with_options(["--rate", "{rate}"], () => {
    move_clock(-1h)
    wait(10s)
    time = ask("status").at("time_s").float()
    expect F64(rate) * 9.8 <= time <= F64(rate) * 10.2
  })
}

test "callers that advance time together each get their own step" {
  with_server(() => {
    answers = send_together(["advance 1", "advance 1", "advance 1"])
    expect answers.sorted() == [ok_at(1.0), ok_at(2.0), ok_at(3.0)]
  })
}

// ## Hoisting, and the weight of a load

test "one caller starts the hoist, and another sees the ore rise and arrive" {
  with_server(() => {
    expect hoist_state() == "idle"
    command(["load 10000", "start", "advance 60"])
    status = ask("status")
    load = status.at("a").at("aboard_kg").int()
    expect status.at("state").text() == "winding"
    expect status.at("speed_mps").float() == -11.99
    expect 9600 < load <= 10_300

    command(["advance 120"])
    production = ask("production")
    expect production.at("delivered_kg").int() == load
    expect production.at("delivered_t").float() == F64(load) / 1000.0

    page = ask("cycles")
    cycle = page.at("cycles").item(0)
    expect cycle.at("delivered_kg").int() == load
    expect cycle.at("cycle_s").float() == production.at("last_cycle_s").float()
    expect send("office", "cycles 1") == `{"total":1,"cycles":[]}`
  })
}

test "the smallest loads lose no more than a dribble at the chute" {
  with_server(() => {
    command(["load 1", "start"])
    for _ in 0..24 { command(["advance 3600"]) }
    production = ask("production")
    expect production.at("spilled_kg").int() * 100 < production.at("loaded_kg").int()
  })
}

test "a load that would be more than a bucket holds leaves the rest in the pocket" {
  with_server(() => {
    command(["load 14000", "start", "advance 0.1"])
    expect ask("status").at("weighed_kg").int() == 14_000
    expect (stock("flask_kg"), stock("fed_kg")) == (14_000, 214_000)

    for _ in 0..6 { command(["advance 3600"]) }
    total = ask("production").at("cycles").int()
    expect total > 100
    for number in 1..=total {
      cycle = cycle_numbered(number)
      expect cycle.at("weighed_kg").int() <= 14_000 and cycle.at("spilled_kg").int() <= 100
    }
  })
}

test "a sticky gate adds its quarter to the whole load, and the hoist doesn't trip" {
  with_server(() => {
    command(["load 14000", "fault sticky_gate on", "start", "advance 200"])
    expect kilograms_of(cycle_numbered(1)) == [17_713, 14_000, 3713]
    expect send("office", "trips") == `{"total":0,"trips":[]}`
  })
}

test "a gate that sticks overfills only the loads that are weighed afterward" {
  with_server(() => {
    command(["load 14000", "feed 0", "start", "advance 0.1"])
    expect (stock("flask_kg"), stock("pocket_kg")) == (14_000, 186_000)
    command(["fault sticky_gate on", "advance 400"])
    expect kilograms_of(cycle_numbered(1)) == [14_000, 13_956, 44]
    expect kilograms_of(cycle_numbered(2)) == [17_852, 14_000, 3852]
  })
}

// ## Faults, emergency stops and resets

test "an emergency stop outlasts its caller, and refuses a start until it's reset" {
  with_server(() => {
    command(["start", "advance 60"])
    expect send("passerby", "estop") == ok_at(60.0)
    close("passerby")
    expect send("driver", "reset") == refusal("still_moving")
    command(["advance 4"])
    expect send("driver", "start") == refusal("tripped")
    expect ask("status").at("trip").text() == "operator"

    command(["reset", "start", "advance 10", "stop"])
    expect hoist_state() == "stopping"
    expect ask("trips").at("trips").item(0).at("cause").text() == "operator"
    expect send("office", "trips 1") == `{"total":1,"trips":[]}`
  })
}

test "a reset waits for an exact standstill, even if the speed shows as zero" {
  with_server(() => {
    command(["start", "advance 27.5", "estop", "advance 1.5"])
    expect send("office", "status").contains(`"speed_mps":0.000,`)
    expect send("driver", "reset") == refusal("still_moving")
    command(["advance 0.1"])
    expect send("driver", "reset") == ok_at(29.1)
    expect hoist_state() == "idle"
  })
}

test "when a start and an emergency stop arrive together, the brake stays on" {
  with_server(() => {
    _ = send_together(["start", "estop"])
    command(["advance 60"])
    expect hoist_state() == "tripped"
    expect ask("status").at("a").at("depth_m").float() == 1200.0
  })
}

test "a caller can cause a failure, and the office is told why the hoist stopped" {
  with_server(() => {
    command(["start", "advance 60", "fault stuck_drive on", "fault stuck_drive on", "advance 120"])
    expect send("office", "status").contains(`"faults":["stuck_drive"]`)
    expect ask("trips").at("trips").item(0).at("cause").text() == "too_fast_to_stop"

    command(["fault stuck_drive off", "reset", "start", "advance 60"])
    expect ask("production").at("cycles").int() == 1
    expect ask("production").at("trips").int() == 1
  })
}

test "faults are listed in the order that they began" {
  with_server(() => {
    command(["fault sticky_gate on", "fault failed_fan on", "fault weak_motor off"])
    expect send("office", "status").contains(`"faults":["sticky_gate","failed_fan"]`)
    command(["fault sticky_gate off", "fault sticky_gate on"])
    expect send("office", "status").contains(`"faults":["failed_fan","sticky_gate"]`)
  })
}

test "a motor that overheats during a stop for another cause has to cool before a reset" {
  with_server(() => {
    command(["fault failed_fan on", "start", "advance 2447.5", "fault runaway_drive on"])
    while ask("status").at("motor_c").float() < 155.0 { command(["advance 0.1"]) }
    expect ask("status").at("trip").text() == "overspeed"

    command(["fault runaway_drive off", "fault failed_fan off", "advance 60"])
    expect send("driver", "reset") == refusal("motor_too_hot")

    command(["advance 240", "reset", "start", "advance 10"])
    expect hoist_state() == "winding"
    expect ask("production").at("trips").int() == 1
  })
}

test "a reset is allowed as soon as the motor shows 130.0 degrees" {
  with_server(() => {
    command(["fault failed_fan on", "start", "advance 3600", "advance 212.4"])
    trip = only_trip()
    expect (trip.at("cause").text(), trip.at("time_s").float()) == ("motor_overheated", 2479.1)
    expect ask("status").at("motor_c").float() == 130.1
    expect send("driver", "reset") == refusal("motor_too_hot")

    command(["advance 0.1"])
    expect ask("status").at("motor_c").float() == 130.0
    expect send("driver", "reset") == ok_at(3812.5)
    expect hoist_state() == "idle"
  })
}

// ## A wind that ends in the wrong place

// The counter slips for this many seconds, after the last marker of the first load's wind.
fn slip_for(seconds: Str) {
  command(["start", "advance 133.6", "fault slipping_counter on", "advance {seconds}"])
  command(["fault slipping_counter off", "advance 200"])
}

test "a bucket that comes to rest below the station trips the hoist, and no ore is moved" {
  with_server(() => {
    slip_for("3")
    expect send("office", "trips")
      == `{"total":1,"trips":[{"number":1,"time_s":141.8,"cause":"off_landing",`
        + `"a_depth_m":-0.962,"b_depth_m":1201.007,"speed_mps":0.000}]}`
    production = ask("production")
    fields = ["loaded_kg", "aboard_kg", "delivered_kg", "spilled_kg"]
    expect fields.map(field => production.at(field).int()) == [12_146, 12_111, 0, 35]
    expect stock("flask_kg") == 11_912
    expect send("driver", "start") == refusal("tripped")
  })
}

test "after that stop, the hoist proves its motor and carries on with the same loads" {
  with_server(() => {
    slip_for("3")
    command(["reset", "start"])
    expect hoist_state() == "proving"
    command(["advance 200"])
    expect (ask("cycles").at("total").int(), ask("trips").at("total").int()) == (2, 1)
    expect cycle_numbered(1).at("delivered_kg").int() == 12_111
    expect kilograms_of(cycle_numbered(2)) == [11_912, 11_871, 41]
  })
}

// B rests at 1,199.583 m, and its load takes it to 1,200.706 m.
test "a bucket that its load leaves just within the chute's reach is loaded" {
  with_server(() => {
    slip_for("0.2")
    expect send("office", "trips") == `{"total":0,"trips":[]}`
    expect cycle_numbered(2).at("delivered_kg").int() == 11_871
  })
}

// B would sink to 1,200.773 m.
test "a bucket that its load would take just out of the chute's reach trips the hoist" {
  with_server(() => {
    slip_for("0.3")
    trip = only_trip()
    expect trip.at("cause").text() == "off_landing"
    expect (trip.at("time_s").float(), trip.at("b_depth_m").float()) == (141.1, 1199.65)
  })
}

test "a hoist that's stopped short of its landing is judged only when it finishes the wind" {
  with_server(() => {
    command(["start", "advance 133.6", "fault slipping_counter on", "advance 3"])
    command(["fault slipping_counter off", "stop", "advance 20"])
    expect (hoist_state(), ask("status").at("b").at("depth_m").float()) == ("idle", 1197.985)
    expect send("office", "trips") == `{"total":0,"trips":[]}`

    command(["start", "advance 20"])
    trip = only_trip()
    expect trip.at("cause").text() == "off_landing"
    expect (trip.at("time_s").float(), trip.at("b_depth_m").float()) == (161.7, 1201.008)
  })
}

// ## Waiting for ore and for room

fn run_out_of_ore() { command(["feed 0", "start", "advance 3600"]) }

test "a bad rate changes nothing, and a good one changes only the rate" {
  with_server(() => {
    command(["start", "advance 200"])
    before = send("office", "stocks")
    for request in ["feed 1001", "feed -1", "draw 2.5", "draw lots"] {
      expect send("driver", request) == refusal("bad_argument")
      expect send("office", "stocks") == before
    }

    command(["feed 1000", "draw 0"])
    expect send("office", "stocks")
      == before.replace(`"feed_tph":null,"draw_tph":null`, `"feed_tph":1000,"draw_tph":0`)
  })
}

test "without feed, the loaded bucket waits with the brake set and the motor off and cooling" {
  with_server(() => {
    run_out_of_ore()
    status = ask("status")
    expect status.at("state").text() == "waiting_for_ore"
    expect not status.at("brake_released").bool()
    expect status.at("motor_force_n").int() == 0
    expect ask("production").at("cycles").int() == 15
    expect ask("production").at("aboard_kg").int() == 11_787
    expect (stock("pocket_kg"), stock("flask_kg")) == (7934, 0)
    expect send("office", "times")
      == `{"time_s":3600.0,"working_s":2103.9,"waiting_for_ore_s":1496.1,`
        + `"waiting_for_room_s":0.0,"idle_s":0.0,"tripped_s":0.0}`

    command(["advance 60"])
    expect ask("status").at("motor_c").float() < status.at("motor_c").float()
  })
}

test "the hoist carries on by itself once the pocket has exactly the load setting" {
  with_server(() => {
    run_out_of_ore()
    command(["feed 36", "advance 406.5"])
    expect (hoist_state(), stock("pocket_kg")) == ("waiting_for_ore", 11_999)
    command(["advance 0.1"])
    expect hoist_state() == "weighing"
    command(["advance 0.1"])
    expect (hoist_state(), stock("flask_kg"), stock("pocket_kg")) == ("proving", 11_950, 51)

    command(["advance 200"])
    expect cycle_numbered(16).at("ended_s").float() == 4144.2
    expect times_of(cycle_numbered(16)) == [137.6, 1902.7, 1902.7, 0.0]
  })
}

test "a smaller setting ends a wait at once, and even a sticky gate gets only what's there" {
  with_server(() => {
    run_out_of_ore()
    command(["fault sticky_gate on", "load 7935"])
    expect hoist_state() == "waiting_for_ore"
    command(["load 7934"])
    expect hoist_state() == "weighing"
    command(["advance 0.1"])
    expect (hoist_state(), stock("pocket_kg")) == ("proving", 0)
    expect ask("status").at("weighed_kg").int() == 7934
  })
}

test "ore flows while the hoist is tripped, and doesn't restart it" {
  with_server(() => {
    run_out_of_ore()
    command(["estop"])
    expect send("driver", "feed unlimited") == ok_at(3600.0)
    expect stock("pocket_kg") == 7934
    command(["advance 10"])
    expect (hoist_state(), stock("pocket_kg"), stock("fed_kg")) == ("tripped", 200_000, 392_066)
    command(["reset", "advance 5"])
    expect hoist_state() == "idle"
    expect send("office", "times")
      == `{"time_s":3615.0,"working_s":2103.9,"waiting_for_ore_s":1496.1,`
        + `"waiting_for_room_s":0.0,"idle_s":5.0,"tripped_s":10.0}`
  })
}

test "the loaded bucket waits until the bin has exactly the room for what's aboard" {
  with_server(() => {
    command(["draw 0", "start", "advance 3600"])
    expect (hoist_state(), stock("bin_kg")) == ("waiting_for_room", 288_482)
    expect ask("production").at("aboard_kg").int() == 12_145
    command(["draw 1", "advance 3.5"])
    expect stock("bin_kg") == 288_482
    command(["advance 0.1"])
    expect stock("bin_kg") == 288_481
    command(["draw 36", "advance 62.5"])
    expect hoist_state() == "waiting_for_room"
    command(["advance 0.1"])
    expect (hoist_state(), stock("bin_kg")) == ("weighing", 287_855)
    command(["advance 200"])
    expect (hoist_state(), stock("bin_kg")) == ("waiting_for_room", 298_000)
    expect times_of(cycle_numbered(25)) == [141.3, 167.2, 0.0, 167.2]
    expect cycle_numbered(25).at("delivered_kg").int() == 12_145
  })
}

test "when both are short, the hoist is waiting for room" {
  with_server(() => {
    command(["draw 0", "start", "advance 1000", "feed 0", "advance 2600"])
    expect (stock("pocket_kg"), stock("bin_kg")) == (6670, 288_482)
    expect hoist_state() == "waiting_for_room"
    command(["draw unlimited", "advance 0.1"])
    expect (hoist_state(), stock("bin_kg"), stock("drawn_kg")) == ("waiting_for_ore", 0, 288_482)
    expect send("office", "times")
      == `{"time_s":3600.1,"working_s":3499.0,"waiting_for_ore_s":0.0,`
        + `"waiting_for_room_s":101.1,"idle_s":0.0,"tripped_s":0.0}`
  })
}

test "when the mine, the mill and a driver act together, each command counts" {
  with_server(() => {
    command(["feed 0", "start", "advance 0.1"])
    expect stock("pocket_kg") == 187_854
    _ = send_together(["feed 1000", "draw 7", "stop"])
    command(["advance 36"])
    expect (hoist_state(), stock("pocket_kg"), stock("draw_tph")) == ("idle", 197_854, 7)
  })
}

// ## The size of the bin

fn fill_small_bin() {
  command(["bin_size 100000", "draw 0", "start", "advance 3600"])
}

test "a bad size changes nothing, and a good one changes only the size" {
  with_server(() => {
    before = `{"time_s":0.0,"feed_tph":null,"draw_tph":null,"fed_kg":200000,"pocket_kg":200000,`
      + `"flask_kg":0,"bin_kg":0,"bin_size_kg":300000,"drawn_kg":0}`
    expect send("office", "stocks") == before
    for size in ["19999", "2000001", "50000.5", "unlimited"] {
      expect send("driver", "bin_size {size}") == refusal("bad_argument")
      expect send("office", "stocks") == before
    }

    for size in ["20000", "2000000"] {
      expect send("driver", "bin_size {size}") == ok_at(0.0)
      expect send("office", "stocks") == before.replace("300000", size)
    }
  })
}

test "a smaller bin holds the hoist up sooner" {
  with_server(() => {
    fill_small_bin()
    expect state_bin_and_aboard() == ("waiting_for_room", 95_709, 12_248)
    expect ask("production").at("cycles").int() == 8
    expect work_and_wait_for_room() == (1116.7, 2483.3)
  })
}

test "a size with exactly the room for what's aboard ends a wait at once" {
  with_server(() => {
    fill_small_bin()
    command(["bin_size 107956"])
    expect hoist_state() == "waiting_for_room"
    command(["bin_size 107957"])
    expect (hoist_state(), stock("bin_kg")) == ("weighing", 95_709)

    command(["advance 200"])
    expect state_bin_and_aboard() == ("waiting_for_room", 107_957, 12_004)
    expect cycle_numbered(9).at("ended_s").float() == 3737.7
    expect times_of(cycle_numbered(9)) == [137.7, 2483.3, 0.0, 2483.3]
    expect cycle_numbered(9).at("delivered_kg").int() == 12_248
  })
}

test "a larger bin keeps the hoist working for longer" {
  with_server(() => {
    command(["bin_size 1000000", "draw 0", "start"])
    for _ in 0..4 { command(["advance 3600"]) }
    expect state_bin_and_aboard() == ("waiting_for_room", 996_485, 11_930)
    expect ask("production").at("cycles").int() == 83
    expect work_and_wait_for_room() == (12_814.1, 1585.9)
  })
}

test "a size that's set during a wind gives the same run as one that was set at the start" {
  queries = ["stocks", "production", "times"]
  with_server(() => {
    fill_small_bin()
    expected = queries.map(query => send("office", query))
    for connection in ["driver", "office"] { close(connection) }

    restart_server()
    command(["draw 0", "start", "advance 500"])
    expect (hoist_state(), stock("bin_kg")) == ("winding", 35_928)
    expect send("driver", "bin_size 100000") == ok_at(500.0)
    command(["advance 3100"])
    expect queries.map(query => send("office", query)) == expected
  })
}

test "a size lasts through a stop and a reset, and doesn't restart the hoist" {
  with_server(() => {
    fill_small_bin()
    command(["estop", "bin_size 400000", "advance 10"])
    expect hoist_state() == "tripped"
    command(["reset", "advance 5"])
    expect (hoist_state(), stock("bin_kg"), stock("bin_size_kg")) == ("idle", 95_709, 400_000)
    command(["start"])
    expect hoist_state() == "weighing"
  })
}

test "the bin can shrink to the ore that's in it, and no further" {
  with_server(() => {
    fill_small_bin()
    command(["bin_size 400000"])
    before = send("office", "stocks")
    expect send("driver", "bin_size 95708") == refusal("bin_too_full")
    expect (hoist_state(), send("office", "stocks")) == ("weighing", before)

    command(["bin_size 95709", "advance 200"])
    expect state_bin_and_aboard() == ("waiting_for_room", 95_709, 12_248)
  })
}

test "a load that's on its way keeps its room in the bin, even through a stop" {
  (seconds, pause, shown) = each(
    (1, "advance 0", "proving"),
    (60, "advance 0", "winding"),
    (60, "stop", "stopping"),
    (1, "stop", "idle"),
    (60, "estop", "tripped"),
    (130, "advance 0", "loading"),
  )
  with_server(() => {
    fill_small_bin()
    command(["bin_size 400000", "advance {seconds}", pause])
    expect hoist_state() == shown
    expect send("driver", "bin_size 107956") == refusal("bin_too_full")
    expect stock("bin_size_kg") == 400_000

    command(["bin_size 107957", "advance 20", "reset", "start", "advance 200"])
    expect (hoist_state(), stock("bin_kg")) == ("waiting_for_room", 107_957)
    expect cycle_numbered(9).at("delivered_kg").int() == 12_248
  })
}

test "a load that has stopped off its landing is still on its way, and keeps its room" {
  with_server(() => {
    command(["draw 0", "start", "advance 271.2", "fault slipping_counter on", "advance 3"])
    command(["fault slipping_counter off", "advance 100"])
    trip = only_trip()
    expect trip.at("cause").text() == "off_landing"
    expect (trip.at("time_s").float(), trip.at("a_depth_m").float()) == (279.4, 1201.009)
    expect state_bin_and_aboard() == ("tripped", 12_111, 11_871)
    expect send("driver", "bin_size 23981") == refusal("bin_too_full")

    command(["bin_size 23982", "reset", "start", "advance 100"])
    expect (hoist_state(), stock("bin_kg")) == ("waiting_for_room", 23_982)
  })
}

test "when the bin shrinks just as a load would set off, only one of them gets the room" {
  with_server(() => {
    command(["bin_size 20000", "draw 0", "start", "advance 170", "bin_size 400000"])
    answers = send_together(["bin_size 20000", "advance 0.1"])
    if answers[0] == ok_at(170.0) {
      expect (hoist_state(), stock("bin_size_kg")) == ("waiting_for_room", 20_000)
    } else {
      expect answers[0] == refusal("bin_too_full")
      expect (hoist_state(), stock("bin_size_kg")) == ("proving", 400_000)
    }
  })
}

// ## Lines that aren't good requests

test "a caller can ask for the speed limit at a depth, even after a bad argument" {
  with_server(() => {
    expect send("office", "limit 5000") == refusal("bad_argument")
    expect send("office", "limit 47") == `{"depth_m":47.000,"limit_mps":8.000}`
  })
}

test "a line that isn't a request closes the connection, and the lines after it aren't run" {
  with_server(() => {
    heard = send_bytes("stranger", "hello\nlimit 47\n")
    expect heard.replies == [refusal("unknown_request")] and heard.is_closed
  })
}

test "a blank line or a wrong number of words doesn't lose the estop after it" {
  with_server(() => {
    lines = "start\n\n  \nload\ncycles 1 2\nestop now\nfault failed_fan\nestop\n"
    (done, bad) = (ok_at(0.0), refusal("bad_argument"))
    expect send_bytes("driver", lines).replies == [done, bad, bad, bad, bad, done]
    expect send("driver", "status").contains(`"state":"tripped"`)

    heard = send_bytes("driver", "statsu\nreset\n")
    expect heard.replies == [refusal("unknown_request")] and heard.is_closed
    expect hoist_state() == "tripped"
  })
}

// From README.md, the words that begin a request, and how many more may follow them.
const request_shapes: List<(Text, List<Int>)> = [
  ("status production stocks times start stop estop reset", [0]),
  ("cycles trips", [0, 1]),
  ("limit load feed draw bin_size advance", [1]),
  ("fault", [2]),
]

test "no request with the wrong number of words is run, or keeps a later one from running" {
  space = each(" ", "\t", " \r ")
  ending = each("\n", "\r\n")
  argument: List<u8> = each(copy "20000".bytes, copy "estop".bytes, [0xff])
  var slips = List<u8>(), expected = List<Text>()
  for (names, counts) in request_shapes {
    for name in names.words() {
      for count in 0..=4 {
        if counts.has(count) { continue }
        slips.extend(concat([name, concat([space, argument]).repeat(count), ending]))
        slips.extend(concat([space.repeat(count), ending]))
        expected.push(refusal("bad_argument"))
      }
    }
  }

  with_server(() => {
    before = send("office", "status")
    expect send_bytes("driver", slips).replies == expected
    expect send("office", "status") == before
    expect send_bytes("driver", concat([slips, "estop\n"])).replies == expected + [ok_at(0.0)]
    expect hoist_state() == "tripped"
  })
}

test "a line may have 256 bytes, and no more" {
  with_server(() => {
    expect send("office", "limit 0".pad_end(256)) == `{"depth_m":0.000,"limit_mps":1.000}`
    expect send("office", "limit 0".pad_end(257)) == refusal("line_too_long")
  })
}

test "even a blank line is too long at 257 bytes, and the lines after it aren't run" {
  with_server(() => {
    expect send("office", " ".repeat(256) + "\nlimit 47") == `{"depth_m":47.000,"limit_mps":8.000}`
    heard = send_bytes("driver", " ".repeat(257) + "\nestop\n")
    expect heard.replies == [refusal("line_too_long")] and heard.is_closed
    expect hoist_state() == "idle"
  })
}

test "a line that isn't UTF-8 is unknown, unless it has the wrong number of words for a request" {
  x: List<u8> = [0xff]
  with_server(() => {
    heard = send_bytes("driver", concat(["load ", x, " ", x, "\nlimit 47\nload ", x, "\nestop\n"]))
    limit = `{"depth_m":47.000,"limit_mps":8.000}`
    expect heard.replies == [refusal("bad_argument"), limit, refusal("unknown_request")]
    expect heard.is_closed
    expect hoist_state() == "idle"
  })
}

// ## Silence, and lines that never end

test "a caller may be silent for 10 minutes, and no longer" {
  with_server(() => {
    command(["start"])
    wait(10m - 10s, jumps: 10)
    expect not is_closed("driver")
    wait(20s)
    expect is_closed("driver")
  })
}

test "a line that takes over 30 s to arrive closes the connection, and isn't run" {
  (delay, is_late) = each((27s, false), (30s, true))
  with_server(() => {
    _ = send_bytes("slow", "start")
    wait(delay)
    expect is_closed("slow") == is_late
    _ = send_bytes("slow", "\n")
    expect hoist_state() == if is_late { "idle" } else { "weighing" }
  })
}

test "a blank line is over once it has arrived, so its 30 s don't count against the next" {
  blank = each("\n", " \r\n")
  with_server(() => {
    expect send_bytes("driver", blank).replies == []
    wait(each(25s, 9m), jumps: 10)
    expect send_bytes("driver", "est").replies == []
    wait(25s)
    expect send("driver", "op") == ok_at(0.0)
  })
}

test "a line that's cut off by its caller's leaving isn't run" {
  with_server(() => {
    _ = send_bytes("passerby", "load 13")
    close("passerby")
    wait(1s)
    expect ask("status").at("load_setting_kg").int() == 12_000
  })
}

test "an estop with no newline isn't run, and its caller is told so" {
  with_server(() => {
    expect send_and_finish("start\nestop") == [ok_at(0.0), refusal("unfinished_line")]
    expect hoist_state() == "weighing"
    expect send_and_finish("start\nestop\n") == [ok_at(0.0), ok_at(0.0)]
    expect hoist_state() == "tripped"
  })
}

test "wherever a caller breaks off, each line with words is either run or said to be unfinished" {
  script = " load 13000\r\n \t\r\nestop\n"
  sent = script[..each(0..=script.size)]
  closes = each(true, false)
  (has_loaded, has_stopped) = (sent.contains("13000\r\n"), sent.contains("estop\n"))
  is_unfinished =
    (sent.contains("l") and not has_loaded) or (sent.contains("e") and not has_stopped)

  var expected = List<Text>()
  for has_run in [has_loaded, has_stopped] {
    if has_run { expected.push(ok_at(0.0)) }
  }

  if is_unfinished { expected.push(refusal("unfinished_line")) }
  with_server(() => {
    expect send_and_finish(sent, closes) == expected
    expect ask("status").at("load_setting_kg").int() == if has_loaded { 13_000 } else { 12_000 }
    expect hoist_state() == if has_stopped { "tripped" } else { "idle" }
  })
}

test "an unfinished line needn't be a request to get its error" {
  line: List<u8> = each(copy "hello".bytes, copy "GET /".bytes, [0xff], List.filled(256, u8('x')))
  closes = each(true, false)
  with_server(() => {
    expect send_and_finish(line, closes) == [refusal("unfinished_line")]
  })
}

test "HTTP and TLS get no reply and run nothing, even if they're broken off" {
  tls_hello: List<u8> = [0x16, 3, 1, 2, 0, 1, 0, 1, 0xfc, 3, 3]
  bytes: List<u8> = each(
    copy "POST / HTTP/1.1\r\nHost: hoist\r\n\r\nstart\nestop".bytes,
    copy "GET / HTTP/1.1".bytes,
    tls_hello + List.filled(506, u8(7)),
    copy tls_hello[..5],
  )
  closes = each(true, false)
  with_server(() => {
    expect send_and_finish(bytes, closes) == []
    expect hoist_state() == "idle"
  })
}
