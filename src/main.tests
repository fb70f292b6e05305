// These tests run the real main on a simulated network and clock.
import json
import tasks
import server/scenarios { checkpoint, close, move_clock, send_sigterm, wait, write_bytes }

with scenarios

fn with_server_at_rate(rate: Int, scenario: fn()) {
  scenarios.run(main, settings: ["--listen", "127.0.0.1:8090", "--rate", "{rate}"], scenario)
}

// The hoist's time only moves on `advance`.
fn with_server(scenario: fn()) { with_server_at_rate(0, scenario) }

// Sends a request on the named connection, which stays open, and returns the reply.
fn send(connection: Str, request: Str) -> Text {
  write_bytes(connection, "{request}\n", 1s).bytes().utf8_lossy().trim_end()
}

fn command(requests: [Str]) {
  for request in requests { expect send("driver", request).starts_with(`{"ok":true,`) }
}

fn ask(query: Str) -> json.Tree { json.parse(send("office", query)).root().tree() }

test "one caller starts the hoist, and another sees the ore rise and arrive" {
  with_server(() => {
    expect ask("status").at("state").text() == "idle"
    command(["load 10000", "start", "advance 60"])
    status = ask("status")
    load = status.at("a").at("aboard_kg").int()
    expect status.at("state").text() == "winding"
    expect status.at("speed_mps").float() == -11.99
    expect 9600 < load <= 10_300

    command(["advance 120"])
    production = ask("production")
    expect production.at("delivered_kg").int() == load
    expect production.at("delivered_t").float() == F64(load) / 1000.0

    page = ask("cycles")
    cycle = page.at("cycles").item(0)
    expect cycle.at("delivered_kg").int() == load
    expect cycle.at("cycle_s").float() == production.at("last_cycle_s").float()
    expect send("office", "cycles 1") == `{"total":1,"cycles":[]}`
  })
}

test "an emergency stop outlasts its caller, and refuses a start until it's reset" {
  with_server(() => {
    command(["start", "advance 60"])
    expect send("passerby", "estop") == `{"ok":true,"time_s":60.0}`
    close("passerby")
    expect send("driver", "reset") == `{"error":"still_moving"}`
    command(["advance 4"])
    expect send("driver", "start") == `{"error":"tripped"}`
    expect ask("status").at("trip").text() == "operator"

    command(["reset", "start", "advance 10", "stop"])
    expect ask("status").at("state").text() == "stopping"
    expect ask("trips").at("trips").item(0).at("cause").text() == "operator"
    expect send("office", "trips 1") == `{"total":1,"trips":[]}`
  })
}

test "a caller can cause a failure, and the office is told why the hoist stopped" {
  with_server(() => {
    command(["start", "advance 60", "fault stuck_drive on", "fault stuck_drive on", "advance 120"])
    expect send("office", "status").contains(`"faults":["stuck_drive"]`)
    expect ask("trips").at("trips").item(0).at("cause").text() == "too_fast_to_stop"

    command(["fault stuck_drive off", "reset", "start", "advance 60"])
    expect ask("production").at("cycles").int() == 1
    expect ask("production").at("trips").int() == 1
  })
}

test "when a start and an emergency stop arrive together, the brake stays on" {
  with_server(() => {
    _ = simulate(only: [], () => tasks.map(["start", "estop"], request => send(request, request)))
    command(["advance 60"])
    expect ask("status").at("state").text() == "tripped"
    expect ask("status").at("a").at("depth_m").float() == 1200.0
  })
}

test "callers that advance time together each get their own step" {
  with_server(() => {
    answers = simulate(only: [], () => tasks.map_index(3, i => send("caller-{i}", "advance 1")))
    expect answers.sorted() == [1, 2, 3].map(time => "\{\"ok\":true,\"time_s\":{time}.0}")
  })
}

test "time passes by itself at the chosen rate, even if the date is changed" {
  rate = each(0, 1, 60)
  with_server_at_rate(rate, () => {
    move_clock(-1h)
    wait(10s)
    time = ask("status").at("time_s").float()
    expect F64(rate) * 9.8 <= time <= F64(rate) * 10.2
  })
}

test "a caller can ask for the speed limit at a depth, even after a bad argument" {
  with_server(() => {
    expect send("office", "limit 5000") == `{"error":"bad_argument"}`
    expect send("office", "limit 47") == `{"depth_m":47.000,"limit_mps":8.000}`
  })
}

test "a line that isn't a request closes the connection, and the lines after it aren't run" {
  with_server(() => {
    reply = write_bytes("stranger", "hello\nlimit 47\n", 1s)
    expect reply.bytes().trim_end() == `{"error":"unknown_request"}`
    expect reply.is_closed()
  })
}

test "a line may have 256 bytes, and no more" {
  with_server(() => {
    expect send("office", "limit 0".pad_end(256)) == `{"depth_m":0.000,"limit_mps":1.000}`
    expect send("office", "limit 0".pad_end(257)) == `{"error":"line_too_long"}`
  })
}

test "a shutdown doesn't wait for an idle caller" {
  with_server(() => {
    _ = send("office", "limit 0")
    since = checkpoint()
    send_sigterm()
    expect since.exit_codes() == [0]
    elapsed_ms = checkpoint().at - since.at
    expect elapsed_ms < 1000
  })
}
