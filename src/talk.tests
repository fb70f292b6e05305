import server/scenarios { close, wait, write_bytes }

with scenarios

// The real server takes as many callers as the machine has room for.
fn serve_two_callers() -> u8 {
  with Shared = state.new(1) {
    has_listened = listener.serve(
      "127.0.0.1",
      8090,
      listener.Options { ..options, max_connections: 2 },
      _ => {},
      connection => handle_connection(edit connection),
      send_goodbye,
    )
    if has_listened { 0 } else { 1 }
  }
}

fn is_served(caller: Str) -> Bool {
  write_bytes(caller, "start\n", 1s).bytes().trim_end() == `{"ok":true,"time_s":0.0}`
}

test "a full server tells a new caller so and doesn't run its request, until another leaves" {
  scenarios.run(serve_two_callers, () => {
    expect is_served("driver") and is_served("office")
    reply = write_bytes("latecomer", "estop\n", 1s)
    expect reply.bytes().trim_end() == `{"error":"server_full"}`
    expect reply.is_closed()
    expect is_served("driver")

    for caller in ["latecomer", "office"] { close(caller) }
    wait(1s)
    expect is_served("latecomer")
  })
}
