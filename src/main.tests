// These tests run the real main on a simulated network and clock.
import server/scenarios { checkpoint, send_sigterm, write_bytes }

with scenarios

fn with_server(scenario: fn()) {
  scenarios.run(main, settings: ["--listen", "127.0.0.1:8090"], scenario)
}

// Sends a request on the named connection, which stays open, and returns the reply.
fn send(connection: Str, request: Str) -> Text {
  write_bytes(connection, "{request}\n", 1s).bytes().utf8_lossy().trim_end()
}

test "a caller can ask for the speed limit at a depth, even after a bad argument" {
  with_server(() => {
    expect send("office", "limit 5000") == `{"error":"bad_argument"}`
    expect send("office", "limit 47") == `{"depth_m":47.000,"limit_mps":8.000}`
  })
}

test "a line that isn't a request closes the connection, and the lines after it aren't run" {
  with_server(() => {
    reply = write_bytes("stranger", "hello\nlimit 47\n", 1s)
    expect reply.bytes().trim_end() == `{"error":"unknown_request"}`
    expect reply.is_closed()
  })
}

test "a line may have 256 bytes, and no more" {
  with_server(() => {
    expect send("office", "limit 0".pad_end(256)) == `{"depth_m":0.000,"limit_mps":1.000}`
    expect send("office", "limit 0".pad_end(257)) == `{"error":"line_too_long"}`
  })
}

test "a shutdown doesn't wait for an idle caller" {
  with_server(() => {
    _ = send("office", "limit 0")
    since = checkpoint()
    send_sigterm()
    expect since.exit_codes() == [0]
    elapsed_ms = checkpoint().at - since.at
    expect elapsed_ms < 1000
  })
}
