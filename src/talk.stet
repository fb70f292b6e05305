// Handles one connection: it reads each line, parses it, and sends the reply.
import net
import shared_state
import server/listener
import ./protocol
import ./replies
import ./state { Shared }

const max_line_size = 256
const tls_handshake: [u8] = [0x16, 0x03]

pub const options: listener.Options = listener.Options {
  files_per_connection: 0,
  idle_timeout: 10m,
  request_read_timeout: 30s,
  shutdown_timeout: 4s,
}

pub fn handle_connection(edit connection: listener.Connection) {
  loop {
    connection.mark_idle()  // A shutdown doesn't wait for a connection that is between requests.
    line = read_whole_line(edit connection) else {
      connection.send(error_line("unfinished_line"))
      return
    }

    parsed = protocol.parse(line) catch problem {
      connection.send(error_line(problem.name))

      // The caller may be speaking another protocol, so its later lines mustn't run as commands.
      if problem is :unknown_request { return }
      continue
    }

    if parsed is some(request) { connection.send("{respond(request)}\n") }
  }
}

// Returns none if the caller closes or falls silent partway through a request. What it sent is
// never run, since `load 12` may be the start of `load 12000`.
fn read_whole_line(edit connection: listener.Connection) -> List<u8>? {
  connection.read_line(max_line_size) catch reason {
    if reason is :closed | :idle and may_be_request(connection.buffered()) { return none }
    fail reason
  }
}

// The listener discards HTTP and TLS, but only once enough has arrived for it to be sure.
fn may_be_request(unfinished: [u8]) -> Bool {
  is_http_or_tls = unfinished.contains(" HTTP/") or unfinished.starts_with(tls_handshake)
  not protocol.is_blank(unfinished) and not is_http_or_tls
}

fn error_line(reason: Str) -> Text { "{replies.error(reason)}\n" }

fn respond(request: protocol.Request) -> Text {
  match request {
    :query(query) => shared_state.read(Shared, state => replies.answer(state, query))
    :command(command) => shared_state.change(Shared, (state, _) => {
      state.obey(command) catch refusal { return replies.error(refusal.name) }
      replies.done(state)
    })
    :advance(step) => shared_state.change(Shared, (state, _) => {
      state.advance(step)
      replies.done(state)
    })
  }
}

// The listener calls this whenever a connection ends, unless handle_connection returned normally.
pub fn send_goodbye(socket: net.Conn, reason: listener.EndReason) {
  match reason {
    :full => _ = Net.write(socket, error_line("server_full"))
    :too_long => _ = Net.write(socket, error_line("line_too_long"))
    :draining | :idle | :stopped(_) | :closed | :aborted => {}
  }
}
