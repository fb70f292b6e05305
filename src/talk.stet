// Handles one connection: it reads each line, parses it, and sends the reply.
import net
import shared_state
import server/listener
import ./protocol
import ./replies
import ./state { Shared }

const max_line_size = 256

pub const options: listener.Options = listener.Options {
  files_per_connection: 0,
  idle_timeout: 10m,
  request_read_timeout: 30s,
  shutdown_timeout: 4s,
}

pub fn handle_connection(edit connection: listener.Connection) {
  loop {
    connection.mark_idle()  // A shutdown doesn't wait for a connection that is between requests.
    line = connection.read_line(max_line_size)
    if protocol.is_blank(line) { continue }

    request = protocol.parse(line) catch problem {
      connection.send("{replies.error(problem.name)}\n")

      // The caller may be speaking another protocol, so its later lines mustn't run as commands.
      if problem is :unknown_request { return }
      continue
    }

    connection.send("{respond(request)}\n")
  }
}

fn respond(request: protocol.Request) -> Text {
  match request {
    :query(query) => shared_state.read(Shared, state => replies.answer(state, query))
    :command(command) => shared_state.change(Shared, (state, _) => {
      state.obey(command) catch refusal { return replies.error(refusal.name) }
      replies.done(state)
    })
    :advance(step) => shared_state.change(Shared, (state, _) => {
      state.advance(step)
      replies.done(state)
    })
  }
}

// The listener calls this whenever a connection ends, unless handle_connection returned normally.
pub fn send_goodbye(socket: net.Conn, reason: listener.EndReason) {
  match reason {
    :full => _ = Net.write(socket, "{replies.error("server_full")}\n")
    :too_long => _ = Net.write(socket, "{replies.error("line_too_long")}\n")
    :draining | :idle | :stopped(_) | :closed | :aborted => {}
  }
}
