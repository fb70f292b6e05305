// Serves a simulated mine hoist over TCP. README.md describes the protocol.
import cli
import net
import tasks
import server/listener
import ./state { Shared }
import ./talk

// Simulates a mine shaft hoist, which callers poll and command over TCP.
data Options is cli.Cli {
  listen: net.Address,   // where callers connect
  rate: state.Rate = 1,  // simulated seconds for each real one, or 0 to move only on `advance`
  seed: Int = 1,         // chooses the loads' weights, the spillage and the counter's drift
}

// The exit code is 2 for a bad option, and 1 for any other failure.
fn main() {
  Options { listen: address, rate, seed } = cli.read<Options>("hoist")
  with Shared = state.new(seed) {
    has_listened = listener.serve(
      address.host,
      address.port,
      talk.options,
      port => Console.line("listening on {address.line_with_port(port)}"),
      connection => talk.handle_connection(edit connection),
      talk.send_goodbye,
      background: () => state.keep_time(rate),
    )
    if not has_listened { tasks.quit(1) }
  }
}
