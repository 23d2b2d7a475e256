// night-market --listen HOST:PORT [--turn-time 3m]
//
// Serves Night Market Grills to players who connect with a plain line-by-line client.

import cli
import net
import tasks
import server/listener
import ./talk
import ./waterfront { Shared }

type TurnTime = Duration where 1s <= it <= 24h

data Options is cli.Cli {
  listen: net.Address,       // where players connect
  turn_time: TurnTime = 3m,  // how long a cook has to divide, to pick or to lay a grill
}

// The exit code is 2 for a bad option, and 1 for any other failure.
fn main() {
  Options { listen: address, turn_time } = cli.read<Options>("night-market")
  with Shared = waterfront.new(turn_time) {
    has_listened = listener.serve(
      address.host,
      address.port,
      talk.options,
      port => Console.line("listening on {address.line_with_port(port)}"),
      connection => talk.handle_connection(edit connection),
      talk.send_goodbye,
      background: waterfront.keep_time,
    )
    if not has_listened { tasks.quit(1) }
  }
}
