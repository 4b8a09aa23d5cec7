// float --listen HOST:PORT [--turn-seconds N]
//
// Serves Keep the Float Upright to players with a plain line-by-line client.

import cli
import net
import server/listener
import ./talk
import ./town { Shared }

type TurnSeconds = Int where 1 <= it <= 600

data Options is cli.Cli {
  listen: net.Address,              // where players connect
  turn_seconds: TurnSeconds = 180,  // how long a turn may last
}

// The exit code is 2 for a bad option, and 1 for any other failure.
fn main() -> u8 { serve(talk.options) }

fn serve(listener_options: listener.Options) -> u8 {
  Options { listen: address, turn_seconds } = cli.read<Options>("float")
  with Shared = town.new(Duration.from_seconds(turn_seconds)) {
    has_listened = listener.serve(
      address.host,
      address.port,
      listener_options,
      port => Console.line("listening on {address.line_with_port(port)}"),
      connection => talk.handle_connection(edit connection),
      talk.send_goodbye,
      background: town.keep_time,
    )
    if not has_listened { return 1 }
  }

  0
}
