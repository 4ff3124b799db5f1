// relay --listen HOST:PORT
//
// Keeps one operator linked to a satellite through a succession of volunteer stations.
// OPERATOR_TOKEN holds the operator's token, and STATION_TOKENS holds `name:token` pairs.

import cli
import net
import system
import tasks
import server/config
import server/listener
import ./access
import ./relay { Shared }
import ./talk

data Options is cli.Cli {
  listen: net.Address,              // where stations and the operator connect
  station_timeout: Duration = 30s,  // how long a station may be silent before it's dropped
}

// The exit code is 2 for a bad option or setting, and 1 for any other failure.
fn main() {
  system.private_file_modes()
  options = cli.read<Options>("relay")
  if options.station_timeout <= 0s {
    fail config.invalid("--station-timeout", "has to be over 0s")
  }

  tokens = access.read_tokens()
  with Shared = relay.new() {
    has_listened = listener.serve(
      options.listen.host,
      options.listen.port,
      talk.listener_options(options.station_timeout),
      port => Console.line("listening on {options.listen.line_with_port(port)}"),
      connection => talk.handle_connection(edit connection, tokens),
      talk.send_goodbye,
    )
    if not has_listened { tasks.quit(1) }
  }
}
