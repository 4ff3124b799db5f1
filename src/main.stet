// relay --listen HOST:PORT
//
// Keeps one operator linked to a satellite through a succession of volunteer stations.
// OPERATOR_TOKEN holds the operator's token, and STATION_TOKENS holds `name:token` pairs.

import cli
import net
import system
import tasks
import server/config
import server/listener
import ./access
import ./crowd
import ./lifetime
import ./protocol
import ./radio { BitRate, Radio }
import ./relay { Shared }
import ./right
import ./talk
import ./timer

// Every sign-in and every request goes through the function whose claims cover it.
claim never uses relay.Relay.sign_in_operator except [talk.sign_in]
claim never uses relay.Relay.sign_in_station except [talk.sign_in]
claim never uses relay.Relay.handle except [talk.answer]

// A stopping relay has freed its port, and the next one may be running. So a turn or a slot only
// comes from these functions, each of which claims to see first that SIGTERM hasn't come.
claim never uses right.Right.grant except [talk.sign_in, talk.sign_out, talk.answer, timer.run]
claim never uses right.Right.book except [talk.answer, timer.run]

// Nothing else moves RUN or the wait at the start.
claim never uses relay.Relay.start_at except [lifetime.start]

data Options is cli.Cli {
  listen: net.Address,              // where stations and the operator connect
  gap: Duration = 2s,               // the silence at each handover
  horizon: Duration = 10s,          // how far ahead a command may be booked
  bit_rate: BitRate = 1200,         // the uplink's bits each second
  overhead: Duration = 300ms,       // the airtime that each command needs beyond its own bits
  lead: Duration = 250ms,           // the time allowed for a command to reach the station
  station_timeout: Duration = 30s,  // how long a station may be silent before it's dropped
}

// The exit code is 2 for a bad option or setting, and 1 for any other failure.
fn main() {
  system.private_file_modes()
  options = cli.read<Options>("relay")
  if options.station_timeout <= 0s {
    fail config.invalid("--station-timeout", "has to be over 0s")
  }

  gap = milliseconds("--gap", options.gap)
  radio = Radio {
    bit_rate: options.bit_rate,
    overhead: milliseconds("--overhead", options.overhead),
    lead: milliseconds("--lead", options.lead),
  }

  least_horizon = radio.lead + radio.airtime(protocol.max_payload_size)
  if options.horizon.ms() < least_horizon {
    fail config.invalid(
      "--horizon",
      "has to be at least {least_horizon}ms, for the largest command",
    )
  }

  horizon = milliseconds("--horizon", options.horizon)
  tokens = access.read_tokens()
  with Shared = relay.new(lifetime.now(), gap, horizon, radio, tokens.station_names()),
      crowd.Line = crowd.new_line() {
    has_listened = listener.serve(
      options.listen.host,
      options.listen.port,
      talk.options,
      port => {
        lifetime.start()
        Console.line("listening on {options.listen.line_with_port(port)}")
      },
      connection => talk.handle_connection(edit connection, tokens, options.station_timeout),
      talk.send_goodbye,
      background: () => { _ = tasks.all(timer.run, lifetime.wake_sessions_at_sigterm) },
    )
    if not has_listened { tasks.quit(1) }
  }
}

fn milliseconds(flag: Literal, duration: Duration) -> Size {
  if Size.of(duration.ms()) is some(ms) and Duration.from_ms(ms) == duration { return ms }
  fail config.invalid(flag, "has to be a whole number of milliseconds, and not negative")
}
