// The server of Heads Town, Tails Town.

import cli
import net
import shared_state
import tasks
import server/listener
import ./game { Shared }
import ./talk

type Interval = Duration where it > 0s

// Runs a village that splits at each coin toss, for players with a line-by-line client.
data Options is cli.Cli {
  listen: net.Address,   // where players connect
  chime: Interval = 5s,  // the time between chimes of the village clock
}

// The exit code is 2 for a bad option, and 1 for any other failure.
fn main() {
  options = cli.read<Options>("heads-town")
  with Shared = game.new() {
    has_listened = listener.serve(
      options.listen.host,
      options.listen.port,
      talk.options,
      port => Console.line("listening on {options.listen.line_with_port(port)}"),
      connection => talk.handle_connection(edit connection),
      talk.send_goodbye,
      background: () => run_clock(options.chime),
    )
    if not has_listened { tasks.quit(1) }
  }
}

fn run_clock(interval: Duration) {
  while tasks.sleep(interval) is :woke {
    tasks.isolated(
      () => shared_state.change(Shared, (state, tx) => state.chime(edit tx))
    ) catch why {
      Log.line("a chime failed: {why}")
    }
  }
}
