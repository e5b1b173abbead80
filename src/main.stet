// The server of Heads Town, Tails Town.

import cli
import net
import shared_state
import tasks
import server/listener
import ./game { Shared }
import ./pace { Allowances, Pace }
import ./talk
import ./world { VersionLimit }

type Interval = Duration where it > 0s

// Runs a village that splits at each coin toss, for players with a line-by-line client.
// Its players have to trust each other. To win alone, a player needs a chime of 0.4s or longer.
data Options is cli.Cli {
  listen: net.Address,             // where players connect
  chime: Interval = 5s,            // the time between chimes of the village clock
  max_versions: VersionLimit = 4,  // tosses pause while there are this many versions
  seed: u64?,                      // makes the mayor's luck repeat from one run to the next
}

// The exit code is 2 for a bad option, and 1 for any other failure.
fn main() {
  options = cli.read<Options>("heads-town")
  seed = options.seed else Random.bytes(8).load_le64(0)
  with Shared = game.new(options.max_versions, seed), Pace = Allowances() {
    has_listened = listener.serve(
      options.listen.host,
      options.listen.port,
      talk.options,
      port => Console.line("listening on {options.listen.line_with_port(port)}"),
      connection => talk.handle_connection(edit connection),
      talk.send_goodbye,
      background: () => run_clock(options.chime),
    )
    if not has_listened { tasks.quit(1) }
  }
}

fn run_clock(interval: Duration) {
  while tasks.sleep(interval) is :woke {
    tasks.isolated(
      () => shared_state.change(Shared, (state, tx) => state.chime(edit tx))
    ) catch why {
      Log.line("a chime failed: {why}")
    }
  }
}
