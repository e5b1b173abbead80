// A scene runs the real main on a simulated network and clock, so a wait takes no time and a race
// can be repeated. This file has what all scenes share, and those of starting and stopping. The
// rest are in scenes/, with a file for each subject.
import tasks
import server/scenarios { checkpoint, run_command, send_sigterm, wait, write_bytes }

with scenarios

// ## What several scenes expect to read

pub const ann_rings = "Ann rings the bell.\n"
pub const bob_rings = "Bob rings the bell.\n"
pub const no_need_to_ring = "No need: nothing is on its way.\n"
pub const wilting = "Dong! The chewed cabbages wilt. The vicar says a short word.\n"

pub const reunion = """
  *** Heads Town and Tails Town match, and become one. Here now: Ann, Bob.
  *** The village is whole again! The mayor looks thoughtfully at the coin.
  For a challenge, try: fair

  """

// ## Helpers

pub const four_players: [Str] = ["ann", "bob", "cy", "di"]

pub fn with_options(options: List<Text>, scenario: fn()) {
  scenarios.run(main, settings: ["--listen", "127.0.0.1:8090"] + options, scenario)
}

// The clock is slow, so that it only chimes when a test waits for it.
pub fn with_server(max_versions: Int = 4, seed: Str = "1", scenario: fn()) {
  with_options(["--chime", "1m", "--seed", seed, "--max-versions", "{max_versions}"], scenario)
}

// Sends a line on the player's connection, which stays open, and returns all that has arrived.
pub fn send(player: Str, line: Str) -> Text {
  write_bytes(player, "{line}\n", 200ms).bytes().utf8_lossy()
}

pub fn receive(player: Str) -> Text { write_bytes(player, "", 200ms).bytes().utf8_lossy() }

pub fn wait_chimes(count: Int) { wait(1m * count) }

// Joins the players in order, and drops what they've been told.
pub fn join(players: [Str]) {
  for player in players { expect send(player, player).contains("Welcome") }
  for player in players { _ = receive(player) }
}

// With seed 1, Ann lands in Tails Town with an open sluice, and Bob in Heads Town with a lit oven.
pub fn divide_ann_and_bob() {
  join(["ann", "bob"])
  expect send("ann", "toss").contains("You are in Tails Town, where the sluice is open.")
  expect receive("bob").contains("You are in Heads Town, where the oven is lit.")
}

// Expects the mayor to toss in this player's version at just this many chimes from now.
pub fn expect_toss_in(count: Int, player: Str) {
  for _ in 1..count { wait_chimes(1) }
  expect not receive(player).contains("tosses the coin")
  wait_chimes(1)
  expect receive(player).contains("tosses the coin")
}

// Has each client send its lines at the same moment, in many orders. Returns their replies.
pub fn send_at_once(moves: [(Str, Str)]) -> List<Text> {
  simulate(only: [], () => tasks.map(moves, ((client, lines)) => send(client, lines)))
}

// Sends at once, and returns all that each player has heard by the time that everyone is done.
pub fn race(moves: [(Str, Str)]) -> List<Text> {
  replies = send_at_once(moves)
  List.filled_by(moves.size, at => replies[at] + receive(moves[at].0))
}

// Returns the moves in which all these clients send the same lines.
pub fn from_each(clients: [Str], lines: Str) -> List<(Str, Str)> {
  clients.map(client => (client, lines))
}

// ## Starting and stopping

test "by default the clock chimes every 5 seconds, and tosses pause at 4 versions" {
  with_options(["--seed", "1"], () => {
    join(["ann"])
    wait(28s)
    expect receive("ann") == ""
    wait(2s)
    expect receive("ann").contains("tosses the coin")

    expect send("ann", "toss\n".repeat(15))
      .ends_with("4 versions are enough. The mayor won't toss until some villages merge.\n")
    expect send("ann", "who").lines().size == 4
  })
}

test "a server that's given a bad option, or no address, names the option and exits with 2" {
  (arguments, option) = each(
    ("--listen 127.0.0.1:8091 --max-versions 1", "--max-versions"),
    ("--listen 127.0.0.1:8091 --max-versions 17", "--max-versions"),
    ("--listen 127.0.0.1:8091 --chime 0s", "--chime"),
    ("", "--listen"),
  )
  with_server(() => {
    ending = run_command(arguments)
    expect ending.exit_code == 2 and ending.stderr.starts_with("error: {option} ")
  })
}

test "a server whose port is in use exits with 1" {
  with_server(() => {
    join(["ann"])
    expect run_command("--listen 127.0.0.1:8090").exit_code == 1
  })
}

test "a shutdown says goodbye, and doesn't wait for an idle player" {
  with_server(() => {
    join(["ann"])
    since = checkpoint()
    send_sigterm()
    expect since.exit_codes() == [0]
    expect checkpoint().at - since.at < 3000
    expect receive("ann") == "The server is closing. Goodbye.\n"
  })
}

test "a shutdown says goodbye to a player who is waiting for a turn" {
  with_server(() => {
    join(["ann"])
    _ = send("ann", "say hi\n".repeat(100))
    since = checkpoint()
    send_sigterm()
    expect since.exit_codes() == [0]
    expect checkpoint().at - since.at < 3000
    expect receive("ann").ends_with("The server is closing. Goodbye.\n")
  })
}
