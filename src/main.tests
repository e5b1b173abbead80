// These tests run the real main on a simulated network and clock, so a wait takes no time and a
// race can be repeated.
import tasks
import server/scenarios {
  checkpoint, close, run_command, send_sigterm, wait, write_bytes, write_bytes_until,
}

with scenarios

const ann_rings = "Ann rings the bell.\n"
const bob_rings = "Bob rings the bell.\n"
const no_need_to_ring = "No need: nothing is on its way.\n"
const wilting = "Dong! The chewed cabbages wilt. The vicar says a short word.\n"

const reunion = """
  *** Heads Town and Tails Town match, and become one. Here now: Ann, Bob.
  *** The village is whole again! The mayor looks thoughtfully at the coin.
  For a challenge, try: fair

  """

const four_players: [Str] = ["ann", "bob", "cy", "di"]

// The clock is slow, so that it only chimes when a test waits for it.
fn with_server(max_versions: Int = 4, seed: Str = "1", scenario: fn()) {
  limit = "{max_versions}"
  scenarios.run(
    main,
    settings: [
      "--listen",
      "127.0.0.1:8090",
      "--chime",
      "1m",
      "--seed",
      seed,
      "--max-versions",
      limit,
    ],
    scenario,
  )
}

// Sends a line on the player's connection, which stays open, and returns all that has arrived.
fn send(player: Str, line: Str) -> Text {
  write_bytes(player, "{line}\n", 200ms).bytes().utf8_lossy()
}

fn receive(player: Str) -> Text { write_bytes(player, "", 200ms).bytes().utf8_lossy() }

fn wait_chimes(count: Int) { wait(1m * count) }

// Joins the players in order, and drops what they've been told.
fn join(players: [Str]) {
  for player in players { expect send(player, player).contains("Welcome") }
  for player in players { _ = receive(player) }
}

// With seed 1, Ann lands in Tails Town with an open sluice, and Bob in Heads Town with a lit oven.
fn divide_ann_and_bob() {
  join(["ann", "bob"])
  expect send("ann", "toss").contains("You are in Tails Town, where the sluice is open.")
  expect receive("bob").contains("You are in Heads Town, where the oven is lit.")
}

// Expects the mayor to toss in this player's version at just this many chimes from now.
fn expect_toss_in(count: Int, player: Str) {
  for _ in 1..count { wait_chimes(1) }
  expect not receive(player).contains("tosses the coin")
  wait_chimes(1)
  expect receive(player).contains("tosses the coin")
}

// Has each client send its lines at the same moment, in many orders. Returns their replies.
fn send_at_once(moves: [(Str, Str)]) -> List<Text> {
  simulate(only: [], () => tasks.map(moves, ((client, lines)) => send(client, lines)))
}

// Sends at once, and returns all that each player has heard by the time that everyone is done.
fn race(moves: [(Str, Str)]) -> List<Text> {
  replies = send_at_once(moves)
  List.filled_by(moves.size, at => replies[at] + receive(moves[at].0))
}

// Returns the moves in which all these clients send the same lines.
fn from_each(clients: [Str], lines: Str) -> List<(Str, Str)> {
  clients.map(client => (client, lines))
}

test "players meet, talk and leave" {
  with_server(() => {
    join(["ann"])
    expect send("bob", "bob").starts_with("HEADS TOWN, TAILS TOWN\n")
    expect receive("ann") == "Bob arrives in the village.\n"
    expect send("ann", "say Hello") == "Ann says: Hello\n"
    expect receive("bob") == "Ann says: Hello\n"

    reply = write_bytes("bob", "quit\nsay ghost\n", 1s)
    expect reply.bytes() == "Goodbye.\n" and reply.is_closed()
    expect receive("ann") == "Bob leaves the village.\n"
  })
}

test "a player sees the things and the people at the place where they stand" {
  with_server(() => {
    join(["ann", "bob"])
    expect send("ann", "look").ends_with("wishing well.\n  With you: Bob.\n")
    expect send("ann", "go to the mill") == """
      [The village] You are at the mill, between the millpond and the meadow's ditch.
        The sluice is shut.
        The ducks are on the millpond.
        The ladder is at the mill.
        You could: open sluice, carry ladder to orchard, carry ladder to bakery

      """
    expect send("bob", "look").ends_with("wishing well.\n")
  })
}

test "a player has to be beside a thing to move it, and goes along with it" {
  with_server(() => {
    join(["ann", "bob"])
    expect send("ann", "carry ladder to orchard")
      == "Not from here: the ladder is at the mill. Try: go mill\n"
    _ = send("ann", "go mill")
    news = """
      Ann leans the ladder on an apple tree.
        Children swarm up the ladder: the apple basket will fill in 3 chimes.

      """
    expect send("ann", "carry ladder to orchard") == news
    expect receive("bob") == news
    expect send("ann", "look").starts_with("[The village] You are in the orchard")
    expect send("ann", "carry ladder to orchard") == "No need: the ladder is in the orchard.\n"
  })
}

test "consequences come as the clock chimes" {
  with_server(() => {
    join(["ann"])
    expect send("ann", "almanac").contains(
      "  When the apple basket is full and the oven is lit, a pie will be ready in 4 chimes.\n"
    )
    _ = send("ann", "go mill\nopen sluice")
    wait_chimes(2)
    expect receive("ann") == ""
    expect send("ann", "go meadow").contains("  The meadow will flood in 1 chime.\n")
    wait_chimes(1)
    expect receive("ann") == """
      Dong! The meadow floods.
        There is excited quacking: the ducks will move to the meadow in 2 chimes.
        The goat looks at its wet feet: the goat will bolt to the garden in 3 chimes.

      """
  })
}

test "a toss parts the players, who then see and hear only their own version" {
  with_server(() => {
    join(["ann", "bob"])
    expect send("ann", "toss") == """
      "Will the fair have a baking contest, or a duck race?" asks the mayor, and tosses the coin. The village divides.
      Tails! You are in Tails Town, where the sluice is open.
        Water races down the ditch: the meadow will flood in 3 chimes.
      To become one again, make the villages match. Try: differences, or wish MESSAGE

      """
    expect receive("bob").contains("Heads! You are in Heads Town, where the oven is lit.\n")

    expect send("ann", "say Bob?") == "Ann says: Bob?\n"
    expect not send("ann", "look").contains("Bob")
    expect send("ann", "go mill\ncarry ladder to bakery").contains("The sluice is open.")
    expect send("ann", "toss") == "The mayor is in the square. Try: go square\n"
    expect receive("bob") == ""
    expect send("bob", "go mill")
      .contains("The sluice is shut.\n  The ducks are on the millpond.\n  The ladder")

    wait_chimes(3)
    expect receive("bob") == "Dong! The bees swarm into the square.\n"
    expect receive("ann").starts_with("Dong! The meadow floods.\n")
  })
}

test "of players who ask for a toss at once, only as many as the limit allows get one" {
  with_server(max_versions: 2, () => {
    join(four_players)
    replies = send_at_once(from_each(four_players, "toss"))
    expect replies.count(reply => reply.contains("until some villages merge")) == 3
  })
}

test "a wish at the well reaches every version, wherever its players stand" {
  with_server(() => {
    divide_ann_and_bob()
    _ = send("bob", "go mill")
    expect send("bob", "wish Hello?") == "The well is in the square. Try: go square\n"
    heard = "Ann calls through the well from Tails Town: Open your sluice!\n"
    expect send("ann", "wish Open your sluice!") == heard
    expect receive("bob") == heard
  })
}

test "a version carries on when its last player leaves, and a newcomer moves in" {
  with_server(() => {
    divide_ann_and_bob()
    expect send("bob", "who") == "Heads Town: Bob\nTails Town: Ann\n"
    _ = send("ann", "quit")
    expect send("bob", "who") == "Ann leaves Tails Town.\nHeads Town: Bob\nTails Town: no players\n"
    wait_chimes(3)
    expect send("cy", "cy\ngo meadow").contains("The meadow is flooded.")
  })
}

test "consequences come even while nobody is playing" {
  with_server(() => {
    join(["ann"])
    _ = send("ann", "go mill\nopen sluice\nquit")
    wait_chimes(3)
    expect send("bob", "bob\ngo meadow").contains("The meadow is flooded.")
  })
}

test "the server lists the differences that remain" {
  with_server(() => {
    divide_ann_and_bob()
    wait_chimes(1)
    expect send("bob", "go mill\nopen sluice").ends_with("  Differences left: 3 from Tails Town.\n")
    expect send("ann", "differences") == """
      3 differences from Heads Town (Bob):
        Here the oven is cold. There the oven is lit.
        The meadow will flood: here in 2 chimes, there in 3 chimes.
        The bees will swarm to the square: here not pending, there in 2 chimes.

      """
  })
}

test "players who make their villages match are brought together" {
  with_server(() => {
    divide_ann_and_bob()
    expect not send("ann", "go bakery\nlight oven").contains("***")
    expect send("bob", "go mill\nopen sluice").ends_with(reunion)
    expect receive("ann") == reunion
    expect send("ann", "go mill").contains("With you: Bob.")
    expect send("ann", "diff") == "There is only one village, and it agrees with itself.\n"
  })
}

test "villages that players undo merge once their consequences have run out" {
  with_server(() => {
    divide_ann_and_bob()
    _ = send("ann", "go mill\nshut sluice")
    _ = send("bob", "go bakery\ndouse oven")
    wait_chimes(12)
    _ = send("bob", "go square\ngather bees")
    expect not send("ann", "go garden\nplant cabbages\nlead goat to meadow").contains("***")

    // The goat got at the new cabbages before it was led away.
    wait_chimes(4)
    expect send("ann", "go garden\nplant cabbages").contains("The village is whole again!")
  })
}

test "a player who is left alone can match a village that nobody lives in" {
  with_server(() => {
    divide_ann_and_bob()
    _ = send("ann", "quit")
    wait_chimes(10)
    expect send("bob", "diff").contains("7 differences from Tails Town (no players):")
    _ = send("bob", "go bakery\ndouse oven\ngo square\ngather bees\ngo mill\nopen sluice")
    wait_chimes(9)
    expect not receive("bob").contains("***")
    wait_chimes(1)
    expect receive("bob").contains("The village is whole again!")
  })
}

test "players who finish the match at the same moment merge once" {
  with_server(() => {
    divide_ann_and_bob()
    heard = race([("ann", "go bakery\nlight oven"), ("bob", "go mill\nopen sluice")])
    expect heard.all(it => it.count("Here now: Ann, Bob.") == 1)
  })
}

test "the mayor tosses unasked, less often in a divided village, and pauses at the limit" {
  with_server(max_versions: 3, () => {
    wait_chimes(10)
    join(["ann"])
    wait_chimes(5)
    expect send("ann", "who") == "The village: Ann\n"
    wait_chimes(1)
    expect receive("ann").contains("tosses the coin")

    for _ in 0..47 { wait_chimes(1) }
    expect not receive("ann").contains("tosses the coin")
    wait_chimes(1)
    expect receive("ann").contains("tosses the coin")

    for _ in 0..100 { wait_chimes(1) }
    expect not receive("ann").contains("tosses the coin")
    expect send("ann", "who").lines().size == 3
  })
}

test "the mayor's wait starts again when an action merges two villages" {
  with_server(() => {
    divide_ann_and_bob()
    _ = send("ann", "go bakery\nlight oven")
    _ = send("bob", "go mill\ncarry ladder to bakery\ngo mill\nopen sluice")
    wait_chimes(20)
    expect send("bob", "go bakery\ncarry ladder to mill").contains("The village is whole again!")
    expect_toss_in(6, "bob")
  })
}

test "the mayor's wait starts again when a chime merges two villages" {
  with_server(() => {
    divide_ann_and_bob()
    wait_chimes(1)
    _ = send("ann", "go bakery\nlight oven")
    _ = send("bob", "go mill\nopen sluice")
    wait_chimes(9)
    expect not receive("bob").contains("***")
    wait_chimes(1)
    expect receive("bob").contains("The village is whole again!")
    expect_toss_in(6, "bob")
  })
}

test "the mayor's wait starts again at a toss that a player asks for" {
  with_server(() => {
    join(["ann"])
    wait_chimes(5)
    expect send("ann", "toss").contains("tosses the coin")
    expect_toss_in(48, "ann")
  })
}

test "the mayor's wait starts again while nobody is playing" {
  with_server(() => {
    join(["ann"])
    wait_chimes(4)
    _ = send("ann", "quit")
    wait_chimes(1)
    join(["bob"])
    expect_toss_in(6, "bob")
  })
}

test "opening a fair needs the square, and then a whole village" {
  with_server(() => {
    join(["ann"])
    expect send("ann", "record") == "No fair has been won yet.\n"
    _ = send("ann", "go mill")
    expect send("ann", "fair") == "The mayor is in the square. Try: go square\n"
    _ = send("ann", "go square\ntoss")
    expect send("ann", "fair") == "The village must be whole first. Try: differences\n"
    expect send("ann", "go mill\nfair").ends_with("\nThe mayor is in the square. Try: go square\n")
    expect send("ann", "go square\ntoss").contains("tosses the coin")
  })
}

// With this seed, the first fair asks for a flood.
const flood_seed = "11"

test "a fair opens with its notice and a toss, and the mayor is then busy, even at the limit" {
  with_server(max_versions: each(2, 4), seed: flood_seed, () => {
    join(["ann", "bob"])
    opening = """
      *** Ann opens fair 1.
      Fair 1 closes in 45 chimes. The mayor wants one village, at rest, where:
        the meadow is flooded (not yet)
      "Shall we pay for firewood, or have the vicar's lawn mown?" asks the mayor, and tosses the coin. The village divides.

      """
    expect send("ann", "fair").starts_with("{opening}Heads! You are in Heads Town")
    expect receive("bob").starts_with("{opening}Tails! You are in Tails Town")
    expect send("bob", "who") == "Heads Town: Ann\nTails Town: Bob\n"
    expect send("bob", "toss") == "The mayor is busy with the fair.\n"
    expect send("bob", "go mill\ntoss").ends_with("\nThe mayor is in the square. Try: go square\n")
    expect receive("ann") == ""
  })
}

test "of players who ask for a fair at once, one opens it, and the rest are shown the notice" {
  with_server(() => {
    join(four_players)
    heard = race(from_each(four_players, "fair"))
    expect heard.all(it => it.count("opens fair") == 1 and it.count("tosses the coin") == 1)
    expect heard.sum(it => it.count("Fair 1 closes in 45 chimes.")) == 4 + 3
  })
}

// Ann and Bob open a fair, undo its toss, and open the sluice. This returns just after the flood.
fn flood_at(chime: Int) {
  join(["ann", "bob"])
  _ = send("ann", "fair\ngo bakery\ndouse oven\ngo square")
  _ = send("bob", "go garden\nlead goat to meadow\ngo garden")
  wait_chimes(4)
  _ = send("ann", "gather bees\ngo mill")
  expect send("bob", "plant cabbages").ends_with("The mayor looks thoughtfully at the coin.\n")
  wait_chimes(chime - 7)
  _ = send("ann", "open sluice\ngo square")
  wait_chimes(3)
  expect receive("ann").contains("Dong! The meadow floods.")
  expect not receive("bob").contains("tosses the coin")
}

test "a fair is won once the village is at rest, and the next one is harder" {
  with_server(seed: flood_seed, () => {
    flood_at(20)
    expect send("bob", "fair") == """
      Fair 1 closes in 25 chimes. The mayor wants one village, at rest, where:
        the meadow is flooded (yes)

      """
    wait_chimes(6)
    for player in ["ann", "bob"] { expect not receive(player).contains("***") }
    wait_chimes(1)
    for player in ["ann", "bob"] {
      expect receive(player) == "{wilting}*** Fair 1 is won in 27 chimes!\n"
    }

    expect send("bob", "record") == "Fair 1: 27 chimes (Ann, Bob)\n"
    next = send("ann", "fair")
    expect next.starts_with("*** Ann opens fair 2.\nFair 2 closes in 60 chimes.")
    expect next.count("(not yet)") == 2
  })
}

test "a fair can be won at its last chime, and the mayor's wait then starts again" {
  with_server(seed: flood_seed, () => {
    flood_at(38)
    wait_chimes(6)
    expect send("ann", "fair").contains("\nFair 1 closes in 1 chime. The mayor")
    wait_chimes(1)
    expect receive("ann") == "{wilting}*** Fair 1 is won in 45 chimes!\n"
    expect_toss_in(6, "ann")
  })
}

test "a fair can be won while nobody is playing" {
  with_server(seed: flood_seed, () => {
    flood_at(20)
    for player in ["ann", "bob"] { _ = send(player, "quit") }
    wait_chimes(7)
    expect not send("cy", "cy").contains("Fair")
    expect send("cy", "record") == "Fair 1: 27 chimes (no players)\n"
  })
}

test "a fair closes if the village comes to rest a chime too late, and the level stays" {
  with_server(seed: flood_seed, () => {
    flood_at(39)
    wait_chimes(5)
    expect not receive("ann").contains("***")
    wait_chimes(1)
    expect receive("ann") == "*** Fair 1 has closed, and the mayor is disappointed.\n"
    wait_chimes(1)
    expect receive("ann") == wilting
    expect send("ann", "record") == "No fair has been won yet.\n"
    expect send("ann", "fair").starts_with("*** Ann opens fair 1.\n")
  })
}

test "a fair's time runs while nobody plays, and the mayor only begins to wait when it closes" {
  with_server(seed: flood_seed, () => {
    flood_at(20)
    wait_chimes(7)
    _ = send("bob", "quit")
    expect send("ann", "fair").contains("*** Ann opens fair 2.\n")
    wait_chimes(10)
    _ = send("ann", "quit")
    close("ann")
    wait_chimes(10)
    (welcome, notice) = send("ann", "ann").cut_text("Fair 2 closes in 40 chimes.")
    expect welcome.contains("You are in the square") and notice?.lines().size == 3

    var heard = List<(Int, Text)>()
    for chime in 21..=60 {
      wait_chimes(1)
      news = receive("ann")
      if not news.is_empty() { heard.push((chime, news)) }
    }

    expect heard == [
      (30, "The fair closes in 30 chimes.\n"),
      (45, "The fair closes in 15 chimes.\n"),
      (55, "The fair closes in 5 chimes.\n"),
      (60, "*** Fair 2 has closed, and the mayor is disappointed.\n"),
    ]
    expect send("ann", "who").lines().size == 3
    expect_toss_in(48, "ann")
  })
}

test "ringing the bell needs the square, and then something pending" {
  with_server(() => {
    join(["ann"])
    elsewhere = "The bell is in the square. Try: go square\n"
    expect send("ann", "ring bell") == no_need_to_ring
    expect not send("ann", "look").contains("You could:")
    _ = send("ann", "go mill")
    expect send("ann", "ring bell") == elsewhere
    _ = send("ann", "open sluice")
    expect send("ann", "ring bell") == elsewhere
    expect send("ann", "go meadow").contains("  The meadow will flood in 3 chimes.\n")
  })
}

test "each ring brings a chime's news to the whole village, until nothing is pending" {
  with_server(() => {
    join(["ann"])
    _ = send("ann", "go mill\nopen sluice")
    _ = send("bob", "bob\ngo orchard")
    expect send("ann", "go square").ends_with("\n  You could: ring bell\n")
    for ring in 1..=10 {
      news = match ring {
        3 => """
          Dong! The meadow floods.
            There is excited quacking: the ducks will move to the meadow in 2 chimes.
            The goat looks at its wet feet: the goat will bolt to the garden in 3 chimes.

          """
        5 => "Dong! The ducks sail into the meadow.\n"
        6 => """
          Dong! The goat bolts through the hedge into the garden.
            The goat samples every cabbage: the chewed cabbages will wilt in 4 chimes.

          """
        10 => wilting
        else => ""
      }

      expect send("ann", "ring the bell") == ann_rings + news
      expect receive("bob") == ann_rings + news
    }

    expect send("ann", "ring bell") == no_need_to_ring
    expect receive("bob") == ""
    expect_toss_in(6, "ann")
  })
}

test "rings bake a pie and strand the cat, who can be rescued only with the ladder" {
  with_server(() => {
    join(["ann"])
    _ = send("ann", "go mill\ncarry ladder to orchard\ngo bakery\nlight oven\ngo square")
    expect send("ann", "ring bell\n".repeat(2)) == ann_rings.repeat(2)
    expect send("ann", "ring bell") == """
      Ann rings the bell.
      Dong! The children fill the basket with apples.
      Dong! The bees swarm into the square.
        The baker rolls up her sleeves: a pie will be ready in 4 chimes.

      """
    expect send("ann", "ring bell\n".repeat(3)) == ann_rings.repeat(3)
    expect send("ann", "ring bell")
      == "{ann_rings}Dong! The baker sets a pie on the upstairs windowsill.\n"
    expect send("ann", "ring bell") == no_need_to_ring

    _ = send("ann", "go orchard")
    expect send("ann", "carry ladder to bakery") == """
      Ann leans the ladder on the bakery.
        The cat looks at the pie, and then at the ladder: the cat will get onto the roof in 2 chimes.

      """
    _ = send("ann", "go square")
    expect send("ann", "ring bell") == ann_rings
    expect send("ann", "ring bell") == """
      Ann rings the bell.
      Dong! The cat leaps for the pie, misses, and is stuck on the roof.
        There is alarm on the bakery roof: the pigeons will flee to the garden in 2 chimes.

      """

    _ = send("ann", "go bakery\ncarry ladder to mill\ngo bakery")
    expect send("ann", "rescue cat") == "You can only do that when the ladder is at the bakery.\n"
    _ = send("ann", "go mill\ncarry ladder to bakery")
    expect send("ann", "rescue cat\neat pie") == """
      Ann fetches the cat down, and gets no thanks.
        The cat looks at the pie, and then at the ladder: the cat will get onto the roof in 2 chimes.
      Ann eats the whole pie, for the good of the village.
        The baker rolls up her sleeves: a pie will be ready in 4 chimes.

      """
  })
}

test "the bell is the last thing that a player could do in the square" {
  with_server(() => {
    join(["ann"])
    _ = send("ann", "go bakery\nlight oven\ngo square")
    expect send("ann", "ring bell\n".repeat(3))
      == "{ann_rings.repeat(3)}Dong! The bees swarm into the square.\n"
    expect send("ann", "look").ends_with("\n  You could: gather bees\n")
    expect send("ann", "go mill\nopen sluice\ngo square")
      .ends_with("\n  You could: gather bees, ring bell\n")
  })
}

test "the clock and the mayor keep their times when the bell is rung" {
  settings = ["--listen", "127.0.0.1:8090", "--chime", "5s", "--seed", "1"]
  scenarios.run(main, settings: settings, () => {
    start = Clock.monotonic()
    _ = send("ann", "ann\ngo mill\nopen sluice\ngo square")
    for time in [2s, 3s] {
      wait(start + time - Clock.monotonic())
      expect send("ann", "ring bell") == ann_rings
    }

    for (news, time) in [("The meadow floods.", 5s), ("tosses the coin", 30s)] {
      _ = write_bytes_until("ann", "", 1m, so_far => so_far.bytes().contains(news))
      expect time - 100ms < Clock.monotonic() - start < time + 100ms
    }
  })
}

test "a ring is heard just in its own version, and a merge that it brings restarts the mayor's wait" {
  with_server(() => {
    divide_ann_and_bob()
    _ = send("ann", "go bakery\nlight oven\ngo square")
    wait_chimes(2)
    _ = send("bob", "go mill\nopen sluice\ngo square")
    wait_chimes(1)
    for player in ["ann", "bob"] { _ = receive(player) }

    // Bob's flood is two chimes behind Ann's.
    expect send("bob", "ring bell") == bob_rings
    expect receive("ann") == ""
    heard = send("bob", "ring bell")
    expect heard.starts_with("{bob_rings}Dong! The meadow floods.\n")
    expect heard.ends_with("in 3 chimes.\n{reunion}")
    expect receive("ann") == reunion
    expect_toss_in(6, "ann")
  })
}

test "of players who ring at once, only as many as there are chimes to come are heard" {
  with_server(() => {
    join(four_players)
    _ = send("ann", "go bakery\nlight oven\ngo square")
    heard = race(from_each(four_players, "ring bell"))
    expect heard.all(it => it.count("rings the bell.") == 3 and it.count("Dong!") == 1)
    expect heard.sum(it => it.count(no_need_to_ring)) == 1
  })
}

// Ann opens a fair alone, makes the village whole, and opens the sluice after this many chimes. She
// ends up in the square, with only the flood pending.
fn open_sluice_alone_at(chime: Int) {
  join(["ann"])
  _ = send("ann", "fair\ngo garden\nlead goat to meadow\ngo bakery\nlight oven")
  wait_chimes(4)
  expect send("ann", "go garden\nplant cabbages").contains("The village is whole again!")
  wait_chimes(chime - 4)
  _ = send("ann", "go mill\nopen sluice\ngo square")
}

test "a fair counts each ring, and is won at one" {
  with_server(seed: flood_seed, () => {
    open_sluice_alone_at(17)
    expect send("ann", "ring bell") == ann_rings
    expect send("ann", "fair").starts_with("Fair 1 closes in 27 chimes.")
    for _ in 2..10 { expect not send("ann", "ring bell").contains("***") }
    expect send("ann", "ring bell") == "{ann_rings}{wilting}*** Fair 1 is won in 27 chimes!\n"
    expect send("ann", "record") == "Fair 1: 27 chimes (Ann)\n"
    expect_toss_in(6, "ann")
  })
}

test "rings bring a fair's reminder and its closing" {
  with_server(seed: flood_seed, () => {
    open_sluice_alone_at(36)
    for ring in 1..=10 {
      heard = send("ann", "ring bell")
      match ring {
        4 => expect heard == "{ann_rings}The fair closes in 5 chimes.\n"
        9 => expect heard == "{ann_rings}*** Fair 1 has closed, and the mayor is disappointed.\n"
        10 => expect heard == ann_rings + wilting
        else => expect not heard.lower_ascii().contains("fair")
      }
    }

    expect send("ann", "record") == "No fair has been won yet.\n"
  })
}

test "a fair counts a ring in any version, and none that's refused" {
  with_server(seed: flood_seed, () => {
    join(["ann", "bob"])
    _ = send("ann", "fair")
    _ = send("bob", "ring bell\ngo mill\nring bell")
    expect send("ann", "ring bell\n".repeat(4)).ends_with(no_need_to_ring)
    ring = "A bell rings down the well from Heads Town, and uses one of the fair's chimes.\n"
    expect receive("bob") == ring.repeat(3)
    expect send("bob", "fair").starts_with("Fair 1 closes in 41 chimes.")
    expect send("bob", "go garden").contains("The chewed cabbages will wilt in 3 chimes.")
  })
}

const ring_from_tails =
  "A bell rings down the well from Tails Town, and uses one of the fair's chimes.\n"

// Ann opens a fair, and goes to the mill in Heads Town. Bob rings in Tails Town until it's at rest.
fn ring_four_times_in_tails_town() {
  join(["ann", "bob"])
  expect send("ann", "fair\ngo mill").contains("[Heads Town] You are at the mill")
  expect receive("bob").contains("You are in Tails Town")
  for ring in 1..=4 {
    expect send("bob", "ring bell") == if ring == 4 { bob_rings + wilting } else { bob_rings }
    expect receive("ann") == ring_from_tails
  }
}

test "during a fair, another version is told of a ring, and isn't moved on by it" {
  with_server(seed: flood_seed, () => {
    ring_four_times_in_tails_town()
    expect send("ann", "fair").starts_with("Fair 1 closes in 41 chimes.")
    expect send("ann", "diff").contains("The bees will swarm to the square: here in 3 chimes,")
    expect send("bob", "ring bell") == no_need_to_ring
    expect receive("ann") == ""
  })
}

test "another version is told of a ring before its reminder or closing, and of none after that" {
  with_server(seed: flood_seed, () => {
    ring_four_times_in_tails_town()
    var is_open = false
    for ring in 5..=48 {
      if not send("bob", "look").contains("ring bell") {
        is_open = not is_open
        _ = send("bob", "go mill\n{if is_open { "open" } else { "shut" }} sluice\ngo square")
        wait(1s)
      }

      expect send("bob", "ring bell").starts_with(bob_rings)
      expect receive("ann") == match ring {
        15 | 30 | 40 => "{ring_from_tails}The fair closes in {45 - ring} chimes.\n"
        45 => "{ring_from_tails}*** Fair 1 has closed, and the mayor is disappointed.\n"
        46..=48 => ""
        else => ring_from_tails
      }
    }
  })
}

test "when players in two versions ring at once during a fair, each is told of every ring once" {
  with_server(seed: flood_seed, () => {
    join(four_players)
    _ = send("ann", "fair")
    heard = race(from_each(four_players, "ring bell\n".repeat(3)))

    // Heads Town is at rest after three rings, and Tails Town after four.
    expect heard.all(it => it.count("rings the bell.") + it.count("A bell rings") == 3 + 4)
    expect send("ann", "fair").starts_with("Fair 1 closes in 38 chimes.")
  })
}

test "with no fair on, another version isn't told of a ring" {
  with_server(() => {
    divide_ann_and_bob()
    expect send("ann", "ring bell") == ann_rings
    expect receive("bob") == ""
  })
}

test "a name has to be valid and free, and a dropped connection frees it" {
  with_server(() => {
    join(["ann"])
    expect send("other", "a b").ends_with("A name is 1 to 16 letters. What's your name?\n")
    expect send("other", "ANN") == "That name is taken. What's your name?\n"
    close("ann")
    wait(1s)
    expect send("other", "ann").starts_with("Welcome, Ann.")
  })
}

test "a client can quit at the name prompt, and no player is told" {
  with_server(() => {
    join(["ann", "bob"])
    expect send("other", "\u{200f}ann").ends_with("That name is taken. What's your name?\n")
    refused = write_bytes("other", " QUIT \n", 1s)
    expect refused.bytes() == "Goodbye.\n" and refused.is_closed()

    fresh = write_bytes("new", "quit\n", 1s)
    expect fresh.bytes().ends_with("\nWhat's your name?\nGoodbye.\n") and fresh.is_closed()

    expect receive("bob") == ""
    expect send("ann", "who") == "The village: Ann, Bob\n"
    expect send("quito", "quito").contains("\nWelcome, Quito.")
  })
}

// What a client may send before it quits.
table Earlier | line: Str {
  blank       | ""
  bad_name    | "a b"
  taken_name  | "ann"
  free_name   | "eve"
}

table Padding | text: Str {
  nothing     | ""
  spaces      | "  "
  mark        | "\u{200f}"
}

test "quit ends a connection at any point, however it's typed, and only a player's leaving is told" (
  earlier: [Earlier?; 3],
  capitals: [Bool; 4],
  before: Padding,
  after: Padding,
) {
  word = List.filled_by(4, at => "{(if capitals[at] { "QUIT" } else { "quit" })[at..=at]}").join("")
  with_server(() => {
    join(["ann"])
    _ = receive("client")
    for it in earlier {
      if it is some(sent) { _ = send("client", sent.line) }
    }

    reply = write_bytes("client", "{before.text}{word}{after.text}\nghost\n", 1s)
    expect reply.bytes() == "Goodbye.\n" and reply.is_closed()
    expect receive("ann")
      == if earlier.has(:free_name) {
        "Eve arrives in the village.\nEve leaves the village.\n"
      } else {
        ""
      }
  })
}

test "any other command, or a word like quit, is still a name" {
  name = each("Look", "Help", "Who", "Say", "Fair", "Q", "Qui", "Quits", "Acquit", "Quitquit")
  with_server(() => expect send("client", name).contains("\nWelcome, {name}."))
}

test "of clients that ask for a name at once, one gets it" {
  with_server(() => {
    replies = send_at_once(from_each(["client-0", "client-1", "client-2"], "ann"))
    expect replies.count(reply => reply.contains("Welcome, Ann.")) == 1
    expect replies.count(reply => reply.contains("That name is taken.")) == 2
  })
}

test "a client has a minute to give a name, but a player may stay silent" {
  with_server(() => {
    join(["ann"])
    expect receive("shy").ends_with("What's your name?\n")
    wait(55s)
    expect not write_bytes("shy", "", 200ms).is_closed()
    wait(10s)
    expect write_bytes("shy", "", 200ms).is_closed()

    for _ in 0..24 * 60 { wait_chimes(1) }
    expect send("ann", "say Still here").ends_with("Ann says: Still here\n")
  })
}

test "by default the clock chimes every 5 seconds, and tosses pause at 4 versions" {
  scenarios.run(main, settings: ["--listen", "127.0.0.1:8090", "--seed", "1"], () => {
    join(["ann"])
    wait(28s)
    expect receive("ann") == ""
    wait(2s)
    expect receive("ann").contains("tosses the coin")

    expect send("ann", "toss\n".repeat(15))
      .ends_with("4 versions are enough. The mayor won't toss until some villages merge.\n")
    expect send("ann", "who").lines().size == 4
  })
}

test "a server that's given a bad option, or no address, names the option and exits with 2" {
  (arguments, option) = each(
    ("--listen 127.0.0.1:8091 --max-versions 1", "--max-versions"),
    ("--listen 127.0.0.1:8091 --max-versions 17", "--max-versions"),
    ("--listen 127.0.0.1:8091 --chime 0s", "--chime"),
    ("", "--listen"),
  )
  with_server(() => {
    ending = run_command(arguments)
    expect ending.exit_code == 2 and ending.stderr.starts_with("error: {option} ")
  })
}

test "a server whose port is in use exits with 1" {
  with_server(() => {
    join(["ann"])
    expect run_command("--listen 127.0.0.1:8090").exit_code == 1
  })
}

test "help lists the commands" {
  with_server(() => {
    join(["ann"])
    expect send("ann", "help").lines().map(line => "{line.cut(' ').0}") == [
      "look", "go", "differences", "say", "wish", "who", "ring", "toss", "fair", "record",
      "almanac", "quit",
    ]
    expect send("ann", "help")
      .contains("\ngo PLACE       walk to the square, mill, meadow, garden, orchard or bakery\n")
  })
}

test "d is short for differences, but go needs just one place, and quit takes no other word" {
  with_server(() => {
    join(["ann"])
    expect send("ann", "d") == "There is only one village, and it agrees with itself.\n"
    for line in ["go", "go mill now"] {
      expect send("ann", line)
        == "You can go to the square, mill, meadow, garden, orchard or bakery.\n"
    }

    expect send("ann", "quit now") == "Nobody here knows how to do that. Try: look, or help\n"
    expect send("ann", "who") == "The village: Ann\n"
  })
}

test "a tab is blank by itself but refused in a message, and a wish needs a message before a well" {
  with_server(() => {
    join(["ann"])
    expect send("ann", "\t") == ""
    expect send("ann", "say a\tb") == "Please use plain text.\n"
    _ = send("ann", "go mill")
    expect send("ann", "wish") == "Put your message after that word.\n"
  })
}

test "a mistake gets advice, and an overlong line ends the connection" {
  with_server(() => {
    join(["ann"])
    expect send("ann", "") == ""
    expect send("ann", "dance") == "Nobody here knows how to do that. Try: look, or help\n"
    expect send("ann", "say \x1b[2J") == "Please use plain text.\n"
    expect send("ann", "say {"a".repeat(508)}") == "Ann says: {"a".repeat(508)}\n"

    reply = write_bytes("ann", "say {"a".repeat(509)}\n", 1s)
    expect reply.bytes() == "That line is too long. Goodbye.\n" and reply.is_closed()
  })
}

test "a direction control is left out of a command, and other controls and bad UTF-8 are refused" {
  with_server(() => {
    join(["ann"])
    expect send("ann", "say שלום\u{200f}") == "Ann says: שלום\n"
    expect send("ann", "say a\u{202e}b") == "Ann says: ab\n"
    expect send("ann", "\u{200e}look").starts_with("[The village] You are in the square")
    expect send("ann", "say \u{200f}") == "Put your message after that word.\n"
    expect send("ann", "\u{200f}") == ""
    expect send("ann", "say a\x1bb") == "Please use plain text.\n"

    // Without the mark in their midst, these bytes would be another one.
    split_mark = concat(["say a", [0xe2, 0x80], "\u{200f}", [0x8f], "\n"])
    expect write_bytes("ann", split_mark, 200ms).bytes() == "Please use plain text.\n"
  })
}

test "a direction control is left out of a name" {
  with_server(() => {
    join(["ann"])
    expect send("bob", "Bob\u{200e}").contains("\nWelcome, Bob.")
    expect send("other", "\u{200f}ann").ends_with("\nThat name is taken. What's your name?\n")
  })
}

test "direction controls count toward a line's length, and a line of them takes no turn" {
  with_server(() => {
    join(["ann"])
    expect send("ann", "{"\u{200f}\n".repeat(100)}say hi") == "Ann says: hi\n"
    expect send("ann", "say {"a".repeat(505)}\u{200f}") == "Ann says: {"a".repeat(505)}\n"

    reply = write_bytes("ann", "say {"a".repeat(506)}\u{200f}\n", 1s)
    expect reply.bytes() == "That line is too long. Goodbye.\n" and reply.is_closed()
  })
}

const direction_controls =
  "\u{61c}\u{200e}\u{200f}\u{202a}\u{202b}\u{202c}\u{202d}\u{202e}\u{2066}\u{2067}\u{2068}\u{2069}"

table Plain | line: Str {
  empty     | ""
  spaces    | " \t "
  name      | " ann "
  taken     | "BOB"
  walk      | "go to the mill"
  talk      | "say  שלום é "
  wish      | "wish مرحبا"
  wordless  | "say "
  escape    | "say a\x1bb"
  separator | "wish a\u{2028}b"
  quit      | "quit"
}

// Each mark is a place in the line, and one of the direction controls.
data Pasted { plain: Plain, marks: [(u8, u8); 3] }

fn Pasted.line(self) -> Text {
  controls = direction_controls.char_list()
  var chars = @plain.line.char_list()
  for (at, which) in @marks {
    chars.insert(Int(at) % (chars.size + 1), controls[Int(which) % controls.size])
  }

  Text.from_chars(chars)
}

// Returns all that a new client and Bob read, while the client sends these lines. After two
// of them it gives a good name, so that the rest are commands.
fn transcript(lines: [Text]) -> Text {
  var heard = ""
  with_server(() => {
    join(["bob"])
    for line in lines[..2] + ["cy"] + lines[2..] {
      heard.add(send("client", line) + receive("bob"))
    }
  })

  heard
}

test "direction controls make no difference to any line, and nobody is sent a control" (
  lines: [Pasted; 6],
) {
  heard = transcript(lines.map(it => it.line()))
  expect heard == transcript(lines.map(it => "{it.plain.line}"))
  expect heard.char_list().all(char => char == '\n' or not char.is_unsafe_to_print())
}

test "a flood of commands is slowed to five a second, and none is lost" {
  with_server(() => {
    join(["ann", "bob"])
    wait(4s)
    _ = send("ann", "say hi\n".repeat(100))
    wait(10s)
    early = receive("bob").lines().size
    expect 70 <= early <= 72
    wait(10s)
    expect early + receive("bob").lines().size == 100
  })
}

test "a player who quits and comes back doesn't get another burst" {
  with_server(() => {
    join(["bob"])
    start = Clock.monotonic()
    for _ in 0..5 {
      _ = write_bytes_until("eve", "eve\n{"say hi\n".repeat(18)}quit\n", 1m, it => it.is_closed())
      close("eve")
    }

    allowed = 20 + (Clock.monotonic() - start).ms() / 200
    expect receive("bob").count("Eve says: hi") == 90
    expect 90 <= allowed
  })
}

type Repeats = Int where 0 <= it <= 30
type Ending = quit | overlong_line | hang_up

// A client joins this many times, and says this many lines each time.
data Visits { times: Repeats, lines: Repeats, ending: Ending }

// Has a client come, talk and go. Returns what Bob heard, if it took that to tell that they'd gone.
fn visit(name: Str, lines: Int, ending: Ending) -> Text {
  last_line = match ending {
    :quit => "quit\n"
    :overlong_line => "{"a".repeat(600)}\n"
    :hang_up => ""
  }

  _ = write_bytes_until("visitor", "{name}\n{"say psst\n".repeat(lines)}{last_line}", 1m, it => {
    it.is_closed() or (ending is :hang_up and it.bytes().contains("Welcome"))
  })

  close("visitor")
  if ending is not :hang_up { return "" }
  write_bytes_until("bob", "", 1m, it => it.bytes().contains("{name} leaves")).bytes().utf8_lossy()
}

test "one client at a time keeps to the pace, however it comes and goes" (plan: [Visits; 2]) {
  with_server(() => {
    join(["bob"])
    start = Clock.monotonic()
    var heard = ""
    for at, visits in plan {
      for _ in 0..visits.times {
        heard.add(visit(if at == 0 { "Eve" } else { "Ivy" }, visits.lines, visits.ending))
      }
    }

    allowed = 20 + (Clock.monotonic() - start).ms() / 200
    heard.add(receive("bob"))
    expect heard.count("arrives") == plan.sum(visits => visits.times)
    expect heard.count("arrives") + heard.count("psst") <= allowed
  })
}

// Returns a different name for each number from 0 to 255.
fn guest_name(number: Int) -> Text {
  letters = "abcdefghijklmnop"
  "guest{letters[number / 16..][..1]}{letters[number % 16..][..1]}"
}

// Returns the names of the crowd, once each of its 60 players has a full burst in hand.
fn join_crowd_and_ann() -> List<Text> {
  crowd = List.filled_by(60, number => guest_name(number))
  for player in crowd { expect send(player, player).contains("Welcome") }
  join(["ann"])
  wait(4s)
  crowd
}

test "a player who keeps reading isn't dropped when a crowd speaks while she waits for a turn" {
  with_server(() => {
    crowd = join_crowd_and_ann()
    _ = send("ann", "go mill\n".repeat(30))

    wishes = "wish {"w".repeat(507)}\n".repeat(20)
    speakers = crowd + ["ann"]
    replies = tasks.map(
      speakers,
      player => write_bytes(player, if player == "ann" { "" } else { wishes[..] }, 1s),
    )
    heard = replies[crowd.size].bytes().utf8_lossy()
    expect not heard.contains("You fell too far behind.")
    expect heard.count("calls through the well") == crowd.size * 20
  })
}

test "a player who quits while far behind is sent it all, and does nothing more" {
  with_server(() => {
    crowd = join_crowd_and_ann()
    _ = send("ann", "{"go mill\n".repeat(20)}quit\nsay ghost\n")
    wishes = "wish {"w".repeat(507)}\n".repeat(20)
    _ = tasks.map(crowd, player => write_bytes(player, wishes, 1s))

    wait(4s)
    reply = write_bytes("ann", "", 1s)
    expect reply.bytes().utf8_lossy().count("calls through the well") == crowd.size * 20
    expect reply.bytes().ends_with("Goodbye.\n") and reply.is_closed()
    expect receive(crowd[0]) == "Ann leaves the village.\n"
  })
}

table Typed | line: Str {
  look      | "look"
  talk      | "say hi"
  action    | "gather bees"
  toss      | "toss"
  mistake   | "dance"
  blank     | ""
}

type Millis = Int where 0 <= it <= 1000

// So only a player's own slowness in reading can put them behind.
test "a player is sent news at once, whatever she has typed ahead" (
  typed: [(Typed, Repeats); 3],
  pause: Millis,
) {
  with_server(() => {
    join(["ann", "bob"])
    _ = write_bytes("ann", typed.map(((it, count)) => "{it.line}\n".repeat(count)).join(""), 0s)
    wait(Duration.from_ms(pause))
    (_, reply) = tasks.all(
      () => send("bob", "wish psst"),
      () => write_bytes_until("ann", "", 10ms, so_far => so_far.bytes().contains("psst")),
    )
    expect reply.bytes().contains("psst")
  })
}

test "a player who stops reading is dropped, and holds up nobody" {
  with_server(() => {
    join(["ann", "bob"])
    var heard = ""
    for _ in 0..70 {
      heard.add(send("ann", "say {"a".repeat(500)}\n".repeat(5)))
      wait(1s)
    }

    wait(1m)
    heard.add(receive("ann"))
    expect heard.count("Ann says:") == 350
    expect heard.contains("Bob leaves the village.")
  })
}

test "a web page can't post its way into the game" {
  with_server(() => {
    join(["ann"])
    expect write_bytes("page", "POST / HTTP/1.1\r\nHost: a\r\n\r\neve\nsay hi\n", 1s).is_closed()
    expect receive("ann") == ""
  })
}

test "a shutdown says goodbye, and doesn't wait for an idle player" {
  with_server(() => {
    join(["ann"])
    since = checkpoint()
    send_sigterm()
    expect since.exit_codes() == [0]
    expect checkpoint().at - since.at < 3000
    expect receive("ann") == "The server is closing. Goodbye.\n"
  })
}

test "a shutdown says goodbye to a player who is waiting for a turn" {
  with_server(() => {
    join(["ann"])
    _ = send("ann", "say hi\n".repeat(100))
    since = checkpoint()
    send_sigterm()
    expect since.exit_codes() == [0]
    expect checkpoint().at - since.at < 3000
    expect receive("ann").ends_with("The server is closing. Goodbye.\n")
  })
}
