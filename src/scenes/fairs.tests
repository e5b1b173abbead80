// Fairs, from their opening to their end, and the bell during one.
import server/scenarios { close, wait }
import ../main {
  ann_rings, bob_rings, expect_toss_in, four_players, from_each, join, no_need_to_ring, race,
  receive, send, wait_chimes, wilting, with_server,
}

with scenarios

// With this seed, the first fair asks for a flood.
const flood_seed = "11"

// ## Opening

test "opening a fair needs the square, and then a whole village" {
  with_server(() => {
    join(["ann"])
    expect send("ann", "record") == "No fair has been won yet.\n"
    _ = send("ann", "go mill")
    expect send("ann", "fair") == "The mayor is in the square. Try: go square\n"
    _ = send("ann", "go square\ntoss")
    expect send("ann", "fair") == "The village must be whole first. Try: differences\n"
    expect send("ann", "go mill\nfair").ends_with("\nThe mayor is in the square. Try: go square\n")
    expect send("ann", "go square\ntoss").contains("tosses the coin")
  })
}

test "a fair opens with its notice and a toss, and the mayor is then busy, even at the limit" {
  with_server(max_versions: each(2, 4), seed: flood_seed, () => {
    join(["ann", "bob"])
    opening = """
      *** Ann opens fair 1.
      Fair 1 closes in 45 chimes. The mayor wants one village, at rest, where:
        the meadow is flooded (not yet)
      "Shall we pay for firewood, or have the vicar's lawn mown?" asks the mayor, and tosses the coin. The village divides.

      """
    expect send("ann", "fair").starts_with("{opening}Heads! You are in Heads Town")
    expect receive("bob").starts_with("{opening}Tails! You are in Tails Town")
    expect send("bob", "who") == "Heads Town: Ann\nTails Town: Bob\n"
    expect send("bob", "toss") == "The mayor is busy with the fair.\n"
    expect send("bob", "go mill\ntoss").ends_with("\nThe mayor is in the square. Try: go square\n")
    expect receive("ann") == ""
  })
}

test "of players who ask for a fair at once, one opens it, and the rest are shown the notice" {
  with_server(() => {
    join(four_players)
    heard = race(from_each(four_players, "fair"))
    expect heard.all(it => it.count("opens fair") == 1 and it.count("tosses the coin") == 1)
    expect heard.sum(it => it.count("Fair 1 closes in 45 chimes.")) == 4 + 3
  })
}

// ## Winning and closing

// Ann and Bob open a fair, undo its toss, and open the sluice. This returns just after the flood.
fn flood_at(chime: Int) {
  join(["ann", "bob"])
  _ = send("ann", "fair\ngo bakery\ndouse oven\ngo square")
  _ = send("bob", "go garden\nlead goat to meadow\ngo garden")
  wait_chimes(4)
  _ = send("ann", "gather bees\ngo mill")
  expect send("bob", "plant cabbages").ends_with("The mayor looks thoughtfully at the coin.\n")
  wait_chimes(chime - 7)
  _ = send("ann", "open sluice\ngo square")
  wait_chimes(3)
  expect receive("ann").contains("Dong! The meadow floods.")
  expect not receive("bob").contains("tosses the coin")
}

test "a fair is won once the village is at rest, and the next one is harder" {
  with_server(seed: flood_seed, () => {
    flood_at(20)
    expect send("bob", "fair") == """
      Fair 1 closes in 25 chimes. The mayor wants one village, at rest, where:
        the meadow is flooded (yes)

      """
    wait_chimes(6)
    for player in ["ann", "bob"] { expect not receive(player).contains("***") }
    wait_chimes(1)
    for player in ["ann", "bob"] {
      expect receive(player) == "{wilting}*** Fair 1 is won in 27 chimes!\n"
    }

    expect send("bob", "record") == "Fair 1: 27 chimes (Ann, Bob)\n"
    next = send("ann", "fair")
    expect next.starts_with("*** Ann opens fair 2.\nFair 2 closes in 60 chimes.")
    expect next.count("(not yet)") == 2
  })
}

test "a fair can be won at its last chime, and the mayor's wait then starts again" {
  with_server(seed: flood_seed, () => {
    flood_at(38)
    wait_chimes(6)
    expect send("ann", "fair").contains("\nFair 1 closes in 1 chime. The mayor")
    wait_chimes(1)
    expect receive("ann") == "{wilting}*** Fair 1 is won in 45 chimes!\n"
    expect_toss_in(6, "ann")
  })
}

test "a fair can be won while nobody is playing" {
  with_server(seed: flood_seed, () => {
    flood_at(20)
    for player in ["ann", "bob"] { _ = send(player, "quit") }
    wait_chimes(7)
    expect not send("cy", "cy").contains("Fair")
    expect send("cy", "record") == "Fair 1: 27 chimes (no players)\n"
  })
}

test "a fair closes if the village comes to rest a chime too late, and the level stays" {
  with_server(seed: flood_seed, () => {
    flood_at(39)
    wait_chimes(5)
    expect not receive("ann").contains("***")
    wait_chimes(1)
    expect receive("ann") == "*** Fair 1 has closed, and the mayor is disappointed.\n"
    wait_chimes(1)
    expect receive("ann") == wilting
    expect send("ann", "record") == "No fair has been won yet.\n"
    expect send("ann", "fair").starts_with("*** Ann opens fair 1.\n")
  })
}

test "a fair's time runs while nobody plays, and the mayor only begins to wait when it closes" {
  with_server(seed: flood_seed, () => {
    flood_at(20)
    wait_chimes(7)
    _ = send("bob", "quit")
    expect send("ann", "fair").contains("*** Ann opens fair 2.\n")
    wait_chimes(10)
    _ = send("ann", "quit")
    close("ann")
    wait_chimes(10)
    (welcome, notice) = send("ann", "ann").cut_text("Fair 2 closes in 40 chimes.")
    expect welcome.contains("You are in the square") and notice?.lines().size == 3

    var heard = List<(Int, Text)>()
    for chime in 21..=60 {
      wait_chimes(1)
      news = receive("ann")
      if not news.is_empty() { heard.push((chime, news)) }
    }

    expect heard == [
      (30, "The fair closes in 30 chimes.\n"),
      (45, "The fair closes in 15 chimes.\n"),
      (55, "The fair closes in 5 chimes.\n"),
      (60, "*** Fair 2 has closed, and the mayor is disappointed.\n"),
    ]
    expect send("ann", "who").lines().size == 3
    expect_toss_in(48, "ann")
  })
}

// ## Rings that use a fair's time

// Ann opens a fair alone, makes the village whole, and opens the sluice after this many chimes. She
// ends up in the square, with only the flood pending.
fn open_sluice_alone_at(chime: Int) {
  join(["ann"])
  _ = send("ann", "fair\ngo garden\nlead goat to meadow\ngo bakery\nlight oven")
  wait_chimes(4)
  expect send("ann", "go garden\nplant cabbages").contains("The village is whole again!")
  wait_chimes(chime - 4)
  _ = send("ann", "go mill\nopen sluice\ngo square")
}

test "a fair counts each ring, and is won at one" {
  with_server(seed: flood_seed, () => {
    open_sluice_alone_at(17)
    expect send("ann", "ring bell") == ann_rings
    expect send("ann", "fair").starts_with("Fair 1 closes in 27 chimes.")
    for _ in 2..10 { expect not send("ann", "ring bell").contains("***") }
    expect send("ann", "ring bell") == "{ann_rings}{wilting}*** Fair 1 is won in 27 chimes!\n"
    expect send("ann", "record") == "Fair 1: 27 chimes (Ann)\n"
    expect_toss_in(6, "ann")
  })
}

test "rings bring a fair's reminder and its closing" {
  with_server(seed: flood_seed, () => {
    open_sluice_alone_at(36)
    for ring in 1..=10 {
      heard = send("ann", "ring bell")
      match ring {
        4 => expect heard == "{ann_rings}The fair closes in 5 chimes.\n"
        9 => expect heard == "{ann_rings}*** Fair 1 has closed, and the mayor is disappointed.\n"
        10 => expect heard == ann_rings + wilting
        else => expect not heard.lower_ascii().contains("fair")
      }
    }

    expect send("ann", "record") == "No fair has been won yet.\n"
  })
}

test "a fair counts a ring in any version, and none that's refused" {
  with_server(seed: flood_seed, () => {
    join(["ann", "bob"])
    _ = send("ann", "fair")
    _ = send("bob", "ring bell\ngo mill\nring bell")
    expect send("ann", "ring bell\n".repeat(4)).ends_with(no_need_to_ring)
    ring = "A bell rings down the well from Heads Town, and uses one of the fair's chimes.\n"
    expect receive("bob") == ring.repeat(3)
    expect send("bob", "fair").starts_with("Fair 1 closes in 41 chimes.")
    expect send("bob", "go garden").contains("The chewed cabbages will wilt in 3 chimes.")
  })
}

// ## Rings in another version

const ring_from_tails =
  "A bell rings down the well from Tails Town, and uses one of the fair's chimes.\n"

// Ann opens a fair, and goes to the mill in Heads Town. Bob rings in Tails Town until it's at rest.
fn ring_four_times_in_tails_town() {
  join(["ann", "bob"])
  expect send("ann", "fair\ngo mill").contains("[Heads Town] You are at the mill")
  expect receive("bob").contains("You are in Tails Town")
  for ring in 1..=4 {
    expect send("bob", "ring bell") == if ring == 4 { bob_rings + wilting } else { bob_rings }
    expect receive("ann") == ring_from_tails
  }
}

test "during a fair, another version is told of a ring, and isn't moved on by it" {
  with_server(seed: flood_seed, () => {
    ring_four_times_in_tails_town()
    expect send("ann", "fair").starts_with("Fair 1 closes in 41 chimes.")
    expect send("ann", "diff").contains("The bees will swarm to the square: here in 3 chimes,")
    expect send("bob", "ring bell") == no_need_to_ring
    expect receive("ann") == ""
  })
}

test "another version is told of a ring before its reminder or closing, and of none after that" {
  with_server(seed: flood_seed, () => {
    ring_four_times_in_tails_town()
    var is_open = false
    for ring in 5..=48 {
      if not send("bob", "look").contains("ring bell") {
        is_open = not is_open
        _ = send("bob", "go mill\n{if is_open { "open" } else { "shut" }} sluice\ngo square")
        wait(1s)
      }

      expect send("bob", "ring bell").starts_with(bob_rings)
      expect receive("ann") == match ring {
        15 | 30 | 40 => "{ring_from_tails}The fair closes in {45 - ring} chimes.\n"
        45 => "{ring_from_tails}*** Fair 1 has closed, and the mayor is disappointed.\n"
        46..=48 => ""
        else => ring_from_tails
      }
    }
  })
}

test "when players in two versions ring at once during a fair, each is told of every ring once" {
  with_server(seed: flood_seed, () => {
    join(four_players)
    _ = send("ann", "fair")
    heard = race(from_each(four_players, "ring bell\n".repeat(3)))

    // Heads Town is at rest after three rings, and Tails Town after four.
    expect heard.all(it => it.count("rings the bell.") + it.count("A bell rings") == 3 + 4)
    expect send("ann", "fair").starts_with("Fair 1 closes in 38 chimes.")
  })
}
