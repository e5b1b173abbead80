// Ringing the bell with no fair on. fairs.tests has the rings during one.
import server/scenarios { wait, write_bytes_until }
import ../main {
  ann_rings, bob_rings, divide_ann_and_bob, expect_toss_in, four_players, from_each, join,
  no_need_to_ring, race, receive, reunion, send, wait_chimes, wilting, with_options, with_server,
}

with scenarios

test "ringing the bell needs the square, and then something pending" {
  with_server(() => {
    join(["ann"])
    elsewhere = "The bell is in the square. Try: go square\n"
    expect send("ann", "ring bell") == no_need_to_ring
    expect not send("ann", "look").contains("You could:")
    _ = send("ann", "go mill")
    expect send("ann", "ring bell") == elsewhere
    _ = send("ann", "open sluice")
    expect send("ann", "ring bell") == elsewhere
    expect send("ann", "go meadow").contains("  The meadow will flood in 3 chimes.\n")
  })
}

test "each ring brings a chime's news to the whole village, until nothing is pending" {
  with_server(() => {
    join(["ann"])
    _ = send("ann", "go mill\nopen sluice")
    _ = send("bob", "bob\ngo orchard")
    expect send("ann", "go square").ends_with("\n  You could: ring bell\n")
    for ring in 1..=10 {
      news = match ring {
        3 => """
          Dong! The meadow floods.
            There is excited quacking: the ducks will move to the meadow in 2 chimes.
            The goat looks at its wet feet: the goat will bolt to the garden in 3 chimes.

          """
        5 => "Dong! The ducks sail into the meadow.\n"
        6 => """
          Dong! The goat bolts through the hedge into the garden.
            The goat samples every cabbage: the chewed cabbages will wilt in 4 chimes.

          """
        10 => wilting
        else => ""
      }

      expect send("ann", "ring the bell") == ann_rings + news
      expect receive("bob") == ann_rings + news
    }

    expect send("ann", "ring bell") == no_need_to_ring
    expect receive("bob") == ""
    expect_toss_in(6, "ann")
  })
}

test "rings bake a pie and strand the cat, who can be rescued only with the ladder" {
  with_server(() => {
    join(["ann"])
    _ = send("ann", "go mill\ncarry ladder to orchard\ngo bakery\nlight oven\ngo square")
    expect send("ann", "ring bell\n".repeat(2)) == ann_rings.repeat(2)
    expect send("ann", "ring bell") == """
      Ann rings the bell.
      Dong! The children fill the basket with apples.
      Dong! The bees swarm into the square.
        The baker rolls up her sleeves: a pie will be ready in 4 chimes.

      """
    expect send("ann", "ring bell\n".repeat(3)) == ann_rings.repeat(3)
    expect send("ann", "ring bell")
      == "{ann_rings}Dong! The baker sets a pie on the upstairs windowsill.\n"
    expect send("ann", "ring bell") == no_need_to_ring

    _ = send("ann", "go orchard")
    expect send("ann", "carry ladder to bakery") == """
      Ann leans the ladder on the bakery.
        The cat looks at the pie, and then at the ladder: the cat will get onto the roof in 2 chimes.

      """
    _ = send("ann", "go square")
    expect send("ann", "ring bell") == ann_rings
    expect send("ann", "ring bell") == """
      Ann rings the bell.
      Dong! The cat leaps for the pie, misses, and is stuck on the roof.
        There is alarm on the bakery roof: the pigeons will flee to the garden in 2 chimes.

      """

    _ = send("ann", "go bakery\ncarry ladder to mill\ngo bakery")
    expect send("ann", "rescue cat") == "You can only do that when the ladder is at the bakery.\n"
    _ = send("ann", "go mill\ncarry ladder to bakery")
    expect send("ann", "rescue cat\neat pie") == """
      Ann fetches the cat down, and gets no thanks.
        The cat looks at the pie, and then at the ladder: the cat will get onto the roof in 2 chimes.
      Ann eats the whole pie, for the good of the village.
        The baker rolls up her sleeves: a pie will be ready in 4 chimes.

      """
  })
}

test "the bell is the last thing that a player could do in the square" {
  with_server(() => {
    join(["ann"])
    _ = send("ann", "go bakery\nlight oven\ngo square")
    expect send("ann", "ring bell\n".repeat(3))
      == "{ann_rings.repeat(3)}Dong! The bees swarm into the square.\n"
    expect send("ann", "look").ends_with("\n  You could: gather bees\n")
    expect send("ann", "go mill\nopen sluice\ngo square")
      .ends_with("\n  You could: gather bees, ring bell\n")
  })
}

test "the clock and the mayor keep their times when the bell is rung" {
  with_options(["--chime", "5s", "--seed", "1"], () => {
    start = Clock.monotonic()
    _ = send("ann", "ann\ngo mill\nopen sluice\ngo square")
    for time in [2s, 3s] {
      wait(start + time - Clock.monotonic())
      expect send("ann", "ring bell") == ann_rings
    }

    for (news, time) in [("The meadow floods.", 5s), ("tosses the coin", 30s)] {
      _ = write_bytes_until("ann", "", 1m, so_far => so_far.bytes().contains(news))
      expect time - 100ms < Clock.monotonic() - start < time + 100ms
    }
  })
}

test "a ring is heard just in its own version, and a merge that it brings restarts the mayor's wait" {
  with_server(() => {
    divide_ann_and_bob()
    _ = send("ann", "go bakery\nlight oven\ngo square")
    wait_chimes(2)
    _ = send("bob", "go mill\nopen sluice\ngo square")
    wait_chimes(1)
    for player in ["ann", "bob"] { _ = receive(player) }

    // Bob's flood is two chimes behind Ann's.
    expect send("bob", "ring bell") == bob_rings
    expect receive("ann") == ""
    heard = send("bob", "ring bell")
    expect heard.starts_with("{bob_rings}Dong! The meadow floods.\n")
    expect heard.ends_with("in 3 chimes.\n{reunion}")
    expect receive("ann") == reunion
    expect_toss_in(6, "ann")
  })
}

test "with no fair on, another version isn't told of a ring" {
  with_server(() => {
    divide_ann_and_bob()
    expect send("ann", "ring bell") == ann_rings
    expect receive("bob") == ""
  })
}

test "of players who ring at once, only as many as there are chimes to come are heard" {
  with_server(() => {
    join(four_players)
    _ = send("ann", "go bakery\nlight oven\ngo square")
    heard = race(from_each(four_players, "ring bell"))
    expect heard.all(it => it.count("rings the bell.") == 3 and it.count("Dong!") == 1)
    expect heard.sum(it => it.count(no_need_to_ring)) == 1
  })
}
