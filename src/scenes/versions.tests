// How players are parted by a toss, and brought together by a merge.
import server/scenarios { wait }
import ../main {
  divide_ann_and_bob, four_players, from_each, join, race, receive, reunion, send, send_at_once,
  wait_chimes, with_options, with_server,
}

with scenarios

// ## Apart

test "a toss parts the players, who then see and hear only their own version" {
  with_server(() => {
    join(["ann", "bob"])
    expect send("ann", "toss") == """
      "Will the fair have a baking contest, or a duck race?" asks the mayor, and tosses the coin. The village divides.
      Tails! You are in Tails Town, where the sluice is open.
        Water races down the ditch: the meadow will flood in 3 chimes.
      To become one again, make the villages match. Try: differences, or wish MESSAGE

      """
    expect receive("bob").contains("Heads! You are in Heads Town, where the oven is lit.\n")

    expect send("ann", "say Bob?") == "Ann says: Bob?\n"
    expect not send("ann", "look").contains("Bob")
    expect send("ann", "go mill\ncarry ladder to bakery").contains("The sluice is open.")
    expect send("ann", "toss") == "The mayor is in the square. Try: go square\n"
    expect receive("bob") == ""
    expect send("bob", "go mill")
      .contains("The sluice is shut.\n  The ducks are on the millpond.\n  The ladder")

    wait_chimes(3)
    expect receive("bob") == "Dong! The bees swarm into the square.\n"
    expect receive("ann").starts_with("Dong! The meadow floods.\n")
  })
}

test "of players who ask for a toss at once, only as many as the limit allows get one" {
  with_server(max_versions: 2, () => {
    join(four_players)
    replies = send_at_once(from_each(four_players, "toss"))
    expect replies.count(reply => reply.contains("until some villages merge")) == 3
  })
}

test "a wish at the well reaches every version, wherever its players stand" {
  with_server(() => {
    divide_ann_and_bob()
    _ = send("bob", "go mill")
    expect send("bob", "wish Hello?") == "The well is in the square. Try: go square\n"
    heard = "Ann calls through the well from Tails Town: Open your sluice!\n"
    expect send("ann", "wish Open your sluice!") == heard
    expect receive("bob") == heard
  })
}

test "a version carries on when its last player leaves, and a newcomer moves in" {
  with_server(() => {
    divide_ann_and_bob()
    expect send("bob", "who") == "Heads Town: Bob\nTails Town: Ann\n"
    _ = send("ann", "quit")
    expect send("bob", "who") == "Ann leaves Tails Town.\nHeads Town: Bob\nTails Town: no players\n"
    wait_chimes(3)
    expect send("cy", "cy\ngo meadow").contains("The meadow is flooded.")
  })
}

test "the server lists the differences that remain" {
  with_server(() => {
    divide_ann_and_bob()
    wait_chimes(1)
    expect send("bob", "go mill\nopen sluice").ends_with("  Differences left: 3 from Tails Town.\n")
    expect send("ann", "differences") == """
      3 differences from Heads Town (Bob):
        Here the oven is cold. There the oven is lit.
        The meadow will flood: here in 2 chimes, there in 3 chimes.
        The bees will swarm to the square: here not pending, there in 2 chimes.

      """
  })
}

// ## Together again

test "players who make their villages match are brought together" {
  with_server(() => {
    divide_ann_and_bob()
    expect not send("ann", "go bakery\nlight oven").contains("***")
    expect send("bob", "go mill\nopen sluice").ends_with(reunion)
    expect receive("ann") == reunion
    expect send("ann", "go mill").contains("With you: Bob.")
    expect send("ann", "diff") == "There is only one village, and it agrees with itself.\n"
  })
}

test "villages that players undo merge once their consequences have run out" {
  with_server(() => {
    divide_ann_and_bob()
    _ = send("ann", "go mill\nshut sluice")
    _ = send("bob", "go bakery\ndouse oven")
    wait_chimes(12)
    _ = send("bob", "go square\ngather bees")
    expect not send("ann", "go garden\nplant cabbages\nlead goat to meadow").contains("***")

    // The goat got at the new cabbages before it was led away.
    wait_chimes(4)
    expect send("ann", "go garden\nplant cabbages").contains("The village is whole again!")
  })
}

test "a player who is left alone can match a village that nobody lives in" {
  with_server(() => {
    divide_ann_and_bob()
    _ = send("ann", "quit")
    wait_chimes(10)
    expect send("bob", "diff").contains("7 differences from Tails Town (no players):")
    _ = send("bob", "go bakery\ndouse oven\ngo square\ngather bees\ngo mill\nopen sluice")
    wait_chimes(9)
    expect not receive("bob").contains("***")
    wait_chimes(1)
    expect receive("bob").contains("The village is whole again!")
  })
}

test "players who finish the match at the same moment merge once" {
  with_server(() => {
    divide_ann_and_bob()
    heard = race([("ann", "go bakery\nlight oven"), ("bob", "go mill\nopen sluice")])
    expect heard.all(it => it.count("Here now: Ann, Bob.") == 1)
  })
}

// Returns the player's screen, where each line that they type follows a mark.
fn screen(player: Str, lines: [Str]) -> Text {
  lines.map(line => "> {line}\n{send(player, line)}").join("")
}

test "README.md's first game runs as shown, even for players who take their time" {
  with_options(["--seed", "1", "--chime", "1h"], () => {
    join(["Ann", "Bob"])
    wish = "wish Open your sluice, and I'll light my oven!"
    expect screen("Ann", ["toss", "diff", wish, "go bakery", "light oven"]) == """
      > toss
      "Will the fair have a baking contest, or a duck race?" asks the mayor, and tosses the coin. The village divides.
      Tails! You are in Tails Town, where the sluice is open.
        Water races down the ditch: the meadow will flood in 3 chimes.
      To become one again, make the villages match. Try: differences, or wish MESSAGE
      > diff
      4 differences from Heads Town (Bob):
        Here the sluice is open. There the sluice is shut.
        Here the oven is cold. There the oven is lit.
        The meadow will flood: here in 3 chimes, there not pending.
        The bees will swarm to the square: here not pending, there in 3 chimes.
      > wish Open your sluice, and I'll light my oven!
      Ann calls through the well from Tails Town: Open your sluice, and I'll light my oven!
      > go bakery
      [Tails Town] You are at the bakery, whose chimney points straight at the orchard.
        The oven is cold.
        The windowsill is bare.
        The cat is on the doorstep.
        The pigeons are on the roof.
        You could: light oven
      > light oven
      Ann lights the oven.
        Smoke drifts over the hive: the bees will swarm to the square in 3 chimes.
        Differences left: 2 from Heads Town.

      """
    wait(9m)
    expect receive("Bob").contains("You are in Heads Town")
    expect screen("Bob", ["go mill", "open sluice"]) == """
      > go mill
      [Heads Town] You are at the mill, between the millpond and the meadow's ditch.
        The sluice is shut.
        The ducks are on the millpond.
        The ladder is at the mill.
        You could: open sluice, carry ladder to orchard, carry ladder to bakery
      > open sluice
      Bob winds the sluice open.
        Water races down the ditch: the meadow will flood in 3 chimes.
      {reunion}
      """
  })
}
