// What players find and do in one village.
import server/scenarios { write_bytes }
import ../main { join, receive, send, wait_chimes, with_server }

with scenarios

test "players meet, talk and leave" {
  with_server(() => {
    join(["ann"])
    expect send("bob", "bob").starts_with("HEADS TOWN, TAILS TOWN\n")
    expect receive("ann") == "Bob arrives in the village.\n"
    expect send("ann", "say Hello") == "Ann says: Hello\n"
    expect receive("bob") == "Ann says: Hello\n"

    reply = write_bytes("bob", "quit\nsay ghost\n", 1s)
    expect reply.bytes() == "Goodbye.\n" and reply.is_closed()
    expect receive("ann") == "Bob leaves the village.\n"
  })
}

test "a player sees the things and the people at the place where they stand" {
  with_server(() => {
    join(["ann", "bob"])
    expect send("ann", "look").ends_with("wishing well.\n  With you: Bob.\n")
    expect send("ann", "go to the mill") == """
      [The village] You are at the mill, between the millpond and the meadow's ditch.
        The sluice is shut.
        The ducks are on the millpond.
        The ladder is at the mill.
        You could: open sluice, carry ladder to orchard, carry ladder to bakery

      """
    expect send("bob", "look").ends_with("wishing well.\n")
  })
}

test "a player has to be beside a thing to move it, and goes along with it" {
  with_server(() => {
    join(["ann", "bob"])
    expect send("ann", "carry ladder to orchard")
      == "Not from here: the ladder is at the mill. Try: go mill\n"
    _ = send("ann", "go mill")
    news = """
      Ann leans the ladder on an apple tree.
        Children swarm up the ladder: the apple basket will fill in 3 chimes.

      """
    expect send("ann", "carry ladder to orchard") == news
    expect receive("bob") == news
    expect send("ann", "look").starts_with("[The village] You are in the orchard")
    expect send("ann", "carry ladder to orchard") == "No need: the ladder is in the orchard.\n"
  })
}

test "consequences come as the clock chimes" {
  with_server(() => {
    join(["ann"])
    expect send("ann", "almanac").contains(
      "  When the apple basket is full and the oven is lit, a pie will be ready in 4 chimes.\n"
    )
    _ = send("ann", "go mill\nopen sluice")
    wait_chimes(2)
    expect receive("ann") == ""
    expect send("ann", "go meadow").contains("  The meadow will flood in 1 chime.\n")
    wait_chimes(1)
    expect receive("ann") == """
      Dong! The meadow floods.
        There is excited quacking: the ducks will move to the meadow in 2 chimes.
        The goat looks at its wet feet: the goat will bolt to the garden in 3 chimes.

      """
  })
}

test "consequences come even while nobody is playing" {
  with_server(() => {
    join(["ann"])
    _ = send("ann", "go mill\nopen sluice\nquit")
    wait_chimes(3)
    expect send("bob", "bob\ngo meadow").contains("The meadow is flooded.")
  })
}
