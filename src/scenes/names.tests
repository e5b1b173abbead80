// Giving a name, and quitting.
import server/scenarios { close, wait, write_bytes }
import ../main { from_each, join, receive, send, send_at_once, wait_chimes, with_server }

with scenarios

// ## Names

test "a name has to be valid and free, and a dropped connection frees it" {
  with_server(() => {
    join(["ann"])
    expect send("other", "a b").ends_with("A name is 1 to 16 letters. What's your name?\n")
    expect send("other", "ANN") == "That name is taken. What's your name?\n"
    close("ann")
    wait(1s)
    expect send("other", "ann").starts_with("Welcome, Ann.")
  })
}

test "of clients that ask for a name at once, one gets it" {
  with_server(() => {
    replies = send_at_once(from_each(["client-0", "client-1", "client-2"], "ann"))
    expect replies.count(reply => reply.contains("Welcome, Ann.")) == 1
    expect replies.count(reply => reply.contains("That name is taken.")) == 2
  })
}

test "a client has a minute to give a name, but a player may stay silent" {
  with_server(() => {
    join(["ann"])
    expect receive("shy").ends_with("What's your name?\n")
    wait(55s)
    expect not write_bytes("shy", "", 200ms).is_closed()
    wait(10s)
    expect write_bytes("shy", "", 200ms).is_closed()

    for _ in 0..24 * 60 { wait_chimes(1) }
    expect send("ann", "say Still here").ends_with("Ann says: Still here\n")
  })
}

// ## Quitting

test "a client can quit at the name prompt, and no player is told" {
  with_server(() => {
    join(["ann", "bob"])
    expect send("other", "\u{200f}ann").ends_with("That name is taken. What's your name?\n")
    refused = write_bytes("other", " QUIT \n", 1s)
    expect refused.bytes() == "Goodbye.\n" and refused.is_closed()

    fresh = write_bytes("new", "quit\n", 1s)
    expect fresh.bytes().ends_with("\nWhat's your name?\nGoodbye.\n") and fresh.is_closed()

    expect receive("bob") == ""
    expect send("ann", "who") == "The village: Ann, Bob\n"
    expect send("quito", "quito").contains("\nWelcome, Quito.")
  })
}

// What a client may send before it quits.
table Earlier | line: Str {
  blank       | ""
  bad_name    | "a b"
  taken_name  | "ann"
  free_name   | "eve"
}

table Padding | text: Str {
  nothing     | ""
  spaces      | "  "
  mark        | "\u{200f}"
}

test "quit ends a connection at any point, however it's typed, and only a player's leaving is told" (
  earlier: [Earlier?; 3],
  capitals: [Bool; 4],
  before: Padding,
  after: Padding,
) {
  word = List.filled_by(4, at => "{(if capitals[at] { "QUIT" } else { "quit" })[at..=at]}").join("")
  with_server(() => {
    join(["ann"])
    _ = receive("client")
    for it in earlier {
      if it is some(sent) { _ = send("client", sent.line) }
    }

    reply = write_bytes("client", "{before.text}{word}{after.text}\nghost\n", 1s)
    expect reply.bytes() == "Goodbye.\n" and reply.is_closed()
    expect receive("ann")
      == if earlier.has(:free_name) {
        "Eve arrives in the village.\nEve leaves the village.\n"
      } else {
        ""
      }
  })
}

test "any other command, or a word like quit, is still a name" {
  name = each("Look", "Help", "Who", "Say", "Fair", "Q", "Qui", "Quits", "Acquit", "Quitquit")
  with_server(() => expect send("client", name).contains("\nWelcome, {name}."))
}
