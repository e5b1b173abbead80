// How the lines that a client sends are read, or refused.
import server/scenarios { write_bytes }
import ../main { join, receive, send, with_server }

with scenarios

// ## Commands and mistakes

test "help lists the commands" {
  with_server(() => {
    join(["ann"])
    expect send("ann", "help").lines().map(line => "{line.cut(' ').0}") == [
      "look", "go", "differences", "say", "wish", "who", "ring", "toss", "fair", "record",
      "almanac", "quit",
    ]
    expect send("ann", "help")
      .contains("\ngo PLACE       walk to the square, mill, meadow, garden, orchard or bakery\n")
  })
}

test "d is short for differences, but go needs just one place, and quit takes no other word" {
  with_server(() => {
    join(["ann"])
    expect send("ann", "d") == "There is only one village, and it agrees with itself.\n"
    for line in ["go", "go mill now"] {
      expect send("ann", line)
        == "You can go to the square, mill, meadow, garden, orchard or bakery.\n"
    }

    expect send("ann", "quit now") == "Nobody here knows how to do that. Try: look, or help\n"
    expect send("ann", "who") == "The village: Ann\n"
  })
}

test "a tab is blank by itself but refused in a message, and a wish needs a message before a well" {
  with_server(() => {
    join(["ann"])
    expect send("ann", "\t") == ""
    expect send("ann", "say a\tb") == "Please use plain text.\n"
    _ = send("ann", "go mill")
    expect send("ann", "wish") == "Put your message after that word.\n"
  })
}

test "a mistake gets advice, and an overlong line ends the connection" {
  with_server(() => {
    join(["ann"])
    expect send("ann", "") == ""
    expect send("ann", "dance") == "Nobody here knows how to do that. Try: look, or help\n"
    expect send("ann", "say \x1b[2J") == "Please use plain text.\n"
    expect send("ann", "say {"a".repeat(508)}") == "Ann says: {"a".repeat(508)}\n"

    reply = write_bytes("ann", "say {"a".repeat(509)}\n", 1s)
    expect reply.bytes() == "That line is too long. Goodbye.\n" and reply.is_closed()
  })
}

test "a web page can't post its way into the game" {
  with_server(() => {
    join(["ann"])
    expect write_bytes("page", "POST / HTTP/1.1\r\nHost: a\r\n\r\neve\nsay hi\n", 1s).is_closed()
    expect receive("ann") == ""
  })
}

// ## Direction controls

test "a direction control is left out of a command, and other controls and bad UTF-8 are refused" {
  with_server(() => {
    join(["ann"])
    expect send("ann", "say שלום\u{200f}") == "Ann says: שלום\n"
    expect send("ann", "say a\u{202e}b") == "Ann says: ab\n"
    expect send("ann", "\u{200e}look").starts_with("[The village] You are in the square")
    expect send("ann", "say \u{200f}") == "Put your message after that word.\n"
    expect send("ann", "\u{200f}") == ""
    expect send("ann", "say a\x1bb") == "Please use plain text.\n"

    // Without the mark in their midst, these bytes would be another one.
    split_mark = concat(["say a", [0xe2, 0x80], "\u{200f}", [0x8f], "\n"])
    expect write_bytes("ann", split_mark, 200ms).bytes() == "Please use plain text.\n"
  })
}

test "a direction control is left out of a name" {
  with_server(() => {
    join(["ann"])
    expect send("bob", "Bob\u{200e}").contains("\nWelcome, Bob.")
    expect send("other", "\u{200f}ann").ends_with("\nThat name is taken. What's your name?\n")
  })
}

test "direction controls count toward a line's length, and a line of them takes no turn" {
  with_server(() => {
    join(["ann"])
    expect send("ann", "{"\u{200f}\n".repeat(100)}say hi") == "Ann says: hi\n"
    expect send("ann", "say {"a".repeat(505)}\u{200f}") == "Ann says: {"a".repeat(505)}\n"

    reply = write_bytes("ann", "say {"a".repeat(506)}\u{200f}\n", 1s)
    expect reply.bytes() == "That line is too long. Goodbye.\n" and reply.is_closed()
  })
}

const direction_controls =
  "\u{61c}\u{200e}\u{200f}\u{202a}\u{202b}\u{202c}\u{202d}\u{202e}\u{2066}\u{2067}\u{2068}\u{2069}"

table Plain | line: Str {
  empty     | ""
  spaces    | " \t "
  name      | " ann "
  taken     | "BOB"
  walk      | "go to the mill"
  talk      | "say  שלום é "
  wish      | "wish مرحبا"
  wordless  | "say "
  escape    | "say a\x1bb"
  separator | "wish a\u{2028}b"
  quit      | "quit"
}

// Each mark is a place in the line, and one of the direction controls.
data Pasted { plain: Plain, marks: [(u8, u8); 3] }

fn Pasted.line(self) -> Text {
  controls = direction_controls.char_list()
  var chars = @plain.line.char_list()
  for (at, which) in @marks {
    chars.insert(Int(at) % (chars.size + 1), controls[Int(which) % controls.size])
  }

  Text.from_chars(chars)
}

// Returns all that a new client and Bob read, while the client sends these lines. After two
// of them it gives a good name, so that the rest are commands.
fn transcript(lines: [Text]) -> Text {
  var heard = ""
  with_server(() => {
    join(["bob"])
    for line in lines[..2] + ["cy"] + lines[2..] {
      heard.add(send("client", line) + receive("bob"))
    }
  })

  heard
}

test "direction controls make no difference to any line, and nobody is sent a control" (
  lines: [Pasted; 6],
) {
  heard = transcript(lines.map(it => it.line()))
  expect heard == transcript(lines.map(it => "{it.plain.line}"))
  expect heard.char_list().all(char => char == '\n' or not char.is_unsafe_to_print())
}
