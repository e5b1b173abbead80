// Clients who send too fast, or read too slowly.
import tasks
import server/scenarios { close, wait, write_bytes, write_bytes_until }
import ../main { join, receive, send, with_server }

with scenarios

type Repeats = Int where 0 <= it <= 30

// ## The pace of commands

test "a flood of commands is slowed to five a second, and none is lost" {
  with_server(() => {
    join(["ann", "bob"])
    wait(4s)
    _ = send("ann", "say hi\n".repeat(100))
    wait(10s)
    early = receive("bob").lines().size
    expect 70 <= early <= 72
    wait(10s)
    expect early + receive("bob").lines().size == 100
  })
}

test "a player who quits and comes back doesn't get another burst" {
  with_server(() => {
    join(["bob"])
    start = Clock.monotonic()
    for _ in 0..5 {
      _ = write_bytes_until("eve", "eve\n{"say hi\n".repeat(18)}quit\n", 1m, it => it.is_closed())
      close("eve")
    }

    allowed = 20 + (Clock.monotonic() - start).ms() / 200
    expect receive("bob").count("Eve says: hi") == 90
    expect 90 <= allowed
  })
}

type Ending = quit | overlong_line | hang_up

// A client joins this many times, and says this many lines each time.
data Visits { times: Repeats, lines: Repeats, ending: Ending }

// Has a client come, talk and go. Returns what Bob heard, if it took that to tell that they'd gone.
fn visit(name: Str, lines: Int, ending: Ending) -> Text {
  last_line = match ending {
    :quit => "quit\n"
    :overlong_line => "{"a".repeat(600)}\n"
    :hang_up => ""
  }

  _ = write_bytes_until("visitor", "{name}\n{"say psst\n".repeat(lines)}{last_line}", 1m, it => {
    it.is_closed() or (ending is :hang_up and it.bytes().contains("Welcome"))
  })

  close("visitor")
  if ending is not :hang_up { return "" }
  write_bytes_until("bob", "", 1m, it => it.bytes().contains("{name} leaves")).bytes().utf8_lossy()
}

test "one client at a time keeps to the pace, however it comes and goes" (plan: [Visits; 2]) {
  with_server(() => {
    join(["bob"])
    start = Clock.monotonic()
    var heard = ""
    for at, visits in plan {
      for _ in 0..visits.times {
        heard.add(visit(if at == 0 { "Eve" } else { "Ivy" }, visits.lines, visits.ending))
      }
    }

    allowed = 20 + (Clock.monotonic() - start).ms() / 200
    heard.add(receive("bob"))
    expect heard.count("arrives") == plan.sum(visits => visits.times)
    expect heard.count("arrives") + heard.count("psst") <= allowed
  })
}

// ## Sending news

// Returns a different name for each number from 0 to 255.
fn guest_name(number: Int) -> Text {
  letters = "abcdefghijklmnop"
  "guest{letters[number / 16..][..1]}{letters[number % 16..][..1]}"
}

// Returns the names of the crowd, once each of its 60 players has a full burst in hand.
fn join_crowd_and_ann() -> List<Text> {
  crowd = List.filled_by(60, number => guest_name(number))
  for player in crowd { expect send(player, player).contains("Welcome") }
  join(["ann"])
  wait(4s)
  crowd
}

test "a player who keeps reading isn't dropped when a crowd speaks while she waits for a turn" {
  with_server(() => {
    crowd = join_crowd_and_ann()
    _ = send("ann", "go mill\n".repeat(30))

    wishes = "wish {"w".repeat(507)}\n".repeat(20)
    speakers = crowd + ["ann"]
    replies = tasks.map(
      speakers,
      player => write_bytes(player, if player == "ann" { "" } else { wishes[..] }, 1s),
    )
    heard = replies[crowd.size].bytes().utf8_lossy()
    expect not heard.contains("You fell too far behind.")
    expect heard.count("calls through the well") == crowd.size * 20
  })
}

test "a player who quits while far behind is sent it all, and does nothing more" {
  with_server(() => {
    crowd = join_crowd_and_ann()
    _ = send("ann", "{"go mill\n".repeat(20)}quit\nsay ghost\n")
    wishes = "wish {"w".repeat(507)}\n".repeat(20)
    _ = tasks.map(crowd, player => write_bytes(player, wishes, 1s))

    wait(4s)
    reply = write_bytes("ann", "", 1s)
    expect reply.bytes().utf8_lossy().count("calls through the well") == crowd.size * 20
    expect reply.bytes().ends_with("Goodbye.\n") and reply.is_closed()
    expect receive(crowd[0]) == "Ann leaves the village.\n"
  })
}

table Typed | line: Str {
  look      | "look"
  talk      | "say hi"
  action    | "gather bees"
  toss      | "toss"
  mistake   | "dance"
  blank     | ""
}

type Millis = Int where 0 <= it <= 1000

// So only a player's own slowness in reading can put them behind.
test "a player is sent news at once, whatever she has typed ahead" (
  typed: [(Typed, Repeats); 3],
  pause: Millis,
) {
  with_server(() => {
    join(["ann", "bob"])
    _ = write_bytes("ann", typed.map(((it, count)) => "{it.line}\n".repeat(count)).join(""), 0s)
    wait(Duration.from_ms(pause))
    (_, reply) = tasks.all(
      () => send("bob", "wish psst"),
      () => write_bytes_until("ann", "", 10ms, so_far => so_far.bytes().contains("psst")),
    )
    expect reply.bytes().contains("psst")
  })
}

test "a player who stops reading is dropped, and holds up nobody" {
  with_server(() => {
    join(["ann", "bob"])
    var heard = ""
    for _ in 0..70 {
      heard.add(send("ann", "say {"a".repeat(500)}\n".repeat(5)))
      wait(1s)
    }

    wait(1m)
    heard.add(receive("ann"))
    expect heard.count("Ann says:") == 350
    expect heard.contains("Bob leaves the village.")
  })
}
