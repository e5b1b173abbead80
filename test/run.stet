// Runs the built server with real sockets, at its largest: every seat taken, the most versions, and
// a flood of the longest lines from everyone at once. PROGRAM is its path, and PORT is a free port.
import exec
import net
import settings
import tasks

const max_players = 256
const max_versions = 16

// Reads until `wanted` has arrived this many times, and returns all that was read.
fn read_until(client: net.Conn, wanted: Str, times: Int = 1) -> Text {
  var text = ""
  while text.count(wanted) < times {
    text.add((client.next() else panic("the server hung up before: {wanted}")).utf8_lossy())
  }

  text
}

// Returns what arrives up to the end of the reply, which is marked by the advice for a bad command.
fn ask(client: net.Conn, line: Str) -> Text {
  client.add("{line}\r\ndance\r\n".bytes)
  read_until(client, "Nobody here knows how to do that.")
}

// Reads until `mark` has arrived this many times. It keeps nothing, so that it reads quickly.
fn skip_marks(client: net.Conn, mark: u8, times: Int) {
  var seen = 0
  while seen < times {
    chunk = client.next() else panic("the server dropped a player who kept reading")
    seen += chunk.split(mark).count() - 1
  }
}

fn name_for(seat: Int) -> Text {
  letters = "abcdefghijklmnop"
  "villagernumber{letters[seat / 16..][..1]}{letters[seat % 16..][..1]}"
}

// Starts a server, fills every seat, runs `scene` with the players, and stops the server.
fn with_full_server<E>(scene: fn(List<net.Conn>) fails E) {
  program = Env.get("PROGRAM") else panic("PROGRAM isn't set")
  port = settings.port("PORT") else panic("PORT isn't set")
  command = exec.any_program(program, [
    "--listen",
    "127.0.0.1:{port}",
    "--max-versions",
    "{max_versions}",
    "--chime",
    "1h",
    "--seed",
    "1",
  ])
  :started(server) = exec.start(command, exec.Start { output: :pipe, error: :inherit })
    else panic("the server didn't start")
  if Exec.stream(server, :output)?.next() is none { panic("the server didn't start") }

  var clients = List<net.Conn>()
  for seat in 0..max_players {
    client = net.connect("127.0.0.1", port)
    _ = ask(client, name_for(seat))
    clients.push(client)
  }

  _ = read_until(net.connect("127.0.0.1", port), "The village is full.")
  scene(clients)
  if exec.stop(server, :term, 10s) is not :exited(0) { panic("the server didn't stop cleanly") }
}

fn divide_and_flood(clients: [net.Conn]) {
  for client in clients { _ = ask(client, "toss") }
  if ask(clients[0], "who").count("Villagernumber") < max_players { panic("a player is missing") }
  if ask(clients[0], "differences").count(" from ") != max_versions - 1 {
    panic("there aren't {max_versions} versions")
  }

  message = "w".repeat(507)
  for client in clients { client.add("wish {message}\n".bytes) }
  _ = tasks.map(clients, client => read_until(client, message, max_players).size)

  // This is more than a burst, so some of it waits for a turn.
  flood_size = 25
  flood = "wish {message[1..]}#\n".repeat(flood_size)
  for client in clients { client.add(flood.bytes) }
  _ = tasks.map(clients, client => skip_marks(client, '#', max_players * flood_size))
}

// Everyone asks for a fair at once. One of them opens it, and the rest are shown its notice.
fn open_a_fair(clients: [net.Conn]) {
  heard = tasks.map(clients, client => ask(client, "fair"))
  if not heard.all(it => it.count("opens fair 1.") == 1 and it.count("tosses the coin") == 1) {
    panic("not everyone saw one fair open")
  }

  if heard.sum(it => it.count("Fair 1 closes in 45 chimes.")) != 2 * max_players - 1 {
    panic("a notice is missing")
  }
}

// Everyone rings at once, first in a whole village, where an open sluice takes ten chimes to run
// its course, and then in the most versions.
fn ring_together(clients: [net.Conn]) {
  _ = ask(clients[0], "go mill\nopen sluice\ngo square")
  heard = tasks.map(clients, client => ask(client, "ring bell"))
  if heard.count(it => it.contains("No need: nothing is on its way.")) != max_players - 10 {
    panic("the bell wasn't rung ten times")
  }

  for client in clients { _ = ask(client, "toss") }
  if ask(clients[0], "differences").count(" from ") != max_versions - 1 {
    panic("there aren't {max_versions} versions")
  }

  // No village takes more than 17 chimes to come to rest.
  _ = tasks.map(clients, client => ask(client, "ring bell\n".repeat(17)))
  if clients.any(client => ask(client, "look").contains("ring bell")) {
    panic("a village isn't at rest")
  }
}

// Everyone rings at once during a fair, in both of its versions, and is told of each ring once.
fn ring_during_a_fair(clients: [net.Conn]) {
  _ = ask(clients[0], "fair")
  replies = tasks.map(clients, client => ask(client, "ring bell\n".repeat(17)))
  for at, client in clients {
    heard = replies[at] + ask(client, "fair")
    (near, far) = (heard.count("rings the bell."), heard.count("A bell rings down the well"))
    if near == 0 or far == 0 or not heard.contains("Fair 1 closes in {45 - near - far} chimes.") {
      panic("a player wasn't told of each ring once")
    }
  }
}

fn main() {
  with_full_server(clients => divide_and_flood(clients))
  with_full_server(clients => open_a_fair(clients))
  with_full_server(clients => ring_together(clients))
  with_full_server(clients => ring_during_a_fair(clients))
}
