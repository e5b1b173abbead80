// Handles one connection: it asks for a name, and then reads commands and sends the player's
// outbox.
import net
import shared_state
import tasks
import server/listener
import ./command
import ./game { Shared }
import ./outbox
import ./pace { Turns }
import ./prose

const max_line_size = 512

// A client counts from when it connects, even before it gives a name.
const max_connections = 256

pub const options: listener.Options = listener.Options {
  max_connections,
  files_per_connection: 0,
  memory_per_connection: 1 << 20,
  shutdown_timeout: 4s,
}

// However the connection ends, even in a panic, its Seat is dropped, and the player leaves.
unique type Seat { name: Text } cleanup leave(name)

fn leave(name: Str) {
  shared_state.change(Shared, (state, tx) => state.leave(edit tx, name))
}

pub fn handle_connection(edit connection: listener.Connection) {
  connection.send("{prose.greeting}\n")
  turns = Turns()
  seat = take_seat(edit connection, turns) else return connection.send("{prose.goodbye}\n")
  connection.idle_timeout = forever  // A player may only listen. TCP keepalive drops a dead one.
  while send_output(edit connection, seat.name) {
    line = connection.read_line_or(
      max_line_size,
      outbox.filled(seat.name),
      () => has_output(seat.name),
    ) else continue

    if command.is_blank(line) { continue }

    // News goes on while a command waits, or it would pile up and count against the player.
    while turns.try_take() is :wait(delay) {
      connection.flush()
      if listener.is_draining() { fail listener.EndReason.draining }
      _ = connection.wait_for(outbox.filled(seat.name), delay, () => has_output(seat.name))
      if not send_output(edit connection, seat.name) { return }
    }

    obey(seat.name, line)
  }
}

fn has_output(name: Str) -> Bool { shared_state.read(Shared, state => state.has_output(name)) }

// Sends a batch from the player's outbox. If that's closed, sends all of it, and returns false.
fn send_output(edit connection: listener.Connection, name: Str) -> Bool {
  loop {
    output = shared_state.change(Shared, (state, _) => state.take_output(name))
    connection.send(output.text)
    connection.mark_idle()
    if not output.is_closed { return true }
    if not has_output(name) { return false }
  }
}

// Asks until the client gives a name that's valid and free. Returns none if it quits instead.
fn take_seat(edit connection: listener.Connection, turns: Turns) -> Seat? {
  loop {
    connection.mark_idle()
    name = command.parse_name(connection.read_line(max_line_size)) else {
      connection.send("{prose.bad_name}\n")
      continue
    }

    if command.is_quit(name) { return none }

    // Everyone hears of an arrival, so it takes a turn.
    while turns.try_take() is :wait(delay) {
      if tasks.sleep(delay) is not :woke { fail listener.EndReason.draining }
    }

    if shared_state.change(Shared, (state, tx) => state.join(edit tx, name)) {
      return Seat { name }
    }

    connection.send("{prose.name_is_taken}\n")
  }
}

fn obey(name: Str, line: [u8]) {
  order = command.parse(line) catch mistake {
    return shared_state.change(
      Shared,
      (state, tx) => state.tell(edit tx, name, prose.advice(mistake)),
    )
  }

  shared_state.change(Shared, (state, tx) => state.run(edit tx, name, order))
}

// The listener calls this whenever a connection ends, unless handle_connection returned normally.
pub fn send_goodbye(socket: net.Conn, reason: listener.EndReason) {
  farewell = match reason {
    :full => prose.village_is_full
    :draining => prose.server_is_closing
    :too_long => prose.line_is_too_long
    :idle | :stopped(_) | :closed | :aborted => return
  }

  _ = Net.write(socket, "{farewell}\n")
}
