// What a player has yet to be sent. Nobody else waits for a player who reads slowly.
import shared_state { Queue, Visitor }
import tasks

// A player who falls further behind than this is disconnected. It holds a few of the longest lines
// from every other player at once.
const max_size = 512 << 10
const text_added = tasks.Notify.new()

// A change copies each row that it edits, but not a Queue inside it.
pub type Outbox { texts: Queue<Text> = Queue(), size: Int = 0, is_closed: Bool = false }

// If `is_last` is set, the connection ends once this has been sent.
pub data Output { text: Text, is_last: Bool }

// This is woken whenever the player's outbox is added to.
pub fn filled(name: Str) -> tasks.Notify { text_added.derive_from_text(name) }

pub fn Outbox.new() -> Outbox { Outbox {} }

pub fn Outbox.visit_tables(edit self, edit visitor: Visitor) { @texts.visit(edit visitor) }

pub fn Outbox.is_empty(self) -> Bool { @texts.is_empty() }

pub fn Outbox.add(edit self, text: Str) {
  if @is_closed { return }
  @size += text.size + 1
  @is_closed = @size > max_size
  @texts.push_back(if @is_closed { "You fell too far behind." } else { text })
}

pub fn Outbox.close(edit self) { @is_closed = true }

pub fn Outbox.take_all(edit self) -> Output {
  var text = ""
  while @texts.pop_front() is some(next) { text.add("{next}\n") }
  @size = 0
  Output { text, is_last: @is_closed }
}
