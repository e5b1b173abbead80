// What a player has yet to be sent. Nobody else waits for a player who reads slowly.
import shared_state { Queue, Visitor }
import tasks
import ./prose

// A player who falls further behind than this is disconnected. It holds a whole burst of the
// longest lines from every player, since they may all be obeyed before any is sent.
const max_size = 4 << 20

// Text is only copied for a player as it's sent, and about this much at a time.
const batch_size = 256 << 10

const text_added = tasks.Notify.new()

// A change copies each row that it edits, but not a Queue inside it. All who are told a text
// share it.
pub type Outbox { texts: Queue<Frozen<Text>> = Queue(), size: Int = 0, is_closed: Bool = false }

// If `is_closed` is set, the connection ends once this and the rest of the outbox have been sent.
pub data Output { text: Text, is_closed: Bool }

// This is woken whenever the player's outbox is added to.
pub fn filled(name: Str) -> tasks.Notify { text_added.derive_from_text(name) }

pub fn Outbox.new() -> Outbox { Outbox {} }

pub fn Outbox.visit_tables(edit self, edit visitor: Visitor) { @texts.visit(edit visitor) }

pub fn Outbox.is_empty(self) -> Bool { @texts.is_empty() }

pub fn Outbox.add(edit self, text: Frozen<Text>) {
  if @is_closed { return }
  @size += text.value.size + 1
  @is_closed = @size > max_size
  @texts.push_back(if @is_closed { Frozen.of(prose.too_far_behind) } else { text })
}

pub fn Outbox.close(edit self) { @is_closed = true }

pub fn Outbox.take_batch(edit self) -> Output {
  var text = ""
  while text.size < batch_size and @texts.pop_front() is some(next) { text.add("{next.value}\n") }
  @size -= text.size
  Output { text, is_closed: @is_closed }
}
