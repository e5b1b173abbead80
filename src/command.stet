// Reads what players type.
import ./lore { Place }

pub const max_name_size = 16

pub type Command = help | look | go(Place) | say(Text) | quit

pub table Mistake | advice: Str {
  unprintable     | "Please use plain text."
  unknown         | "Nobody here knows how to do that. Try: help"
  no_message      | "Add your message, as in: say hello"
  no_place        | "You can go to the square, mill, meadow, garden, orchard or bakery."
}

// Returns the name with a capital, so that "ann" and "ANN" are the same player. Everyone sees a
// name, so it has only letters, and can't pass for a message.
pub fn parse_name(line: [u8]) -> Text? {
  name = (try line.utf8()).trim()
  if not (1 <= name.size <= max_name_size and name.bytes.all(byte => byte.is_letter())) {
    return none
  }

  name[..1].upper_ascii() + name[1..].lower_ascii()
}

pub fn parse(line: [u8]) -> Command fails Mistake {
  text = line.utf8() else fail Mistake.unprintable

  // With a control character, a message could pass for someone else's, or take over a terminal.
  if text.char_list().any(char => char.is_unsafe_to_print()) { fail Mistake.unprintable }

  lower = text.lower_ascii()
  words = lower.words().list()
  if words is ["say", ..] { return :say(message_in(text)) }

  match words.filter(word => word != "the" and word != "to") {
    ["help"] => :help
    ["look"] | ["l"] => :look
    ["go", place] => :go(Place.from_name(place) else fail Mistake.no_place)
    ["go", ..] => fail Mistake.no_place
    ["quit"] => :quit
    else => fail Mistake.unknown
  }
}

// Returns all that follows the first word, as it was typed.
fn message_in(text: Str) -> Text fails Mistake {
  (_, rest) = text.trim().cut(' ')
  (rest else fail Mistake.no_message).trim()
}
