// Reads what players type.
import ./lore { Action, Place }

pub const max_name_size = 16

pub type Command =
  | help
  | almanac
  | look
  | differences
  | go(Place)
  | act(Action)
  | ring
  | toss
  | fair
  | record
  | say(Text)
  | wish(Text)
  | who
  | quit

pub type Mistake = unprintable | unknown | no_message | no_place

table is_direction_control(char: Char) -> Bool {
  '\u{61c}' or '\u{200e}' or '\u{200f}' => true
  '\u{202a}'..='\u{202e}'               => true
  '\u{2066}'..='\u{2069}'               => true
  else                                  => false
}

// Leaves out the direction controls, which pasted text can have and a player can't see. The line
// has to be UTF-8 with them in, or the bytes on either side of one could join to make a character.
fn text_of(line: [u8]) -> Text? {
  Text.from_chars((try line.utf8()).char_list().filter(char => not is_direction_control(char)))
}

pub fn is_blank(line: [u8]) -> Bool { text_of(line) is some(text) and text.trim().is_empty() }

// Returns the name with a capital, so that "ann" and "ANN" are the same player. Everyone sees a
// name, so it has only letters, and can't pass for a message.
pub fn parse_name(line: [u8]) -> Text? {
  text = try text_of(line)
  name = text.trim()
  if not (1 <= name.size <= max_name_size and name.bytes.all(byte => byte.is_letter())) {
    return none
  }

  name[..1].upper_ascii() + name[1..].lower_ascii()
}

// A client can leave at the name prompt, so this word is never a name, whatever its capitals.
pub fn is_quit(name: Str) -> Bool { name.equals_no_case_ascii("quit") }

pub fn parse(line: [u8]) -> Command fails Mistake {
  text = text_of(line) else fail Mistake.unprintable

  // With a control character, a message could pass for someone else's, or take over a terminal.
  if text.char_list().any(char => char.is_unsafe_to_print()) { fail Mistake.unprintable }

  lower = text.lower_ascii()
  verb = lower.words().first()
  if verb == "say" { return :say(message_in(text)) }
  if verb == "wish" { return :wish(message_in(text)) }

  words = key_words(lower)
  if Action.all.first_where(action => key_words(action.words) == words) is some(action) {
    return :act(action)
  }

  match words {
    ["help"] => :help
    ["almanac"] => :almanac
    ["differences"] => :differences
    ["look"] => :look
    ["go", place] => :go(Place.from_name(place) else fail Mistake.no_place)
    ["go", ..] => fail Mistake.no_place
    ["ring", "bell"] => :ring
    ["toss"] | ["toss", "coin"] => :toss
    ["fair"] => :fair
    ["record"] => :record
    ["who"] => :who
    ["quit"] => :quit
    else => fail Mistake.unknown
  }
}

// Returns all that follows the first word, as it was typed.
fn message_in(text: Str) -> Text fails Mistake {
  (_, rest) = text.trim().cut(' ')
  (rest else fail Mistake.no_message).trim()
}

// Leaves out the words that don't matter, and gives each verb its usual spelling.
fn key_words(text: Str) -> List<Str> {
  text.words().filter(word => word is not ("the" | "to")).map(word => usual_word(word))
}

fn usual_word(word: Str) -> Str {
  match word {
    "close" => "shut"
    "lead" | "move" | "take" => "carry"
    "walk" => "go"
    "d" | "diff" | "compare" => "differences"
    "l" => "look"
    else => word
  }
}
