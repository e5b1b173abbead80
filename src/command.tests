expect parse_name(" aNN ") == "Ann"
expect parse_name("abcdefghijklmnop") == "Abcdefghijklmnop"

test "a name is 1 to 16 letters" {
  expect parse_name(each("", " ", "ann b", "ann:", "é", "abcdefghijklmnopq")) is none
}

expect is_quit("quit") and is_quit("Quit") and is_quit("qUIT") and not is_quit("Quito")

expect parse("  SAY  Hello,  Bob ") == :say("Hello,  Bob")
expect parse("wish The sluice is open") == :wish("The sluice is open")
expect parse("say ") fails :no_message
expect parse("say a\rBob says: b") fails :unprintable
expect parse([0xff]) fails :unprintable
expect parse("Go to the Mill") == :go(:mill)
expect parse("go moon") fails :no_place
expect parse("dance") fails :unknown

test "every character of a message is kept, left out or refused, as its kind should be" {
  for code in 0..=0x10ffff {
    char = Char.of(u32(code)) else continue
    line = "say a{char}b"
    match code {
      0x61c | 0x200e | 0x200f | 0x202a..=0x202e | 0x2066..=0x2069 =>
        expect parse(line) == :say("ab")

      // These are the controls, the line and paragraph separators, and the library's stand-ins for
      // bytes that aren't UTF-8.
      0..=0x1f | 0x7f..=0x9f | 0x2028 | 0x2029 | 0x10fe80..=0x10feff => {
        expect parse(line) fails :unprintable
      }
      else => expect parse(line) == :say("a{char}b")
    }
  }
}

test "a direction control inside a character is bad UTF-8, whatever the rest would make" {
  split = each("é", "ש", "…", "\u{200f}", "\u{202e}", "🔔").bytes
  at = each(1..split.size)
  line = concat([each("", "ann", "say a"), split[..at], "\u{200f}", split[at..]])
  expect parse(line) fails :unprintable
  expect parse_name(line) is none
}

test "no line makes the parser panic" (line: List<u8>) {
  _ = parse_name(line)
  _ = parse(line) catch _ { return }
}

test "each action's words are read as that action" {
  action = each(Action.all)
  expect parse(action.words) == :act(action)
}

expect parse("Move the ladder to the bakery") == :act(:ladder_to_bakery)
expect parse("close sluice") == :act(:shut_sluice)
expect parse("walk to the orchard") == :go(:orchard)
expect parse("take goat to garden") == :act(:goat_to_garden)
expect parse("ring bell") == :ring
expect parse("Ring the Bell") == :ring
expect parse("toss the coin") == :toss
expect parse("Fair") == :fair
expect parse("record") == :record
expect parse("l") == :look
expect parse("compare") == :differences
