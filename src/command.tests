expect parse_name(" aNN ") == "Ann"
expect parse_name("abcdefghijklmnop") == "Abcdefghijklmnop"

test "a name is 1 to 16 letters" {
  expect parse_name(each("", " ", "ann b", "ann:", "é", "abcdefghijklmnopq")) is none
}

expect parse("  SAY  Hello,  Bob ") == :say("Hello,  Bob")
expect parse("wish The sluice is open") == :wish("The sluice is open")
expect parse("say ") fails :no_message
expect parse("say a\rBob says: b") fails :unprintable
expect parse([0xff]) fails :unprintable
expect parse("Go to the Mill") == :go(:mill)
expect parse("go moon") fails :no_place
expect parse("dance") fails :unknown

test "no line makes the parser panic" (line: List<u8>) {
  _ = parse_name(line)
  _ = parse(line) catch _ { return }
}

test "each action's words are read as that action" {
  action = each(Action.all)
  expect parse(action.words) == :act(action)
}

expect parse("Move the ladder to the bakery") == :act(:ladder_to_bakery)
expect parse("close sluice") == :act(:shut_sluice)
expect parse("walk to the orchard") == :go(:orchard)
expect parse("take goat to garden") == :act(:goat_to_garden)
expect parse("ring bell") == :ring
expect parse("Ring the Bell") == :ring
expect parse("toss the coin") == :toss
expect parse("Fair") == :fair
expect parse("record") == :record
expect parse("l") == :look
expect parse("compare") == :differences
