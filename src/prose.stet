// What players read. Each text leaves out its last line ending.
import ./world { World }

pub const greeting = """
  HEADS TOWN, TAILS TOWN
  Whenever the mayor tosses a coin, the village divides and both outcomes carry on.
  Make the versions match, and they become one again.
  What's your name?
  """

pub const help = """
  look           see what's around you
  go PLACE       walk to the square, mill, meadow, garden, orchard or bakery
  say MESSAGE    speak to your own village
  quit           leave the game
  """

pub fn surroundings(world: World, name: Str) -> Text {
  place = world.players[name].place
  var lines: List<Text> = [place.view]
  for fact in world.village.facts_at(place) { lines.push("  {sentence(fact.text)}") }

  company =
    world.players.keys().filter(other => other != name and world.players[other].place == place)
  if not company.is_empty() { lines.push("  With you: {company.sorted().join(", ")}.") }
  lines.join("\n")
}

fn sentence(words: Str) -> Text { "{words[..1].upper_ascii()}{words[1..]}." }
