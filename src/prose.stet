// What players read. Each text leaves out its last line ending.
import ./village { Obstacle }
import ./world { World }

pub const greeting = """
  HEADS TOWN, TAILS TOWN
  Whenever the mayor tosses a coin, the village divides and both outcomes carry on.
  Make the versions match, and they become one again.
  What's your name?
  """

pub const help = """
  look           see what's around you, and what you can do there
  go PLACE       walk to the square, mill, meadow, garden, orchard or bakery
  say MESSAGE    speak to your own village
  quit           leave the game
  """

pub fn surroundings(world: World, name: Str) -> Text {
  place = world.players[name].place
  var lines: List<Text> = [place.view]
  for fact in world.village.facts_at(place) { lines.push("  {sentence(fact.text)}") }

  company =
    world.players.keys().filter(other => other != name and world.players[other].place == place)
  if not company.is_empty() { lines.push("  With you: {company.sorted().join(", ")}.") }

  actions = world.village.actions_at(place).map(action => action.words)
  if not actions.is_empty() { lines.push("  You could: {actions.join(", ")}") }
  lines.join("\n")
}

pub fn refusal(obstacle: Obstacle) -> Text {
  match obstacle {
    :already_so(fact) => "No need: {fact.text}."
    :out_of_reach(fact) => "Not from here: {fact.text}. Try: go {fact.place.name}"
    :lacking(fact) => "You can only do that when {fact.text}."
  }
}

fn sentence(words: Str) -> Text { "{words[..1].upper_ascii()}{words[1..]}." }
