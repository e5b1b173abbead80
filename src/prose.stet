// What players read. Each text leaves out its last line ending.
import ./lore { Consequence }
import ./village { Obstacle, Village }
import ./world { World }

pub const greeting = """
  HEADS TOWN, TAILS TOWN
  Whenever the mayor tosses a coin, the village divides and both outcomes carry on.
  Make the versions match, and they become one again.
  What's your name?
  """

pub const help = """
  look           see what's around you, and what you can do there
  go PLACE       walk to the square, mill, meadow, garden, orchard or bakery
  say MESSAGE    speak to your own village
  almanac        read what leads to what
  quit           leave the game
  """

pub fn surroundings(world: World, name: Str) -> Text {
  place = world.players[name].place
  var lines: List<Text> = [place.view]
  for fact in world.village.facts_at(place) { lines.push("  {sentence(fact.text)}") }
  for consequence in world.village.pending() {
    if consequence.effect.place == place {
      lines.push("  {sentence(forecast(world.village, consequence))}")
    }
  }

  company =
    world.players.keys().filter(other => other != name and world.players[other].place == place)
  if not company.is_empty() { lines.push("  With you: {company.sorted().join(", ")}.") }

  actions = world.village.actions_at(place).map(action => action.words)
  if not actions.is_empty() { lines.push("  You could: {actions.join(", ")}") }
  lines.join("\n")
}

pub fn refusal(obstacle: Obstacle) -> Text {
  match obstacle {
    :already_so(fact) => "No need: {fact.text}."
    :out_of_reach(fact) => "Not from here: {fact.text}. Try: go {fact.place.name}"
    :lacking(fact) => "You can only do that when {fact.text}."
  }
}

// Returns what the next chime brings to a village, and what that sets off.
pub fn chime_news(before: Village) -> List<Text> {
  arrivals = before.pending().filter(consequence => {
    before.countdown(consequence) == 1 and not before.has(consequence.effect)
  })

  arrivals.map(consequence => "Dong! {arrival(consequence)}") + omens(before, before.after_chime())
}

// Returns a line for each consequence that has just been set off.
pub fn omens(before: Village, after: Village) -> List<Text> {
  Consequence.all
    .filter(consequence => after.countdown(consequence) > before.countdown(consequence))
    .map(consequence => "  {omen(consequence)}: {forecast(after, consequence)}.")
}

pub fn almanac() -> Text {
  var lines: List<Text> = ["Once a consequence is set off, it comes even if its cause is removed."]
  for consequence in Consequence.all {
    also = if consequence.also is some(fact) { " and {fact.text}" } else { "" }
    lines.push(
      "  When {consequence.cause.text}{also}, {promise(consequence)} in {chimes(consequence.delay)}."
    )
  }

  lines.join("\n")
}

fn forecast(village: Village, consequence: Consequence) -> Text {
  "{promise(consequence)} in {chimes(village.countdown(consequence))}"
}

fn chimes(count: Int) -> Text { count.with_noun("chime", "chimes") }

table omen(consequence: Consequence) -> Str {
  :flood          => "Water races down the ditch"
  :drain          => "The ditch slows to a trickle"
  :ducks_arrive   => "There is excited quacking"
  :ducks_leave    => "There is disappointed quacking"
  :goat_bolts     => "The goat looks at its wet feet"
  :goat_feasts    => "The goat samples every cabbage"
  :harvest        => "Children swarm up the ladder"
  :baking         => "The baker rolls up her sleeves"
  :swarm          => "Smoke drifts over the hive"
  :cat_climbs     => "The cat looks at the pie, and then at the ladder"
  :pigeons_flee   => "There is alarm on the bakery roof"
  :pigeons_return => "Word gets around that the roof is safe"
  :pigeons_feast  => "The pigeons peck at every cabbage"
}

table promise(consequence: Consequence) -> Str {
  :flood          => "the meadow will flood"
  :drain          => "the meadow will drain"
  :ducks_arrive   => "the ducks will move to the meadow"
  :ducks_leave    => "the ducks will go back to the millpond"
  :goat_bolts     => "the goat will bolt to the garden"
  :goat_feasts    => "the chewed cabbages will wilt"
  :harvest        => "the apple basket will fill"
  :baking         => "a pie will be ready"
  :swarm          => "the bees will swarm to the square"
  :cat_climbs     => "the cat will get onto the roof"
  :pigeons_flee   => "the pigeons will flee to the garden"
  :pigeons_return => "the pigeons will go back to the roof"
  :pigeons_feast  => "the pecked cabbages will wilt"
}

table arrival(consequence: Consequence) -> Str {
  :flood          => "The meadow floods."
  :drain          => "The meadow drains."
  :ducks_arrive   => "The ducks sail into the meadow."
  :ducks_leave    => "The ducks waddle back to the millpond."
  :goat_bolts     => "The goat bolts through the hedge into the garden."
  :goat_feasts    => "The chewed cabbages wilt. The vicar says a short word."
  :harvest        => "The children fill the basket with apples."
  :baking         => "The baker sets a pie on the upstairs windowsill."
  :swarm          => "The bees swarm into the square."
  :cat_climbs     => "The cat leaps for the pie, misses, and is stuck on the roof."
  :pigeons_flee   => "The pigeons flee to the garden."
  :pigeons_return => "The pigeons settle back on the roof."
  :pigeons_feast  => "The pecked cabbages wilt."
}

fn sentence(words: Str) -> Text { "{words[..1].upper_ascii()}{words[1..]}." }
