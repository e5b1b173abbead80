// All that players read. Only the phrases for each place, fact, action and question are elsewhere,
// as columns of the tables in lore.stet. Each text leaves out its last line ending.
import ./command { Mistake }
import ./fair { Fair, FairNews, Level, Win }
import ./lore { Action, Consequence, Place, Question }
import ./village { BellObstacle, Obstacle, Village }
import ./world { Division, Merger, Title, World }

// ## Coming and going

const name_prompt = "What's your name?"

pub const greeting = """
  HEADS TOWN, TAILS TOWN
  Whenever the mayor tosses a coin, the village divides and both outcomes carry on.
  Make the versions match, and they become one again.
  {name_prompt}
  """

pub const bad_name = "A name is 1 to {command.max_name_size} letters. {name_prompt}"
pub const name_is_taken = "That name is taken. {name_prompt}"

pub fn welcome(name: Str) -> Text { "Welcome, {name}. Type help to see what you can do." }

pub fn arrives(world: World, name: Str) -> Text {
  "{name} arrives in {town_in(world, world.home_of(name))}."
}

pub fn leaves(world: World, name: Str, home: Title) -> Text {
  "{name} leaves {town_in(world, home)}."
}

// Each of these is the last line of a connection.
pub const goodbye = "Goodbye."
pub const village_is_full = "The village is full. Try again later."
pub const server_is_closing = "The server is closing. Goodbye."
pub const line_is_too_long = "That line is too long. Goodbye."
pub const too_far_behind = "You fell too far behind."

// ## Help and advice

const place_names = one_of(Place.all.map(place => place.name))

pub const help = """
  look           see what's around you, and what you can do there
  go PLACE       walk to the {place_names}
  differences    list what keeps your village apart from each of the others (or: diff)
  say MESSAGE    speak to your own village
  wish MESSAGE   in the square, speak down the well to every version
  who            list the versions, and who lives in each
  ring bell      in the square, bring an extra chime to your own village at once
  toss           in the square, ask the mayor to settle something
  fair           in the square, open a fair, or anywhere, read what the one that's on asks for
  record         list the quickest win of each fair
  almanac        read what leads to what
  quit           leave the game
  """

const where_to_go = "You can go to the {place_names}."

pub table advice(mistake: Mistake) -> Str {
  :unprintable => "Please use plain text."
  :unknown     => "Nobody here knows how to do that. Try: look, or help"
  :no_message  => "Put your message after that word."
  :no_place    => where_to_go
}

// ## Talking

pub fn speech(name: Str, message: Str) -> Text { "{name} says: {message}" }

pub fn wish(world: World, name: Str, message: Str) -> Text {
  "{name} calls through the well from {town_in(world, world.home_of(name))}: {message}"
}

pub const well_is_elsewhere = "The well is in the square. Try: go square"

// ## Looking and comparing

pub fn town(title: Title) -> Text {
  name = match title.side {
    :heads => "Heads Town"
    :tails => "Tails Town"
  }

  if title.number == 1 { name } else { "{name} {title.number}" }
}

// While there's only one version, it goes without a name.
pub fn town_in(world: World, title: Title) -> Text {
  if world.is_whole() { "the village" } else { town(title) }
}

pub fn surroundings(world: World, name: Str) -> Text {
  player = world.players[name]
  village = world.village_of(name)
  var lines: List<Text> = ["[{capitalized(town_in(world, player.home))}] {player.place.view}"]
  for fact in village.facts_at(player.place) { lines.push("  {capitalized(fact.text)}.") }
  for consequence in village.pending() {
    if consequence.effect.place != player.place { continue }
    lines.push("  {capitalized(forecast(village, consequence))}.")
  }

  company = world.players.filter_map((other, it) => if other != name and it == player {
    other
  } else {
    none
  })

  if not company.is_empty() { lines.push("  With you: {company.sorted().join(", ")}.") }

  var actions = village.actions_at(player.place).map(action => action.words)
  if village.bell_obstacle(player.place) is none { actions.push("ring bell") }
  if not actions.is_empty() { lines.push("  You could: {actions.join(", ")}") }
  lines.join("\n")
}

pub fn differences(world: World, name: Str) -> Text {
  if world.is_whole() {
    return "There is only one village, and it agrees with itself."
  }

  here = world.village_of(name)
  var lines = List<Text>()
  for title in other_towns(world, name) {
    there = world.versions[title]
    found = here.differences(there)
    count = found.count().with_noun("difference", "differences")
    lines.push("{count} from {town(title)} ({population(world, title)}):")
    for thing in found.things {
      lines.push("  Here {here.state_of(thing).text}. There {there.state_of(thing).text}.")
    }

    for consequence in found.consequences {
      timing = "here {due(here, consequence)}, there {due(there, consequence)}"
      lines.push("  {capitalized(promise(consequence))}: {timing}.")
    }
  }

  lines.join("\n")
}

// Returns a line that says how far this player's village is from each of the others.
pub fn progress(world: World, name: Str) -> Text {
  here = world.village_of(name)
  counts = other_towns(world, name)
    .map(title => "{here.differences(world.versions[title]).count()} from {town(title)}")
  "  Differences left: {counts.join(", ")}."
}

pub fn census(world: World) -> Text {
  towns(world)
    .map(title => "{capitalized(town_in(world, title))}: {population(world, title)}")
    .join("\n")
}

fn other_towns(world: World, name: Str) -> List<Title> {
  towns(world).filter(title => title != world.home_of(name))
}

fn towns(world: World) -> List<Title> {
  world.versions.keys().sorted_by(title => (title.number, title.side is :tails))
}

fn population(world: World, title: Title) -> Text { roll_call(world.residents(title)) }

fn roll_call(names: [Text]) -> Text {
  if names.is_empty() { "no players" } else { names.join(", ") }
}

fn due(village: Village, consequence: Consequence) -> Text {
  countdown = village.countdown(consequence)
  if countdown == 0 { "not pending" } else { "in {chimes(countdown)}" }
}

// ## Tosses and merges

pub const mayor_is_elsewhere = "The mayor is in the square. Try: go square"
pub const mayor_is_busy = "The mayor is busy with the fair."

pub fn tosses_are_paused(world: World) -> Text {
  "{world.max_versions} versions are enough. The mayor won't toss until some villages merge."
}

// Tells of a toss in `before`, for a player who lands in `home`.
pub fn toss_news(before: Village, question: Question, home: Title) -> Text {
  (call, fact) = match home.side {
    :heads => ("Heads!", question.heads)
    :tails => ("Tails!", question.tails)
  }

  lines: List<Text> = [
    "\"{question.text}\" asks the mayor, and tosses the coin. The village divides.",
    "{call} You are in {town(home)}, where {fact.text}.",
  ]
  (lines + omens(before, before.after(fact))).join("\n")
}

pub const first_steps =
  "To become one again, make the villages match. Try: differences, or wish MESSAGE"

pub fn distant_toss(title: Title, division: Division) -> Text {
  "A coin rings down the well: {town(title)} divides into {town(division.heads)} and {town(division.tails)}."
}

pub fn reunion(merger: Merger, residents: [Text]) -> Text {
  "*** {town(merger.gone)} and {town(merger.into)} match, and become one. Here now: {residents.join(", ")}."
}

pub fn distant_reunion(merger: Merger) -> Text {
  "A cheer comes up the well: {town(merger.gone)} has merged into {town(merger.into)}."
}

pub const whole_again = "*** The village is whole again! The mayor looks thoughtfully at the coin."

pub const challenge = "For a challenge, try: fair"

// ## Fairs

pub const fair_needs_whole_village = "The village must be whole first. Try: differences"

pub fn fair_opening(name: Str, fair: Fair) -> Text { "*** {name} opens fair {fair.level}." }

// Lists a fair's requests, and whether each is true in the reader's village.
pub fn notice(fair: Fair, village: Village) -> Text {
  var lines: List<Text> = [
    "Fair {fair.level} closes in {chimes(fair.chimes_left())}. The mayor wants one village, at rest, where:",
  ]
  for request in fair.requests {
    lines.push("  {request.text} ({if village.has(request) { "yes" } else { "not yet" }})")
  }

  lines.join("\n")
}

pub fn fair_news(news: FairNews) -> Text {
  match news {
    :reminder(fair) => "The fair closes in {chimes(fair.chimes_left())}."
    :won(fair) => "*** Fair {fair.level} is won in {chimes(fair.age)}!"
    :closed(fair) => "*** Fair {fair.level} has closed, and the mayor is disappointed."
  }
}

pub fn record(wins: Map<Level, Win>) -> Text {
  if wins.is_empty() { return "No fair has been won yet." }
  wins.keys()
    .sorted()
    .map(level => "Fair {level}: {chimes(wins[level].chimes)} ({roll_call(wins[level].players)})")
    .join("\n")
}

// ## Actions, rings and consequences

pub fn refusal(obstacle: Obstacle) -> Text {
  match obstacle {
    :already_so(fact) => "No need: {fact.text}."
    :out_of_reach(fact) => "Not from here: {fact.text}. Try: go {fact.place.name}"
    :lacking(fact) => "You can only do that when {fact.text}."
  }
}

pub table bell_refusal(obstacle: BellObstacle) -> Str {
  :out_of_reach    => "The bell is in the square. Try: go square"
  :nothing_pending => "No need: nothing is on its way."
}

// Returns what a player has done to a village, and what that has set off.
pub fn action_news(name: Str, action: Action, before: Village, after: Village) -> List<Text> {
  ["{name} {action.deed}."] + omens(before, after)
}

pub fn ring_news(name: Str, before: Village) -> List<Text> {
  ["{name} rings the bell."] + chime_news(before)
}

pub fn distant_ring(title: Title) -> Text {
  "A bell rings down the well from {town(title)}, and uses one of the fair's chimes."
}

// Returns what the next chime brings to a village, and what that sets off.
pub fn chime_news(before: Village) -> List<Text> {
  arrivals = before.pending().filter(consequence => {
    before.countdown(consequence) == 1 and not before.has(consequence.effect)
  })

  arrivals.map(consequence => "Dong! {arrival(consequence)}") + omens(before, before.after_chime())
}

// Returns a line for each consequence that has just been set off.
pub fn omens(before: Village, after: Village) -> List<Text> {
  Consequence.all
    .filter(consequence => after.countdown(consequence) > before.countdown(consequence))
    .map(consequence => "  {omen(consequence)}: {forecast(after, consequence)}.")
}

pub fn almanac() -> Text {
  var lines: List<Text> = ["Once a consequence is set off, it comes even if its cause is removed."]
  for consequence in Consequence.all {
    also = if consequence.also is some(fact) { " and {fact.text}" } else { "" }
    lines.push(
      "  When {consequence.cause.text}{also}, {promise(consequence)} in {chimes(consequence.delay)}."
    )
  }

  lines.join("\n")
}

fn forecast(village: Village, consequence: Consequence) -> Text {
  "{promise(consequence)} in {chimes(village.countdown(consequence))}"
}

table omen(consequence: Consequence) -> Str {
  :flood          => "Water races down the ditch"
  :drain          => "The ditch slows to a trickle"
  :ducks_arrive   => "There is excited quacking"
  :ducks_leave    => "There is disappointed quacking"
  :goat_bolts     => "The goat looks at its wet feet"
  :goat_feasts    => "The goat samples every cabbage"
  :harvest        => "Children swarm up the ladder"
  :baking         => "The baker rolls up her sleeves"
  :swarm          => "Smoke drifts over the hive"
  :cat_climbs     => "The cat looks at the pie, and then at the ladder"
  :pigeons_flee   => "There is alarm on the bakery roof"
  :pigeons_return => "Word gets around that the roof is safe"
  :pigeons_feast  => "The pigeons peck at every cabbage"
}

table promise(consequence: Consequence) -> Str {
  :flood          => "the meadow will flood"
  :drain          => "the meadow will drain"
  :ducks_arrive   => "the ducks will move to the meadow"
  :ducks_leave    => "the ducks will go back to the millpond"
  :goat_bolts     => "the goat will bolt to the garden"
  :goat_feasts    => "the chewed cabbages will wilt"
  :harvest        => "the apple basket will fill"
  :baking         => "a pie will be ready"
  :swarm          => "the bees will swarm to the square"
  :cat_climbs     => "the cat will get onto the roof"
  :pigeons_flee   => "the pigeons will flee to the garden"
  :pigeons_return => "the pigeons will go back to the roof"
  :pigeons_feast  => "the pecked cabbages will wilt"
}

table arrival(consequence: Consequence) -> Str {
  :flood          => "The meadow floods."
  :drain          => "The meadow drains."
  :ducks_arrive   => "The ducks sail into the meadow."
  :ducks_leave    => "The ducks waddle back to the millpond."
  :goat_bolts     => "The goat bolts through the hedge into the garden."
  :goat_feasts    => "The chewed cabbages wilt. The vicar says a short word."
  :harvest        => "The children fill the basket with apples."
  :baking         => "The baker sets a pie on the upstairs windowsill."
  :swarm          => "The bees swarm into the square."
  :cat_climbs     => "The cat leaps for the pie, misses, and is stuck on the roof."
  :pigeons_flee   => "The pigeons flee to the garden."
  :pigeons_return => "The pigeons settle back on the roof."
  :pigeons_feast  => "The pecked cabbages wilt."
}

// ## Grammar

fn chimes(count: Int) -> Text { count.with_noun("chime", "chimes") }

// Lists two or more choices, as in "a, b or c".
fn one_of(choices: [Str]) -> Text {
  last = choices.size - 1
  "{choices[..last].join(", ")} or {choices[last]}"
}

fn capitalized(words: Str) -> Text { words[..1].upper_ascii() + words[1..] }
