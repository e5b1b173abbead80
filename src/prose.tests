import ./fixtures { heads_town, tails_town, walk_and_act, world_of }
import ./lore { Action, Fact, Place, Thing }

// Ann has an open sluice. Bob has the ladder in the orchard, and a version where nobody lives has
// it at the bakery.
fn three_versions() -> World {
  var world = world_of(["Ann", "Bob"])
  _ = world.toss(heads_town, :milling, Set.of(["Ann"]))
  _ = world.chime()
  _ = world.toss(tails_town, :ladder, Set.of(["Bob"]))
  world
}

test "each of several versions has a list of its own differences" {
  expect differences(three_versions(), "Ann") == """
    4 differences from Heads Town 2 (Bob):
      Here the sluice is open. There the sluice is shut.
      Here the ladder is at the mill. There the ladder is in the orchard.
      The meadow will flood: here in 2 chimes, there not pending.
      The apple basket will fill: here not pending, there in 3 chimes.
    3 differences from Tails Town 2 (no players):
      Here the sluice is open. There the sluice is shut.
      Here the ladder is at the mill. There the ladder is at the bakery.
      The meadow will flood: here in 2 chimes, there not pending.
    """
  expect progress(three_versions(), "Bob")
    == "  Differences left: 4 from Heads Town, 2 from Tails Town 2."
}

expect census(three_versions()) == "Heads Town: Ann\nHeads Town 2: Bob\nTails Town 2: no players"

type Change = toss(Question, Bool) | work(Action) | chime

// Ann makes these changes, and leaves a version behind at each toss.
fn three_versions_after(changes: [Change]) -> World {
  var world = three_versions()
  for change in changes {
    match change {
      :toss(question, is_heads) => {
        to_heads: Set<Text> = if is_heads { Set.of(["Ann"]) } else { Set() }
        _ = world.toss(world.home_of("Ann"), question, to_heads) catch _ { continue }
      }
      :work(action) => walk_and_act(edit world, "Ann", action) catch _ { continue }
      :chime => _ = world.chime()
    }
  }

  world
}

table plain_timing(countdown: Int) -> Text {
  0    => "not pending"
  1    => "in 1 chime"
  else => "in {countdown} chimes"
}

// Goes through everything that a village has, without the help of Village.differences.
fn plain_list(here: Village, there: Village) -> List<Text> {
  var lines = List<Text>()
  for thing in Thing.all {
    (mine, theirs) = (here.state_of(thing), there.state_of(thing))
    if mine != theirs { lines.push("  Here {mine.text}. There {theirs.text}.") }
  }

  for it in Consequence.all {
    (mine, theirs) = (plain_timing(here.countdown(it)), plain_timing(there.countdown(it)))
    if mine != theirs {
      lines.push("  {capitalized(promise(it))}: here {mine}, there {theirs}.")
    }
  }

  lines
}

test "the differences that players read are true of each other version" (changes: List<Change>) {
  world = three_versions_after(changes)
  if world.is_whole() { return }

  for name, player in world.players {
    text = differences(world, name)
    var line_count = 0
    for title, there in world.versions {
      if title == player.home { continue }
      lines = plain_list(world.versions[player.home], there)
      count = lines.size.with_noun("difference", "differences")
      heading = "{count} from {town(title)} ({population(world, title)}):"
      expect "\n{text}\n".contains("\n{heading}\n{lines.join("\n")}\n")
      expect progress(world, name).replace(".", ",").contains(" {lines.size} from {town(title)},")
      line_count += 1 + lines.size
    }

    expect text.lines().size == line_count
  }
}

test "a chime's news is just what it changes and what it sets off" (changes: List<Change>) {
  for _, before in three_versions_after(changes).versions {
    after = before.after_chime()
    var arrivals = List<Text>(), set_off = List<Text>()
    for it in Consequence.all {
      if before.countdown(it) == 1
          and before.state_of(it.effect.thing) != after.state_of(it.effect.thing) {
        arrivals.push("Dong! {arrival(it)}")
      }

      if before.countdown(it) <= 1 and after.countdown(it) > 0 {
        set_off.push("  {omen(it)}: {promise(it)} in {it.delay} chimes.")
      }
    }

    expect chime_news(before) == arrivals + set_off
  }
}

test "a player sees just what's at their place in their own version" (
  changes: List<Change>,
  place: Place,
) {
  var world = three_versions_after(changes)
  world.walk("Ann", place)
  village = world.village_of("Ann")
  seen = surroundings(world, "Ann")
  for fact in Fact.all {
    expect seen.contains(capitalized(fact.text)) == (village.has(fact) and fact.place == place)
  }

  for it in Consequence.all {
    expect seen.contains("{capitalized(promise(it))} {plain_timing(village.countdown(it))}.")
      == (village.countdown(it) > 0 and it.effect.place == place)
  }

  for action in Action.all {
    expect seen.contains(action.words) == (village.obstacle(action, place) is none)
  }

  can_ring = place == :square and Consequence.all.any(it => village.countdown(it) > 0)
  expect seen.contains("ring bell") == can_ring and seen.ends_with(" ring bell") == can_ring
}

test arrival {
  :flood          => "The meadow floods."
  :drain          => "The meadow drains."
  :ducks_arrive   => "The ducks sail into the meadow."
  :ducks_leave    => "The ducks waddle back to the millpond."
  :goat_bolts     => "The goat bolts through the hedge into the garden."
  :goat_feasts    => "The chewed cabbages wilt. The vicar says a short word."
  :harvest        => "The children fill the basket with apples."
  :baking         => "The baker sets a pie on the upstairs windowsill."
  :swarm          => "The bees swarm into the square."
  :cat_climbs     => "The cat leaps for the pie, misses, and is stuck on the roof."
  :pigeons_flee   => "The pigeons flee to the garden."
  :pigeons_return => "The pigeons settle back on the roof."
  :pigeons_feast  => "The pecked cabbages wilt."
}

test "the almanac tells what leads to what" {
  expect almanac() == """
    Once a consequence is set off, it comes even if its cause is removed.
      When the sluice is open, the meadow will flood in 3 chimes.
      When the sluice is shut, the meadow will drain in 3 chimes.
      When the meadow is flooded, the ducks will move to the meadow in 2 chimes.
      When the meadow is dry, the ducks will go back to the millpond in 2 chimes.
      When the meadow is flooded, the goat will bolt to the garden in 3 chimes.
      When the goat is in the garden, the chewed cabbages will wilt in 4 chimes.
      When the ladder is in the orchard, the apple basket will fill in 3 chimes.
      When the apple basket is full and the oven is lit, a pie will be ready in 4 chimes.
      When the oven is lit, the bees will swarm to the square in 3 chimes.
      When a pie is on the windowsill and the ladder is at the bakery, the cat will get onto the roof in 2 chimes.
      When the cat is on the roof, the pigeons will flee to the garden in 2 chimes.
      When the cat is on the doorstep, the pigeons will go back to the roof in 2 chimes.
      When the pigeons are in the garden, the pecked cabbages will wilt in 4 chimes.
    """
}

// The list of differences would be ambiguous if two of them read the same.
expect Set.of(Consequence.all.map(it => "{promise(it)}")).size == Consequence.all.size

expect refusal(:lacking(:ladder_at_bakery))
  == "You can only do that when the ladder is at the bakery."

test "the record has a line for each level that has been won, lowest first" {
  var wins = Map<Level, Win>()
  wins[5] = Win { chimes: 41, players: ["Ann", "Bob"] }
  wins[1] = Win { chimes: 1, players: [] }
  wins[2] = Win { chimes: 0, players: ["Cy"] }
  expect record(wins)
    == "Fair 1: 1 chime (no players)\nFair 2: 0 chimes (Cy)\nFair 5: 41 chimes (Ann, Bob)"
}

expect fair_news(:won(Fair { level: 2, requests: [], age: 1 })) == "*** Fair 2 is won in 1 chime!"
