// Draws a fair's requests and its tosses, before anyone is told of them.
import random { Rng }
import ./fair { Fair, Level }
import ./lore { Fact }
import ./mayor { Toss }
import ./solo
import ./village { Village }
import ./world { Title, World }

// No draw has yet been seen to fail. If this many do, a change to the lore has made fairs too hard,
// and a panic is better than holding up the server for good.
const max_draws = 100

// `divided` is the world as the tosses leave it.
pub data Opening { fair: Fair, tosses: List<Toss>, divided: World }

// Returns an opening from which any of the players can win alone.
pub fn plan(edit luck: Rng, world: World, level: Level) -> Opening {
  require world.is_whole() and not world.players.is_empty()

  for _ in 0..max_draws {
    opening = draw(edit luck, world, level)
    if can_each_player_win(opening.divided, opening.fair) { return opening }
  }

  panic("some fair can always be won")
}

// Walking takes no time, so one player can stand for all who share a version.
fn can_each_player_win(world: World, fair: Fair) -> Bool {
  var tried = Set<Title>()
  for name, player in world.players {
    if tried.add(player.home) and not solo.wins(world, name, fair) { return false }
  }

  true
}

fn draw(edit luck: Rng, world: World, level: Level) -> Opening {
  requests = pick_requests(edit luck, world.versions.values()[0], level)
  var divided = world, tosses = List<Toss>()
  for _ in 0..level {
    title = mayor.pick_version(edit luck, divided)
    toss = mayor.toss(edit luck, divided, title) catch _ { break }
    divided = toss.after
    tosses.push(toss)
  }

  Opening { fair: Fair { level, requests }, tosses, divided }
}

// The requests are all taken from one village at rest, so they can be true together.
fn pick_requests(edit luck: Rng, village: Village, level: Level) -> List<Fact> {
  goals = solo.resting_villages().filter(goal => village.differences(goal).things.size >= level)
  goal = luck.choice(goals) else panic("some village at rest differs in five things")
  things = village.differences(goal).things
  chosen = luck.sample(things, level)
  things.filter(thing => chosen.has(thing)).map(thing => goal.state_of(thing))
}
