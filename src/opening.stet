// Draws a fair's requests and its tosses, before anyone is told of them.
import random { Rng }
import ./fair { Fair, Level }
import ./lore { Fact }
import ./mayor { Toss }
import ./solo
import ./village { Village }
import ./world { Title, World, same_names, same_places }

// No draw has yet been seen to fail. If this many do, a change to the lore has made fairs too hard,
// and a panic is better than holding up the server for good.
const max_draws = 100

// `divided` is the world as the tosses leave it.
pub data Opening { fair: Fair, tosses: List<Toss>, divided: World }

// Whether the requests are new states of different things, in the order of `differences`.
pub spec fn are_new_to(requests: [Fact], village: Village) -> Bool {
  (every request in requests { village.state_of(request.thing) != request })
    and every at in 1..requests.size { Int(requests[at - 1].thing) < Int(requests[at].thing) }
}

// Whether each version that has players has one who won this fair when it was played out.
pub spec fn is_rehearsed(fair: Fair, world: World) -> Bool {
  every _, player in world.players {
    any name, neighbor in world.players {
      neighbor.home == player.home and solo.wins(world, name, fair)
    }
  }
}

spec fn is_drawn_for(opening: Opening, world: World, level: Level) -> Bool {
  opening.fair.level == level
    and opening.fair.age == 0
    and opening.fair.requests.size == level
    and (every _, village in world.versions { are_new_to(opening.fair.requests, village) })
    and opening.tosses.last() is some(toss)
    and identical(toss.after, opening.divided)
    and opening.divided.versions.size > 1
    and same_names(world.players, opening.divided.players)
    and same_places(world.players, opening.divided.players)
}

// Returns an opening from which any of the players can win alone.
pub fn plan(edit luck: Rng, world: World, level: Level) -> Opening {
  require world.is_whole() and not world.players.is_empty()
  claim is_drawn_for(result, world, level) and is_rehearsed(result.fair, result.divided)

  for _ in 0..max_draws {
    opening = draw(edit luck, world, level)
    if can_each_player_win(opening.divided, opening.fair) { return opening }
  }

  panic("some fair can always be won")
}

// Walking takes no time, so one player can stand for all who share a version.
fn can_each_player_win(world: World, fair: Fair) -> Bool {
  claim if result { is_rehearsed(fair, world) }

  var winners = Map<Title, Text>()
  for name, player in world.players {
    invariant every home, winner in winners {
      world.players.get(winner)?.home == home and solo.wins(world, winner, fair)
    }

    if winners.has(player.home) { continue }
    if not solo.wins(world, name, fair) { return false }
    winners[player.home] = name
  }

  true
}

fn draw(edit luck: Rng, world: World, level: Level) -> Opening {
  require world.is_whole()
  claim is_drawn_for(result, world, level)

  requests = pick_requests(edit luck, world.versions.values()[0], level)
  var divided = world, tosses = List<Toss>()
  for count in 0..level {
    invariant same_names(world.players, divided.players)
    invariant if tosses.last() is some(last) {
      identical(last.after, divided) and divided.versions.size > 1
    } else {
      count == 0 and divided.is_whole()
    }

    title = mayor.pick_version(edit luck, divided)
    toss = mayor.toss(edit luck, divided, title) catch _ { break }
    divided = toss.after
    tosses.push(toss)
  }

  Opening { fair: Fair { level, requests }, tosses, divided }
}

// The requests are all taken from one village at rest, so they can be true together.
fn pick_requests(edit luck: Rng, village: Village, level: Level) -> List<Fact> {
  claim result.size == level and are_new_to(result, village)

  goals = solo.resting_villages().filter(goal => village.differences(goal).things.size >= level)
  goal = luck.choice(goals) else panic("some village at rest differs in five things")
  things = village.differences(goal).things
  prove every j in 0..things.size {
    every i in 0..j { things[i] != things[j] }
  }

  chosen = luck.sample(things, level).sorted_by(thing => Int(thing))
  prove every thing in chosen { things.has(thing) }

  prove every at in 1..chosen.size { Int(chosen[at - 1]) < Int(chosen[at]) }
  chosen.map(thing => goal.state_of(thing))
}
