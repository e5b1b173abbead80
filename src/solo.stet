// Plays a fair for a player who has no help, to find out whether it can be won. Its moves aren't
// always the best, so it may miss a win, but it never finds one that isn't there.
import ./fair { Fair }
import ./lore { Action, Place }
import ./village { Village }
import ./world { World }

// Has each village that's at rest, with its position. `distances[from][to]` is how many chimes it
// takes to turn one into another, for a player who waits for rest after each action.
type Atlas { positions: Map<Village, Int>, distances: List<List<Int>> }

// An action and the wait after it, which lead to the village whose position is `to`.
type Move { to: Int, chimes: Int }

const atlas: Atlas = survey()

fn survey() -> Atlas {
  var villages: List<Village> = [Village()], positions = Map.of_pairs([(Village(), 0)])
  var moves = List<List<Move>>()
  while moves.size < villages.size {
    village = villages[moves.size]
    var exits = List<Move>()
    for action in possible_actions(village) {
      (next, chimes) = settle(village.after(action.makes))
      if not positions.has(next) {
        positions[next] = villages.size
        villages.push(next)
      }

      exits.push(Move { to: positions[next], chimes: max(chimes, 1) })
    }

    moves.push(exits)
  }

  Atlas { positions, distances: List.filled_by(moves.size, start => distances_from(start, moves)) }
}

fn distances_from(start: Int, moves: [List<Move>]) -> List<Int> {
  var distances = List.filled(moves.size, Int.max_value()), waiting = Deque<Int>()
  distances[start] = 0
  waiting.push_back(start)
  while waiting.pop_front() is some(from) {
    for move in moves[from] {
      if distances[move.to] <= distances[from] + move.chimes { continue }
      distances[move.to] = distances[from] + move.chimes
      waiting.push_back(move.to)
    }
  }

  distances
}

fn possible_actions(village: Village) -> List<Action> {
  Place.all.flat_map(place => village.actions_at(place))
}

// Returns the village as it ends up when it's left alone, and how many chimes that takes.
fn settle(village: Village) -> (Village, Int) {
  var later = village, chimes = 0
  while not later.pending().is_empty() {
    later = later.after_chime()
    chimes += 1
  }

  (later, chimes)
}

pub fn resting_villages() -> List<Village> { atlas.positions.keys() }

// Returns the position of the village that this one ends up as.
fn fate(village: Village) -> Int { atlas.positions[settle(village).0] }

fn distance_to_nearest(village: Village, goals: [Int]) -> Int {
  from = fate(village)
  goals.map(goal => atlas.distances[from][goal]).min() else Int.max_value()
}

// Returns the action that brings this player's village nearest to another version, or once it's
// whole, to what the fair asks for. Returns none if waiting does as well.
pub fn next_action(world: World, name: Str, fair: Fair) -> Action? {
  own = world.village_of(name)
  goals = if world.is_whole() {
    atlas.positions.filter_map((village, at) => if fair.is_granted_in(village) { at } else { none })
  } else {
    world.versions.values().filter(village => village != own).map(village => fate(village))
  }

  var best: Action? = none, least = distance_to_nearest(own, goals)
  for action in possible_actions(own) {
    distance = distance_to_nearest(own.after(action.makes), goals)
    if distance < least {
      best = action
      least = distance
    }
  }

  best
}

// Plays out the fair on a copy of the world, with one action between two chimes at most. The first
// chime may come at once, so the player doesn't act before it.
pub fn wins(world: World, name: Str, fair: Fair) -> Bool {
  var later = copy world
  for _ in 0..fair.chimes_left() {
    _ = later.chime()
    if fair.is_met_by(later) { return true }
    action = next_action(later, name, fair) else continue
    later.walk(name, later.village_of(name).state_of(action.makes.thing).place)
    _ = later.act(name, action) catch _ { panic("only a possible action is chosen") }
  }

  false
}
