// Finds how a lone player can turn one village at rest into another, for the tests of winning.
import ./lore { Action, Place }
import ./village { Village }

// What a player does before the next chime. That's one action at most, which takes two commands.
pub type Turn = work(Action) | wait

pub type Route = List<Turn>

// For each village at rest, has the villages that one action and a wait lead to, and how.
pub type RouteFinder { moves: Map<Village, List<(Village, Route)>> }

pub fn RouteFinder.new() -> RouteFinder {
  var moves = Map<Village, List<(Village, Route)>>(), waiting: List<Village> = [Village()]
  while waiting.pop() is some(village) {
    if moves.has(village) { continue }
    actions = Place.all.flat_map(place => village.actions_at(place))
    moves[village] = actions.map(action => act_and_wait(village, action))
    for (next, _) in moves[village] { waiting.push(next) }
  }

  RouteFinder { moves }
}

fn act_and_wait(village: Village, action: Action) -> (Village, Route) {
  var later = village.after(action.makes).after_chime(), route: Route = [:work(action)]
  while not later.pending().is_empty() {
    if route.size >= 17 { panic("the village isn't at rest after 17 chimes") }
    later = later.after_chime()
    route.push(:wait)
  }

  (later, route)
}

// Returns the quickest route to each village that can be reached.
pub fn RouteFinder.routes_from(self, start: Village) -> Map<Village, Route> {
  var routes = Map<Village, Route>(), waiting = Deque<Village>()
  routes[start] = []
  waiting.push_back(start)
  while waiting.pop_front() is some(village) {
    for (next, turns) in @moves[village] {
      if routes.get(next) is some(known) and known.size <= routes[village].size + turns.size {
        continue
      }

      routes[next] = routes[village] + turns
      waiting.push_back(next)
    }
  }

  routes
}
