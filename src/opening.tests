import ./fixtures { every_arrangement, walk_and_act }
import ./lore { Action, Thing }
import ./world { VersionLimit }

type Event = work(Action) | chime
type Crowd = Int where 1 <= it <= 8

// Returns a whole village after these events, in which the first of the players does the work.
fn whole_world_after(events: [Event], crowd: Crowd = 1, max_versions: VersionLimit = 16) -> World {
  var world = World(max_versions)
  for number in 0..crowd { expect world.join("{number}") }
  for event in events {
    match event {
      :work(action) => walk_and_act(edit world, "0", action) catch _ { continue }
      :chime => _ = world.chime()
    }
  }

  world
}

test "a fair asks for a new state of as many things as its level, in order, from any village" {
  var luck = random.new(1)
  for village in every_arrangement() {
    requests = pick_requests(edit luck, village, 5)
    expect requests.size == 5 and not requests.any(request => village.has(request))
    things = requests.map(request => request.thing)
    expect things == Thing.all.filter(thing => things.has(thing))
  }
}

test "a fair may ask for anything that isn't so, but not for ducks in the meadow and cabbages" {
  village = Village().after(:cabbages_ruined)
  var luck = random.new(1), asked = Set<Fact>()
  level = each(1..=5)
  for _ in 0..500 {
    requests = pick_requests(edit luck, village, level)
    expect requests.size == level
    expect not (requests.has(:ducks_in_meadow) and requests.has(:cabbages_growing))
    asked.extend(requests)
  }

  expect asked == Set.of(Fact.all.filter(fact => not village.has(fact)))
}

test "the mayor tosses once for each level, where someone lives, until the limit is reached" (
  events: List<Event>,
  crowd: Crowd,
  limit: VersionLimit,
  level: Level,
  seed: Int,
) {
  var world = whole_world_after(events, crowd, limit), luck = random.new(seed)
  opening = plan(edit luck, world, level)
  for toss in opening.tosses {
    expect toss.before == world and not world.residents(toss.title).is_empty()
    world = toss.after
  }

  expect world == opening.divided and not world.is_whole()
  expect opening.tosses.size == level or (opening.tosses.size < level and world.is_at_limit())
}

// So the mayor's check doesn't narrow the choice of fairs, and `plan` is far from giving up.
test "the first draw can be won, whatever is pending" (
  events: List<Event>,
  crowd: Crowd,
  seed: Int,
) {
  var luck = random.new(seed)
  for level in 1..=5 {
    opening = draw(edit luck, whole_world_after(events, crowd), level)
    expect can_each_player_win(opening.divided, opening.fair)
  }
}

// There is just time to open the sluice, but not to shut it and then open it again.
test "a fair that only some of the players could win isn't good enough" {
  var world = whole_world_after([], crowd: 2)
  _ = world.toss(world.home_of("0"), :milling, Set.of([each("0", "1")]))
  for _ in 0..10 { _ = world.chime() }
  hurried = Fair { level: 1, requests: [:sluice_open], age: 45 - 11 }
  expect solo.wins(world, "0", hurried) != solo.wins(world, "1", hurried)
  expect not can_each_player_win(world, hurried)
}
