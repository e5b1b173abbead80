import ./fixtures { every_arrangement, walk_and_act, world_of }
import ./lore { Fact }
import ./routes { RouteFinder }

fn fair_closing_in(chimes: Int, requests: List<Fact>) -> Fair {
  Fair { level: 1, requests, age: 45 - chimes }
}

test "the atlas has every village that's at rest, and no other" {
  expect Set.of(every_arrangement().map(village => settle(village).0)) == Set.of(resting_villages())
}

test "each distance is the length of the quickest route" {
  model = RouteFinder()
  for start, from in atlas.positions {
    quickest = model.routes_from(start)
    expect atlas.positions.all((end, to) => atlas.distances[from][to] == quickest[end].size)
  }
}

// The sluice is opened after chime 1, and the village is at rest 10 chimes later.
test "a win counts on the last chime, but not on an action before the first" {
  expect wins(world_of(["Ann"]), "Ann", fair_closing_in(11, [:meadow_flooded]))
  expect not wins(world_of(["Ann"]), "Ann", fair_closing_in(10, [:meadow_flooded]))
}

// The oven is lit and the ladder is taken to the orchard, after chimes 1 and 2. The basket is then
// full at chime 5, and the pie is ready at 9.
test "a player acts while something is pending" {
  expect wins(world_of(["Ann"]), "Ann", fair_closing_in(9, [:pie_on_sill]))
}

test "a player acts only once between two chimes" {
  var world = world_of(["Ann"])
  walk_and_act(edit world, "Ann", :ladder_to_orchard)
  for _ in 0..3 { _ = world.chime() }
  expect wins(world, "Ann", fair_closing_in(3, [:ladder_at_mill, :basket_empty]))
  expect not wins(world, "Ann", fair_closing_in(2, [:ladder_at_mill, :basket_empty]))
}

test "an action after the last chime is too late" {
  expect wins(world_of(["Ann"]), "Ann", fair_closing_in(2, [:ladder_at_bakery]))
  expect not wins(world_of(["Ann"]), "Ann", fair_closing_in(1, [:ladder_at_bakery]))
}

test "a player has to match the other versions first" {
  var world = world_of(["Ann"])
  _ = world.toss(world.home_of("Ann"), :milling, Set())
  expect wins(world, "Ann", fair_closing_in(45, [:sluice_shut]))
  expect not wins(world, "Ann", fair_closing_in(11, [:sluice_shut]))
}

test "nobody wins a fair whose requests no village at rest meets" {
  expect not wins(world_of(["Ann"]), "Ann", fair_closing_in(45, [
    :ducks_in_meadow,
    :cabbages_growing,
  ]))
}
