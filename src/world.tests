const heads_town = Title { side: :heads, number: 1 }
const tails_town = Title { side: :tails, number: 1 }

// Ann is in Heads Town, where the sluice is open, and Bob is in Tails Town, where it's shut.
fn divided_world(max_versions: VersionLimit = 4) -> World {
  var world = World(max_versions)
  expect world.join("Ann") and world.join("Bob")
  _ = world.toss(heads_town, :milling, Set.of(["Ann"]))
  world
}

test "both outcomes of a toss carry on" {
  var world = divided_world()
  expect world.residents(heads_town) == ["Ann"] and world.residents(tails_town) == ["Bob"]
  for _ in 0..3 { world.chime() }
  expect world.village_of("Ann").has(:meadow_flooded) and world.village_of("Bob").has(:meadow_dry)
}

test "an action changes only its own village" {
  var world = divided_world()
  world.walk("Ann", :bakery)
  world.act("Ann", :light_oven)
  expect world.village_of("Ann").has(:oven_lit) and world.village_of("Bob") == Village()
}

test "tosses pause at the limit" {
  var world = divided_world(3)
  expect world.toss(tails_town, :ladder, Set()).tails == Title { side: :tails, number: 2 }
  expect world.toss(heads_town, :ladder, Set()) fails TossesPaused {}
  expect world.versions.size == 3
}

test "a newcomer moves into the version with the fewest players" {
  var world = divided_world()
  leaver = each("Ann", "Bob")
  emptied = world.home_of(leaver)
  world.leave(leaver)
  expect world.join("Cy") and world.home_of("Cy") == emptied
}
