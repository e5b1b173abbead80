import ./fixtures { heads_town, tails_town, world_of }

// Ann is in Heads Town, where the sluice is open, and Bob is in Tails Town, where it's shut.
fn divided_world(max_versions: VersionLimit = 4) -> World {
  var world = world_of(["Ann", "Bob"], max_versions)
  _ = world.toss(heads_town, :milling, Set.of(["Ann"]))
  world
}

test "both outcomes of a toss carry on" {
  var world = divided_world()
  expect world.residents(heads_town) == ["Ann"] and world.residents(tails_town) == ["Bob"]
  for _ in 0..3 { expect world.chime().is_empty() }
  expect world.village_of("Ann").has(:meadow_flooded) and world.village_of("Bob").has(:meadow_dry)
}

test "an action changes only its own village" {
  var world = divided_world()
  world.walk("Ann", :bakery)
  expect world.act("Ann", :light_oven) is none
  expect world.village_of("Ann").has(:oven_lit) and world.village_of("Bob") == Village()
}

test "tosses pause at the limit" {
  var world = divided_world(3)
  expect world.toss(tails_town, :ladder, Set()).tails == Title { side: :tails, number: 2 }
  expect world.toss(heads_town, :ladder, Set()) fails TossesPaused {}
  expect world.versions.size == 3
}

test "a newcomer moves into the version with the fewest players" {
  var world = divided_world()
  leaver = each("Ann", "Bob")
  emptied = world.home_of(leaver)
  world.leave(leaver)
  expect world.join("Cy") and world.home_of("Cy") == emptied
}

test "villages merge as soon as they match, wherever their players stand" {
  var world = divided_world()
  world.walk("Bob", :mill)
  expect world.act("Bob", :open_sluice) == Merger { gone: tails_town, into: heads_town }
  expect world.is_whole() and world.residents(heads_town) == ["Ann", "Bob"]
  expect world.players["Ann"].place == :square and world.players["Bob"].place == :mill
}

test "a consequence that's pending in just one village keeps them apart" {
  var world = divided_world()
  world.walk("Ann", :mill)
  expect world.act("Ann", :shut_sluice) is none
  expect world.versions.size == 2
}

test "a consequence that's due at different chimes keeps them apart until its chain has run" {
  var world = divided_world()
  _ = world.chime()
  world.walk("Bob", :mill)
  expect world.act("Bob", :open_sluice) is none
  for _ in 0..9 { expect world.chime().is_empty() }
  expect world.chime().size == 1 and world.is_whole()
}

test "an outcome that matches another version merges with it at once" {
  var world = divided_world()
  division = world.toss(tails_town, :milling, Set.of(["Bob"]))
  expect division.mergers == [Merger { gone: division.heads, into: heads_town }]
  expect world.residents(heads_town) == ["Ann", "Bob"]
  expect world.versions[division.tails] == Village()
}

test "a merge lets tosses go on" {
  var world = divided_world(2)
  expect world.is_at_limit()
  world.walk("Bob", :mill)
  _ = world.act("Bob", :open_sluice)
  expect world.toss(heads_town, :ladder, Set()).heads == heads_town
}

test "a ring moves on only its own village" {
  var world = divided_world()
  world.walk("Bob", :bakery)
  _ = world.act("Bob", :light_oven)
  expect world.ring("Ann") is none
  expect world.village_of("Ann").countdown(:flood) == 2
  expect world.village_of("Bob").countdown(:swarm) == 3
}

test "a ring needs the square, and then something pending in the player's own village" {
  var world = divided_world()
  expect world.ring("Bob") fails :nothing_pending
  name = each("Ann", "Bob")
  world.walk(name, :mill)
  expect world.ring(name) fails :out_of_reach
  expect world.versions == divided_world().versions
}

test "a village that's a chime behind catches up at a ring, and merges" {
  var world = divided_world()
  _ = world.chime()
  world.walk("Bob", :mill)
  _ = world.act("Bob", :open_sluice)
  world.walk("Bob", :square)
  expect world.ring("Bob") == Merger { gone: tails_town, into: heads_town }
  expect world.is_whole() and world.village_of("Ann").countdown(:flood) == 2
}
