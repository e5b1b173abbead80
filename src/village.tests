import ./fixtures { every_arrangement, village_with }
import ./routes { RouteFinder }

test "each thing begins in a state of its own" {
  thing = each(Thing.all)
  expect Village().state_of(thing).thing == thing
}

expect Village().facts_at(:mill) == [:sluice_shut, :ducks_on_pond, :ladder_at_mill]

expect Village().actions_at(:mill) == [:open_sluice, :ladder_to_orchard, :ladder_to_bakery]
expect Village().obstacle(:shut_sluice, :mill) == :already_so(:sluice_shut)
expect Village().obstacle(:ladder_to_orchard, :orchard) == :out_of_reach(:ladder_at_mill)

test "the cat can only be rescued with the ladder" {
  stuck = Village().after(:cat_on_roof)
  expect stuck.obstacle(:rescue_cat, :bakery) == :lacking(:ladder_at_bakery)
  expect stuck.after(:ladder_at_bakery).obstacle(:rescue_cat, :bakery) is none
}

fn Village.after_chimes(self, count: Int) -> Village {
  var later = self
  for _ in 0..count { later = later.after_chime() }
  later
}

expect Village().after_chime() == Village()

test "an open sluice floods the meadow, which sends the goat to ruin the cabbages" {
  opened = Village().after(:sluice_open)
  expect opened.pending() == [:flood]
  expect opened.after_chimes(2).has(:meadow_dry)
  expect opened.after_chimes(3).has(:meadow_flooded)
  expect opened.after_chimes(3).pending() == [:ducks_arrive, :goat_bolts]
  expect opened.after_chimes(9).has(:cabbages_growing)
  expect opened.after_chimes(10).has(:cabbages_ruined)
  expect opened.after_chimes(10).pending().is_empty()
}

test "a consequence still comes once its cause is gone" {
  shut_again = Village().after(:sluice_open).after_chime().after(:sluice_shut)
  expect Thing.all.all(thing => shut_again.state_of(thing) == thing.at_first)
  expect shut_again != Village()
  expect shut_again.after_chimes(2).has(:meadow_flooded)
  expect shut_again.after_chimes(5).has(:meadow_dry)
}

test "a pie takes both apples and a lit oven" {
  expect Village().after(each(Fact.basket_full, Fact.oven_lit)).after_chimes(9).has(:no_pie)
  expect Village().after(:basket_full).after(:oven_lit).after_chimes(4).has(:pie_on_sill)
}

test "the order of moves within a chime leaves no trace" {
  expect Village().after(:sluice_open).after(:oven_lit)
    == Village().after(:oven_lit).after(:sluice_open)
}

// comes_to_rest proves this of the villages that a game can reach. This tries any that the type
// allows, as when rival consequences are both pending.
test "a village that's left alone is at rest within 17 chimes, whatever is pending" (
  facts: List<Fact>,
  countdowns: [Countdown; consequence_count],
) {
  var village = village_with(facts)
  for at, consequence in Consequence.all {
    village.countdowns[at] = min(countdowns[at], consequence.delay)
  }

  later = village.after_chimes(17)
  expect later.pending().is_empty() and later.after_chime() == later
}

// A toss or a merge starts a wait of 48 chimes, and comes_to_rest proves that every version is
// still after 17 of them. So a lone player has time for the next merge before the mayor tosses
// again, even if nobody lives in the other version to meet them halfway.
test "one player can match any village at rest before the mayor's next toss" {
  resting = Set.of(
    every_arrangement()
      .map(village => Village { ..village, countdowns: [0; consequence_count] })
      .filter(village => village.after_chime() == village)
  )
  expect resting.size > 100

  finder = RouteFinder()
  for start in resting {
    routes = finder.routes_from(start)
    expect Set.of(routes.keys()) == resting
    expect routes.all((_, route) => 17 + route.size < 48)
  }
}

test "differences name both the things and what's pending" {
  opened = Village().after(:sluice_open)
  expect opened.differences(Village()) == Differences { things: [:sluice], consequences: [:flood] }
  expect opened.differences(opened.after_chime())
    == Differences { things: [], consequences: [:flood] }
  expect opened.differences(opened).count() == 0
}
