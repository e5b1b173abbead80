test "each thing begins in a state of its own" {
  thing = each(Thing.all)
  expect Village().state_of(thing).thing == thing
}

expect Village().facts_at(:mill) == [:sluice_shut, :ducks_on_pond, :ladder_at_mill]

expect Village().actions_at(:mill) == [:open_sluice, :ladder_to_orchard, :ladder_to_bakery]
expect Village().obstacle(:shut_sluice, :mill) == :already_so(:sluice_shut)
expect Village().obstacle(:ladder_to_orchard, :orchard) == :out_of_reach(:ladder_at_mill)

test "the cat can only be rescued with the ladder" {
  stuck = Village().after(:cat_on_roof)
  expect stuck.obstacle(:rescue_cat, :bakery) == :lacking(:ladder_at_bakery)
  expect stuck.after(:ladder_at_bakery).obstacle(:rescue_cat, :bakery) is none
}
