test "each thing begins in a state of its own" {
  thing = each(Thing.all)
  expect Village().state_of(thing).thing == thing
}

expect Village().facts_at(:mill) == [:sluice_shut, :ducks_on_pond, :ladder_at_mill]
