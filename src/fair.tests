import ./fixtures { walk_and_act, world_of }

fn fairground_asking(requests: List<Fact>) -> Fairground {
  var fairground = Fairground()
  fairground.open(Fair { level: 1, requests })
  fairground
}

test "a fair lasts 30 chimes and 15 for each level, with reminders at 30, 15 and 5" {
  (level, length) = each((1, 45), (2, 60), (3, 75), (4, 90), (5, 105))
  fair = Fair { level, requests: [:oven_lit] }
  var fairground = Fairground { level }, news = List<FairNews>()
  fairground.open(fair)
  for _ in 0..200 {
    if fairground.hear_chime(World(4)) is some(it) { news.push(it) }
  }

  expect news == [
    :reminder(Fair { ..fair, age: length - 30 }),
    :reminder(Fair { ..fair, age: length - 15 }),
    :reminder(Fair { ..fair, age: length - 5 }),
    :closed(Fair { ..fair, age: length }),
  ]
  expect fairground == Fairground { level }
}

test "an action wins a fair only if it leaves every request true" {
  var world = world_of(["Ann"]), fairground = fairground_asking([:sluice_shut, :ladder_at_bakery])
  expect fairground.hear_action(world) is none
  walk_and_act(edit world, "Ann", :ladder_to_bakery)
  expect fairground.hear_action(world) is some(:won(Fair { level: 1, age: 0, .. }))
  expect fairground.level == 2 and not fairground.is_fair_on()
  expect fairground.hear_action(world) is none
}

test "a fair isn't won while the village is divided, even if each version is as requested" {
  var world = world_of(["Ann"]), fairground = fairground_asking([:sluice_shut])
  _ = world.toss(world.home_of("Ann"), :ladder, Set())
  for _ in 0..3 { _ = world.chime() }
  expect world.versions.all((_, village) => village.pending().is_empty())
  expect fairground.hear_action(world) is none and fairground.hear_chime(world) is none
}

// The village comes to rest 7 chimes after the flood.
test "a fair is won when the village comes to rest, up to its last chime, with no reminder then" {
  (flood, ending) = each((20, 27), (33, 40), (38, 45), (39, 45))
  var world = world_of(["Ann"]), fairground = fairground_asking([:meadow_flooded])
  for chime in 1..ending {
    _ = world.chime()
    expect fairground.hear_chime(world) is none | some(:reminder(_))
    if chime == flood - 3 { walk_and_act(edit world, "Ann", :open_sluice) }
  }

  _ = world.chime()
  fair = Fair { level: 1, requests: [:meadow_flooded], age: ending }
  expect fairground.hear_chime(world) == if flood == 39 { :closed(fair) } else { :won(fair) }
  expect fairground.record.get(1)?.chimes == if flood == 39 { none } else { ending }
}

// Holds a fair that these players win at this chime.
fn Fairground.win(edit self, chimes: Int, names: [Str]) {
  @open(Fair { level: @level, requests: [:sluice_shut] })
  var divided = World(4)
  _ = divided.toss(divided.versions.keys()[0], :milling, Set())
  for _ in 1..chimes { _ = @hear_chime(divided) }
  expect @hear_chime(world_of(names)) is some(:won(_))
}

test "each win raises the level, to 5 at most" {
  var fairground = Fairground()
  for next in [2, 3, 4, 5, 5] {
    fairground.win(10, [])
    expect fairground.level == next
  }

  expect fairground.record.keys() == [1, 2, 3, 4, 5]
}

test "the record keeps the quickest win, and the earlier of two that tie" {
  var fairground = Fairground { level: 5 }
  fairground.win(41, ["Bob", "Ann"])
  fairground.win(41, ["Cy"])
  fairground.win(42, ["Cy"])
  expect fairground.record[5] == Win { chimes: 41, players: ["Ann", "Bob"] }
  fairground.win(40, ["Cy"])
  expect fairground.record[5] == Win { chimes: 40, players: ["Cy"] }
}
