// The terms in which game.stet claims what a command or a chime does. They're worked out apart from
// the code on purpose, so that one slip can't change both.
part of game

spec fn is_fair_on(game: Game) -> Bool { game.fairground.fair is not none }

spec fn has_merged(before: Game, after: Game) -> Bool {
  after.world.versions.size < before.world.versions.size
}

spec fn can_ask_mayor(game: Game, name: Str) -> Bool {
  game.world.players[name].place == :square and not is_fair_on(game)
}

// These three say when a command is granted.
spec fn brings_toss(game: Game, name: Str, order: Command) -> Bool {
  order is :toss and can_ask_mayor(game, name) and not game.world.is_at_limit()
}

spec fn brings_fair(game: Game, name: Str, order: Command) -> Bool {
  order is :fair and can_ask_mayor(game, name) and game.world.is_whole()
}

spec fn brings_ring(game: Game, name: Str, order: Command) -> Bool {
  order is :ring
    and game.world.village_of(name).bell_obstacle(game.world.players[name].place) is none
}

// No command touches another version or its players, or moves anyone but the one who gives it.
spec fn leaves_others_alone(before: World, after: World, name: Str) -> Bool {
  own = before.home_of(name)
  (every title, village in before.versions { title == own or after.versions.get(title) == village })
    and same_names(before.players, after.players)
    and (every other, player in before.players {
      player.home == own or after.players[other] == player
    })
    and every other, player in before.players {
      other == name or after.players[other].place == player.place
    }
}

// Only an action, a ring, a toss or the opening of a fair changes a village, and an action that
// nothing stops is done.
spec fn changes_village_as_ordered(before: Game, after: Game, name: Str, order: Command) -> Bool {
  if order is :act(action) {
    was = before.world.village_of(name)
    is_done = was.obstacle(action, before.world.players[name].place) is none
    return after.world.village_of(name) == if is_done { was.after(action.makes) } else { was }
  }

  brings_ring(before, name, order)
    or brings_toss(before, name, order)
    or brings_fair(before, name, order)
    or identical(after.world.versions, before.world.versions)
}

// A ring brings just one chime and moves nobody, and one that's refused changes nothing.
spec fn rings_once_or_not_at_all(before: Game, after: Game, name: Str) -> Bool {
  same_places(before.world.players, after.world.players)
    and if brings_ring(before, name, :ring) {
      after.world.village_of(name) == before.world.village_of(name).after_chime()
    } else {
      identical(after.world, before.world)
    }
}

// A fair opens when it's granted, is judged after each action, and counts each ring as a chime. No
// other command ends one or touches the record.
spec fn keeps_fair_in_step(before: Game, after: Game, name: Str, order: Command) -> Bool {
  if brings_fair(before, name, order) {
    has_opened(before, after)
  } else if order is :act(_) {
    is_judged(before.fairground, after.fairground, after.world, 0)
  } else if brings_ring(before, name, order) {
    is_judged(before.fairground, after.fairground, after.world, 1)
  } else {
    identical(after.fairground, before.fairground)
  }
}

// Whether a fair of the server's level has just been opened, and played out from just the world
// that the players find. The village is divided, so it isn't won yet.
spec fn has_opened(before: Game, after: Game) -> Bool {
  after.fairground.fair is some(fair)
    and fair.age == 0
    and fair.requests.size == before.fairground.level
    and (every _, village in before.world.versions { opening.are_new_to(fair.requests, village) })
    and opening.is_rehearsed(fair, after.world)
    and after.world.versions.size > 1
    and after.fairground.level == before.fairground.level
    and identical(after.fairground.record, before.fairground.record)
}

// The mayor's wait starts again at a toss, a merge, or a fair's opening or end. No other command
// affects it.
spec fn wait_after_command(before: Game, after: Game, name: Str, order: Command) -> Int {
  starts_again = brings_toss(before, name, order)
    or brings_fair(before, name, order)
    or (is_fair_on(before) and not is_fair_on(after))
    or has_merged(before, after)
  if starts_again { 0 } else { before.mayor.chimes_waited }
}

// Whether the clock's next chime ends the mayor's wait.
spec fn is_wait_ending(game: Game) -> Bool {
  not is_fair_on(game) and mayor.is_toss_due(game.mayor, game.world)
}

// The wait counts the clock's chimes. It stands still during a fair, and starts again at its own
// end, at a merge, at a fair's end, and while the mayor is idle.
spec fn wait_after_chime(before: Game, after: Game) -> Int {
  if is_wait_ending(before) or has_merged(before, after) {
    0
  } else if is_fair_on(before) {
    if is_fair_on(after) { before.mayor.chimes_waited } else { 0 }
  } else if mayor.is_idle(before.world) {
    0
  } else {
    before.mayor.chimes_waited + 1
  }
}

spec fn is_one_chime_on(before: World, after: World) -> Bool {
  every _, village in before.versions { includes(after.versions, village.after_chime()) }
}
