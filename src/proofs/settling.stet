// The proof that a village which is left alone stays consistent and comes to rest, so that a player
// can match it.
part of village

proof fn stays_consistent(before: Village, after: Village) {
  require every thing: Thing {
    after.state_of(thing) == before.state_of(thing) or is_due(before, after.state_of(thing))
  }

  require every it: Consequence { counts_from(after, it, before.countdown(it) - 1) }
  claim if is_consistent(before) { is_consistent(after) }

  prove every a: Consequence {
    every b: Consequence {
      if is_consistent(before) and after.countdown(a) > 0 and are_rivals(a, b) {
        after.state_of(a.effect.thing) == b.effect
      }
    }
  } by {
    cases a
  }
}

// Gives the last chime at which a consequence can come, counted from the last action or toss.
// That's its delay after the last of those that can set it off. A stale one, whose cause has gone,
// comes sooner, and may then set off its rival.
spec fn last_chime(it: Consequence, is_stale: Bool) -> Int {
  match it {
    :flood | :drain => if is_stale { 3 } else { 6 }
    :ducks_arrive | :ducks_leave => if is_stale { 8 } else { 10 }
    :goat_bolts => 9
    :goat_feasts => 13
    :harvest | :swarm => 3
    :baking => 7
    :cat_climbs => 9
    :pigeons_flee | :pigeons_return => if is_stale { 11 } else { 13 }
    :pigeons_feast => 17
  }
}

spec fn is_on_schedule(village: Village, it: Consequence, chimes: Int) -> Bool {
  if village.countdown(it) == 0 {
    not is_caused(village, it)
  } else {
    chimes + village.countdown(it) <= last_chime(it, village.state_of(it.cause.thing) != it.cause)
  }
}

spec fn is_settling(village: Village, chimes: Int) -> Bool {
  is_consistent(village) and every it: Consequence { is_on_schedule(village, it, chimes) }
}

proof fn keeps_to_schedule(village: Village, chimes: Int) {
  require is_settling(village, chimes)
  claim is_settling(village.after_chime(), chimes + 1)

  prove every it: Consequence { is_on_schedule(village.after_chime(), it, chimes + 1) } by {
    cases it
  }
}

spec fn after_chimes(village: Village, count: Int) -> Village {
  if count <= 0 { village } else { after_chimes(village, count - 1).after_chime() }
}

proof fn settles(village: Village, count: Int) {
  require is_settling(village, 0), count >= 0
  claim is_settling(after_chimes(village, count), count)

  if count > 0 {
    settles(village, count - 1)
    keeps_to_schedule(after_chimes(village, count - 1), count - 1)
  }
}

// Whatever is pending in a version, it's still after 17 chimes, and stays so.
pub proof fn comes_to_rest(village: Village) {
  require is_consistent(village)

  spec later = after_chimes(village, 17)
  claim every it: Consequence { later.countdown(it) == 0 }
  claim later.after_chime() == later

  settles(village, 17)
}
