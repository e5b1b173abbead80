// One version of the village, without its players.
part proofs/settling

import ./lore { Action, Consequence, Countdown, Fact, Place, Thing, consequence_count, thing_count }

// This is all that there is to a village, and it has only one form, so two villages match exactly
// when they're `==`. A consequence that isn't pending has a countdown of 0.
pub type Village { facts: [Fact; thing_count], countdowns: [Countdown; consequence_count] }
  claim every thing: Thing { @facts[Int(thing)].thing == thing }
  claim every it: Consequence { @countdowns[Int(it)] <= it.delay }

// Whether all of a consequence's causes hold, and its effect doesn't.
spec fn is_caused(village: Village, it: Consequence) -> Bool {
  village.state_of(it.cause.thing) == it.cause
    and (if it.also is some(also) { village.state_of(also.thing) == also } else { true })
    and village.state_of(it.effect.thing) != it.effect
}

// A countdown that's running goes on, whatever becomes of its causes. Otherwise one starts exactly
// when the consequence is caused.
spec fn counts_from(village: Village, it: Consequence, left: Int) -> Bool {
  opaque
  village.countdown(it)
    == if left > 0 { left } else if is_caused(village, it) { it.delay } else { 0 }
}

spec fn is_due(village: Village, fact: Fact) -> Bool {
  any it: Consequence { village.countdown(it) == 1 and it.effect == fact }
}

// Whether each pending consequence has come if it was due in one chime, and is otherwise just one
// chime nearer, and no thing has changed but by one that was due.
pub spec fn comes_in_turn(before: Village, after: Village) -> Bool {
  opaque
  (every it: Consequence {
    (before.countdown(it) != 1 or after.state_of(it.effect.thing) == it.effect)
      and (before.countdown(it) <= 1 or after.countdown(it) == before.countdown(it) - 1)
  })
    and every thing: Thing {
      after.state_of(thing) == before.state_of(thing) or is_due(before, after.state_of(thing))
    }
}

// Whether two consequences pull one thing opposite ways, as flooding and draining do.
spec fn are_rivals(a: Consequence, b: Consequence) -> Bool {
  a.effect.thing == b.effect.thing and a.effect != b.effect
}

// While a consequence is pending, what its rival would bring is so already. So the two are never
// pending together, and can't fall due at one chime.
spec fn keeps_rivals_apart(village: Village) -> Bool {
  every a: Consequence {
    every b: Consequence {
      if village.countdown(a) > 0 and are_rivals(a, b) {
        village.state_of(a.effect.thing) == b.effect
      }
    }
  }
}

// World claims this of every version.
pub spec fn is_consistent(village: Village) -> Bool {
  opaque
  keeps_rivals_apart(village)
    and every it: Consequence { village.countdown(it) > 0 or not is_caused(village, it) }
}

pub fn Village.new() -> Village {
  claim every thing: Thing { result.state_of(thing) == thing.at_first }
  claim every it: Consequence { result.countdown(it) == 0 and not is_caused(result, it) }

  var facts = [Fact.all[0]; thing_count]
  for thing in Thing.all { facts[Int(thing)] = thing.at_first }
  Village { facts, countdowns: [0; consequence_count] }
}

pub fn Village.state_of(self, thing: Thing) -> Fact { @facts[Int(thing)] }

pub fn Village.facts_at(self, place: Place) -> List<Fact> {
  @facts.filter(fact => fact.place == place)
}

pub fn Village.has(self, fact: Fact) -> Bool { @state_of(fact.thing) == fact }

pub fn Village.countdown(self, consequence: Consequence) -> Countdown {
  @countdowns[Int(consequence)]
}

pub fn Village.pending(self) -> List<Consequence> {
  Consequence.all.filter(consequence => @countdown(consequence) > 0)
}

// Returns the village once `fact` has been made true.
pub fn Village.after(self, fact: Fact) -> Village {
  claim every thing: Thing {
    result.state_of(thing) == if thing == fact.thing { fact } else { @state_of(thing) }
  }

  claim every it: Consequence { counts_from(result, it, @countdown(it)) }

  // These three are the things that rival consequences pull both ways, so changing one directly can
  // leave both rivals pending: flood the meadow while the sluice is shut and a flood is due, and
  // its draining is set off too. No action or toss changes one, or World's claims couldn't be
  // proved.
  claim if is_consistent(self) and fact.thing is not (:meadow | :ducks | :pigeons) {
    is_consistent(result)
  }

  var next = self
  next.facts[Int(fact.thing)] = fact
  next.set_off_consequences()
  next
}

// Returns the village one chime later.
pub fn Village.after_chime(self) -> Village {
  // Every consequence that's due comes, and nothing else changes a thing.
  claim every it: Consequence {
    if @countdown(it) == 1 and is_consistent(self) { result.state_of(it.effect.thing) == it.effect }
  }

  claim every thing: Thing {
    result.state_of(thing) == @state_of(thing) or is_due(self, result.state_of(thing))
  }

  claim every it: Consequence { counts_from(result, it, @countdown(it) - 1) }
  claim if is_consistent(self) { comes_in_turn(self, result) }
  claim if is_consistent(self) { is_consistent(result) } by { stays_consistent(self, result) }

  var next = self
  for at, consequence in Consequence.all {
    invariant every it: Consequence {
      next.countdowns[Int(it)]
        == if Int(it) < at { max(@countdown(it) - 1, 0) } else { @countdown(it) }
    }

    invariant every thing: Thing {
      next.facts[Int(thing)] == @state_of(thing)
        or (next.facts[Int(thing)].thing == thing and is_due(self, next.facts[Int(thing)]))
    }

    invariant every it: Consequence {
      if Int(it) < at and @countdown(it) == 1 and is_consistent(self) {
        next.facts[Int(it.effect.thing)] == it.effect
      }
    }

    countdown = @countdown(consequence)
    if countdown > 0 { next.countdowns[Int(consequence)] = countdown - 1 }
    if countdown == 1 {
      next.facts[Int(consequence.effect.thing)] = consequence.effect
    }
  }

  next.set_off_consequences()
  next
}

fn Village.set_off_consequences(edit self) {
  claim @facts == old @facts
  claim every it: Consequence { counts_from(self, it, (old self).countdown(it)) }

  for at, consequence in Consequence.all {
    invariant every it: Consequence {
      if Int(it) < at {
        counts_from(self, it, (old self).countdown(it))
      } else {
        @countdown(it) == (old self).countdown(it)
      }
    }

    if @countdown(consequence) == 0 and @gives_rise_to(consequence) {
      @countdowns[Int(consequence)] = consequence.delay
    }
  }
}

fn Village.gives_rise_to(self, consequence: Consequence) -> Bool {
  if consequence.also is some(also) and not @has(also) { return false }
  @has(consequence.cause) and not @has(consequence.effect)
}

pub type Obstacle = already_so(Fact) | out_of_reach(Fact) | lacking(Fact)

// Returns what stops a player who stands at `place` from doing the action, if anything does.
pub fn Village.obstacle(self, action: Action, place: Place) -> Obstacle? {
  spec now = @state_of(action.makes.thing)
  spec is_equipped = action != :rescue_cat or @state_of(:ladder) == :ladder_at_bakery
  claim (result is none) == (now != action.makes and now.place == place and is_equipped)

  // The reason that's given is true.
  claim match result {
    some(:already_so(fact)) => fact == now and fact == action.makes
    some(:out_of_reach(fact)) => fact == now and fact.place != place
    some(:lacking(fact)) => fact == :ladder_at_bakery and not is_equipped
    none => true
  }

  present = @state_of(action.makes.thing)
  if present == action.makes { return :already_so(present) }
  if present.place != place { return :out_of_reach(present) }
  if action.needs() is some(needed) and not @has(needed) { return :lacking(needed) }
  none
}

pub fn Village.actions_at(self, place: Place) -> List<Action> {
  Action.all.filter(action => @obstacle(action, place) is none)
}

pub type BellObstacle = out_of_reach | nothing_pending

// Returns what stops a player who stands at `place` from ringing the bell, if anything does.
pub fn Village.bell_obstacle(self, place: Place) -> BellObstacle? {
  claim (result is none) == (place == :square and any it: Consequence { @countdown(it) > 0 })
  claim (result == :out_of_reach) == (place != :square)

  if place != :square { return :out_of_reach }
  if @pending().is_empty() { return :nothing_pending }
  none
}

// All that keeps two villages apart.
pub data Differences { things: List<Thing>, consequences: List<Consequence> }

pub fn Differences.count(self) -> Int { @things.size + @consequences.size }

pub fn Village.differences(self, other: Village) -> Differences {
  claim every thing: Thing {
    result.things.has(thing) == (@state_of(thing) != other.state_of(thing))
  }

  claim every it: Consequence {
    result.consequences.has(it) == (@countdown(it) != other.countdown(it))
  }

  // Nothing but what's listed keeps two villages from merging.
  claim (result.count() == 0) == (self == other)

  Differences {
    things: Thing.all.filter(thing => @state_of(thing) != other.state_of(thing)),
    consequences: Consequence.all.filter(it => @countdown(it) != other.countdown(it)),
  }
}
