// One version of the village, without its players.
import ./lore { Action, Consequence, Countdown, Fact, Place, Thing, consequence_count, thing_count }

// This is all that there is to a village, and it has only one form, so two villages match exactly
// when they're `==`. A consequence that isn't pending has a countdown of 0.
pub type Village { facts: [Fact; thing_count], countdowns: [Countdown; consequence_count] }

pub fn Village.new() -> Village {
  var facts = [Fact.all[0]; thing_count]
  for thing in Thing.all { facts[Int(thing)] = thing.at_first }
  Village { facts, countdowns: [0; consequence_count] }
}

pub fn Village.state_of(self, thing: Thing) -> Fact { @facts[Int(thing)] }

pub fn Village.facts_at(self, place: Place) -> List<Fact> {
  @facts.filter(fact => fact.place == place)
}

pub fn Village.has(self, fact: Fact) -> Bool { @state_of(fact.thing) == fact }

pub fn Village.countdown(self, consequence: Consequence) -> Countdown {
  @countdowns[Int(consequence)]
}

pub fn Village.pending(self) -> List<Consequence> {
  Consequence.all.filter(consequence => @countdown(consequence) > 0)
}

// Returns the village once `fact` has been made true.
pub fn Village.after(self, fact: Fact) -> Village {
  var next = self
  next.facts[Int(fact.thing)] = fact
  next.set_off_consequences()
  next
}

// Returns the village one chime later.
pub fn Village.after_chime(self) -> Village {
  var next = self
  for consequence in Consequence.all {
    countdown = @countdown(consequence)
    if countdown > 0 { next.countdowns[Int(consequence)] = countdown - 1 }
    if countdown == 1 {
      next.facts[Int(consequence.effect.thing)] = consequence.effect
    }
  }

  next.set_off_consequences()
  next
}

fn Village.set_off_consequences(edit self) {
  for consequence in Consequence.all {
    if @countdown(consequence) == 0 and @gives_rise_to(consequence) {
      @countdowns[Int(consequence)] = consequence.delay
    }
  }
}

fn Village.gives_rise_to(self, consequence: Consequence) -> Bool {
  if consequence.also is some(also) and not @has(also) { return false }
  @has(consequence.cause) and not @has(consequence.effect)
}

pub type Obstacle = already_so(Fact) | out_of_reach(Fact) | lacking(Fact)

// Returns what stops a player who stands at `place` from doing the action, if anything does.
pub fn Village.obstacle(self, action: Action, place: Place) -> Obstacle? {
  present = @state_of(action.makes.thing)
  if present == action.makes { return :already_so(present) }
  if present.place != place { return :out_of_reach(present) }
  if action.needs() is some(needed) and not @has(needed) { return :lacking(needed) }
  none
}

pub fn Village.actions_at(self, place: Place) -> List<Action> {
  Action.all.filter(action => @obstacle(action, place) is none)
}

// All that keeps two villages apart.
pub data Differences { things: List<Thing>, consequences: List<Consequence> }

pub fn Differences.count(self) -> Int { @things.size + @consequences.size }

pub fn Village.differences(self, other: Village) -> Differences {
  claim every thing: Thing {
    result.things.has(thing) == (@state_of(thing) != other.state_of(thing))
  }

  claim every it: Consequence {
    result.consequences.has(it) == (@countdown(it) != other.countdown(it))
  }

  // Nothing but what's listed keeps two villages from merging.
  claim (result.count() == 0) == (self == other)

  Differences {
    things: Thing.all.filter(thing => @state_of(thing) != other.state_of(thing)),
    consequences: Consequence.all.filter(it => @countdown(it) != other.countdown(it)),
  }
}
