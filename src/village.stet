// One version of the village, without its players.
import arrays
import ./lore { Action, Fact, Place, Thing, thing_count }

pub type Village { facts: [Fact; thing_count] }

pub fn Village.new() -> Village {
  Village { facts: arrays.map(Thing.all, thing => thing.at_first) }
}

pub fn Village.state_of(self, thing: Thing) -> Fact { @facts[Int(thing)] }

pub fn Village.facts_at(self, place: Place) -> List<Fact> {
  @facts.filter(fact => fact.place == place)
}

pub fn Village.has(self, fact: Fact) -> Bool { @state_of(fact.thing) == fact }

// Returns the village once `fact` has been made true.
pub fn Village.after(self, fact: Fact) -> Village {
  var next = self
  next.facts[Int(fact.thing)] = fact
  next
}

pub type Obstacle = already_so(Fact) | out_of_reach(Fact) | lacking(Fact)

// Returns what stops a player who stands at `place` from doing the action, if anything does.
pub fn Village.obstacle(self, action: Action, place: Place) -> Obstacle? {
  present = @state_of(action.makes.thing)
  if present == action.makes { return :already_so(present) }
  if present.place != place { return :out_of_reach(present) }
  if action.needs() is some(needed) and not @has(needed) { return :lacking(needed) }
  none
}

pub fn Village.actions_at(self, place: Place) -> List<Action> {
  Action.all.filter(action => @obstacle(action, place) is none)
}
