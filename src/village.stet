// One version of the village, without its players.
import arrays
import ./lore { Fact, Place, Thing, thing_count }

pub type Village { facts: [Fact; thing_count] }

pub fn Village.new() -> Village {
  Village { facts: arrays.map(Thing.all, thing => thing.at_first) }
}

pub fn Village.state_of(self, thing: Thing) -> Fact { @facts[Int(thing)] }

pub fn Village.facts_at(self, place: Place) -> List<Fact> {
  @facts.filter(fact => fact.place == place)
}
