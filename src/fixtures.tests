// The villages and worlds that several modules' tests start from.
import ./lore { Action, Fact, Place, Thing }
import ./village { Obstacle, Village }
import ./world { Title, VersionLimit, World }

pub const heads_town = Title { side: :heads, number: 1 }
pub const tails_town = Title { side: :tails, number: 1 }

// Returns a new village once these facts have been made true, in order.
pub fn village_with(facts: [Fact]) -> Village {
  var village = Village()
  for fact in facts { village = village.after(fact) }
  village
}

// Returns a village for each way that the things can be.
pub fn every_arrangement() -> List<Village> {
  var villages: List<Village> = [Village()]
  for thing in Thing.all {
    facts = Fact.all.filter(fact => fact.thing == thing)
    villages = villages.flat_map(village => facts.map(fact => village.after(fact)))
  }

  villages
}

pub fn world_of(names: [Str], max_versions: VersionLimit = 4) -> World {
  var world = World(max_versions)
  for name in names { expect world.join(name) }
  world
}

// Returns where this player has to stand to do the action.
pub fn place_for(world: World, name: Str, action: Action) -> Place {
  world.village_of(name).state_of(action.makes.thing).place
}

pub fn walk_and_act(edit world: World, name: Str, action: Action) fails Obstacle {
  world.walk(name, place_for(world, name, action))
  _ = world.act(name, action)
}
