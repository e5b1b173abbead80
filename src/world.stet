// The village and the players in it.
import ./lore { Action, Place }
import ./village { Obstacle, Village }

pub data Player { place: Place }

pub type World {
  pub readonly village: Village = Village(),
  pub readonly players: Map<Text, Player> = Map(),
}

pub fn World.new() -> World { World {} }

// Returns false if the name is taken.
pub fn World.join(edit self, name: Str) -> Bool {
  if @players.has(name) { return false }
  @players[name] = Player { place: :square }
  true
}

pub fn World.leave(edit self, name: Str) { @players.swap_remove(name) }

pub fn World.walk(edit self, name: Str, place: Place) { @players[name].place = place }

// The player ends up wherever the thing does, as when they carry the ladder.
pub fn World.act(edit self, name: Str, action: Action) fails Obstacle {
  if @village.obstacle(action, @players[name].place) is some(obstacle) { fail obstacle }
  @village = @village.after(action.makes)
  @players[name].place = action.makes.place
}

pub fn World.chime(edit self) { @village = @village.after_chime() }
