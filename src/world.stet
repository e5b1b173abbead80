// All the versions of the village, and who lives in which. Only this module can change them.
import ./lore { Action, Place, Question }
import ./village { Obstacle, Village }

pub type VersionLimit = Int where 2 <= it <= 16
pub type Side = heads | tails

// The name of a version, as in "Tails Town 2". The two outcomes of a toss share a number.
pub data Title { side: Side, number: Int }

pub data Player { home: Title, place: Place }

pub type World {
  pub readonly max_versions: VersionLimit,
  pub readonly versions: Map<Title, Village>,
  pub readonly players: Map<Text, Player>,
}

pub fn World.new(max_versions: VersionLimit) -> World {
  var versions = Map<Title, Village>()
  versions[Title { side: :heads, number: 1 }] = Village()
  World { max_versions, versions, players: Map() }
}

pub fn World.is_whole(self) -> Bool { @versions.size == 1 }

pub fn World.is_at_limit(self) -> Bool { @versions.size >= @max_versions }

pub fn World.home_of(self, name: Str) -> Title { @players[name].home }

pub fn World.village_of(self, name: Str) -> Village { @versions[@home_of(name)] }

pub fn World.residents(self, title: Title) -> List<Text> {
  @players.keys().filter(name => @home_of(name) == title).sorted()
}

// Puts a newcomer in the version that has the fewest players. Returns false if the name is taken.
pub fn World.join(edit self, name: Str) -> Bool {
  if @players.has(name) { return false }
  home = @versions.keys().min_by(title => @players.count((_, player) => player.home == title))
    else panic("there is always a version")
  @players[name] = Player { home, place: :square }
  true
}

pub fn World.leave(edit self, name: Str) { @players.swap_remove(name) }

pub fn World.walk(edit self, name: Str, place: Place) { @players[name].place = place }

// A version has come to match another, and its players have moved there.
pub data Merger { gone: Title, into: Title }

// The player ends up wherever the thing does, as when they carry the ladder.
pub fn World.act(edit self, name: Str, action: Action) -> Merger? fails Obstacle {
  Player { home, place } = @players[name]
  before = @versions[home]
  if before.obstacle(action, place) is some(obstacle) { fail obstacle }
  @players[name].place = action.makes.place

  @versions.swap_remove(home)
  into = add_or_merge(edit @versions, home, before.after(action.makes))
  for _, edit player in @players {
    if player.home == home { player.home = into }
  }

  if into == home { none } else { Merger { gone: home, into } }
}

// Every village moves on before any two are compared.
pub fn World.chime(edit self) -> List<Merger> {
  var next = Map<Title, Village>(), new_homes = Map<Title, Title>()
  for title, village in @versions {
    new_homes[title] = add_or_merge(edit next, title, village.after_chime())
  }

  @versions = next
  for _, edit player in @players { player.home = new_homes[player.home] }
  new_homes.filter_map((gone, into) => if gone != into { Merger { gone, into } } else { none })
}

// Adds a village under `title`, unless one that matches it is there already. Returns the title
// that it can now be found under. Every changed village comes through here.
fn add_or_merge(edit versions: Map<Title, Village>, title: Title, village: Village) -> Title {
  for other, candidate in versions {
    if candidate == village { return other }
  }

  versions[title] = village
  title
}

pub data TossesPaused {}

// The names that a toss gave to its outcomes. An outcome merges at once if it matches a version.
pub data Division { heads: Title, tails: Title, mergers: List<Merger> }

// Replaces a version with both outcomes of a toss. Those of its players who are in `to_heads` carry
// on in one, and the rest in the other.
pub fn World.toss(edit self, title: Title, question: Question, to_heads: Set<Text>) -> Division
    fails TossesPaused {
  if @is_at_limit() { fail TossesPaused {} }
  before = @versions[title]
  @versions.swap_remove(title)

  number = free_number(@versions)
  heads = Title { side: :heads, number }
  tails = Title { side: :tails, number }
  heads_home = add_or_merge(edit @versions, heads, before.after(question.heads))
  tails_home = add_or_merge(edit @versions, tails, before.after(question.tails))
  for name, edit player in @players {
    if player.home == title {
      player.home = if to_heads.has(name) { heads_home } else { tails_home }
    }
  }

  moves = [Merger { gone: heads, into: heads_home }, Merger { gone: tails, into: tails_home }]
  Division { heads, tails, mergers: moves.filter(move => move.gone != move.into) }
}

// Numbers are used again, so that names stay short in a long game.
fn free_number(versions: Map<Title, Village>) -> Int {
  var number = 1
  while versions.has(Title { side: :heads, number })
      or versions.has(Title { side: :tails, number }) {
    number += 1
  }

  number
}
