// All the versions of the village, and who lives in which. Only this module can change them.
import ./lore { Action, Place, Question }
import ./village { BellObstacle, Obstacle, Village, comes_in_turn, is_consistent }

pub type VersionLimit = Int where 2 <= it <= 16
pub type Side = heads | tails

// The name of a version, as in "Tails Town 2". The two outcomes of a toss share a number.
pub data Title { side: Side, number: Int }

pub data Player { home: Title, place: Place }

pub type World {
  pub readonly max_versions: VersionLimit,
  pub readonly versions: Map<Title, Village>,
  pub readonly players: Map<Text, Player>,
}
  claim 1 <= @versions.size <= @max_versions

  // Each player has one home, so this says that they live in exactly one version.
  claim every _, player in @players { @versions.has(player.home) }

  // Villages that match never stay apart.
  claim all_differ(@versions)

  // No consequence is ever overruled by another that's due at the same chime.
  claim all_consistent(@versions)

spec fn all_differ(versions: Map<Title, Village>) -> Bool {
  every a, one in versions {
    every b, another in versions { a == b or one != another }
  }
}

spec fn all_consistent(versions: Map<Title, Village>) -> Bool {
  every _, village in versions { is_consistent(village) }
}

pub spec fn includes(versions: Map<Title, Village>, village: Village) -> Bool {
  any _, candidate in versions { candidate == village }
}

pub spec fn same_names(before: Map<Text, Player>, after: Map<Text, Player>) -> Bool {
  every name: Text { before.has(name) == after.has(name) }
}

pub spec fn same_places(before: Map<Text, Player>, after: Map<Text, Player>) -> Bool {
  every name, player in before { after.get(name)?.place == player.place }
}

spec fn head_count(players: Map<Text, Player>, title: Title) -> Int {
  players.count((_, player) => player.home == title)
}

pub fn World.new(max_versions: VersionLimit) -> World {
  var versions = Map<Title, Village>()
  versions[Title { side: :heads, number: 1 }] = Village()
  World { max_versions, versions, players: Map() }
}

pub fn World.is_whole(self) -> Bool { @versions.size == 1 }

pub fn World.is_at_limit(self) -> Bool { @versions.size >= @max_versions }

pub fn World.home_of(self, name: Str) -> Title { @players[name].home }

pub fn World.village_of(self, name: Str) -> Village { @versions[@home_of(name)] }

pub fn World.residents(self, title: Title) -> List<Text> {
  @players.keys().filter(name => @home_of(name) == title).sorted()
}

// Puts a newcomer in the version that has the fewest players. Returns false if the name is taken.
pub fn World.join(edit self, name: Str) -> Bool {
  claim result == not (old @players).has(name)
  claim @players.has(name) and identical(@versions, old @versions)
  claim if result { @players[name].place == :square }
  claim every title, _ in @versions {
    not result or head_count(old @players, @home_of(name)) <= head_count(old @players, title)
  }

  claim every other: Text {
    (result and other == name) or @players.get(other) == (old @players).get(other)
  }

  if @players.has(name) { return false }
  home = @versions.keys().min_by(title => @players.count((_, player) => player.home == title))
    else panic("there is always a version")
  @players[name] = Player { home, place: :square }
  true
}

pub fn World.leave(edit self, name: Str) {
  claim not @players.has(name) and identical(@versions, old @versions)
  claim every other: Text {
    other == name or @players.get(other) == (old @players).get(other)
  }

  @players.swap_remove(name)
}

pub fn World.walk(edit self, name: Str, place: Place) {
  require @players.has(name)
  claim identical(@versions, old @versions)
  claim @players.get(name) == Player { home: (old self).home_of(name), place }
  claim every other: Text {
    other == name or @players.get(other) == (old @players).get(other)
  }

  @players[name].place = place
}

// A version has come to match another, and its players have moved there.
pub data Merger { gone: Title, into: Title }

// Whether this player and their neighbors now find `village`, even after a merge. No other version
// changes and none is added, and nobody else is touched, added or lost.
spec fn changes_only_own(before: World, after: World, name: Str, village: Village) -> Bool {
  own = before.home_of(name)
  (every title: Title {
    title == own or after.versions.get(title) == before.versions.get(title)
  })
    and same_names(before.players, after.players)
    and every other, player in before.players {
      if player.home == own {
        after.village_of(other) == village
      } else {
        after.players[other] == player
      }
    }
}

// Whether this player's version is gone exactly when a merger is reported, and that says where its
// players went.
spec fn is_truly_reported(before: World, after: World, name: Str, report: Merger?) -> Bool {
  own = before.home_of(name)
  if report is some(merger) {
    merger == Merger { gone: own, into: after.home_of(name) }
      and not after.versions.has(own)
      and after.versions.size == before.versions.size - 1
  } else {
    after.home_of(name) == own and after.versions.size == before.versions.size
  }
}

// The player ends up wherever the thing does, as when they carry the ladder.
pub fn World.act(edit self, name: Str, action: Action) -> Merger? fails Obstacle {
  require @players.has(name)
  spec was = old @village_of(name)
  claim fails == (was.obstacle(action, (old @players)[name].place) is not none)
  claim if fails { identical(self, old self) }
  claim if succeeds {
    changes_only_own(old self, self, name, was.after(action.makes))
  }

  claim if succeeds { is_truly_reported(old self, self, name, result) }

  // Only the player who acts is anywhere new.
  claim if succeeds {
    every other, player in old @players {
      @players[other].place == if other == name { action.makes.place } else { player.place }
    }
  }

  Player { home, place } = @players[name]
  before = @versions[home]
  if before.obstacle(action, place) is some(obstacle) { fail obstacle }
  @players[name].place = action.makes.place
  @change_version(home, before.after(action.makes))
}

// Brings a chime to this player's version alone, since what a player does changes no other.
pub fn World.ring(edit self, name: Str) -> Merger? fails BellObstacle {
  require @players.has(name)
  spec was = old @village_of(name)
  claim fails == (was.bell_obstacle((old @players)[name].place) is not none)
  claim if fails { identical(self, old self) }
  claim if succeeds { changes_only_own(old self, self, name, was.after_chime()) }
  claim if succeeds { is_truly_reported(old self, self, name, result) }

  // Nobody is moved. No consequence is skipped, and none comes out of turn.
  claim same_places(old @players, @players)
  claim if succeeds { comes_in_turn(was, @village_of(name)) }

  Player { home, place } = @players[name]
  before = @versions[home]
  if before.bell_obstacle(place) is some(obstacle) { fail obstacle }
  @change_version(home, before.after_chime())
}

// Gives a version its new village. If that matches another, the version merges into that one.
fn World.change_version(edit self, home: Title, village: Village) -> Merger? {
  proved require @versions.has(home) and is_consistent(village)

  @versions.swap_remove(home)
  into = add_or_merge(edit @versions, home, village)
  rehouse(edit @players, (_, from) => if from == home { into } else { from })
  if into == home { none } else { Merger { gone: home, into } }
}

// Every village moves on before any two are compared.
pub fn World.chime(edit self) -> List<Merger> {
  // Each village goes on by itself. No merge loses one, or puts a player in one that's different.
  claim every _, village in old @versions { includes(@versions, village.after_chime()) }
  claim every title, village in @versions {
    (old @versions).get(title) is some(was) and village == was.after_chime()
  }

  claim same_names(old @players, @players) and same_places(old @players, @players)
  claim every name, player in old @players {
    @village_of(name) == (old @versions)[player.home].after_chime()
  }

  // The mergers are just the versions that are gone, each with the one that it came to match.
  claim every merger in result {
    not @versions.has(merger.gone)
      and (old @versions).get(merger.gone) is some(was)
      and @versions.get(merger.into) == was.after_chime()
  }

  claim every title, _ in old @versions {
    @versions.has(title) or any merger in result { merger.gone == title }
  }

  claim @versions.size == (old @versions).size - result.size

  var next = Map<Title, Village>(), new_homes = Map<Title, Title>(), mergers = List<Merger>()
  for title, village in @versions {
    invariant all_differ(next) and all_consistent(next) and next.size <= new_homes.size
    invariant new_homes.size + _rest.size() == @versions.size
    invariant every it: Title {
      new_homes.has(it) == (@versions.has(it) and not _rest.has(it))
    }

    invariant every from, to in new_homes { next.get(to) == @versions[from].after_chime() }
    invariant every it, _ in next { new_homes.get(it) == it }
    invariant next.size + mergers.size == new_homes.size
    invariant every it in mergers { it.gone != it.into and new_homes.get(it.gone) == it.into }
    invariant every gone, into in new_homes { gone == into or mergers.has(Merger { gone, into }) }

    into = add_or_merge(edit next, title, village.after_chime())
    new_homes[title] = into
    if into != title { mergers.push(Merger { gone: title, into }) }
  }

  prove every title, village in @versions { next.get(new_homes[title]) == village.after_chime() }
  @versions = next
  rehouse(edit @players, (_, from) => new_homes[from])
  mergers
}

// Adds a village under `title`, unless one that matches it is there already. Returns the title
// that it can now be found under. Every changed village comes through here.
fn add_or_merge(edit versions: Map<Title, Village>, title: Title, village: Village) -> Title {
  proved require all_differ(versions) and not versions.has(title)
  proved require all_consistent(versions) and is_consistent(village)
  claim all_differ(versions) and all_consistent(versions)
  claim versions.get(result) == village
  claim result == title or (old versions).has(result)
  claim versions.size == (old versions).size + if result == title { 1 } else { 0 }
  claim every other: Title {
    (other == title and result == title) or versions.get(other) == (old versions).get(other)
  }

  for other, candidate in versions {
    if candidate == village { return other }
  }

  versions[title] = village
  title
}

// Gives each player the home that `new_home` returns for their name and their present home.
fn rehouse(edit players: Map<Text, Player>, new_home: pure fn(Str, Title) -> Title) {
  claim same_names(old players, players)
  claim every name, player in old players {
    players[name] == Player { ..player, home: new_home(name, player.home) }
  }

  for name, edit player in players { player.home = new_home(name, player.home) }
}

pub data TossesPaused {}

// The names that a toss gave to its outcomes. An outcome merges at once if it matches a version.
pub data Division { heads: Title, tails: Title, mergers: List<Merger> }

// Replaces a version with both outcomes of a toss. Those of its players who are in `to_heads` carry
// on in one, and the rest in the other.
pub fn World.toss(edit self, title: Title, question: Question, to_heads: Set<Text>) -> Division
    fails TossesPaused {
  require @versions.has(title)
  spec if_heads = (old @versions)[title].after(question.heads)
  spec if_tails = (old @versions)[title].after(question.tails)
  claim fails == ((old @versions).size == @max_versions)
  claim if fails { identical(self, old self) }

  // Both outcomes carry on, and so does every other version.
  claim if succeeds {
    includes(@versions, if_heads) and includes(@versions, if_tails)
  }

  claim every other, village in old @versions { other == title or @versions.get(other) == village }

  // Nothing else is added, and each outcome has the name of its own side.
  claim if succeeds { result.heads.side == :heads and result.tails.side == :tails }
  claim if succeeds {
    every other, village in @versions {
      (other != title and (old @versions).has(other))
        or (other == result.heads and village == if_heads)
        or (other == result.tails and village == if_tails)
    }
  }

  claim if succeeds {
    @versions.size == (old @versions).size + 1 - result.mergers.size
      and every outcome in [result.heads, result.tails] {
        @versions.has(outcome) or any merger in result.mergers { merger.gone == outcome }
      }
  }

  // An outcome's name was free, and a merger names the version that its outcome matched.
  claim if succeeds {
    every outcome in [result.heads, result.tails] {
      outcome == title or not (old @versions).has(outcome)
    }
  }

  claim if succeeds {
    every merger in result.mergers {
      (merger.gone == result.heads or merger.gone == result.tails)
        and not @versions.has(merger.gone)
        and @versions.get(merger.into)
          == if merger.gone == result.heads { if_heads } else { if_tails }
    }
  }

  claim same_names(old @players, @players) and same_places(old @players, @players)
  claim if succeeds {
    every name, player in old @players {
      if player.home == title {
        @village_of(name) == if to_heads.has(name) { if_heads } else { if_tails }
      } else {
        @players[name] == player
      }
    }
  }

  if @is_at_limit() { fail TossesPaused {} }
  before = @versions[title]
  @versions.swap_remove(title)

  number = free_number(@versions)
  heads = Title { side: :heads, number }
  tails = Title { side: :tails, number }
  heads_home = add_or_merge(edit @versions, heads, before.after(question.heads))
  tails_home = add_or_merge(edit @versions, tails, before.after(question.tails))
  rehouse(edit @players, (name, from) => {
    if from != title { from } else if to_heads.has(name) { heads_home } else { tails_home }
  })

  moves = [Merger { gone: heads, into: heads_home }, Merger { gone: tails, into: tails_home }]
  Division { heads, tails, mergers: moves.filter(move => move.gone != move.into) }
}

// Numbers are used again, so that names stay short in a long game.
fn free_number(versions: Map<Title, Village>) -> Int {
  claim not versions.has(Title { side: :heads, number: result })
  claim not versions.has(Title { side: :tails, number: result })
  claim result >= 1
  claim every number in 1..result {
    versions.has(Title { side: :heads, number }) or versions.has(Title { side: :tails, number })
  }

  var number = 1
  while versions.has(Title { side: :heads, number })
      or versions.has(Title { side: :tails, number }) {
    number += 1
  }

  number
}
