// The rules of fairs: how long one lasts, when it's won, and what the record keeps. A fair only
// looks at the world, so it's never a difference between villages.
import ./lore { Fact }
import ./village { Village }
import ./world { World }

pub const top_level = 5

pub type Level = Int where 1 <= it <= top_level

// `age` is the number of chimes since it opened.
pub data Fair { level: Level, requests: List<Fact>, age: Int = 0 }

pub fn Fair.chimes_left(self) -> Int { 30 + 15 * @level - @age }

pub fn Fair.is_granted_in(self, village: Village) -> Bool {
  @requests.all(request => village.has(request))
}

pub fn Fair.is_met_by(self, world: World) -> Bool {
  world.is_whole()
    and world.versions.all((_, village) => village.pending().is_empty() and @is_granted_in(village))
}

// `players` has all who were playing at that moment, sorted.
pub data Win { chimes: Int, players: List<Text> }

// What everyone is told. A win has the fair as it was at that moment.
pub type FairNews = reminder(Fair) | won(Fair) | closed(Fair)

// The server's level, the fair that's on, and the quickest win at each level.
pub type Fairground {
  pub readonly level: Level = 1,
  pub readonly fair: Fair? = none,
  pub readonly record: Map<Level, Win> = Map(),
}

pub fn Fairground.new() -> Fairground { Fairground {} }

pub fn Fairground.is_busy(self) -> Bool { @fair is not none }

pub fn Fairground.open(edit self, fair: Fair) {
  require @fair is none and fair.level == @level and fair.age == 0

  @fair = fair
}

// Judges the world as an action has left it.
pub fn Fairground.hear_action(edit self, world: World) -> FairNews? {
  fair = try @fair
  if not fair.is_met_by(world) { return none }
  @award(fair, world)
  :won(fair)
}

// Counts a chime, and judges the world as that has left it.
pub fn Fairground.hear_chime(edit self, world: World) -> FairNews? {
  earlier = try @fair
  fair = Fair { ..earlier, age: earlier.age + 1 }
  if fair.is_met_by(world) {
    @award(fair, world)
    return :won(fair)
  }

  if fair.chimes_left() == 0 {
    @fair = none
    return :closed(fair)
  }

  @fair = fair
  if fair.chimes_left() is 30 | 15 | 5 { :reminder(fair) } else { none }
}

fn Fairground.award(edit self, fair: Fair, world: World) {
  @fair = none
  if @level < top_level { @level += 1 }
  if @record.get(fair.level) is some(best) and best.chimes <= fair.age { return }
  @record[fair.level] = Win { chimes: fair.age, players: world.players.keys().sorted() }
}
