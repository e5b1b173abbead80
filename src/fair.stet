// The rules of fairs: how long one lasts, when it's won, and what the record keeps. A fair only
// looks at the world, so it's never a difference between villages.
import ./lore { Consequence, Fact }
import ./village { Village }
import ./world { World }

pub const top_level = 5

pub type Level = Int where 1 <= it <= top_level

// `age` is the number of chimes since it opened.
pub data Fair { level: Level, requests: List<Fact>, age: Int = 0 }

pub fn Fair.chimes_left(self) -> Int { 30 + 15 * @level - @age }

pub fn Fair.is_granted_in(self, village: Village) -> Bool {
  @requests.all(request => village.has(request))
}

// Whether the village is whole, at rest and as requested.
pub spec fn is_fulfilled(fair: Fair, world: World) -> Bool {
  world.versions.size == 1 and every _, village in world.versions {
    (every it: Consequence { village.countdown(it) == 0 })
      and every request in fair.requests { village.state_of(request.thing) == request }
  }
}

pub fn Fair.is_met_by(self, world: World) -> Bool {
  claim result == is_fulfilled(self, world)

  world.is_whole()
    and world.versions.all((_, village) => village.pending().is_empty() and @is_granted_in(village))
}

// `players` has all who were playing at that moment, sorted.
pub data Win { chimes: Int, players: List<Text> }

// What everyone is told. A win has the fair as it was at that moment.
pub type FairNews = reminder(Fair) | won(Fair) | closed(Fair)

// The server's level, the fair that's on, and the quickest win at each level.
pub type Fairground {
  pub readonly level: Level = 1,
  pub readonly fair: Fair? = none,
  pub readonly record: Map<Level, Win> = Map(),
}
  // No fair is on past its time, and no win on record was late.
  claim if @fair is some(fair) { fair.level == @level and 0 <= fair.age < length_of(@level) }
  claim every level, win in @record { level <= @level and 0 <= win.chimes <= length_of(level) }

  // A win only ever gives way to a quicker one.
  claim every method {
    every level, win in old @record {
      @record.get(level) is some(now) and (now == win or now.chimes < win.chimes)
    }
  }

spec fn length_of(level: Int) -> Int { 30 + 15 * level }

// Whether `after` is what a win in this many chimes, by this world's players, makes of `before`.
spec fn is_awarded(before: Fairground, after: Fairground, world: World, chimes: Int) -> Bool {
  after.fair is none
    and after.level == min(before.level + 1, 5)
    and (every level: Level {
      level == before.level or after.record.get(level) == before.record.get(level)
    })
    and if before.record.get(before.level) is some(best) and best.chimes <= chimes {
      after.record.get(before.level) == best
    } else {
      after.record.get(before.level) is some(win)
        and win.chimes == chimes
        and every name: Text { win.players.has(name) == world.players.has(name) }
    }
}

// Whether `after` is what becomes of `before` in a step that takes this many chimes and leaves this
// world. A fair is won exactly when it's fulfilled, and otherwise goes on until its time is up.
pub spec fn is_judged(before: Fairground, after: Fairground, world: World, chimes: Int) -> Bool {
  fair = before.fair else return identical(after, before)
  age = fair.age + chimes
  if is_fulfilled(fair, world) { return is_awarded(before, after, world, age) }
  after.level == before.level
    and identical(after.record, before.record)
    and if after.fair is some(now) {
      now.requests == fair.requests and now.age == age
    } else {
      age == length_of(fair.level)
    }
}

// Whether the news tells of a win or a closing exactly when there has been one.
spec fn is_announced(before: Fairground, after: Fairground, world: World, news: FairNews?) -> Bool {
  fair = before.fair else return news is none
  (news is some(:won(_))) == is_fulfilled(fair, world)
    and (news is some(:won(_) | :closed(_))) == (after.fair is none)
}

pub fn Fairground.new() -> Fairground { Fairground {} }

pub fn Fairground.is_fair_on(self) -> Bool { @fair is not none }

pub fn Fairground.open(edit self, fair: Fair) {
  require @fair is none and fair.level == @level and fair.age == 0

  @fair = fair
}

// Judges the world as an action has left it.
pub fn Fairground.hear_action(edit self, world: World) -> FairNews? {
  claim is_judged(old self, self, world, 0)
  claim is_announced(old self, self, world, result)

  fair = try @fair
  if not fair.is_met_by(world) { return none }
  @award(fair, world)
  :won(fair)
}

// Counts a chime, and judges the world as that has left it.
pub fn Fairground.hear_chime(edit self, world: World) -> FairNews? {
  claim is_judged(old self, self, world, 1)
  claim is_announced(old self, self, world, result)

  earlier = try @fair
  fair = Fair { ..earlier, age: earlier.age + 1 }
  if fair.is_met_by(world) {
    @award(fair, world)
    return :won(fair)
  }

  if fair.chimes_left() == 0 {
    @fair = none
    return :closed(fair)
  }

  @fair = fair
  if fair.chimes_left() is 30 | 15 | 5 { :reminder(fair) } else { none }
}

fn Fairground.award(edit self, fair: Fair, world: World) {
  proved require fair.level == @level and 0 <= fair.age <= length_of(@level)
  claim is_awarded(old self, self, world, fair.age)

  @fair = none
  if @level < top_level { @level += 1 }
  if @record.get(fair.level) is some(best) and best.chimes <= fair.age { return }
  @record[fair.level] = Win { chimes: fair.age, players: world.players.keys().sorted() }
}
