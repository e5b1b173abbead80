// The mayor's choices: when to toss, what to toss for, and who lands on which side.
import random { Rng }
import ./lore { Question }
import ./village { Village }
import ./world { Division, Title, World, same_names, same_places }

// How many chimes the mayor waits before a toss that nobody asked for. The longer wait leaves time
// to undo the last toss.
const patience_when_whole = 6
const patience_when_divided = 48

pub type Mayor { pub readonly chimes_waited: Int = 0 }

pub fn Mayor.new() -> Mayor { Mayor {} }

pub spec fn is_idle(world: World) -> Bool {
  world.versions.size == world.max_versions or world.players.size == 0
}

// Whether the next chime ends the wait, by the numbers in NOTES.md.
pub spec fn is_toss_due(mayor: Mayor, world: World) -> Bool {
  not is_idle(world) and mayor.chimes_waited + 1 >= if world.versions.size == 1 { 6 } else { 48 }
}

// The wait begins again at each toss and each merge.
pub fn Mayor.start_waiting(edit self) { @chimes_waited = 0 }

// Counts a chime, and returns whether it's time for a toss. Time doesn't count while tosses are
// paused, or while nobody is playing.
pub fn Mayor.hear_chime(edit self, world: World) -> Bool {
  claim @chimes_waited == if is_idle(world) { 0 } else { old @chimes_waited + 1 }
  claim result == is_toss_due(old self, world)

  if world.is_at_limit() or world.players.is_empty() {
    @start_waiting()
    return false
  }

  @chimes_waited += 1
  @chimes_waited >= if world.is_whole() { patience_when_whole } else { patience_when_divided }
}

// Returns the version of a player who is chosen at random, so a crowd is the likeliest to be
// parted.
pub fn pick_version(edit luck: Rng, world: World) -> Title {
  world.home_of(
    luck.choice(world.players.keys()) else panic("a toss is only due while someone plays")
  )
}

// Whether a question's two answers would leave this village in different states.
pub spec fn divides(question: Question, village: Village) -> Bool {
  village.after(question.heads) != village.after(question.tails)
}

// It's more fun if each answer changes something, so those questions come first.
pub fn pick_question(edit luck: Rng, village: Village) -> Question {
  claim never panics
  claim divides(result, village)

  prove village.after(:sluice_open).state_of(:sluice)
    != village.after(:sluice_shut).state_of(:sluice)
  open =
    Question.all.filter(question => village.after(question.heads) != village.after(question.tails))
  lively =
    open.filter(question => not village.has(question.heads) and not village.has(question.tails))
  luck.choice(if lively.is_empty() { open } else { lively })
    else panic("the sluice can always be open or shut")
}

// Returns the players who go with heads. That's half of them, and the coin decides an odd one.
pub fn pick_heads(edit luck: Rng, residents: [Text]) -> Set<Text> {
  count = (residents.size + luck.below(2)) / 2
  Set.of(luck.sample(residents, count))
}

// A toss, with the world before and after it.
pub data Toss {
  before: World,
  title: Title,
  question: Question,
  to_heads: Set<Text>,
  division: Division,
  after: World,
}

// Works out a toss in this version. It isn't yet part of the game, and nobody has been told.
pub fn toss(edit luck: Rng, before: World, title: Title) -> Toss {
  // This covers a fair's tosses too, which don't go through Game.toss.
  claim before World.toss(world, divided, question, _) {
    divided == title and divides(question, world.versions[title])
  }

  claim fails == before.is_at_limit()
  claim if succeeds {
    result.after.versions.size > 1
      and same_names(before.players, result.after.players)
      and same_places(before.players, result.after.players)
  }

  question = pick_question(edit luck, before.versions[title])
  to_heads = pick_heads(edit luck, before.residents(title))
  var after = before
  division = after.toss(title, question, to_heads)
  Toss { before, title, question, to_heads, division, after }
}
