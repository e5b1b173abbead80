import ../lore { Consequence, Fact }
import ../solo
import ../village { Village }

// ## Winning fairs

// Has this player make the move that the mayor's rehearsal would, if there is one.
fn Game.follow_advice(edit self, who: Person) {
  fair = @fairground.fair else return
  if not @world.players.has(who.text) { return }
  if solo.next_action(@world, who.text, fair) is some(action) { @play(:work(who, action)) }
}

// Has this player win the fair that's on, with one action after each chime. Returns what they
// heard.
fn Game.win_fair(edit self, who: Person) -> Text {
  var heard = ""
  while @fairground.is_fair_on() {
    @play(:chime)
    @follow_advice(who)
    heard.add(@take_output(who.text).text)
  }

  expect heard.count(" is won in ") == 1 and not heard.contains(" has closed")
  heard
}

// A player who reconnects lands in the first version, where perhaps nobody lived.
test "one player wins fair after fair, when the others leave as it opens, even if she reconnects" (
  actions: List<Action>,
  winner: Person,
  reconnects: Bool,
  limit: VersionLimit,
  seed: Int,
) {
  var game = game_after([:come_or_go(winner)], seed, limit)
  others = Person.all.filter(person => person != winner)
  for level in [1, 2, 3, 4, 5, 5] {
    for action in actions.first_items(20) { game.set_up(:work(winner, action)) }
    for person in others { game.set_up(:come_or_go(person)) }
    expect game.type_in(winner, :fair).starts_with("*** {winner.text} opens fair {level}.\n")
    for person in others { game.set_up(:come_or_go(person)) }
    if reconnects {
      for _ in 0..2 { game.set_up(:come_or_go(winner)) }
    }

    _ = game.win_fair(winner)
  }

  expect game.type_in(winner, :record).count(" ({winner.text})\n") == 5
}

test "tosses that the limit stops are skipped for good" (seed: Int) {
  var game = game_after([:come_or_go(:ann)], seed, max_versions: 2)
  for _ in 0..2 {
    _ = game.type_in(:ann, :fair)
    _ = game.win_fair(:ann)
  }

  announced = game.type_in(:ann, :fair)
  expect announced.contains("Fair 3 closes in 75 chimes.") and announced.count("(not yet)") == 3
  expect announced.count("tosses the coin") == 1

  heard = game.win_fair(:ann)
  expect heard.count("The village is whole again!") == 1
  expect not heard.contains("tosses the coin") and not heard.contains("For a challenge")
}

// ## What players are told, against a plain model

// `advice`, `hurry` and `pause` each take up to 15 chimes, in which a player tries to win, a player
// rings the bell, or nobody acts.
type FairStep = plain(Step) | ask(Person) | advice(Person) | hurry(Person) | pause

// The rules of fairs, worked out from the world and the notice that opened the fair.
type FairModel {
  level: Int = 1,
  requests: List<Fact> = [],
  age: Int? = none,
  best: Map<Int, (Int, Text)> = Map(),
}

fn counted(chimes: Int) -> Text {
  if chimes == 1 { "1 chime" } else { "{chimes} chimes" }
}

fn FairModel.notice(self, village: Village) -> Text {
  left = 30 + 15 * @level - (@age else panic("no fair is on"))
  marks = @requests.map(it => "  {it.text} ({if village.has(it) { "yes" } else { "not yet" }})\n")
  "Fair {@level} closes in {counted(left)}. The mayor wants one village, at rest, where:\n{marks.join("")}"
}

// Returns the line about the fair that everyone reads after an action or a chime, if there is one.
fn FairModel.step(edit self, world: World, is_chime: Bool) -> Text? {
  age = (try @age) + if is_chime { 1 } else { 0 }
  level = @level
  @age = age
  if world.versions.values() is [village]
      and Consequence.all.all(it => village.countdown(it) == 0)
      and @requests.all(it => village.has(it)) {
    names = world.players.keys().sorted().join(", ")
    if age < (@best.get(level)?.0 else 999) {
      @best[level] = (age, if names == "" { "no players" } else { names })
    }

    @age = none
    @level = min(level + 1, 5)
    return "*** Fair {level} is won in {counted(age)}!\n"
  }

  left = 30 + 15 * level - age
  if left == 0 {
    @age = none
    return "*** Fair {level} has closed, and the mayor is disappointed.\n"
  }

  if is_chime and [30, 15, 5].has(left) { "The fair closes in {left} chimes.\n" } else { none }
}

fn FairModel.record(self) -> Text {
  lines = @best.map((level, best) => "Fair {level}: {counted(best.0)} ({best.1})\n")
  if lines.is_empty() { "No fair has been won yet.\n" } else { lines.join("") }
}

fn Game.check_asking(edit self, edit model: FairModel, who: Person) {
  if not @world.players.has(who.text) { return }
  (village, was_whole) = (@world.village_of(who.text), @world.is_whole())
  heard = @type_in(who, :fair)
  if model.age is not none {
    expect heard == model.notice(village)
  } else if was_whole {
    model.requests = Fact.all.filter(fact => heard.contains("\n  {fact.text} (not yet)\n"))
    model.age = 0
    expect model.requests.size == model.level
    expect heard.starts_with("*** {who.text} opens fair {model.level}.\n{model.notice(village)}")
    tosses = heard.count("tosses the coin") + heard.count("A coin rings")
    expect tosses == model.level or (tosses < model.level and @world.is_at_limit())
    for name in @outboxes.keys() {
      expect name == who.text or @take_output(name).text.contains("opens")
    }
  } else {
    expect heard == "The village must be whole first. Try: differences\n"
  }

  expect @type_in(who, :record) == model.record()
}

fn Game.check_step(edit self, edit model: FairModel, step: Step) {
  (before, was_on) = (@world, model.age is not none)
  @play(step)
  is_chime = step is :chime or (step is :ring(ringer) and can_ring(before, ringer.text))
  news = if is_chime or step is :work(_, _) { model.step(@world, is_chime) } else { none }
  for name in @outboxes.keys() {
    heard = @take_output(name).text
    if not before.players.has(name) {
      expect if was_on {
        heard.ends_with(model.notice(@world.village_of(name)))
      } else {
        not heard.contains("Fair")
      }

      continue
    }

    if was_on and is_chime and step is :ring(who) and not are_together(before, name, who.text) {
      town = prose.town(before.home_of(who.text))
      expect heard.starts_with(
        "A bell rings down the well from {town}, and uses one of the fair's chimes.\n"
      )
    } else {
      expect not heard.contains("A bell rings")
    }

    expect heard.count("*** Fair") + heard.count("The fair") == if news is none { 0 } else { 1 }
    if news is some(line) {
      is_actor = step is (:work(who, _) | :ring(who)) and who.text == name
      answers = "{prose.differences(@world, name)}\n{prose.census(@world)}\n"
      expect heard.ends_with(if is_actor { line + answers } else { line })
    }

    expect heard.contains("the coin.\nFor a challenge, try: fair\n")
      == (heard.contains("whole again") and not was_on)
    if was_on {
      expect not heard.contains("tosses the coin") and not heard.contains("A coin rings")
    }
  }
}

test "players are told of fairs just what a plain model says" (steps: List<FairStep>, seed: Int) {
  var game = game_after([], seed), model = FairModel {}
  first_steps: List<FairStep> = [:plain(:come_or_go(:bob)), :plain(:come_or_go(:ann)), :ask(:ann)]
  for step in first_steps + steps + [:ask(:ann), :ask(:bob)] {
    match step {
      :plain(it) => game.check_step(edit model, it)
      :ask(who) => game.check_asking(edit model, who)
      :hurry(who) => for _ in 0..15 { game.check_step(edit model, :ring(who)) }
      :pause => for _ in 0..15 { game.check_step(edit model, :chime) }
      :advice(who) => for _ in 0..15 {
        fair = game.fairground.fair else break
        if not game.world.players.has(who.text) { break }
        if solo.next_action(game.world, who.text, fair) is some(action) {
          game.check_step(edit model, :work(who, action))
        }

        game.check_step(edit model, :chime)
      }
    }
  }
}

// ## Rings during a fair

test "during a fair, other versions are told of a ring by its old name, and then of its merge" {
  var game = game_after(all_join, seed: 1), tx = Tx.for_test()
  expect game.join(edit tx, "Dee")

  // Cy ends up apart from the rest, and Bob's flood is one chime behind Ann's.
  game.divide("Cy", :ladder, to_heads: ["Cy"])
  game.divide("Cy", :milling, to_heads: [])
  game.set_up(:work(:cy, :open_sluice))
  game.divide("Ann", :milling, to_heads: ["Ann"])
  game.set_up(:chime)
  game.set_up(:work(:bob, :open_sluice))
  expect game.type_in(:bob, :who) == "Heads Town: Ann\nTails Town: Bob, Dee\nHeads Town 2: Cy\n"
  game.fairground.open(fair.Fair { level: 1, requests: [:oven_lit] })

  ring = "A bell rings down the well from Tails Town, and uses one of the fair's chimes.\n"
  reunion = "*** Tails Town and Heads Town match, and become one. Here now: Ann, Bob, Dee.\n"
  expect game.type_in(:bob, :ring) == "Bob rings the bell.\n{reunion}"
  expect game.take_output("Dee").text == "Bob rings the bell.\n{reunion}"
  expect game.take_output("Ann").text == ring + reunion
  expect game.take_output("Cy").text
    == "{ring}A cheer comes up the well: Tails Town has merged into Heads Town.\n"
}

type FairAge = Int where 0 <= it < 45

// Returns how many chimes the fair that's on has left, or 0 if none is.
fn Game.time_left(self) -> Int { @fairground.fair?.chimes_left() else 0 }

// This goes by the fair's own count, so it doesn't matter which command has used the time.
test "a fair never loses a chime between the clock's without each player being told once" (
  tossers: List<Person>,
  age: FairAge,
  steps: List<Step>,
  seed: Int,
) {
  var game = game_after(all_join, seed, max_versions: 6)
  for person in [Person.ann] + tossers { game.set_up(:toss(person)) }

  // Nobody can grant this, so the fair ends only when its time is up.
  game.fairground.open(fair.Fair { level: 1, requests: [:oven_lit, :oven_cold] })
  for _ in 0..age { game.set_up(:chime) }

  // This gives most versions something to ring for.
  for person in Person.all { game.set_up(:work(person, :ladder_to_orchard)) }
  for step in steps + Person.all.map(person => Step.ring(person)) {
    (before, had) = (game.world, game.time_left())
    game.play(step)
    lost = if step is :chime { 0 } else { had - game.time_left() }
    for name in game.world.players.keys() {
      heard = game.take_output(name).text
      if had == 0 or not before.players.has(name) { continue }
      expect heard.count(" rings the bell.") + heard.count("A bell rings") == lost
    }
  }
}
