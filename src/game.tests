// Plays generated games, and checks what each player is told against what happened to them.
import ./fixtures { place_for }
import ./lore { Consequence, Fact, Place, Question }
import ./routes { RouteFinder, Route }
import ./solo
import ./village { Village }

table Person | text: Str {
  ann        | "Ann"
  bob        | "Bob"
  cy         | "Cy"
}

type Step =
  | come_or_go(Person)
  | work(Person, Action)
  | ring(Person)
  | toss(Person)
  | say(Person)
  | wish(Person)
  | chime

const all_join: List<Step> = [:come_or_go(:ann), :come_or_go(:bob), :come_or_go(:cy)]
const part_ann_and_bob: List<Step> = [:come_or_go(:ann), :come_or_go(:bob), :toss(:ann)]

// Returns a new game that has been set up by these steps.
fn game_after(steps: [Step], seed: Int, max_versions: VersionLimit = 4) -> Game {
  var game = Game { world: World(max_versions), luck: random.new(seed) }
  for step in steps { game.set_up(step) }
  game
}

// Walks to where the step is done first, so that most steps aren't refused.
fn Game.play(edit self, step: Step) {
  var tx = Tx.for_test()
  (person, place, order) = match step {
    :chime => return @chime(edit tx)
    :come_or_go(who) => {
      if not @join(edit tx, who.text) { @leave(edit tx, who.text) }
      return
    }
    :work(who, action) => {
      if not @world.players.has(who.text) { return }
      (who, place_for(@world, who.text, action), Command.act(action))
    }
    :ring(who) => (who, Place.square, Command.ring)
    :toss(who) => (who, Place.square, Command.toss)
    :say(who) => (who, Place.square, Command.say("psst"))
    :wish(who) => (who, Place.square, Command.wish("ahoy"))
  }

  if not @world.players.has(person.text) { return }
  for it in [Command.go(place), order, Command.differences, Command.who] {
    @run(edit tx, person.text, it)
  }
}

// Plays a step, and drops what players are told, so that none is cut off for falling behind.
fn Game.set_up(edit self, step: Step) {
  @play(step)
  for name in @outboxes.keys() { expect not @take_output(name).is_closed }
}

// Has this player give a command in the square, and returns just what they're told of it.
fn Game.type_in(edit self, who: Person, order: Command) -> Text {
  var tx = Tx.for_test()
  @run(edit tx, who.text, :go(:square))
  _ = @take_output(who.text)
  @run(edit tx, who.text, order)
  @take_output(who.text).text
}

// Divides this player's version with a chosen toss, of which nobody is told.
fn Game.divide(edit self, name: Str, question: Question, to_heads: [Text]) {
  _ = @world.toss(@world.home_of(name), question, Set.of(to_heads))
}

fn are_together(world: World, a: Str, b: Str) -> Bool {
  world.players.has(a) and world.players.has(b) and world.home_of(a) == world.home_of(b)
}

// Whether the bell rings if this player goes to the square and tries it.
fn can_ring(world: World, name: Str) -> Bool {
  world.players.has(name) and Consequence.all.any(it => world.village_of(name).countdown(it) > 0)
}

// Makes a game of these steps, and gives `check` each step with the worlds before and after it, and
// what each player who was there throughout heard. Ann, Bob and Cy begin in two versions.
fn check_each_step(steps: [Step], seed: Int, check: fn(Step, World, World, Str, Str)) {
  var game = game_after([], seed)
  for step in all_join + [:toss(:ann)] + steps {
    before = game.world
    game.play(step)
    for name in game.world.players.keys() {
      heard = game.take_output(name).text
      if before.players.has(name) { check(step, before, game.world, name, heard) }
    }
  }
}

test "players are told of every split and merge, and overhear no other version" (
  steps: List<Step>,
  seed: Int,
) {
  var game = game_after([], seed, max_versions: 3)
  for step in part_ann_and_bob + steps {
    before = game.world
    game.play(step)
    after = game.world
    expect Set.of(game.outboxes.keys()) == Set.of(after.players.keys())

    for name in after.players.keys() {
      heard = game.take_output(name).text
      if not before.players.has(name) { continue }

      splits = heard.count("tosses the coin") + heard.count("A coin rings")
      merges = heard.count("become one.") + heard.count("has merged")
      expect after.versions.size == before.versions.size + splits - merges

      gained_company = before.players.any((other, _) => {
        are_together(after, name, other) and not are_together(before, name, other)
      })

      if gained_company { expect heard.contains("Here now:") }

      match step {
        :say(who) => expect heard.contains("psst") == are_together(before, name, who.text)
        :wish(who) => expect heard.contains("ahoy") == before.players.has(who.text)
        :work(who, action) => {
          if heard.contains(action.deed) { expect are_together(before, name, who.text) }
        }
        :come_or_go(_) | :ring(_) | :toss(_) | :chime => {}
      }
    }
  }
}

// Expects the news of a toss in `was` to give the side, the town and the fact that the player
// finds.
fn expect_true_landing(heard: Str, was: Village, after: World, name: Str) {
  question = Question.all.first_where(it => heard.contains(it.text)) else panic("no question")
  expect heard.contains("Heads! ") != heard.contains("Tails! ")
  (side, fact) = if heard.contains("Heads! ") {
    ("Heads", question.heads)
  } else {
    ("Tails", question.tails)
  }

  expect after.village_of(name) == was.after(fact)

  (_, rest) = heard.cut_text("{side}! You are in ")
  (town, finding) = (rest else panic("no town")).cut_text(", where ")
  omens = prose.omens(was, after.village_of(name)).map(line => "{line}\n")
  expect town.starts_with(side) and finding?.starts_with("{fact.text}.\n{omens.join("")}") == true

  // An outcome that matches another version merges with it at once.
  home = prose.town(after.home_of(name))
  expect town == home or heard.contains("*** {town} and {home} match")
}

// Expects the news of someone else's toss to name their version, and the lowest number that's free.
fn expect_true_rumor(heard: Str, before: World, tosser: Str) {
  divided = before.home_of(tosser)
  var number = 1
  while before.versions.any((title, _) => title != divided and title.number == number) {
    number += 1
  }

  suffix = if number == 1 { "" } else { " {number}" }
  expect heard.contains(
    "well: {prose.town(divided)} divides into Heads Town{suffix} and Tails Town{suffix}."
  )
}

test "the news of a toss is true for each player, however divided the village is" (
  steps: List<Step>,
  seed: Int,
) {
  more_tosses: List<Step> = [:toss(:bob), :toss(:cy)]
  check_each_step(steps + more_tosses, seed, (step, before, after, name, heard) => {
    if step is :toss(who) {
      is_granted = before.players.has(who.text) and before.versions.size < 4
      is_here = are_together(before, name, who.text)
      expect heard.count("tosses the coin") == if is_granted and is_here { 1 } else { 0 }
      expect heard.count("A coin rings") == if is_granted and not is_here { 1 } else { 0 }
      expect heard.contains(prose.first_steps) == (is_granted and before.is_whole())
      if is_granted and not is_here { expect_true_rumor(heard, before, who.text) }
    }

    if heard.contains("tosses the coin") {
      was = before.village_of(name)
      expect_true_landing(heard, if step is :chime { was.after_chime() } else { was }, after, name)
    }
  })
}

test "players hear all that happens in their own version, and get their own answers" (
  steps: List<Step>,
  seed: Int,
) {
  check_each_step(steps, seed, (step, before, after, name, heard) => {
    was = before.village_of(name)
    match step {
      :chime => {
        news = prose.chime_news(was)
        expect heard.starts_with(news.join("\n"))
        expect heard.count("Dong!") == news.count(line => line.starts_with("Dong!"))
      }
      :work(who, action) => {
        if after.village_of(name) == was {
          expect not heard.contains(action.deed)
        } else {
          omens = prose.omens(was, after.village_of(name)).map(line => "{line}\n")
          expect heard.contains("{who.text} {action.deed}.\n{omens.join("")}")
        }

        if who.text == name {
          expect heard.ends_with("{prose.differences(after, name)}\n{prose.census(after)}\n")
        }
      }
      :ring(who) => {
        is_rung = can_ring(before, who.text) and are_together(before, name, who.text)
        news = if is_rung { prose.chime_news(was) } else { [] }
        expect after.village_of(name) == if is_rung { was.after_chime() } else { was }
        expect heard.contains("{who.text} rings the bell.\n{news.join("\n")}") == is_rung
        expect heard.count("Dong!") == news.count(line => line.starts_with("Dong!"))
        expect heard.contains("No need: nothing") == (who.text == name and not is_rung)
      }
      :come_or_go(who) => {
        expect heard
          == if after.players.has(who.text) {
            "{who.text} arrives in {prose.town_in(after, after.home_of(who.text))}.\n"
          } else {
            "{who.text} leaves {prose.town_in(before, before.home_of(who.text))}.\n"
          }
      }
      :wish(who) if before.players.has(who.text) => {
        town = prose.town_in(before, before.home_of(who.text))
        expect heard.contains("{who.text} calls through the well from {town}: ahoy\n")
      }
      :toss(_) | :say(_) | :wish(_) => {}
    }
  })
}

test "a player who rings until all is still hears and finds just what waiting would bring" (
  steps: List<Step>,
  seed: Int,
) {
  var game = game_after(steps, seed)
  if not game.world.players.has("Ann") { game.set_up(:come_or_go(:ann)) }

  var waited = game.world.village_of("Ann")
  while not waited.pending().is_empty() {
    heard = game.type_in(:ann, :ring)
    expect heard.starts_with("Ann rings the bell.\n{prose.chime_news(waited).join("\n")}")
    expect not heard.contains("tosses the coin")
    waited = waited.after_chime()
    expect game.world.village_of("Ann") == waited
  }

  expect game.type_in(:ann, :ring) == "No need: nothing is on its way.\n"
}

test "a merge is announced as a reunion just to those who live in it" {
  var game = game_after(all_join, seed: 1)
  game.divide("Ann", :milling, to_heads: ["Ann"])
  game.divide("Bob", :ladder, to_heads: ["Bob"])

  game.play(:work(:cy, :ladder_to_orchard))
  reunion = "*** Tails Town 2 and Heads Town 2 match, and become one. Here now: Bob, Cy.\n"
  expect game.take_output("Ann").text
    == "A cheer comes up the well: Tails Town 2 has merged into Heads Town 2.\n"
  expect game.take_output("Bob").text == reunion
  expect game.take_output("Cy").text.contains("{reunion}  Differences left: 4 from Heads Town.\n")
}

test "during a fair, other versions are told of a ring by its old name, and then of its merge" {
  var game = game_after(all_join, seed: 1), tx = Tx.for_test()
  expect game.join(edit tx, "Dee")

  // Cy ends up apart from the rest, and Bob's flood is one chime behind Ann's.
  game.divide("Cy", :ladder, to_heads: ["Cy"])
  game.divide("Cy", :milling, to_heads: [])
  game.set_up(:work(:cy, :open_sluice))
  game.divide("Ann", :milling, to_heads: ["Ann"])
  game.set_up(:chime)
  game.set_up(:work(:bob, :open_sluice))
  expect game.type_in(:bob, :who) == "Heads Town: Ann\nTails Town: Bob, Dee\nHeads Town 2: Cy\n"
  game.fairground.open(fair.Fair { level: 1, requests: [:oven_lit] })

  ring = "A bell rings down the well from Tails Town, and uses one of the fair's chimes.\n"
  reunion = "*** Tails Town and Heads Town match, and become one. Here now: Ann, Bob, Dee.\n"
  expect game.type_in(:bob, :ring) == "Bob rings the bell.\n{reunion}"
  expect game.take_output("Dee").text == "Bob rings the bell.\n{reunion}"
  expect game.take_output("Ann").text == ring + reunion
  expect game.take_output("Cy").text
    == "{ring}A cheer comes up the well: Tails Town has merged into Heads Town.\n"
}

test "two pairs of villages that match at the same chime both merge, and nobody is moved" {
  var game = game_after(all_join, seed: 1)

  // The sluice is opened a chime later for Bob than for Ann, and then each village divides again.
  game.divide("Ann", :milling, to_heads: ["Ann"])
  game.set_up(:chime)
  game.set_up(:work(:bob, :open_sluice))
  game.divide("Ann", :ladder, to_heads: ["Ann"])
  game.divide("Bob", :ladder, to_heads: ["Bob"])
  for _ in 0..9 { game.set_up(:chime) }
  expect game.world.versions.size == 4

  game.play(:chime)
  expect game.world.versions.size == 2
  expect Person.all.map(person => game.world.players[person.text].place)
    == [:square, :mill, :square]
  for (name, company) in [("Ann", "Ann, Bob"), ("Bob", "Ann, Bob"), ("Cy", "Cy")] {
    heard = game.take_output(name).text
    expect heard.count("become one. Here now: {company}.") == 1 and heard.count("A cheer") == 1
  }
}

test "a toss deals the players of its own version evenly, whoever lives elsewhere" (seed: Int) {
  var game = game_after([], seed), tx = Tx.for_test()
  for i in 0..12 { expect game.join(edit tx, "Player {i}") }
  for half in [6, 3] {
    game.run(edit tx, "Player 0", :toss)
    heard = game.outboxes.keys().map(name => game.take_output(name).text).join("")
    expect heard.count("Heads! ") == half and heard.count("Tails! ") == half
  }
}

test "the mayor may toss unasked in the version of any player" {
  var divided = Set<Text>()
  for seed in 0..20 {
    var game = game_after(part_ann_and_bob + List.filled(47, Step.chime), seed)
    game.play(:chime)
    divided.extend(
      game.outboxes.keys().filter(name => game.take_output(name).text.contains("tosses the coin"))
    )
  }

  expect divided == Set.of(["Ann", "Bob"])
}

// Has Ann play alone until the village is whole, with one action a chime at most. She waits for all
// the versions to be still, and then copies one. Returns how often the mayor tossed meanwhile.
fn Game.win_alone(edit self) -> Int {
  finder = RouteFinder()
  var route = Route(), tosses = 0
  for _ in 0..48 * (@world.versions.size + 1) {
    if @world.is_whole() { return tosses }
    if route.is_empty() and @world.versions.all((_, village) => village.pending().is_empty()) {
      own = @world.village_of("Ann")
      target =
        @world.versions.values().first_where(village => village != own) else panic("it's divided")
      route = finder.routes_from(own)[target].reversed()
    }

    if route.pop() is some(:work(action)) { @play(:work(:ann, action)) }
    if not @world.is_whole() { @play(:chime) }

    heard = @take_output("Ann").text
    tosses += heard.count("tosses the coin")
    if heard.contains("tosses the coin") or heard.contains("become one.") { route.clear() }
  }

  panic("Ann never wins")
}

type Dawdle = Int where 0 <= it < 48

// The one toss is from a wait that was partly over when she began.
test "a lone player wins any game, and the mayor gets in one toss at most" (
  steps: List<Step>,
  dawdle: Dawdle,
  seed: Int,
) {
  var game = game_after(part_ann_and_bob + steps, seed, max_versions: 6)
  for person in Person.all {
    if game.world.players.has(person.text) != (person is :ann) { game.set_up(:come_or_go(person)) }
  }

  for _ in 0..dawdle { game.set_up(:chime) }
  expect game.win_alone() <= 1
}

test "a lone player wins from the most versions, though the mayor tosses just as she begins" {
  var game = game_after([:come_or_go(:ann)], seed: each(0..3), max_versions: 16)
  for _ in 0..500 {
    if game.world.versions.size == 15 { break }
    game.set_up(:toss(:ann))
    game.set_up(:work(:ann, game.luck.choice(Action.all) else panic("there are actions")))
  }

  expect game.world.versions.size == 15
  while game.mayor.chimes_waited < 47 { game.set_up(:chime) }
  expect game.win_alone() == 1
}

// Has this player make the move that the mayor's rehearsal would, if there is one.
fn Game.follow_advice(edit self, who: Person) {
  fair = @fairground.fair else return
  if not @world.players.has(who.text) { return }
  if solo.next_action(@world, who.text, fair) is some(action) { @play(:work(who, action)) }
}

// Has this player win the fair that's on, with one action after each chime. Returns what they
// heard.
fn Game.win_fair(edit self, who: Person) -> Text {
  var heard = ""
  while @fairground.is_fair_on() {
    @play(:chime)
    @follow_advice(who)
    heard.add(@take_output(who.text).text)
  }

  expect heard.count(" is won in ") == 1 and not heard.contains(" has closed")
  heard
}

// A player who reconnects lands in the first version, where perhaps nobody lived.
test "one player wins fair after fair, when the others leave as it opens, even if she reconnects" (
  actions: List<Action>,
  winner: Person,
  reconnects: Bool,
  limit: VersionLimit,
  seed: Int,
) {
  var game = game_after([:come_or_go(winner)], seed, limit)
  others = Person.all.filter(person => person != winner)
  for level in [1, 2, 3, 4, 5, 5] {
    for action in actions.first_items(20) { game.set_up(:work(winner, action)) }
    for person in others { game.set_up(:come_or_go(person)) }
    expect game.type_in(winner, :fair).starts_with("*** {winner.text} opens fair {level}.\n")
    for person in others { game.set_up(:come_or_go(person)) }
    if reconnects {
      for _ in 0..2 { game.set_up(:come_or_go(winner)) }
    }

    _ = game.win_fair(winner)
  }

  expect game.type_in(winner, :record).count(" ({winner.text})\n") == 5
}

test "tosses that the limit stops are skipped for good" (seed: Int) {
  var game = game_after([:come_or_go(:ann)], seed, max_versions: 2)
  for _ in 0..2 {
    _ = game.type_in(:ann, :fair)
    _ = game.win_fair(:ann)
  }

  announced = game.type_in(:ann, :fair)
  expect announced.contains("Fair 3 closes in 75 chimes.") and announced.count("(not yet)") == 3
  expect announced.count("tosses the coin") == 1

  heard = game.win_fair(:ann)
  expect heard.count("The village is whole again!") == 1
  expect not heard.contains("tosses the coin") and not heard.contains("For a challenge")
}

// `advice`, `hurry` and `pause` each take up to 15 chimes, in which a player tries to win, a player
// rings the bell, or nobody acts.
type FairStep = plain(Step) | ask(Person) | advice(Person) | hurry(Person) | pause

// The rules of fairs, worked out from the world and the notice that opened the fair.
type FairModel {
  level: Int = 1,
  requests: List<Fact> = [],
  age: Int? = none,
  best: Map<Int, (Int, Text)> = Map(),
}

fn counted(chimes: Int) -> Text {
  if chimes == 1 { "1 chime" } else { "{chimes} chimes" }
}

fn FairModel.notice(self, village: Village) -> Text {
  left = 30 + 15 * @level - (@age else panic("no fair is on"))
  marks = @requests.map(it => "  {it.text} ({if village.has(it) { "yes" } else { "not yet" }})\n")
  "Fair {@level} closes in {counted(left)}. The mayor wants one village, at rest, where:\n{marks.join("")}"
}

// Returns the line about the fair that everyone reads after an action or a chime, if there is one.
fn FairModel.step(edit self, world: World, is_chime: Bool) -> Text? {
  age = (try @age) + if is_chime { 1 } else { 0 }
  level = @level
  @age = age
  if world.versions.values() is [village]
      and Consequence.all.all(it => village.countdown(it) == 0)
      and @requests.all(it => village.has(it)) {
    names = world.players.keys().sorted().join(", ")
    if age < (@best.get(level)?.0 else 999) {
      @best[level] = (age, if names == "" { "no players" } else { names })
    }

    @age = none
    @level = min(level + 1, 5)
    return "*** Fair {level} is won in {counted(age)}!\n"
  }

  left = 30 + 15 * level - age
  if left == 0 {
    @age = none
    return "*** Fair {level} has closed, and the mayor is disappointed.\n"
  }

  if is_chime and [30, 15, 5].has(left) { "The fair closes in {left} chimes.\n" } else { none }
}

fn FairModel.record(self) -> Text {
  lines = @best.map((level, best) => "Fair {level}: {counted(best.0)} ({best.1})\n")
  if lines.is_empty() { "No fair has been won yet.\n" } else { lines.join("") }
}

fn Game.check_asking(edit self, edit model: FairModel, who: Person) {
  if not @world.players.has(who.text) { return }
  (village, was_whole) = (@world.village_of(who.text), @world.is_whole())
  heard = @type_in(who, :fair)
  if model.age is not none {
    expect heard == model.notice(village)
  } else if was_whole {
    model.requests = Fact.all.filter(fact => heard.contains("\n  {fact.text} (not yet)\n"))
    model.age = 0
    expect model.requests.size == model.level
    expect heard.starts_with("*** {who.text} opens fair {model.level}.\n{model.notice(village)}")
    tosses = heard.count("tosses the coin") + heard.count("A coin rings")
    expect tosses == model.level or (tosses < model.level and @world.is_at_limit())
    for name in @outboxes.keys() {
      expect name == who.text or @take_output(name).text.contains("opens")
    }
  } else {
    expect heard == "The village must be whole first. Try: differences\n"
  }

  expect @type_in(who, :record) == model.record()
}

fn Game.check_step(edit self, edit model: FairModel, step: Step) {
  (before, was_on) = (@world, model.age is not none)
  @play(step)
  is_chime = step is :chime or (step is :ring(ringer) and can_ring(before, ringer.text))
  news = if is_chime or step is :work(_, _) { model.step(@world, is_chime) } else { none }
  for name in @outboxes.keys() {
    heard = @take_output(name).text
    if not before.players.has(name) {
      expect if was_on {
        heard.ends_with(model.notice(@world.village_of(name)))
      } else {
        not heard.contains("Fair")
      }

      continue
    }

    if was_on and is_chime and step is :ring(who) and not are_together(before, name, who.text) {
      town = prose.town(before.home_of(who.text))
      expect heard.starts_with(
        "A bell rings down the well from {town}, and uses one of the fair's chimes.\n"
      )
    } else {
      expect not heard.contains("A bell rings")
    }

    expect heard.count("*** Fair") + heard.count("The fair") == if news is none { 0 } else { 1 }
    if news is some(line) {
      is_actor = step is (:work(who, _) | :ring(who)) and who.text == name
      answers = "{prose.differences(@world, name)}\n{prose.census(@world)}\n"
      expect heard.ends_with(if is_actor { line + answers } else { line })
    }

    expect heard.contains("the coin.\nFor a challenge, try: fair\n")
      == (heard.contains("whole again") and not was_on)
    if was_on {
      expect not heard.contains("tosses the coin") and not heard.contains("A coin rings")
    }
  }
}

test "players are told of fairs just what a plain model says" (steps: List<FairStep>, seed: Int) {
  var game = game_after([], seed), model = FairModel {}
  first_steps: List<FairStep> = [:plain(:come_or_go(:bob)), :plain(:come_or_go(:ann)), :ask(:ann)]
  for step in first_steps + steps + [:ask(:ann), :ask(:bob)] {
    match step {
      :plain(it) => game.check_step(edit model, it)
      :ask(who) => game.check_asking(edit model, who)
      :hurry(who) => for _ in 0..15 { game.check_step(edit model, :ring(who)) }
      :pause => for _ in 0..15 { game.check_step(edit model, :chime) }
      :advice(who) => for _ in 0..15 {
        fair = game.fairground.fair else break
        if not game.world.players.has(who.text) { break }
        if solo.next_action(game.world, who.text, fair) is some(action) {
          game.check_step(edit model, :work(who, action))
        }

        game.check_step(edit model, :chime)
      }
    }
  }
}

type FairAge = Int where 0 <= it < 45

// Returns how many chimes the fair that's on has left, or 0 if none is.
fn Game.time_left(self) -> Int { @fairground.fair?.chimes_left() else 0 }

// This goes by the fair's own count, so it doesn't matter which command has used the time.
test "a fair never loses a chime between the clock's without each player being told once" (
  tossers: List<Person>,
  age: FairAge,
  steps: List<Step>,
  seed: Int,
) {
  var game = game_after(all_join, seed, max_versions: 6)
  for person in [Person.ann] + tossers { game.set_up(:toss(person)) }

  // Nobody can grant this, so the fair ends only when its time is up.
  game.fairground.open(fair.Fair { level: 1, requests: [:oven_lit, :oven_cold] })
  for _ in 0..age { game.set_up(:chime) }

  // This gives most versions something to ring for.
  for person in Person.all { game.set_up(:work(person, :ladder_to_orchard)) }
  for step in steps + Person.all.map(person => Step.ring(person)) {
    (before, had) = (game.world, game.time_left())
    game.play(step)
    lost = if step is :chime { 0 } else { had - game.time_left() }
    for name in game.world.players.keys() {
      heard = game.take_output(name).text
      if had == 0 or not before.players.has(name) { continue }
      expect heard.count(" rings the bell.") + heard.count("A bell rings") == lost
    }
  }
}
