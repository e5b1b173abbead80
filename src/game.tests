// Plays generated games, and checks what each player is told against what happened to them. The
// tests of tosses and of fairs are in game/, and use these helpers too.
import ./fixtures { place_for }
import ./lore { Consequence, Place, Question }

table Person | text: Str {
  ann        | "Ann"
  bob        | "Bob"
  cy         | "Cy"
}

type Step =
  | come_or_go(Person)
  | work(Person, Action)
  | ring(Person)
  | toss(Person)
  | say(Person)
  | wish(Person)
  | chime

const all_join: List<Step> = [:come_or_go(:ann), :come_or_go(:bob), :come_or_go(:cy)]
const part_ann_and_bob: List<Step> = [:come_or_go(:ann), :come_or_go(:bob), :toss(:ann)]

// Returns a new game that has been set up by these steps.
fn game_after(steps: [Step], seed: Int, max_versions: VersionLimit = 4) -> Game {
  var game = Game { world: World(max_versions), luck: random.new(seed) }
  for step in steps { game.set_up(step) }
  game
}

// Walks to where the step is done first, so that most steps aren't refused.
fn Game.play(edit self, step: Step) {
  var tx = Tx.for_test()
  (person, place, order) = match step {
    :chime => return @chime(edit tx)
    :come_or_go(who) => {
      if not @join(edit tx, who.text) { @leave(edit tx, who.text) }
      return
    }
    :work(who, action) => {
      if not @world.players.has(who.text) { return }
      (who, place_for(@world, who.text, action), Command.act(action))
    }
    :ring(who) => (who, Place.square, Command.ring)
    :toss(who) => (who, Place.square, Command.toss)
    :say(who) => (who, Place.square, Command.say("psst"))
    :wish(who) => (who, Place.square, Command.wish("ahoy"))
  }

  if not @world.players.has(person.text) { return }
  for it in [Command.go(place), order, Command.differences, Command.who] {
    @run(edit tx, person.text, it)
  }
}

// Plays a step, and drops what players are told, so that none is cut off for falling behind.
fn Game.set_up(edit self, step: Step) {
  @play(step)
  for name in @outboxes.keys() { expect not @take_output(name).is_closed }
}

// Has this player give a command in the square, and returns just what they're told of it.
fn Game.type_in(edit self, who: Person, order: Command) -> Text {
  var tx = Tx.for_test()
  @run(edit tx, who.text, :go(:square))
  _ = @take_output(who.text)
  @run(edit tx, who.text, order)
  @take_output(who.text).text
}

// Divides this player's version with a chosen toss, of which nobody is told.
fn Game.divide(edit self, name: Str, question: Question, to_heads: [Text]) {
  _ = @world.toss(@world.home_of(name), question, Set.of(to_heads))
}

fn are_together(world: World, a: Str, b: Str) -> Bool {
  world.players.has(a) and world.players.has(b) and world.home_of(a) == world.home_of(b)
}

// Whether the bell rings if this player goes to the square and tries it.
fn can_ring(world: World, name: Str) -> Bool {
  world.players.has(name) and Consequence.all.any(it => world.village_of(name).countdown(it) > 0)
}

// Makes a game of these steps, and gives `check` each step with the worlds before and after it, and
// what each player who was there throughout heard. Ann, Bob and Cy begin in two versions.
fn check_each_step(steps: [Step], seed: Int, check: fn(Step, World, World, Str, Str)) {
  var game = game_after([], seed)
  for step in all_join + [:toss(:ann)] + steps {
    before = game.world
    game.play(step)
    for name in game.world.players.keys() {
      heard = game.take_output(name).text
      if before.players.has(name) { check(step, before, game.world, name, heard) }
    }
  }
}

// ## Who hears what

test "players are told of every split and merge, and overhear no other version" (
  steps: List<Step>,
  seed: Int,
) {
  var game = game_after([], seed, max_versions: 3)
  for step in part_ann_and_bob + steps {
    before = game.world
    game.play(step)
    after = game.world
    expect Set.of(game.outboxes.keys()) == Set.of(after.players.keys())

    for name in after.players.keys() {
      heard = game.take_output(name).text
      if not before.players.has(name) { continue }

      splits = heard.count("tosses the coin") + heard.count("A coin rings")
      merges = heard.count("become one.") + heard.count("has merged")
      expect after.versions.size == before.versions.size + splits - merges

      gained_company = before.players.any((other, _) => {
        are_together(after, name, other) and not are_together(before, name, other)
      })

      if gained_company { expect heard.contains("Here now:") }

      match step {
        :say(who) => expect heard.contains("psst") == are_together(before, name, who.text)
        :wish(who) => expect heard.contains("ahoy") == before.players.has(who.text)
        :work(who, action) => {
          if heard.contains(action.deed) { expect are_together(before, name, who.text) }
        }
        :come_or_go(_) | :ring(_) | :toss(_) | :chime => {}
      }
    }
  }
}

test "players hear all that happens in their own version, and get their own answers" (
  steps: List<Step>,
  seed: Int,
) {
  check_each_step(steps, seed, (step, before, after, name, heard) => {
    was = before.village_of(name)
    match step {
      :chime => {
        news = prose.chime_news(was)
        expect heard.starts_with(news.join("\n"))
        expect heard.count("Dong!") == news.count(line => line.starts_with("Dong!"))
      }
      :work(who, action) => {
        if after.village_of(name) == was {
          expect not heard.contains(action.deed)
        } else {
          omens = prose.omens(was, after.village_of(name)).map(line => "{line}\n")
          expect heard.contains("{who.text} {action.deed}.\n{omens.join("")}")
        }

        if who.text == name {
          expect heard.ends_with("{prose.differences(after, name)}\n{prose.census(after)}\n")
        }
      }
      :ring(who) => {
        is_rung = can_ring(before, who.text) and are_together(before, name, who.text)
        news = if is_rung { prose.chime_news(was) } else { [] }
        expect after.village_of(name) == if is_rung { was.after_chime() } else { was }
        expect heard.contains("{who.text} rings the bell.\n{news.join("\n")}") == is_rung
        expect heard.count("Dong!") == news.count(line => line.starts_with("Dong!"))
        expect heard.contains("No need: nothing") == (who.text == name and not is_rung)
      }
      :come_or_go(who) => {
        expect heard
          == if after.players.has(who.text) {
            "{who.text} arrives in {prose.town_in(after, after.home_of(who.text))}.\n"
          } else {
            "{who.text} leaves {prose.town_in(before, before.home_of(who.text))}.\n"
          }
      }
      :wish(who) if before.players.has(who.text) => {
        town = prose.town_in(before, before.home_of(who.text))
        expect heard.contains("{who.text} calls through the well from {town}: ahoy\n")
      }
      :toss(_) | :say(_) | :wish(_) => {}
    }
  })
}

test "a player who rings until all is still hears and finds just what waiting would bring" (
  steps: List<Step>,
  seed: Int,
) {
  var game = game_after(steps, seed)
  if not game.world.players.has("Ann") { game.set_up(:come_or_go(:ann)) }

  var waited = game.world.village_of("Ann")
  while not waited.pending().is_empty() {
    heard = game.type_in(:ann, :ring)
    expect heard.starts_with("Ann rings the bell.\n{prose.chime_news(waited).join("\n")}")
    expect not heard.contains("tosses the coin")
    waited = waited.after_chime()
    expect game.world.village_of("Ann") == waited
  }

  expect game.type_in(:ann, :ring) == "No need: nothing is on its way.\n"
}

// ## Merges

test "a merge is announced as a reunion just to those who live in it" {
  var game = game_after(all_join, seed: 1)
  game.divide("Ann", :milling, to_heads: ["Ann"])
  game.divide("Bob", :ladder, to_heads: ["Bob"])

  game.play(:work(:cy, :ladder_to_orchard))
  reunion = "*** Tails Town 2 and Heads Town 2 match, and become one. Here now: Bob, Cy.\n"
  expect game.take_output("Ann").text
    == "A cheer comes up the well: Tails Town 2 has merged into Heads Town 2.\n"
  expect game.take_output("Bob").text == reunion
  expect game.take_output("Cy").text.contains("{reunion}  Differences left: 4 from Heads Town.\n")
}

test "two pairs of villages that match at the same chime both merge, and nobody is moved" {
  var game = game_after(all_join, seed: 1)

  // The sluice is opened a chime later for Bob than for Ann, and then each village divides again.
  game.divide("Ann", :milling, to_heads: ["Ann"])
  game.set_up(:chime)
  game.set_up(:work(:bob, :open_sluice))
  game.divide("Ann", :ladder, to_heads: ["Ann"])
  game.divide("Bob", :ladder, to_heads: ["Bob"])
  for _ in 0..9 { game.set_up(:chime) }
  expect game.world.versions.size == 4

  game.play(:chime)
  expect game.world.versions.size == 2
  expect Person.all.map(person => game.world.players[person.text].place)
    == [:square, :mill, :square]
  for (name, company) in [("Ann", "Ann, Bob"), ("Bob", "Ann, Bob"), ("Cy", "Cy")] {
    heard = game.take_output(name).text
    expect heard.count("become one. Here now: {company}.") == 1 and heard.count("A cheer") == 1
  }
}
