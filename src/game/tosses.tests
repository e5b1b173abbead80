import ../lore { Question }
import ../routes { Route, RouteFinder }
import ../village { Village }

// ## The news of a toss

// Expects the news of a toss in `was` to give the side, the town and the fact that the player
// finds.
fn expect_true_landing(heard: Str, was: Village, after: World, name: Str) {
  question = Question.all.first_where(it => heard.contains(it.text)) else panic("no question")
  expect heard.contains("Heads! ") != heard.contains("Tails! ")
  (side, fact) = if heard.contains("Heads! ") {
    ("Heads", question.heads)
  } else {
    ("Tails", question.tails)
  }

  expect after.village_of(name) == was.after(fact)

  (_, rest) = heard.cut_text("{side}! You are in ")
  (town, finding) = (rest else panic("no town")).cut_text(", where ")
  omens = prose.omens(was, after.village_of(name)).map(line => "{line}\n")
  expect town.starts_with(side) and finding?.starts_with("{fact.text}.\n{omens.join("")}") == true

  // An outcome that matches another version merges with it at once.
  home = prose.town(after.home_of(name))
  expect town == home or heard.contains("*** {town} and {home} match")
}

// Expects the news of someone else's toss to name their version, and the lowest number that's free.
fn expect_true_rumor(heard: Str, before: World, tosser: Str) {
  divided = before.home_of(tosser)
  var number = 1
  while before.versions.any((title, _) => title != divided and title.number == number) {
    number += 1
  }

  suffix = if number == 1 { "" } else { " {number}" }
  expect heard.contains(
    "well: {prose.town(divided)} divides into Heads Town{suffix} and Tails Town{suffix}."
  )
}

test "the news of a toss is true for each player, however divided the village is" (
  steps: List<Step>,
  seed: Int,
) {
  more_tosses: List<Step> = [:toss(:bob), :toss(:cy)]
  check_each_step(steps + more_tosses, seed, (step, before, after, name, heard) => {
    if step is :toss(who) {
      is_granted = before.players.has(who.text) and before.versions.size < 4
      is_here = are_together(before, name, who.text)
      expect heard.count("tosses the coin") == if is_granted and is_here { 1 } else { 0 }
      expect heard.count("A coin rings") == if is_granted and not is_here { 1 } else { 0 }
      expect heard.contains(prose.first_steps) == (is_granted and before.is_whole())
      if is_granted and not is_here { expect_true_rumor(heard, before, who.text) }
    }

    if heard.contains("tosses the coin") {
      was = before.village_of(name)
      expect_true_landing(heard, if step is :chime { was.after_chime() } else { was }, after, name)
    }
  })
}

// ## Whom a toss divides

test "a toss deals the players of its own version evenly, whoever lives elsewhere" (seed: Int) {
  var game = game_after([], seed), tx = Tx.for_test()
  for i in 0..12 { expect game.join(edit tx, "Player {i}") }
  for half in [6, 3] {
    game.run(edit tx, "Player 0", :toss)
    heard = game.outboxes.keys().map(name => game.take_output(name).text).join("")
    expect heard.count("Heads! ") == half and heard.count("Tails! ") == half
  }
}

test "the mayor may toss unasked in the version of any player" {
  var divided = Set<Text>()
  for seed in 0..20 {
    var game = game_after(part_ann_and_bob + List.filled(47, Step.chime), seed)
    game.play(:chime)
    divided.extend(
      game.outboxes.keys().filter(name => game.take_output(name).text.contains("tosses the coin"))
    )
  }

  expect divided == Set.of(["Ann", "Bob"])
}

// ## Winning alone, while the mayor goes on tossing

// Has Ann play alone until the village is whole, with one action a chime at most. She waits for all
// the versions to be still, and then copies one. Returns how often the mayor tossed meanwhile.
fn Game.win_alone(edit self) -> Int {
  finder = RouteFinder()
  var route = Route(), tosses = 0
  for _ in 0..48 * (@world.versions.size + 1) {
    if @world.is_whole() { return tosses }
    if route.is_empty() and @world.versions.all((_, village) => village.pending().is_empty()) {
      own = @world.village_of("Ann")
      target =
        @world.versions.values().first_where(village => village != own) else panic("it's divided")
      route = finder.routes_from(own)[target].reversed()
    }

    if route.pop() is some(:work(action)) { @play(:work(:ann, action)) }
    if not @world.is_whole() { @play(:chime) }

    heard = @take_output("Ann").text
    tosses += heard.count("tosses the coin")
    if heard.contains("tosses the coin") or heard.contains("become one.") { route.clear() }
  }

  panic("Ann never wins")
}

type Dawdle = Int where 0 <= it < 48

// The one toss is from a wait that was partly over when she began.
test "a lone player wins any game, and the mayor gets in one toss at most" (
  steps: List<Step>,
  dawdle: Dawdle,
  seed: Int,
) {
  var game = game_after(part_ann_and_bob + steps, seed, max_versions: 6)
  for person in Person.all {
    if game.world.players.has(person.text) != (person is :ann) { game.set_up(:come_or_go(person)) }
  }

  for _ in 0..dawdle { game.set_up(:chime) }
  expect game.win_alone() <= 1
}

test "a lone player wins from the most versions, though the mayor tosses just as she begins" {
  var game = game_after([:come_or_go(:ann)], seed: each(0..3), max_versions: 16)
  for _ in 0..500 {
    if game.world.versions.size == 15 { break }
    game.set_up(:toss(:ann))
    game.set_up(:work(:ann, game.luck.choice(Action.all) else panic("there are actions")))
  }

  expect game.world.versions.size == 15
  while game.mayor.chimes_waited < 47 { game.set_up(:chime) }
  expect game.win_alone() == 1
}
