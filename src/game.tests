// Plays generated games, and checks what each player is told against what happened to them.
import ./lore { Place }

table Person | text: Str {
  ann        | "Ann"
  bob        | "Bob"
  cy         | "Cy"
}

type Step =
  | come_or_go(Person)
  | work(Person, Action)
  | toss(Person)
  | say(Person)
  | wish(Person)
  | chime

// Walks to where the step is done first, so that most steps aren't refused.
fn Game.play(edit self, step: Step) {
  var tx = Tx.for_test()
  (person, place, order) = match step {
    :chime => return @chime(edit tx)
    :come_or_go(who) => {
      if not @join(edit tx, who.text) { @leave(edit tx, who.text) }
      return
    }
    :work(who, action) => {
      if not @world.players.has(who.text) { return }
      (who, @world.village_of(who.text).state_of(action.makes.thing).place, Command.act(action))
    }
    :toss(who) => (who, Place.square, Command.toss)
    :say(who) => (who, Place.square, Command.say("psst"))
    :wish(who) => (who, Place.square, Command.wish("ahoy"))
  }

  if not @world.players.has(person.text) { return }
  for it in [Command.go(place), order, Command.differences, Command.who] {
    @run(edit tx, person.text, it)
  }
}

fn are_together(world: World, a: Str, b: Str) -> Bool {
  world.players.has(a) and world.players.has(b) and world.home_of(a) == world.home_of(b)
}

test "players are told of every split and merge, and overhear no other version" (
  steps: List<Step>,
  seed: Int,
) {
  var game = Game { world: World(3), luck: random.new(seed) }
  opening: List<Step> = [:come_or_go(:ann), :come_or_go(:bob), :toss(:ann)]
  for step in opening + steps {
    before = game.world
    game.play(step)
    after = game.world
    expect Set.of(game.outboxes.keys()) == Set.of(after.players.keys())

    for name in after.players.keys() {
      heard = game.take_output(name).text
      if not before.players.has(name) { continue }

      splits = heard.count("tosses the coin") + heard.count("A coin rings")
      merges = heard.count("become one.") + heard.count("has merged")
      expect after.versions.size == before.versions.size + splits - merges

      gained_company = before.players.any((other, _) => {
        are_together(after, name, other) and not are_together(before, name, other)
      })

      if gained_company { expect heard.contains("Here now:") }

      match step {
        :say(who) => expect heard.contains("psst") == are_together(before, name, who.text)
        :wish(who) => expect heard.contains("ahoy") == before.players.has(who.text)
        :work(who, action) => {
          if heard.contains(action.deed) { expect are_together(before, name, who.text) }
        }
        :come_or_go(_) | :toss(_) | :chime => {}
      }
    }
  }
}
