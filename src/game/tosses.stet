// How a toss is asked for, becomes part of the game, and is told.
part of game

fn Game.ask_for_toss(edit self, edit tx: Tx, name: Str) {
  if @world.players[name].place != :square { return @tell(edit tx, name, prose.mayor_is_elsewhere) }
  if @fairground.is_fair_on() { return @tell(edit tx, name, prose.mayor_is_busy) }
  @toss(edit tx, @world.home_of(name)) catch _ {
    @tell(edit tx, name, prose.tosses_are_paused(@world))
  }
}

fn Game.toss(edit self, edit tx: Tx, title: Title) {
  // mayor.toss claims this only of the version that it's given. Claiming it here too says that the
  // game gives it the right one.
  claim before World.toss(world, divided, question, _) {
    divided == title and mayor.divides(question, world.versions[title])
  }

  @carry_out(edit tx, mayor.toss(edit @luck, @world, title))
}

fn Game.carry_out(edit self, edit tx: Tx, toss: Toss) {
  claim identical(@world, toss.after) and @mayor.chimes_waited == 0

  Toss { before, title, question, to_heads, division, after } = toss
  @world = after
  @mayor.start_waiting()

  for name in @outboxes.keys() {
    side = if to_heads.has(name) { division.heads } else { division.tails }
    news = if before.home_of(name) == title {
      prose.toss_news(before.versions[title], question, side)
    } else {
      prose.distant_toss(title, division)
    }

    @tell(edit tx, name, news)
    if before.is_whole() { @tell(edit tx, name, prose.first_steps) }
  }

  @handle_mergers(edit tx, division.mergers)
}
