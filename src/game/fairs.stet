// How a fair is asked for, opened and told. Its rules are in fair.stet.
part of game

fn Game.ask_for_fair(edit self, edit tx: Tx, name: Str) {
  if @fairground.fair is some(fair) {
    @tell(edit tx, name, prose.notice(fair, @world.village_of(name)))
  } else if @world.players[name].place != :square {
    @tell(edit tx, name, prose.mayor_is_elsewhere)
  } else if not @world.is_whole() {
    @tell(edit tx, name, prose.fair_needs_whole_village)
  } else {
    @open_fair(edit tx, name)
  }
}

fn Game.open_fair(edit self, edit tx: Tx, name: Str) {
  require @world.is_whole() and @world.players.has(name)
  claim has_opened(old self, self) and @mayor.chimes_waited == 0
  claim same_names(old @world.players, @world.players)
  claim same_places(old @world.players, @world.players)

  plan = opening.plan(edit @luck, @world, @fairground.level)
  @fairground.open(plan.fair)
  @tell_everyone(edit tx, prose.fair_opening(name, plan.fair))
  @tell_everyone(edit tx, prose.notice(plan.fair, @world.village_of(name)))
  for at, toss in plan.tosses {
    invariant at == 0
      or (identical(@world, plan.tosses[at - 1].after) and @mayor.chimes_waited == 0)

    @carry_out(edit tx, toss)
  }
}

// Tells everyone any news of the fair, and starts the mayor's wait again if the fair has ended.
fn Game.handle_fair_news(edit self, edit tx: Tx, news: FairNews?) {
  claim @mayor.chimes_waited
    == if news is not none and @fairground.fair is none { 0 } else { old @mayor.chimes_waited }

  known = news else return
  @tell_everyone(edit tx, prose.fair_news(known))
  if not @fairground.is_fair_on() { @mayor.start_waiting() }
}
