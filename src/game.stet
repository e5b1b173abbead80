// The state that all connections share: it runs each command, and decides who is told what. A
// change runs on a draft, so if it fails or panics, the game stays as it was.
part game/fairs, game/promises, game/tosses

import random { Rng }
import shared_state { SharedState, Table, Tx, Visitor }
import ./command { Command }
import ./fair { FairNews, Fairground, is_judged }
import ./lore { Action }
import ./mayor { Mayor, Toss }
import ./opening
import ./outbox { Outbox, Output }
import ./prose
import ./world { Merger, Title, VersionLimit, World, includes, same_names, same_places }

pub shared port Shared = SharedState<Game>

pub type Game {
  world: World,
  mayor: Mayor = Mayor(),
  fairground: Fairground = Fairground(),
  luck: Rng,
  outboxes: Table<Text, Outbox> = Table(),
}

fn Game.visit_tables(edit self, edit visitor: Visitor) {
  @outboxes.visit_with_rows(edit visitor, Outbox.visit_tables)
}

pub fn new(max_versions: VersionLimit, seed: i128) -> SharedState<Game> {
  shared_state.new(Game { world: World(max_versions), luck: random.new(seed) }, Game.visit_tables)
}

// ## Coming and going

// Returns false if the name is taken.
pub fn Game.join(edit self, edit tx: Tx, name: Str) -> Bool {
  claim identical(@fairground, old @fairground)

  if not @world.join(name) { return false }
  @outboxes.put(name, Outbox())
  @tell(edit tx, name, prose.welcome(name))
  @tell(edit tx, name, prose.surroundings(@world, name))
  if @fairground.fair is some(fair) {
    @tell(edit tx, name, prose.notice(fair, @world.village_of(name)))
  }

  others = @outboxes.keys().filter(other => other != name)
  @tell_all(edit tx, others, prose.arrives(@world, name))
  true
}

pub fn Game.leave(edit self, edit tx: Tx, name: Str) {
  claim identical(@fairground, old @fairground)

  home = @world.home_of(name)
  @world.leave(name)
  @outboxes.remove(name)
  @tell_everyone(edit tx, prose.leaves(@world, name, home))
}

// ## Commands

pub fn Game.run(edit self, edit tx: Tx, name: Str, order: Command) {
  require @world.players.has(name)
  claim leaves_others_alone(old @world, @world, name)
  claim changes_village_as_ordered(old self, self, name, order)
  claim if brings_toss(old self, name, order) { World.toss returned _ }
  claim if order is :ring {
    rings_once_or_not_at_all(old self, self, name) and World.toss never called
  }

  claim keeps_fair_in_step(old self, self, name, order)
  claim @mayor.chimes_waited == wait_after_command(old self, self, name, order)

  match order {
    :help => @tell(edit tx, name, prose.help)
    :almanac => @tell(edit tx, name, prose.almanac())
    :look => @tell(edit tx, name, prose.surroundings(@world, name))
    :differences => @tell(edit tx, name, prose.differences(@world, name))
    :go(place) => {
      @world.walk(name, place)
      @tell(edit tx, name, prose.surroundings(@world, name))
    }
    :act(action) => {
      @act(edit tx, name, action)
      @handle_fair_news(edit tx, @fairground.hear_action(@world))
    }
    :ring => @ring(edit tx, name)
    :toss => @ask_for_toss(edit tx, name)
    :fair => @ask_for_fair(edit tx, name)
    :record => @tell(edit tx, name, prose.record(@fairground.record))
    :say(message) => @tell_all(edit tx, @neighbors(name), prose.speech(name, message))
    :wish(message) => @wish(edit tx, name, message)
    :who => @tell(edit tx, name, prose.census(@world))
    :quit => {
      @tell(edit tx, name, prose.goodbye)
      @outboxes.at_to_edit(name).close()
    }
  }
}

fn Game.act(edit self, edit tx: Tx, name: Str, action: Action) {
  (before, witnesses) = (@world.village_of(name), @neighbors(name))
  merger = @world.act(name, action) catch obstacle {
    return @tell(edit tx, name, prose.refusal(obstacle))
  }

  news = prose.action_news(name, action, before, @world.village_of(name))
  @handle_change(edit tx, witnesses, news, merger)
  if not @world.is_whole() { @tell(edit tx, name, prose.progress(@world, name)) }
}

// A ring is a chime for the fair, but not for the mayor, whose wait counts only the clock's.
fn Game.ring(edit self, edit tx: Tx, name: Str) {
  home = @world.home_of(name)
  (before, witnesses, others) = (@world.versions[home], @neighbors(name), @players_outside(home))
  merger = @world.ring(name) catch obstacle {
    return @tell(edit tx, name, prose.bell_refusal(obstacle))
  }

  if @fairground.is_fair_on() { @tell_all(edit tx, others, prose.distant_ring(home)) }
  @handle_change(edit tx, witnesses, prose.ring_news(name, before), merger)
  @handle_fair_news(edit tx, @fairground.hear_chime(@world))
}

// Follows up a player's change to their own village. The witnesses are those who lived there before
// it, since a merge brings in others who didn't see it.
fn Game.handle_change(edit self, edit tx: Tx, witnesses: [Text], news: [Text], merger: Merger?) {
  for line in news { @tell_all(edit tx, witnesses, line) }
  if merger is some(merged) { @handle_mergers(edit tx, [merged]) }
}

fn Game.wish(edit self, edit tx: Tx, name: Str, message: Str) {
  if @world.players[name].place != :square { return @tell(edit tx, name, prose.well_is_elsewhere) }
  @tell_everyone(edit tx, prose.wish(@world, name, message))
}

// ## Chimes and merges

pub fn Game.chime(edit self, edit tx: Tx) {
  spec was = old @world
  spec is_due = is_wait_ending(old self)
  claim same_names(was.players, @world.players) and same_places(was.players, @world.players)

  // Time moves on by one chime in every version, even if nobody is playing or a toss follows.
  claim before Game.toss(game, _, _) { is_one_chime_on(was, game.world) }
  claim World.toss returned _ or is_one_chime_on(was, @world)

  claim every name, _ in was.players {
    is_due or @world.village_of(name) == was.village_of(name).after_chime()
  }

  // A fair counts each chime, and is judged after its consequences and merges.
  claim is_judged(old @fairground, @fairground, @world, 1)

  // The mayor tosses exactly when the wait is over, unless this chime brings a merge or a fair is
  // on.
  claim if is_due {
    has_merged(old self, self) or World.toss returned _
  } else {
    World.toss never called
  }

  claim before Game.toss(game, _, _) { game.world.versions.size == was.versions.size }
  claim @mayor.chimes_waited == wait_after_chime(old self, self)

  for title in @world.versions.keys() {
    residents = @world.residents(title)
    for line in prose.chime_news(@world.versions[title]) { @tell_all(edit tx, residents, line) }
  }

  mergers = @world.chime()
  @handle_mergers(edit tx, mergers)

  // The mayor doesn't wait to toss during a fair, even at the chime that ends it.
  if @fairground.is_fair_on() {
    return @handle_fair_news(edit tx, @fairground.hear_chime(@world))
  }

  // A merge has just begun the mayor's wait again, and this chime is no part of the new one.
  if mergers.is_empty() and @mayor.hear_chime(@world) {
    title = mayor.pick_version(edit @luck, @world)
    @toss(edit tx, title) catch _ { panic("a toss is never due at the limit") }
  }
}

// Starts the mayor's wait again if any villages have merged, and tells everyone of it.
fn Game.handle_mergers(edit self, edit tx: Tx, mergers: [Merger]) {
  claim @mayor.chimes_waited == if mergers.is_empty() { old @mayor.chimes_waited } else { 0 }

  if mergers.is_empty() { return }
  @mayor.start_waiting()
  for merger in mergers {
    residents = @world.residents(merger.into)
    @tell_all(edit tx, residents, prose.reunion(merger, residents))
    @tell_all(edit tx, @players_outside(merger.into), prose.distant_reunion(merger))
  }

  if not @world.is_whole() { return }
  @tell_everyone(edit tx, prose.whole_again)
  if not @fairground.is_fair_on() { @tell_everyone(edit tx, prose.challenge) }
}

// ## Telling players

// Returns all who live in this player's version, including the player.
fn Game.neighbors(self, name: Str) -> List<Text> { @world.residents(@world.home_of(name)) }

fn Game.players_outside(self, title: Title) -> List<Text> {
  @outboxes.keys().filter(name => @world.home_of(name) != title)
}

pub fn Game.tell(edit self, edit tx: Tx, name: Str, text: Str) { @tell_all(edit tx, [name], text) }

fn Game.tell_everyone(edit self, edit tx: Tx, text: Str) {
  @tell_all(edit tx, @outboxes.keys(), text)
}

fn Game.tell_all(edit self, edit tx: Tx, names: [Text], text: Str) {
  one_copy: Frozen<Text> = Frozen.of(text)
  for name in names {
    @outboxes.at_to_edit(name).add(one_copy)
    tx.wake_all(outbox.filled(name))
  }
}

pub fn Game.has_output(self, name: Str) -> Bool { not @outboxes.at(name).is_empty() }

pub fn Game.take_output(edit self, name: Str) -> Output { @outboxes.at_to_edit(name).take_batch() }
