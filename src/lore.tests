// The proofs say that a village follows the tables in lore.stet, whatever they hold. These tests
// say what they have to hold, so they're written out by hand, and not worked out from the tables.
import ./fixtures { village_with }

// Gives each consequence's causes, its effect, and the chimes between them.
table story(consequence: Consequence) -> (List<Fact>, Fact, Int) {
  :flood          => ([:sluice_open], :meadow_flooded, 3)
  :drain          => ([:sluice_shut], :meadow_dry, 3)
  :ducks_arrive   => ([:meadow_flooded], :ducks_in_meadow, 2)
  :ducks_leave    => ([:meadow_dry], :ducks_on_pond, 2)
  :goat_bolts     => ([:meadow_flooded], :goat_in_garden, 3)
  :goat_feasts    => ([:goat_in_garden], :cabbages_ruined, 4)
  :harvest        => ([:ladder_in_orchard], :basket_full, 3)
  :baking         => ([:basket_full, :oven_lit], :pie_on_sill, 4)
  :swarm          => ([:oven_lit], :bees_in_square, 3)
  :cat_climbs     => ([:pie_on_sill, :ladder_at_bakery], :cat_on_roof, 2)
  :pigeons_flee   => ([:cat_on_roof], :pigeons_in_garden, 2)
  :pigeons_return => ([:cat_on_step], :pigeons_on_roof, 2)
  :pigeons_feast  => ([:pigeons_in_garden], :cabbages_ruined, 4)
}

fn other_states(fact: Fact) -> List<Fact> {
  Fact.all.filter(other => other.thing == fact.thing and other != fact)
}

test "each consequence comes on time once its causes hold" {
  consequence = each(Consequence.all)
  (causes, effect, delay) = story(consequence)
  var village = village_with(causes + other_states(effect))
  for waited in 0..delay {
    expect village.countdown(consequence) == delay - waited and not village.has(effect)
    village = village.after_chime()
  }

  expect village.has(effect)
}

test "no consequence is set off while one of its causes is missing" {
  consequence = each(Consequence.all)
  (causes, effect, _) = story(consequence)
  for missing in causes {
    for instead in other_states(missing) {
      village = village_with([instead] + causes.filter(it => it != missing) + other_states(effect))
      expect village.countdown(consequence) == 0
    }
  }
}

test "a consequence needs nothing but its causes" {
  consequence = each(Consequence.all)
  (causes, effect, delay) = story(consequence)
  for bystander in Fact.all {
    expect village_with([bystander] + causes + other_states(effect)).countdown(consequence) == delay
  }
}

fn states_of(thing: Thing) -> List<Text> {
  Fact.all.filter(fact => fact.thing == thing).map(fact => "{fact.place.name}: {fact.text}")
}

test states_of {
  :sluice   => ["mill: the sluice is shut", "mill: the sluice is open"]
  :meadow   => ["meadow: the meadow is dry", "meadow: the meadow is flooded"]
  :ducks    => ["mill: the ducks are on the millpond", "meadow: the ducks are in the meadow"]
  :goat     => ["meadow: the goat is in the meadow", "garden: the goat is in the garden"]
  :cabbages => ["garden: the cabbages are growing", "garden: the cabbages are ruined"]
  :ladder   => ["mill: the ladder is at the mill", "orchard: the ladder is in the orchard", "bakery: the ladder is at the bakery"]
  :basket   => ["orchard: the apple basket is empty", "orchard: the apple basket is full"]
  :oven     => ["bakery: the oven is cold", "bakery: the oven is lit"]
  :pie      => ["bakery: the windowsill is bare", "bakery: a pie is on the windowsill"]
  :cat      => ["bakery: the cat is on the doorstep", "bakery: the cat is on the roof"]
  :pigeons  => ["bakery: the pigeons are on the roof", "garden: the pigeons are in the garden"]
  :bees     => ["orchard: the bees are in their hive", "square: the bees are swarming in the square"]
}

test "a new village has each thing in the first of its states" {
  thing = each(Thing.all)
  expect thing.at_first == Fact.all.first_where(fact => fact.thing == thing)
}

fn outcome_of(words: Str) -> Fact? {
  Action.all.first_where(action => action.words == words)?.makes
}

test outcome_of {
  "open sluice"             => :sluice_open
  "shut sluice"             => :sluice_shut
  "lead goat to meadow"     => :goat_in_meadow
  "lead goat to garden"     => :goat_in_garden
  "plant cabbages"          => :cabbages_growing
  "carry ladder to mill"    => :ladder_at_mill
  "carry ladder to orchard" => :ladder_in_orchard
  "carry ladder to bakery"  => :ladder_at_bakery
  "empty basket"            => :basket_empty
  "light oven"              => :oven_lit
  "douse oven"              => :oven_cold
  "eat pie"                 => :no_pie
  "rescue cat"              => :cat_on_step
  "gather bees"             => :bees_in_hive
}

fn answers_to(question: Question) -> (Fact, Fact) { (question.heads, question.tails) }

test answers_to {
  :milling => (:sluice_open, :sluice_shut)
  :ladder  => (:ladder_in_orchard, :ladder_at_bakery)
  :odd_job => (:sluice_open, :ladder_in_orchard)
  :budget  => (:oven_lit, :goat_in_garden)
  :fair    => (:oven_lit, :sluice_open)
  :mice    => (:cat_on_roof, :oven_lit)
}
