// What a village is made of. This is all data: village.stet has the rules that apply it.

pub table Place | view: Str {
  square        | "You are in the square, where the mayor polishes a coin beside the wishing well."
  mill          | "You are at the mill, between the millpond and the meadow's ditch."
  meadow        | "You are at the meadow, the lowest ground in the village."
  garden        | "You are in the vicar's garden, whose hedge is mostly holes."
  orchard       | "You are in the orchard, where the children eye the high apples."
  bakery        | "You are at the bakery, whose chimney points straight at the orchard."
}

// The objects, each with the state that it has in a new village.
pub table Thing | at_first: Fact {
  sluice        | :sluice_shut
  meadow        | :meadow_dry
  ducks         | :ducks_on_pond
  goat          | :goat_in_meadow
  cabbages      | :cabbages_growing
  ladder        | :ladder_at_mill
  basket        | :basket_empty
  oven          | :oven_cold
  pie           | :no_pie
  cat           | :cat_on_step
  pigeons       | :pigeons_on_roof
  bees          | :bees_in_hive
}

pub const thing_count = Thing.all.size

// Each state that a thing can be in, and where it can then be seen.
pub table Fact      | thing: Thing | place: Place | text: Str {
  sluice_shut       | :sluice      | :mill        | "the sluice is shut"
  sluice_open       | :sluice      | :mill        | "the sluice is open"
  meadow_dry        | :meadow      | :meadow      | "the meadow is dry"
  meadow_flooded    | :meadow      | :meadow      | "the meadow is flooded"
  ducks_on_pond     | :ducks       | :mill        | "the ducks are on the millpond"
  ducks_in_meadow   | :ducks       | :meadow      | "the ducks are in the meadow"
  goat_in_meadow    | :goat        | :meadow      | "the goat is in the meadow"
  goat_in_garden    | :goat        | :garden      | "the goat is in the garden"
  cabbages_growing  | :cabbages    | :garden      | "the cabbages are growing"
  cabbages_ruined   | :cabbages    | :garden      | "the cabbages are ruined"
  ladder_at_mill    | :ladder      | :mill        | "the ladder is at the mill"
  ladder_in_orchard | :ladder      | :orchard     | "the ladder is in the orchard"
  ladder_at_bakery  | :ladder      | :bakery      | "the ladder is at the bakery"
  basket_empty      | :basket      | :orchard     | "the apple basket is empty"
  basket_full       | :basket      | :orchard     | "the apple basket is full"
  oven_cold         | :oven        | :bakery      | "the oven is cold"
  oven_lit          | :oven        | :bakery      | "the oven is lit"
  no_pie            | :pie         | :bakery      | "the windowsill is bare"
  pie_on_sill       | :pie         | :bakery      | "a pie is on the windowsill"
  cat_on_step       | :cat         | :bakery      | "the cat is on the doorstep"
  cat_on_roof       | :cat         | :bakery      | "the cat is on the roof"
  pigeons_on_roof   | :pigeons     | :bakery      | "the pigeons are on the roof"
  pigeons_in_garden | :pigeons     | :garden      | "the pigeons are in the garden"
  bees_in_hive      | :bees        | :orchard     | "the bees are in their hive"
  bees_in_square    | :bees        | :square      | "the bees are swarming in the square"
}

// What a player can do. `words` is the command, and `deed` follows the player's name.
pub table Action    | words: Str                | makes: Fact        | deed: Str {
  open_sluice       | "open sluice"             | :sluice_open       | "winds the sluice open"
  shut_sluice       | "shut sluice"             | :sluice_shut       | "winds the sluice shut"
  goat_to_meadow    | "lead goat to meadow"     | :goat_in_meadow    | "drags the goat to the meadow"
  goat_to_garden    | "lead goat to garden"     | :goat_in_garden    | "lets the goat into the garden"
  plant_cabbages    | "plant cabbages"          | :cabbages_growing  | "plants a fresh row of cabbages"
  ladder_to_mill    | "carry ladder to mill"    | :ladder_at_mill    | "puts the ladder away at the mill"
  ladder_to_orchard | "carry ladder to orchard" | :ladder_in_orchard | "leans the ladder on an apple tree"
  ladder_to_bakery  | "carry ladder to bakery"  | :ladder_at_bakery  | "leans the ladder on the bakery"
  empty_basket      | "empty basket"            | :basket_empty      | "tips the apples out for the pigs"
  light_oven        | "light oven"              | :oven_lit          | "lights the oven"
  douse_oven        | "douse oven"              | :oven_cold         | "douses the oven"
  eat_pie           | "eat pie"                 | :no_pie            | "eats the whole pie, for the good of the village"
  rescue_cat        | "rescue cat"              | :cat_on_step       | "fetches the cat down, and gets no thanks"
  gather_bees       | "gather bees"             | :bees_in_hive      | "carries the swarm back to its hive in a hat"
}

// What has to be so before an action can be done.
pub fn Action.needs(self) -> Fact? {
  if self is :rescue_cat { :ladder_at_bakery } else { none }
}

// A number of chimes of the village clock.
pub type Countdown = Int where 0 <= it <= 4

// A consequence is set off whenever its causes hold and its effect doesn't. It comes `delay` chimes
// later, even if a cause has been removed by then. No chain may loop, or a village that nobody
// lives in would never hold still to be matched.
pub table Consequence | cause: Fact        | also: Fact?       | effect: Fact       | delay: Countdown {
  flood               | :sluice_open       | none              | :meadow_flooded    | 3
  drain               | :sluice_shut       | none              | :meadow_dry        | 3
  ducks_arrive        | :meadow_flooded    | none              | :ducks_in_meadow   | 2
  ducks_leave         | :meadow_dry        | none              | :ducks_on_pond     | 2
  goat_bolts          | :meadow_flooded    | none              | :goat_in_garden    | 3
  goat_feasts         | :goat_in_garden    | none              | :cabbages_ruined   | 4
  harvest             | :ladder_in_orchard | none              | :basket_full       | 3
  baking              | :basket_full       | :oven_lit         | :pie_on_sill       | 4
  swarm               | :oven_lit          | none              | :bees_in_square    | 3
  cat_climbs          | :pie_on_sill       | :ladder_at_bakery | :cat_on_roof       | 2
  pigeons_flee        | :cat_on_roof       | none              | :pigeons_in_garden | 2
  pigeons_return      | :cat_on_step       | none              | :pigeons_on_roof   | 2
  pigeons_feast       | :pigeons_in_garden | none              | :cabbages_ruined   | 4
}

pub const consequence_count = Consequence.all.size

// What the mayor settles with a coin, and what each side of it makes true.
pub table Question | heads: Fact        | tails: Fact        | text: Str {
  milling          | :sluice_open       | :sluice_shut       | "Should the mill run today?"
  ladder           | :ladder_in_orchard | :ladder_at_bakery  | "Who gets the ladder?"
  odd_job          | :sluice_open       | :ladder_in_orchard | "Which job comes first, the water or the apples?"
  budget           | :oven_lit          | :goat_in_garden    | "Shall we pay for firewood, or have the vicar's lawn mown?"
  fair             | :oven_lit          | :sluice_open       | "Will the fair have a baking contest, or a duck race?"
  mice             | :cat_on_roof       | :oven_lit          | "How do we get the mice out of the bakery's thatch?"
}
