// What players read. Each text leaves out its last line ending.

pub const greeting = """
  HEADS TOWN, TAILS TOWN
  Whenever the mayor tosses a coin, the village divides and both outcomes carry on.
  Make the versions match, and they become one again.
  What's your name?
  """

pub const help = """
  say MESSAGE    speak to your own village
  quit           leave the game
  """
