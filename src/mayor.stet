// The mayor's choices: what to toss for, and who lands on which side.
import random { Rng }
import ./lore { Question }
import ./village { Village }

// Returns a question whose two answers would leave this village in different states.
pub fn pick_question(edit luck: Rng, village: Village) -> Question {
  open =
    Question.all.filter(question => village.after(question.heads) != village.after(question.tails))
  luck.choice(open) else panic("the sluice can always be open or shut")
}

// Returns the players who go with heads. That's half of them, and the coin decides an odd one.
pub fn pick_heads(edit luck: Rng, residents: [Text]) -> Set<Text> {
  count = (residents.size + luck.below(2)) / 2
  Set.of(luck.sample(residents, count))
}
