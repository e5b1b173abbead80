import ./fixtures { village_with }
import ./lore { Fact }

test "a toss always makes a difference" (facts: List<Fact>, seed: Int) {
  village = village_with(facts)
  var luck = random.new(seed)
  question = pick_question(edit luck, village)
  expect village.after(question.heads) != village.after(question.tails)
}

test "a toss deals the players evenly" (count: u8, seed: Int) {
  var luck = random.new(seed)
  residents = List.filled_by(count, i => "player {i}")
  heads = pick_heads(edit luck, residents)
  expect heads.all(name => residents.has(name))
  expect (heads.size * 2 - residents.size).abs() <= 1
}

test "a lone player may land on either side" {
  var luck = random.new(1)
  expect Set.of(List.filled_by(20, _ => pick_heads(edit luck, ["Ann"]).size)) == Set.of([0, 1])
}

test "a toss gives both sides something new, when it can" (seed: Int) {
  var luck = random.new(seed)
  village = Village().after(:oven_lit)
  question = pick_question(edit luck, village)
  expect not village.has(question.heads) and not village.has(question.tails)
}
