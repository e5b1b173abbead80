test "an outbox holds just so much that hasn't been taken" {
  var outbox = Outbox()
  longest = "a".repeat(512 * 1024 - 1)
  outbox.add(longest)
  expect outbox.take_all() == Output { text: "{longest}\n", is_last: false }

  for text in [longest[..], "", "more"] { outbox.add(text) }
  expect outbox.take_all()
    == Output { text: "{longest}\nYou fell too far behind.\n", is_last: true }
}
