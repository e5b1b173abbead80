test "an outbox holds just so much that hasn't been taken" {
  var outbox = Outbox()
  longest = "a".repeat(4 * 1024 * 1024 - 1)
  outbox.add(Frozen.of(longest))
  expect outbox.take_batch() == Output { text: "{longest}\n", is_closed: false }

  for text in [longest, "", "more"] { outbox.add(Frozen.of(text)) }
  expect outbox.take_batch() == Output { text: "{longest}\n", is_closed: true }
  expect outbox.take_batch() == Output { text: "You fell too far behind.\n", is_closed: true }
  expect outbox.is_empty()
}

test "batches are small, and lose nothing" (kilobytes: [u8; 12]) {
  var outbox = Outbox(), added = "", taken = ""
  for at, size in kilobytes {
    text = "{at}".pad_end(Int(size) * 1024)
    outbox.add(Frozen.of(text))
    added.add("{text}\n")
  }

  while not outbox.is_empty() {
    batch = outbox.take_batch()
    taken.add(batch.text)
    expect batch.text.size <= 512 * 1024
  }

  expect taken == added
}
