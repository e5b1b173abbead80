// The server may run any number of other players' commands before it gets around to sending one
// player's outbox. So whatever the pace lets through at once has to fit there.
test "an outbox has room for a burst from every player" with Shared = game.new(16, 1) {
  // `obey` isn't paced, so one player can speak for them all.
  name = "a".repeat(command.max_name_size)
  expect shared_state.change(Shared, (state, tx) => state.join(edit tx, name))
  obey(name, "toss")
  for _ in 0..max_connections * pace.limit.burst { obey(name, "wish ".pad_end(max_line_size, 'w')) }

  var wishes = 0
  while has_output(name) {
    output = shared_state.change(Shared, (state, _) => state.take_output(name))
    expect not output.is_closed
    wishes += output.text.count("calls through the well")
  }

  expect wishes == max_connections * pace.limit.burst
}
