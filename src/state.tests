// Types each line for a client, and returns all that it has been sent.
fn State.type_in(edit self, client: ClientId, lines: Str) -> Text {
  var tx = Tx.for_test()
  for line in lines.lines() { @run(edit tx, client, command.parse(line)) }
  @take_outbox(client).text
}

test "a full server closes the deserted game with the least play in it" {
  var all = State { max_rooms: 3 }, tx = Tx.for_test()
  _ = all.type_in(all.connect(edit tx), "host Present")
  for lines in ["pick 1", "look", "look", "look"] {
    client = all.connect(edit tx)
    _ = all.type_in(client, "host Gone\nbot\nstart\n{lines}")
    all.disconnect(edit tx, client)
  }

  expect all.rooms.keys().sorted() == [1, 2, 5]
}

test "a client that doesn't read is disconnected, and its outbox stops growing" {
  var all = State {}, tx = Tx.for_test()
  client = all.connect(edit tx)
  text = all.type_in(client, "rules\n".repeat(200))
  expect text.ends_with("You fell too far behind.\n") and text.size < max_outbox_size + 100
}
