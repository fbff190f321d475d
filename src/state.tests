// Types each line for a client, and returns all that it has been sent.
fn State.type_in(edit self, client: ClientId, lines: Str) -> Text {
  var tx = Tx.for_test()
  for line in lines.lines() { @run(edit tx, client, command.parse(line)) }
  @take_outbox(client).text
}

test "a full server closes the deserted game with the least play in it" {
  var all = State { max_rooms: 3 }, tx = Tx.for_test()
  _ = all.type_in(all.connect(edit tx), "host Present")
  for lines in ["pick 1", "look", "look", "look"] {
    client = all.connect(edit tx)
    _ = all.type_in(client, "host Gone\nbot\nstart\n{lines}")
    all.disconnect(edit tx, client)
  }

  expect all.rooms.keys().sorted() == [1, 2, 5]
}

test "a client that doesn't read is disconnected, and its outbox stops growing" {
  var all = State {}, tx = Tx.for_test()
  client = all.connect(edit tx)
  text = all.type_in(client, "rules\n".repeat(200))
  expect text.ends_with("You fell too far behind.\n") and text.size < max_outbox_size + 100
}

type Caller = Int where 0 <= it <= 3
type Choice = Int where 0 <= it <= 9

type Move = host | join | bot | start | pick(Choice) | plan(Choice) | ready | look | leave | rejoin
type Step = make(Caller, Move) | drop(Caller) | pass_time | play_on(Caller, Choice)

// The line for a move, which is often a valid one.
fn line_for(caller: Caller, move: Move, seen: Str, latest_room: Int) -> Text {
  rows = (seen.split_text("\n\n").last() else "").lines().filter(line => line.starts_with("  "))
  numbers = rows.filter_map(row => (try row.words().first()).to_int())
  match move {
    :host => "host Ship{caller}"
    :join => "join {latest_room} Ship{caller}"
    :bot => "bot"
    :start => "start"
    :pick(choice) => "pick {numbers.get(choice % 4) else choice}"
    :plan(choice) => "plan -1 {numbers.first_items(choice).map(number => "{number}").join(" ")}"
    :ready => "ready"
    :look => "look"
    :leave => "leave"
    :rejoin => seen.lines().filter_map(line => line.cut_text("type: ").1).last() else "rejoin 1 x"
  }
}

// Like the server, this drops the changes of a command that's refused.
fn State.try_line(edit self, client: ClientId, line: Str) {
  var draft = self, tx = Tx.for_test()
  draft.run(edit tx, client, command.parse(line)) catch _ { return }
  self = draft
}

test "whatever four callers do, nothing panics, and no key reaches a rival" (steps: List<Step>) {
  var all = State {}
  var tx = Tx.for_test()
  var clients = List<ClientId>()
  var seen = List<Text>.filled(4, "")
  for _ in 0..4 { clients.push(all.connect(edit tx)) }
  opening: List<Step> = [:make(0, :host), :make(1, :join), :make(2, :join), :make(0, :start)]
  var todo = List<Step>()
  for step in opening + steps {
    :play_on(caller, choice) = step else {
      todo.push(step)
      continue
    }

    // A long run of play, so that games reach their later hours and their end.
    for _ in 0..2 * choice {
      for move in [Move.pick(choice), :plan(choice), :ready] { todo.push(:make(caller, move)) }
      todo.push(:pass_time)
    }
  }

  for step in todo {
    match step {
      :make(caller, move) => {
        all.try_line(clients[caller], line_for(caller, move, seen[caller], all.last_room))
      }
      :drop(caller) => all.clients.at_to_edit(clients[caller]).outbox.is_last = true
      :pass_time => {
        for number in all.rooms.keys() { all.check_clock(edit tx, number, Clock.monotonic() + 6m) }
      }
      :play_on(_, _) => panic("these have been expanded")
    }

    for caller in 0..4 {
      outbox = all.take_outbox(clients[caller])
      seen[caller].add(outbox.text)
      if outbox.is_last {
        all.disconnect(edit tx, clients[caller])
        clients[caller] = all.connect(edit tx)
      }
    }

    for client in clients {
      if all.clients.at(client).room is some(number) { expect all.rooms.has(number) }
    }
  }

  keys = seen.flat_map(text => text.lines().filter(line => line.contains("type: rejoin")))
  expect Set.of(keys.map(line => "{line}")).size == keys.size
}
