fn empty_hall() -> Hall { Hall { settings: Settings { weeks: 2, round_time: 1m } } }

// Connects, and types each line.
fn Hall.visit(edit self, lines: [Str]) -> ignorable SessionId {
  var tx = Tx.for_test()
  id = @connect()
  for line in lines { @obey(edit tx, id, command.parse(line)) }
  id
}

test "when there are many markets, a new one replaces only a deserted game" {
  var hall = empty_hall(), tx = Tx.for_test()
  ann = hall.visit(["join ann"])
  bob = hall.visit(["join bob", "ready"])
  hall.obey(edit tx, ann, :ready)
  for id in [ann, bob] { hall.disconnect(edit tx, id) }

  for i in 1..roomy_market_count { hall.visit(["join cy m{i}"]) }
  expect hall.rooms.has("main")
  hall.visit(["join cy one"])
  hall.visit(["join cy two"])
  expect not hall.rooms.has("main") and hall.rooms.size() == roomy_market_count + 1
}

test "a client that stops reading is cut off, and its outbox stops growing" {
  var hall = empty_hall()
  id = hall.visit(List.filled(100, "about"))
  outbox = hall.take_outbox(id)
  expect outbox.is_last and outbox.text.ends_with("You fell too far behind.\n")
  expect outbox.text.size < max_outbox_size + 100
}
