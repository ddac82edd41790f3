import server/scenarios { close, write_bytes }
import ../testing/halls { overhear, visit }
import ../testing/server { receive, seat, send, start_game, with_server }

// --- Joining and leaving

test "players hear who comes to their own market, and who goes" with scenarios {
  with_server(() => {
    seat(["ann"])
    _ = send("cy", "join cy soho\n")
    _ = send("bob", "join bob\n")
    expect receive("ann") == "bob opens a shop in main.\n"
    expect send("bob", "leave\n") == "You have left main.\n"
    expect receive("ann") == "bob has left.\n"
    expect receive("cy") == ""
  })
}

test "a name is free again once its connection drops" with scenarios {
  with_server(() => {
    seat(["ann", "bob"])
    expect send("other", "join ann\n").ends_with("Sorry. That name is taken in this market.\n")
    close("ann")
    expect receive("bob") == "ann has left.\n"
    expect send("other", "join ann\n").contains("ann opens a shop in main.\n")
  })
}

test "of nine players who join at once, eight get a seat" with scenarios {
  with_server(() => {
    replies = simulate(only: [], () => tasks.map_index(9, i => send("p{i}", "join p{i}\n")))
    expect replies.count(reply => reply.contains("That market is full")) == 1
  })
}

// --- Resuming

test "a key opens only its own shop, and a wrong one ends the connection" with scenarios {
  with_server(() => {
    resume = start_game(["ann", "bob"])
    attempt = each("resume main ann 0\n", resume.replace("ann", "bob"), resume.replace("main", "x"))
    reply = write_bytes("thief", attempt, 1s)
    expect reply.bytes().ends_with("Sorry. No game here has that shop and key.\n")
    expect reply.is_closed()
    expect receive("ann") == "" and receive("bob") == ""
  })
}

test "a key is no use once its owner has left" with scenarios {
  with_server(() => {
    resume = start_game(["ann", "bob"])
    expect send("ann", "leave\n{resume}").ends_with("No game here has that shop and key.\n")
  })
}

test "of connections that resume one shop at once, one keeps it" with scenarios {
  with_server(() => {
    resume = start_game(["ann", "bob"])
    replies = simulate(only: [], () => tasks.map_index(3, i => send("c{i}", resume)))
    expect receive("ann") == "Your shop has been resumed on another connection.\n"
    expect replies.count(reply => reply.contains("resumed on another connection")) == 2
    expect send("bob", "status\n").ends_with("Waiting for: ann, bob\n")
  })
}

// --- Making space for a market

test "when there are many markets, a new one replaces only a deserted game" {
  var hall = empty_hall(), tx = Tx.for_test()
  ann = visit(edit hall, ["join ann"])
  bob = visit(edit hall, ["join bob", "ready"])
  hall.obey(edit tx, ann, :ready)
  for id in [ann, bob] { hall.disconnect(edit tx, id) }

  for i in 1..roomy_market_count { visit(edit hall, ["join cy m{i}"]) }
  expect hall.rooms.has("main")
  visit(edit hall, ["join cy one"])
  visit(edit hall, ["join cy two"])
  expect not hall.rooms.has("main") and hall.rooms.size() == roomy_market_count + 1
}

test "a game with someone connected outlasts any number of new markets" {
  var hall = empty_hall(), tx = Tx.for_test()
  ann = visit(edit hall, ["join ann", "bot"])
  if each(false, true) {
    bob = visit(edit hall, ["join bob", "ready"])
    hall.obey(edit tx, ann, :ready)
    hall.disconnect(edit tx, bob)
  } else {
    hall.obey(edit tx, ann, :ready)
  }

  for i in 0..1000 { visit(edit hall, ["join cy m{i}"]) }
  _ = hall.take_outbox(ann)
  expect overhear(edit hall, ann, "status", [ann]).contains("Round 1 of 2.")
  expect hall.rooms.size() == 1001
}
