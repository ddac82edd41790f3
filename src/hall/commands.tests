import server/scenarios
import ../rule { Rule }
import ../testing/halls { get_ready, overhear, visit }
import ../testing/server { all_ready, send, start_game, with_server }

// --- Choosing a change

test "a player gets one change in a round, and can take it back" with scenarios {
  with_server(() => {
    start_game(["ann", "bob"])
    expect send("ann", "order 5\n").ends_with("order 30; empty sell\nYour secret change: order 5\n")
    expect send("ann", "undo\n").ends_with("order 30; empty sell\n")
    expect send("ann", "undo\n") == "Sorry. You haven't chosen a change in this round.\n"
    _ = send("ann", "order 5\nempty close\n")
    expect all_ready(["ann", "bob"]).ends_with("order 30; empty close\n")
  })
}

test "a change can still be altered after ready, and applies even if its owner leaves"
    with scenarios {
  with_server(() => {
    start_game(["ann", "bob"])
    _ = send("ann", "order 5\nready\nempty close\nleave\n")
    expect send("bob", "ready\n".repeat(3)).contains(
      "  ann: watch cheapest; adjust +0%; floor $0.50; cap $1,000,000.00; order 30; empty close\n"
    )
  })
}

test "each player gets their own last change, whatever rivals, bots and other markets do" (
  changes: List<(Client, Clause?)>,
) {
  var hall = empty_hall(), tx = Tx.for_test()
  ids = ["join ann\nbot", "join bob", "join ann soho\nbot"].map(lines => {
    visit(edit hall, lines.split('\n').list())
  })

  get_ready(edit hall, ids)
  var expected = [Rule {}; 3]
  for (client, change) in changes {
    for id in ids { _ = hall.take_outbox(id) }
    hall.obey(
      edit tx,
      ids[client],
      change.map(clause => Command.choose(clause)) else :undo,
    ) catch _ {
      continue
    }

    expected[client] = if change is some(clause) {
      Rule {}.amended(clause) else panic("it was accepted")
    } else {
      Rule {}
    }
  }

  get_ready(edit hall, ids)
  for client, id in ids {
    seat = hall.seat_of(id)
    game = hall.rooms.at(seat.market).game
    expect game.weeks_run == 1
    expect game.player(seat.name).shop.rule == expected[client]
    expect game.player(seat.name).change is none
  }
}

// --- The history

test "a player who leaves keeps the history that they saw, until they take another seat"
    with scenarios {
  with_server(() => {
    start_game(["ann", "bob"])
    _ = all_ready(["ann", "bob"])
    history = send("ann", "history\n")
    expect history.lines().size == 30
    _ = send("ann", "leave\n")
    expect send("bob", "adjust +1c\nready\n").contains("=== Week 2 ===")
    expect send("ann", "history\n") == history
    _ = send("ann", "join ann soho\n")
    expect send("ann", "history\n") == "Sorry. No week has been run yet.\n"
  })
}

test "a new game's history isn't the last game's" with scenarios {
  with_server(() => {
    expect send("ann", "join ann\nbot\n{"ready\n".repeat(4)}").contains("Game over: ")
    expect send("ann", "join ann\nbot\nready\n").contains("Round 1 of 3.")
    expect send("ann", "history\n") == "Sorry. No week has been run yet.\n"
  })
}

test "however a client came by its seat, its history is that market's last week" {
  after_each_random_move((_, _, hall) => {
    for id in hall.sessions.keys() {
      seat = hall.seat_of(id) catch _ { continue }
      var asked = copy hall
      expect overhear(edit asked, id, "history", [id])
        == match hall.rooms.at(seat.market).last_week {
          some(week) => "To {Int(id)}: {report.history(week.value)}\n"
          none => "No week has been run yet.\n"
        }
    }
  })
}
