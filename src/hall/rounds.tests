import server/scenarios
import ../testing/reports { row }
import ../testing/server { all_ready, receive, seat, send, start_game, with_server }

test "a game runs from the lobby to a winner, and then frees its market" with scenarios {
  with_server(() => {
    start_game(["ann", "bob"])
    expect send("cy", "join cy\n").contains("Sorry. A game is under way there.")
    expect send("ann", "history\n") == "Sorry. No week has been run yet.\n"

    _ = send("bob", "order 0\n")
    first = all_ready(["ann", "bob"])
    expect first.contains("=== Week 1 ===") and first.contains("No runaway this week.")
    expect first.contains("Your books: ") and first.contains("Round 2 of 3.")

    _ = send("ann", "adjust +100%\n")
    second = all_ready(["ann", "bob"])
    expect second.contains("Driven by the circle ann -> bob -> ann:")
    expect not second.contains("order 0")

    last = all_ready(["ann", "bob"])
    expect last.contains(
      "  bob: watch cheapest; adjust +0%; floor $0.50; cap $1,000,000.00; order 0;"
    )
    expect last.contains("Game over: ann wins!")
    expect send("ann", "history\n").lines().size == 30
    expect send("ann", "join ann\n").contains("Shops in the lobby: ann.")
  })
}

test "shops that tie are listed by name, and their rules in the order that they joined"
    with scenarios {
  with_server(weeks: 1, () => {
    seat(["bob", "ann"])
    for name in ["bob", "ann"] { _ = send(name, "order 0\n") }
    _ = all_ready(["ann", "bob"])
    report = all_ready(["ann", "bob"])
    for name in ["ann", "bob"] {
      expect row(report, name) == ["0", "0", "0", "$0.00", "$0.00", "$0.00"]
    }

    rule = "watch cheapest; adjust +0%; floor $0.50; cap $1,000,000.00; order 0; empty sell"
    ending = """
      Standings  Points  Total profit
      ann             0         $0.00
      bob             0         $0.00

      The rules at the end:
        bob: {rule}
        ann: {rule}

      Game over: ann and bob tie! To play again, type: join NAME\n
      """
    expect report.ends_with(ending)
  })
}

test "a game needs a rival, and doesn't wait for one who has left" with scenarios {
  with_server(() => {
    seat(["ann"])
    expect send("ann", "ready\n").starts_with("Sorry. A game needs two shops or more.")
    seat(["bob"])
    _ = all_ready(["ann", "bob"])
    expect send("ann", "ready\nready\n") == "ann is ready.\nYou are already ready.\n"
    expect send("ann", "status\n").ends_with("Waiting for: bob\n")
    _ = send("bob", "leave\n")
    expect receive("ann").starts_with("bob has left.\n\n=== Week 1 ===\nPrices     ann    bob\n")
  })
}

test "a ready player who is left alone in a lobby is waited for again" with scenarios {
  with_server(() => {
    seat(["ann", "bob"])
    _ = send("ann", "ready\n")
    _ = send("bob", "leave\n")
    expect send("ann", "bot\nstatus\n").ends_with("Waiting for: ann\n")
    expect send("ann", "ready\n").starts_with("ann is ready.\n")
  })
}

test "players who are ready at the same moment run one week, with all their changes"
    with scenarios {
  with_server(() => {
    names: List<Str> = ["ann", "bob", "cy"]
    start_game(names)
    replies = simulate(only: [], () => {
      tasks.map_index(3, i => send(names[i], "order {i}\nready\n"))
    })

    for i, name in names {
      seen = replies[i] + receive(name)
      expect seen.count("=== Week") == 1 and seen.ends_with("order {i}; empty sell\n")
    }
  })
}
