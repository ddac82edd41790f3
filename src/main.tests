// Starting and stopping the server.
import server/scenarios { checkpoint, run_command, send_sigterm }
import ./testing/server { all_ready, receive, seat, send, start_game, with_server }

test "an option that's out of range is explained, with exit code 2" with scenarios {
  (option, advice) = each(
    ("--weeks 0", "--weeks must be 1 to 52"),
    ("--weeks 53", "--weeks must be 1 to 52"),
    ("--round-time 999ms", "--round-time must be 1s to 1h"),
    ("--round-time 61m", "--round-time must be 1s to 1h"),
  )
  scenarios.run(main, autostart: false, () => {
    refused = run_command("--listen 127.0.0.1:8090 {option}")
    expect refused.exit_code == 2 and refused.stderr.lines()[0] == "error: {advice}"
  })
}

test "a port that's in use gives exit code 1" with scenarios {
  with_server(() => { expect run_command("--listen 127.0.0.1:8090").exit_code == 1 })
}

test "a shutdown doesn't wait for an idle player" with scenarios {
  with_server(() => {
    seat(["ann"])
    since = checkpoint()
    send_sigterm()
    expect since.exit_codes() == [0]
    expect checkpoint().at - since.at < 1000
    expect receive("ann") == "The server is shutting down.\n"
  })
}

test "a game runs from the lobby to a winner, and then frees its market" with scenarios {
  with_server(() => {
    start_game(["ann", "bob"])
    expect send("cy", "join cy\n").contains("Sorry. A game is under way there.")
    expect send("ann", "history\n") == "Sorry. No week has been run yet.\n"

    _ = send("bob", "order 0\n")
    first = all_ready(["ann", "bob"])
    expect first.contains("=== Week 1 ===") and first.contains("No runaway this week.")
    expect first.contains("Your books: ") and first.contains("Round 2 of 3.")

    _ = send("ann", "adjust +100%\n")
    second = all_ready(["ann", "bob"])
    expect second.contains("Driven by the circle ann -> bob -> ann:")
    expect not second.contains("order 0")

    last = all_ready(["ann", "bob"])
    expect last.contains(
      "  bob: watch cheapest; adjust +0%; floor $0.50; cap $1,000,000.00; order 0;"
    )
    expect last.contains("Game over: ann wins!")
    expect send("ann", "history\n").lines().size == 30
    expect send("ann", "join ann\n").contains("Shops in the lobby: ann.")
  })
}

test "a player gets one change in a round, and can take it back" with scenarios {
  with_server(() => {
    start_game(["ann", "bob"])
    expect send("ann", "order 5\n").ends_with("order 30; empty sell\nYour secret change: order 5\n")
    expect send("ann", "undo\n").ends_with("order 30; empty sell\n")
    expect send("ann", "undo\n") == "Sorry. You haven't chosen a change in this round.\n"
    _ = send("ann", "order 5\nempty close\n")
    expect all_ready(["ann", "bob"]).ends_with("order 30; empty close\n")
  })
}

test "a game needs a rival, and doesn't wait for one who has left" with scenarios {
  with_server(() => {
    seat(["ann"])
    expect send("ann", "ready\n").starts_with("Sorry. A game needs two shops or more.")
    seat(["bob"])
    _ = all_ready(["ann", "bob"])
    expect send("ann", "ready\nready\n") == "ann is ready.\nYou are already ready.\n"
    expect send("ann", "status\n").ends_with("Waiting for: bob\n")
    _ = send("bob", "leave\n")
    expect receive("ann").starts_with("bob has left.\n\n=== Week 1 ===\nPrices     ann    bob\n")
  })
}

test "players who are ready at the same moment run one week, with all their changes"
    with scenarios {
  with_server(() => {
    names: List<Str> = ["ann", "bob", "cy"]
    start_game(names)
    replies = simulate(only: [], () => {
      tasks.map_index(3, i => send(names[i], "order {i}\nready\n"))
    })

    for i, name in names {
      seen = replies[i] + receive(name)
      expect seen.count("=== Week") == 1 and seen.ends_with("order {i}; empty sell\n")
    }
  })
}

test "a change can still be altered after ready, and applies even if its owner leaves"
    with scenarios {
  with_server(() => {
    start_game(["ann", "bob"])
    _ = send("ann", "order 5\nready\nempty close\nleave\n")
    expect send("bob", "ready\n".repeat(3)).contains(
      "  ann: watch cheapest; adjust +0%; floor $0.50; cap $1,000,000.00; order 30; empty close\n"
    )
  })
}

test "a new game's history isn't the last game's" with scenarios {
  with_server(() => {
    expect send("ann", "join ann\nbot\n{"ready\n".repeat(4)}").contains("Game over: ")
    expect send("ann", "join ann\nbot\nready\n").contains("Round 1 of 3.")
    expect send("ann", "history\n") == "Sorry. No week has been run yet.\n"
  })
}

test "a ready player who is left alone in a lobby is waited for again" with scenarios {
  with_server(() => {
    seat(["ann", "bob"])
    _ = send("ann", "ready\n")
    _ = send("bob", "leave\n")
    expect send("ann", "bot\nstatus\n").ends_with("Waiting for: ann\n")
    expect send("ann", "ready\n").starts_with("ann is ready.\n")
  })
}
