// Starting and stopping the server.
import server/scenarios { checkpoint, run_command, send_sigterm }
import ./testing/server { all_ready, receive, seat, send, start_game, with_server }

test "an option that's out of range is explained, with exit code 2" with scenarios {
  (option, advice) = each(
    ("--weeks 0", "--weeks must be 1 to 52"),
    ("--weeks 53", "--weeks must be 1 to 52"),
    ("--round-time 999ms", "--round-time must be 1s to 1h"),
    ("--round-time 61m", "--round-time must be 1s to 1h"),
  )
  scenarios.run(main, autostart: false, () => {
    refused = run_command("--listen 127.0.0.1:8090 {option}")
    expect refused.exit_code == 2 and refused.stderr.lines()[0] == "error: {advice}"
  })
}

test "a port that's in use gives exit code 1" with scenarios {
  with_server(() => { expect run_command("--listen 127.0.0.1:8090").exit_code == 1 })
}

test "a shutdown doesn't wait for an idle player" with scenarios {
  with_server(() => {
    seat(["ann"])
    since = checkpoint()
    send_sigterm()
    expect since.exit_codes() == [0]
    expect checkpoint().at - since.at < 1000
    expect receive("ann") == "The server is shutting down.\n"
  })
}

test "a player gets one change in a round, and can take it back" with scenarios {
  with_server(() => {
    start_game(["ann", "bob"])
    expect send("ann", "order 5\n").ends_with("order 30; empty sell\nYour secret change: order 5\n")
    expect send("ann", "undo\n").ends_with("order 30; empty sell\n")
    expect send("ann", "undo\n") == "Sorry. You haven't chosen a change in this round.\n"
    _ = send("ann", "order 5\nempty close\n")
    expect all_ready(["ann", "bob"]).ends_with("order 30; empty close\n")
  })
}

test "a change can still be altered after ready, and applies even if its owner leaves"
    with scenarios {
  with_server(() => {
    start_game(["ann", "bob"])
    _ = send("ann", "order 5\nready\nempty close\nleave\n")
    expect send("bob", "ready\n".repeat(3)).contains(
      "  ann: watch cheapest; adjust +0%; floor $0.50; cap $1,000,000.00; order 30; empty close\n"
    )
  })
}

test "a new game's history isn't the last game's" with scenarios {
  with_server(() => {
    expect send("ann", "join ann\nbot\n{"ready\n".repeat(4)}").contains("Game over: ")
    expect send("ann", "join ann\nbot\nready\n").contains("Round 1 of 3.")
    expect send("ann", "history\n") == "Sorry. No week has been run yet.\n"
  })
}
