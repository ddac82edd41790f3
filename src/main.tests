// These tests run the real main on a simulated network and clock, so a wait takes no time and a
// race can be repeated.
import server/scenarios { checkpoint, close, send_sigterm, wait, write_bytes }
import ./testing/server {
  all_ready, receive, receive_until, resume_line, seat, send, start_game, with_server,
}

test "players hear who comes to their own market, and who goes" with scenarios {
  with_server(() => {
    seat(["ann"])
    _ = send("cy", "join cy soho\n")
    _ = send("bob", "join bob\n")
    expect receive("ann") == "bob opens a shop in main.\n"
    expect send("bob", "leave\n") == "You have left main.\n"
    expect receive("ann") == "bob has left.\n"
    expect receive("cy") == ""
  })
}

test "a name is free again once its connection drops" with scenarios {
  with_server(() => {
    seat(["ann", "bob"])
    expect send("other", "join ann\n").ends_with("Sorry. That name is taken in this market.\n")
    close("ann")
    expect receive("bob") == "ann has left.\n"
    expect send("other", "join ann\n").contains("ann opens a shop in main.\n")
  })
}

test "a mistake gets advice, and only a long line or quit ends the connection" with scenarios {
  with_server(() => {
    seat(["ann"])
    expect send("ann", "\r\ndance\r\n") == "Sorry. That isn't a command. Type help.\n"
    expect send("ann", "join amy\n").starts_with("Sorry. You already have a shop.")
    expect send("bob", "leave\n").contains("Sorry. You have no shop yet.")

    too_long = write_bytes("bob", "x".repeat(300), 1s)
    expect too_long.bytes() == "That line is too long.\n" and too_long.is_closed()
    goodbye = write_bytes("ann", "quit\njoin ann\n", 1s)
    expect goodbye.bytes() == "Goodbye.\n" and goodbye.is_closed()
  })
}

test "of nine players who join at once, eight get a seat" with scenarios {
  with_server(() => {
    replies = simulate(only: [], () => tasks.map_index(9, i => send("p{i}", "join p{i}\n")))
    expect replies.count(reply => reply.contains("That market is full")) == 1
  })
}

test "a shutdown doesn't wait for an idle player" with scenarios {
  with_server(() => {
    seat(["ann"])
    since = checkpoint()
    send_sigterm()
    expect since.exit_codes() == [0]
    expect checkpoint().at - since.at < 1000
    expect receive("ann") == "The server is shutting down.\n"
  })
}

test "a newcomer is told the ceiling, and can read the help without a shop" with scenarios {
  with_server(() => {
    expect receive("ann").contains("The price ceiling is $1,000,000.00.")
    expect send("ann", "help\n").starts_with("Commands\n")
    expect send("ann", "about\n").starts_with("You run a pencil shop")
    expect send("ann", "order 5\n").starts_with("Sorry. You have no shop yet.")
  })
}

test "a game runs from the lobby to a winner, and then frees its market" with scenarios {
  with_server(() => {
    start_game(["ann", "bob"])
    expect send("cy", "join cy\n").contains("Sorry. A game is under way there.")
    expect send("ann", "history\n") == "Sorry. No week has been run yet.\n"

    _ = send("bob", "order 0\n")
    first = all_ready(["ann", "bob"])
    expect first.contains("=== Week 1 ===") and first.contains("No runaway this week.")
    expect first.contains("Your books: ") and first.contains("Round 2 of 3.")

    _ = send("ann", "adjust +100%\n")
    second = all_ready(["ann", "bob"])
    expect second.contains("Driven by the circle ann -> bob -> ann:")
    expect not second.contains("order 0")

    last = all_ready(["ann", "bob"])
    expect last.contains(
      "  bob: watch cheapest; adjust +0%; floor $0.50; cap $1,000,000.00; order 0;"
    )
    expect last.contains("Game over: ann wins!")
    expect send("ann", "history\n").lines().size == 30
    expect send("ann", "join ann\n").contains("Shops in the lobby: ann.")
  })
}

test "a player gets one change in a round, and can take it back" with scenarios {
  with_server(() => {
    start_game(["ann", "bob"])
    expect send("ann", "order 5\n").ends_with("order 30; empty sell\nYour secret change: order 5\n")
    expect send("ann", "undo\n").ends_with("order 30; empty sell\n")
    expect send("ann", "undo\n") == "Sorry. You haven't chosen a change in this round.\n"
    _ = send("ann", "order 5\nempty close\n")
    expect all_ready(["ann", "bob"]).ends_with("order 30; empty close\n")
  })
}

test "a game needs a rival, and doesn't wait for one who has left" with scenarios {
  with_server(() => {
    seat(["ann"])
    expect send("ann", "ready\n").starts_with("Sorry. A game needs two shops or more.")
    seat(["bob"])
    _ = all_ready(["ann", "bob"])
    expect send("ann", "ready\nready\n") == "ann is ready.\nYou are already ready.\n"
    expect send("ann", "status\n").ends_with("Waiting for: bob\n")
    _ = send("bob", "leave\n")
    expect receive("ann").starts_with("bob has left.\n\n=== Week 1 ===\nPrices     ann    bob\n")
  })
}

test "players who are ready at the same moment run one week, with all their changes"
    with scenarios {
  with_server(() => {
    names: List<Str> = ["ann", "bob", "cy"]
    start_game(names)
    replies = simulate(only: [], () => {
      tasks.map_index(3, i => send(names[i], "order {i}\nready\n"))
    })

    for i, name in names {
      seen = replies[i] + receive(name)
      expect seen.count("=== Week") == 1 and seen.ends_with("order {i}; empty sell\n")
    }
  })
}

test "when time is up, the week runs with the changes chosen so far" with scenarios {
  with_server(() => {
    start_game(["ann", "bob"])
    _ = send("ann", "order 5\n")
    wait(170s)
    expect receive("ann") == ""
    wait(10s)
    seen = receive("ann")
    expect seen.starts_with("Time is up.\n\n=== Week 1 ===") and seen.count("=== Week") == 1
    expect seen.contains("You have 180 seconds") and seen.ends_with("order 5; empty sell\n")
  })
}

test "a round that ends early leaves the next its full time, and a lobby has no limit"
    with scenarios {
  with_server(() => {
    seat(["ann", "bob"])
    wait(4m)
    expect receive("ann") == ""
    _ = all_ready(["ann", "bob"])
    wait(2m)
    expect all_ready(["ann", "bob"]).contains("Round 2 of 3.")
    wait(2m)
    expect receive("ann") == ""
  })
}

test "a game goes on without a player who is cut off, who can then catch up" with scenarios {
  with_server(() => {
    resume = start_game(["ann", "bob"])
    _ = send("ann", "order 5\n")
    _ = send("bob", "ready\n")
    close("ann")
    expect receive("bob") == "ann has lost the connection.\n"
    wait(3m)
    expect receive("bob").starts_with("Time is up.\n\n=== Week 1 ===")

    seen = send("ann", resume)
    expect seen.contains("=== Week 1 ===") and seen.ends_with("order 5; empty sell\n")
    expect receive("bob") == "ann is back.\n"
    expect send("bob", "ready\n") == "bob is ready.\n"
  })
}

test "a key opens only its own shop, and a wrong one ends the connection" with scenarios {
  with_server(() => {
    resume = start_game(["ann", "bob"])
    attempt = each("resume main ann 0\n", resume.replace("ann", "bob"), resume.replace("main", "x"))
    reply = write_bytes("thief", attempt, 1s)
    expect reply.bytes().ends_with("Sorry. No game here has that shop and key.\n")
    expect reply.is_closed()
    expect receive("ann") == "" and receive("bob") == ""
  })
}

test "of connections that resume one shop at once, one keeps it" with scenarios {
  with_server(() => {
    resume = start_game(["ann", "bob"])
    replies = simulate(only: [], () => tasks.map_index(3, i => send("c{i}", resume)))
    expect receive("ann") == "Your shop has been resumed on another connection.\n"
    expect replies.count(reply => reply.contains("resumed on another connection")) == 2
    expect send("bob", "status\n").ends_with("Waiting for: ann, bob\n")
  })
}

test "a deserted game goes at the clock's pace, and then frees its market" with scenarios {
  with_server(() => {
    resume = start_game(["ann", "bob"])
    close("ann")
    close("bob")
    wait(4m)
    expect send("ann", resume).contains("Round 2 of 3.")
    close("ann")
    wait(6m)
    seat(["ann"])
  })
}

test "a key is no use once its owner has left" with scenarios {
  with_server(() => {
    resume = start_game(["ann", "bob"])
    expect send("ann", "leave\n{resume}").ends_with("No game here has that shop and key.\n")
  })
}

test "one player can play a whole game against bots" with scenarios {
  with_server(() => {
    seat(["bot1"])
    expect send("bot1", "bot\n") == "bot2, a computer rival, opens a shop in main.\n"
    expect send("bot1", "bot\n".repeat(7)).count("That market is full") == 1
    expect send("bot1", "ready\nbot\n").contains("Sorry. A game is under way there.")
    seen = send("bot1", "ready\n".repeat(3))
    expect seen.count("=== Week") == 3 and seen.contains("Game over: ")
  })
}

test "bots don't keep a market open once its players have left" with scenarios {
  with_server(() => {
    _ = send("ann", "join ann\nbot\nready\nleave\n")
    expect send("ann", "join ann\n").contains("Shops in the lobby: ann.")
  })
}

test "a change can still be altered after ready, and applies even if its owner leaves"
    with scenarios {
  with_server(() => {
    start_game(["ann", "bob"])
    _ = send("ann", "order 5\nready\nempty close\nleave\n")
    expect send("bob", "ready\n".repeat(3)).contains(
      "  ann: watch cheapest; adjust +0%; floor $0.50; cap $1,000,000.00; order 30; empty close\n"
    )
  })
}

test "a line may have 256 bytes, and no more" with scenarios {
  with_server(() => {
    seat(["ann"])
    expect send("ann", "{"rule".pad_end(256)}\n").starts_with("Your rule: ")
    expect send("ann", "{"rule".pad_end(257)}\n") == "That line is too long.\n"
  })
}

test "the server hangs up after two hours of silence, or five minutes within a line"
    with scenarios {
  with_server(() => {
    seat(["ann"])
    (start, limit) = each(("", 2h), ("rea", 5m))
    _ = send("ann", start)
    wait(limit - 10s)
    expect receive("ann") == ""
    wait(20s)
    goodbye = write_bytes("ann", "", 1s)
    expect goodbye.bytes() == "You were silent for too long.\n" and goodbye.is_closed()
  })
}

test "a new game's history isn't the last game's" with scenarios {
  with_server(() => {
    expect send("ann", "join ann\nbot\n{"ready\n".repeat(4)}").contains("Game over: ")
    expect send("ann", "join ann\nbot\nready\n").contains("Round 1 of 3.")
    expect send("ann", "history\n") == "Sorry. No week has been run yet.\n"
  })
}

test "the week runs when the only player to come back was ready" with scenarios {
  with_server(() => {
    resume = start_game(["ann", "bob"])
    wait(1m)
    close("bob")
    wait(130s)
    expect send("ann", "ready\n").ends_with("ann is ready.\n")
    close("ann")

    // The wait for bob ends in round 2, while nobody is connected.
    wait(1m)
    seen = send("ann", resume)
    expect seen.contains("Round 2 of 3.") and seen.count("=== Week 2 ===") == 1
    expect seen.contains("Round 3 of 3.")
  })
}

test "a ready player who is left alone in a lobby is waited for again" with scenarios {
  with_server(() => {
    seat(["ann", "bob"])
    _ = send("ann", "ready\n")
    _ = send("bob", "leave\n")
    expect send("ann", "bot\nstatus\n").ends_with("Waiting for: ann\n")
    expect send("ann", "ready\n").starts_with("ann is ready.\n")
  })
}

// Starts a game, and drops ann's connection two seconds into round 1. Returns her `resume` line.
fn cut_ann_off() -> ignorable Text {
  seat(["ann", "bob"])
  _ = send("bob", "ready\n")
  started_at = checkpoint().at
  resume = resume_line(send("ann", "ready\n"))
  _ = receive("bob")
  wait(2s - Duration.from_ms(checkpoint().at - started_at))
  close("ann")
  resume
}

test "a player who is cut off is waited for" with scenarios {
  with_server(round_time: 6s, () => {
    resume = cut_ann_off()
    expect receive("bob") == "ann has lost the connection.\n"
    expect send("bob", "ready\n") == "bob is ready.\n"
    expect send("bob", "status\n").ends_with("Waiting for: ann\n")
    wait(1s)
    expect send("ann", resume).contains("Round 1 of 3.")
    expect send("ann", "ready\n").starts_with("ann is ready.\n\n=== Week 1 ===")
  })
}

test "a player who stays away is waited for into the next round, for one round's time"
    with scenarios {
  with_server(round_time: 6s, () => {
    cut_ann_off()
    dropped_at = checkpoint().at
    _ = send("bob", "ready\n")
    expect receive_until("bob", "Round 2 of 3.").starts_with("Time is up.\n\n=== Week 1 ===")
    expect send("bob", "ready\n") == "bob is ready.\n"
    expect receive_until("bob", "Round 3 of 3.").starts_with("\n=== Week 2 ===")
    expect 6000 <= checkpoint().at - dropped_at <= 8000
    expect send("bob", "status\n").ends_with("Waiting for: bob\n")
    expect send("bob", "ready\n").starts_with("bob is ready.\n\n=== Week 3 ===")
  })
}

test "a player who was cut off as the game ended is shown its result, and gets no seat"
    with scenarios {
  with_server(round_time: 6s, () => {
    resume = cut_ann_off()
    wait(7s)
    seen = send("bob", "ready\nready\n")
    result = seen.split_text("\nStandings").last() else panic("there are standings")
    expect result.contains("The rules at the end:") and result.contains("Game over: ")
    expect send("bob", "join bob\n").contains("Shops in the lobby: bob.")

    _ = receive("ann")
    expect send("ann", resume) == "Standings{result}"
    expect send("ann", "status\n").starts_with("Sorry. You have no shop yet.")
    expect receive("bob") == ""

    digit = if resume.ends_with("0\n") { "1" } else { "0" }
    reply = write_bytes("ann", "{resume[..resume.size - 2]}{digit}\n", 1s)
    expect reply.bytes() == "Sorry. No game here has that shop and key.\n" and reply.is_closed()
  })
}

test "no week runs when one player drops just as the others are ready" with scenarios {
  with_server(() => {
    resume = start_game(["ann", "bob", "cy"])
    _ = simulate(only: [], () => tasks.map(["ann", "bob", "cy"], name => {
      if name == "ann" { close(name) } else { _ = send(name, "ready\n") }
    }))

    wait(170s)
    expect send("ann", resume).contains("Round 1 of 3.")
    expect send("ann", "ready\n").count("=== Week") == 1
  })
}

test "a game's result is kept for a player who was connected at its end, but not one who left"
    with scenarios {
  with_server(() => {
    names: List<Str> = ["ann", "bob", "cy"]
    seat(names)
    replies = names.map(name => send(name, "ready\n"))
    resumes = List.filled_by(3, i => resume_line(replies[i] + receive(names[i])))
    _ = send("cy", "leave\n")
    for _ in 0..2 { _ = all_ready(["ann", "bob"]) }
    result = all_ready(["ann", "bob"]).split_text("\nStandings").last() else panic("it has parts")
    expect result.contains("The rules at the end:") and result.contains("Game over: ")

    _ = receive("new")
    expect send("new", resumes[0]) == "Standings{result}"
    expect send("new", "status\n").starts_with("Sorry. You have no shop yet.")
    expect receive("ann") == ""
    expect send("cy", resumes[2]) == "Sorry. No game here has that shop and key.\n"
  })
}

test "help and about teach guessing and trying, and each round's prompt mentions try"
    with scenarios {
  with_server(() => {
    for page in ["help\n", "about\n"] {
      words = send("ann", page).words().map(word => "{word}")
      expect ["guess", "guesses", "try"].all(command => words.has(command))
    }

    seat(["ann", "bob"])
    for _ in 1..=3 {
      expect all_ready(["ann", "bob"]).contains("ready.\nTo rehearse the week first, type try.\n")
    }
  })
}

test "about says that a guessed stock carries over" with scenarios {
  with_server(() => {
    expect send("ann", "about\n").contains("A guessed stock carries over")
  })
}

test "about explains slow spirals, the Supplied column and the wait in a lobby" with scenarios {
  with_server(() => {
    about = send("ann", "about\n")
    for phrase in ["set the week before", "a floor that lifted", "Supplied", "lose your seat"] {
      expect about.contains(phrase)
    }
  })
}

const unseated = "You weren't ready in time, and have left main.\n"

test "a player who walks away from a lobby loses their seat, and the game starts" with scenarios {
  with_server(round_time: 3s, () => {
    seat(["zed"])
    wait(5s)
    seat(["ann", "bob"])
    first_ready_at = checkpoint().at
    for name in ["ann", "bob"] { _ = send(name, "ready\n") }
    expect receive_until("zed", unseated).ends_with("bob is ready.\n{unseated}")
    expect 3000 <= checkpoint().at - first_ready_at <= 5000

    for name in ["ann", "bob"] {
      seen = receive_until(name, "Your rule: ")
      expect seen.contains("zed has left.\n") and seen.contains("Round 1 of 3.")
    }

    expect send("zed", "join zed soho\n").starts_with("zed opens a shop in soho.\n")
    expect receive_until("ann", "Opening").contains("=== Week 1 ===\nPrices     ann    bob\n")
  })
}

test "a player whose only rival walks away has to be ready again" with scenarios {
  with_server(round_time: 3s, () => {
    seat(["zed", "ann"])
    _ = send("ann", "ready\n")
    wait(10s)
    expect receive("zed") == "ann is ready.\n{unseated}"
    expect receive("ann")
      == "zed has left.\nYou have no rival now. Type ready again once you have one.\n"
  })
}

test "any line keeps a seat in a lobby, even a blank or refused one" with scenarios {
  with_server(round_time: 3s, () => {
    seat(["zed", "ann", "bob"])
    for name in ["ann", "bob"] { _ = send(name, "ready\n") }
    for line in ["status", "", "xyzzy", "help", "order 20", "undo"] {
      sent_at = checkpoint().at
      expect not send("zed", "{line}\n").contains(unseated)
      wait(2s - Duration.from_ms(checkpoint().at - sent_at))
    }

    expect send("zed", "ready\n").contains("Round 1 of 3.")
    expect receive_until("zed", "Opening").contains("\nPrices     zed    ann    bob\n")
  })
}

test "players who get ready just as their time is up are in the game or told that they aren't"
    with scenarios {
  with_server(round_time: 3s, () => {
    late: List<Str> = ["yan", "zed"]
    seat(["yan", "zed", "ann", "bob"])
    for name in ["ann", "bob"] { _ = send(name, "ready\n") }
    wait(each(2500ms, 3s, 3500ms, 4s))
    replies = simulate(only: [], () => tasks.map(late, name => send(name, "ready\n")))
    heading = receive_until("ann", "Opening").cut_text("\nPrices").1 else panic("a week was run")
    for i, name in late {
      is_in_game = heading.lines()[0].contains(name)
      expect replies[i].contains(unseated) != is_in_game
    }
  })
}

test "a bot doesn't hurry the players in its lobby" with scenarios {
  with_server(round_time: 3s, () => {
    _ = send("cy", "join cy soho\nbot\n")
    _ = send("dee", "join dee soho\n")
    wait(10s)
    for name in ["cy", "dee"] {
      expect send(name, "status\n").contains("Shops in the lobby: cy, bot1, dee.")
    }
  })
}
