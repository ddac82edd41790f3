// Making guesses, how well they fit, and how a report corrects them. guessed_stock.tests has how a
// stock carries over, and secrets.tests that nobody else sees a guess.
import server/scenarios { close, wait, write_bytes }
import ./testing/reports { first_guess, pencils, row }
import ./testing/samples { Sketches, week_of }
import ./testing/server { all_ready, receive, resume_line, seat, send, start_game, with_server }

test "a player keeps a private guess at each rival, and they're listed by name" with scenarios {
  with_server(() => {
    start_game(["cy", "ann", "bob"])
    expect send("ann", "guesses\n") == "bob: {first_guess}\ncy: {first_guess}\n"
    _ = send("ann", "guess cy watch shop ann\nguess cy adjust -1c\nguess cy floor 1\n")
    _ = send("ann", "guess cy cap 9\nguess cy order 5\nguess cy empty close\n")
    entry =
      "cy: watch shop ann; adjust -1c; floor $1.00; cap $9.00; order 5; empty close; stock 9999"
    expect send("ann", "guess cy stock 9999\n") == "{entry}\n"
    expect send("ann", "guesses\n") == "bob: {first_guess}\n{entry}\n"
    expect receive("cy") == ""
    expect send("bob", "guesses\n") == "ann: {first_guess}\ncy: {first_guess}\n"
  })
}

test "guessing and trying need a seat in a game that has started" with scenarios {
  with_server(() => {
    line = each("guesses\n", "guess bob order 5\n", "try\n", "try watch shop bob\n")
    expect send("ann", line).ends_with("Sorry. You have no shop yet. Type: join NAME\n")
    seat(["ann", "bob"])
    expect send("ann", line) == "Sorry. You can guess and try once the game has started.\n"
  })
}

test "a guess is refused as it would be if that rival had typed it" with scenarios {
  with_server(() => {
    start_game(["ann", "bob"])
    for line in ["guess ann order 5", "guess zed order 5", "guess bob watch shop bob"] {
      expect send("ann", "{line}\n") == "Sorry. You have no rival of that name.\n"
    }

    expect send("ann", "guess bob cap 0.40\n") == "Sorry. Your floor can't be above your cap.\n"
    for line in ["guess bob", "guess bob stock 10000", "stock 5"] {
      expect send("ann", "{line}\n").starts_with("Sorry. ")
    }

    expect send("ann", "guesses\n") == "bob: {first_guess}\n"
    expect send("ann", "guess bob watch shop ann\n").starts_with("bob: watch shop ann; ")
    expect send("ann", "guess bob floor 0.10\nguess bob cap 0.40\n").contains("cap $0.40;")
  })
}

test "guesses survive a resume, and end with the game" with scenarios {
  with_server(() => {
    resume = start_game(["ann", "bob"])
    entry = send("ann", "guess bob order 5\n")
    close("ann")
    _ = send("ann", resume)
    expect send("ann", "guesses\n") == entry and entry.contains("order 5;")

    for _ in 0..3 { _ = all_ready(["ann", "bob"]) }
    start_game(["ann", "bob"])
    expect send("ann", "guesses\n") == "bob: {first_guess}\n"
  })
}

test "a player who quits is still guessed at, and their shop trades by their last change"
    with scenarios {
  with_server(() => {
    resume = start_game(["ann", "bob"])
    _ = send("ann", "adjust +1c\n")
    goodbye = write_bytes("ann", "quit\n", 1s)
    expect goodbye.bytes() == "Goodbye.\n" and goodbye.is_closed()
    expect receive("bob") == "ann has left.\n"

    report = send("bob", "ready\n")
    expect report.contains("=== Week 1 ===") and row(report, "Sun") == ["$2.14", "$2.14"]
    entry = send("bob", "guesses\n")
    expect entry.starts_with("ann: ")
      and entry.ends_with(
        "\n  Fits 0 of last week's 28 prices. First miss: Mon 1, $2.00 for a real $2.01.\n"
      )
    expect send("again", resume).ends_with("Sorry. No game here has that shop and key.\n")
  })
}

test "a guess is checked against last week's prices" with scenarios {
  with_server(() => {
    seat(["ann", "bob"])
    _ = send("bob", "adjust +10%\ncap 3.50\n")
    _ = all_ready(["ann", "bob"])
    expect all_ready(["ann", "bob"]).contains("No runaway this week.")
    expect send("ann", "guesses\n") == """
      bob: {first_guess}
        Fits 16 of last week's 28 prices. First miss: Mon 1, $2.00 for a real $2.20.\n
      """
    expect send("ann", "guess bob adjust +10%\n") == """
      bob: watch cheapest; adjust +10%; floor $0.50; cap $1,000,000.00; order 30; empty sell; stock 0
        Fits 10 of last week's 28 prices. First miss: Wed 3, $3.54 for a real $3.50.\n
      """
    expect send("ann", "guess bob cap 3.50\n").ends_with("\n  Fits 28 of last week's 28 prices.\n")
  })
}

test "a shop's real rule misses none of its prices" (sketches: Sketches) {
  week = week_of(sketches.shops())
  for shop in week.shops() {
    expect Guess { rule: shop.rule }.misses(shop.name, week.boards).is_empty()
  }
}

test "a guess that fixes the price misses just where the real one differs" (sketches: Sketches) {
  week = week_of(sketches.shops())
  misses = Guess { rule: Rule { floor: 0.5, cap: 0.5 } }.misses("s1", week.boards)
  all = List.filled_by(28, i => {
    Miss { update: i + 1, guessed: 0.5, real: week.boards[i + 1][1].price }
  })

  expect misses == all.filter(each => each.real != 0.5)
}

test "a report corrects the guesses at the shops that it blames, even of a player who is cut off"
    with scenarios {
  with_server(() => {
    seat(["cy", "ann", "bob"])
    for name in ["ann", "bob"] { _ = send(name, "watch dearest\nadjust +10%\n") }
    _ = send("cy", "adjust -5%\ncap 3\n")
    resume = resume_line(all_ready(["cy", "ann", "bob"]))
    _ = send("cy", "guess bob adjust -1c\nguess bob order 7\n")
    close("cy")
    _ = all_ready(["ann", "bob"])
    wait(3m)
    expect receive("ann").contains("Driven by the circle ann -> bob -> ann:")

    _ = send("cy", resume)
    entry = "bob: watch dearest; adjust +10%; floor $0.50; cap $1,000,000.00; order 7; empty sell; "
      + "stock 0\n  Fits"
    expect send("cy", "guesses\n").ends_with("{entry} 28 of last week's 28 prices.\n")
    expect send("ann", "guesses\n").contains("cy: {first_guess}\n")

    _ = send("bob", "adjust -9%\n")
    expect all_ready(["cy", "ann", "bob"]).contains("No runaway this week.")
    expect send("cy", "guesses\n").ends_with(
      "{entry} 0 of last week's 28 prices. First miss: Mon 1, $31.72 for a real $26.24.\n"
    )
  })
}

test "a report that resume shows again doesn't correct a guess again" with scenarios {
  with_server(() => {
    resume = start_game(["ann", "bob"])
    _ = send("bob", "adjust +10%\n")
    _ = all_ready(["ann", "bob"])
    expect send("ann", "guesses\n").contains("adjust +10%;")
    entry = send("ann", "guess bob adjust +3%\n")
    close("ann")
    expect send("ann", resume).contains("bob charges the cheapest rival's price +10%")
    expect send("ann", "guesses\n") == entry
  })
}

test "a guess learns no more of an adjustment of nothing than the report shows" with scenarios {
  with_server(() => {
    start_game(["ann", "bob"])
    _ = send("ann", "adjust +10%\nguess bob adjust +7%\n")
    _ = send("bob", "adjust {each("+0c", "+0%")}\n")
    report = all_ready(["ann", "bob"])
    expect report.contains("bob charges the cheapest rival's price\n")
    left = 30 - pencils(report, "bob").sold - pencils(report, "ann").bought_in
    carried = first_guess.replace("stock 0", "stock {left}")
    expect send("ann", "guesses\n").starts_with("bob: {carried}\n")
  })
}
