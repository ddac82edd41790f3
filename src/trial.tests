// Trials: first as a player sees them, and then in drawn games.
import server/scenarios
import ./game { Game }
import ./testing/reports { Pencils, first_guess, pencils, pencils_left, price_table, row }
import ./testing/samples { Sketches, climbers_and_fallers, lookalikes }
import ./testing/server { all_ready, receive, seat, send, start_game, with_server }

fn room_of(shops: [Shop]) -> Room {
  var room = Room { game: Game(3) }
  for shop in shops { room.game.add_shop(shop.name, shop.rule) }
  room.game.start()
  room
}

// Has s0 guess each rival's coming rule, a clause at a time as a player would.
fn Room.guess_right(edit self) {
  for rival in copy @game.players {
    if rival.shop.name == "s0" { continue }
    Rule { watch, adjust, floor, cap, .. } = rival.next_rule()
    clauses: List<Clause> = [:floor(0.01), :cap(cap), :floor(floor), :watch(watch), :adjust(adjust)]
    for clause in clauses {
      @guesses.revise(@game, "s0", rival.shop.name, :clause(clause))
    }
  }
}

// The parts of a report, which are its prices, its trade, its runaways and so on.
fn parts(text: Str) -> List<Str> { text.split_text("\n\n").list() }

// Plays two rounds, and returns ann's guesses and her trial in the second.
fn slow_spiral_as_ann_tries_it(order: [Str], bobs_rule: Str, bobs_change: Str) -> (Text, Text) {
  seat(order)
  _ = send("ann", "watch dearest\nadjust +2%\norder 0\n")
  _ = send("bob", "watch dearest\nadjust +2%\n{bobs_rule}")
  for _ in 0..2 { _ = all_ready(order) }
  _ = send("bob", bobs_change)

  // Bob's order shows in last week's sales, which everyone sees and which move a guessed stock.
  _ = send("ann", "guess bob adjust +2%\nguess bob stock 0\n")
  seen = (send("ann", "guesses\n"), send("ann", "try\n"))
  expect all_ready(order).contains("from $2.00 on Mon of week 1 to $6.05 on Sun.")
  for name in order { _ = send(name, "leave\n") }
  seen
}

test "a trial goes by the player's guesses, and with the right ones has the real week's prices"
    with scenarios {
  with_server(() => {
    seat(["ann", "bob"])
    _ = send("ann", "watch dearest\nadjust +10%\n")
    _ = send("bob", "adjust +10%\n")
    _ = all_ready(["ann", "bob"])
    expect send("ann", "guesses\n") == "bob: {first_guess}\n"
    first = send("ann", "try\n")
    expect first.starts_with("=== Trial of week 1, by your guesses ===\nPrices ")
    expect row(first, "Sun") == ["$7.59", "$7.59"]
    expect first.contains("Driven by the circle ann -> bob -> ann:")
    expect first.contains("bob charges the cheapest rival's price\n")

    _ = send("ann", "guess bob adjust +10%\n")
    second = send("ann", "try\n")
    expect row(second, "Mon") == ["$2.93", "$2.93"] and row(second, "Sun") == ["$28.84", "$28.84"]
    expect second.split_text("\n\n").map(part => part.words().first() else "")
      == ["===", "Trade", "RUNAWAY", "Your"]
    expect send("ann", "try\n") == second
    expect receive("bob") == ""
    expect price_table(all_ready(["ann", "bob"])) == price_table(second)
  })
}

test "a tried clause takes the place of the chosen change, and chooses nothing" with scenarios {
  with_server(() => {
    start_game(["ann", "bob"])
    _ = send("ann", "adjust +1c\n{each("", "ready\n")}")
    expect row(send("ann", "try\n"), "Sun") == ["$2.14", "$2.14"]
    expect row(send("ann", "try cap 1.50\n"), "Sun") == ["$1.50", "$1.50"]
    expect row(send("ann", "try order 5\n"), "Sun") == ["$2.00", "$2.00"]
    expect send("ann", "rule\n").ends_with("Your secret change: adjust +1c\n")
    expect send("ann", "history\n") == "Sorry. No week has been run yet.\n"
    expect row(all_ready(["ann", "bob"]), "Sun") == ["$2.14", "$2.14"]
  })
}

test "a clause is tried just where it could be chosen" with scenarios {
  with_server(() => {
    start_game(["ann", "bob"])
    _ = send("ann", "floor 0.10\n")
    expect send("ann", "try cap 0.40\n") == "Sorry. Your floor can't be above your cap.\n"
    for name in ["ann", "zed"] {
      expect send("ann", "try watch shop {name}\n") == "Sorry. You have no rival of that name.\n"
    }

    expect send("ann", "try stock 5\n").starts_with("Sorry. Type try alone, or with one clause")
    _ = send("ann", "floor 5\n")
    expect send("ann", "try watch shop bob\ntry cap 3\n").count("=== Trial") == 2
  })
}

test "in a trial, a rival trades by the guessed order, stock and empty clause" with scenarios {
  with_server(() => {
    seat(["ann", "bob"])
    _ = send("ann", "floor 5\norder 99\n")
    _ = all_ready(["ann", "bob"])
    squeeze = send("ann", "guess bob order 0\nguess bob cap 3\ntry\n")
    sold = pencils(squeeze, "bob").sold
    expect sold > 0 and row(squeeze, "bob")[1..4] == ["{sold}", "0", "${5 * sold}.00"]
    expect row(squeeze, "ann")[2..5] == ["{sold}", "$0.00", "${5 * sold}.00"]

    expect row(send("ann", "guess bob stock 500\ntry\n"), "bob")[1] == "0"
    expect row(send("ann", "guess bob stock 0\nguess bob empty close\ntry\n"), "bob")[0] == "0"

    // Her real stock is this week's order, less what she ships in it.
    real = all_ready(["ann", "bob"])
    shipped = pencils(real, "ann").sold + pencils(real, "bob").bought_in
    expect real.contains("Pencils left: {99 - shipped}.")
  })
}

test "a trial starts from the player's real stock" with scenarios {
  with_server(() => {
    start_game(["ann", "bob"])
    _ = send("ann", "order 99\n")
    left = pencils_left(all_ready(["ann", "bob"]))

    // Bob's stock is enough, so she ships only what she sells.
    tried = send("ann", "guess bob stock 500\ntry\n")
    sold = pencils(tried, "ann").sold
    expect tried.ends_with("Pencils left: {left + 99 - sold}.\n")
  })
}

test "a trial owes nothing to a rival's secrets or seat, and names no slow runaway" with scenarios {
  with_server(() => {
    (guesses, tried) = slow_spiral_as_ann_tries_it(["ann", "bob"], "order 0\n", "")
    other = slow_spiral_as_ann_tries_it(["bob", "ann"], "cap 900\norder 99\n", "floor 1\n")
    expect other.0 == guesses
    expect other.1.replace("bob    ann", "ann    bob").lines().sorted() == tried.lines().sorted()
    expect tried.starts_with("=== Trial of week 2, ") and row(tried, "Sun") == ["$6.05", "$6.05"]
    expect tried.contains("\nNo runaway within the trial's week.\n")
  })
}

test "with the right guesses, a trial has the real week's prices, in every round" (
  sketches: Sketches,
  changes: [(u8, Clause); 3],
  lots: Int,
) {
  var room = room_of(sketches.shops()), rng = random.new(lots)
  for (chooser, clause) in changes {
    name = copy room.game.players[Int(chooser) % room.game.players.size].shop.name
    room.game.choose(name, clause) catch _ {}
    room.guess_right()
    tried = answer(room, "s0", none)
    room.run_week(edit rng)
    real = report.summary((room.last_week else panic("a week was run")).value, room.runaways)
    expect parts(tried)[0].ends_with("===\n{parts(real)[0]}")
  }
}

test "a trial reads the same however the shops are seated" (drawn: Int) {
  shops = if drawn % 2 == 0 { lookalikes(drawn) } else { climbers_and_fallers(drawn) }
  var reseated = copy shops, rng = random.new(drawn)
  rng.shuffle(edit reseated)
  (a, b) = (account_of(run(shops), "s0", 1), account_of(run(reseated), "s0", 1))
  expect parts(a)[1].lines().sorted() == parts(b)[1].lines().sorted()
  expect parts(a)[2..] == parts(b)[2..]
}

// Nobody runs out, and ann's price is $2 throughout, so only other customers could alter her sales.
test "two changes are tried on the same customers, in any week" {
  var room = room_of([Shop { name: "ann" }, Shop { name: "bob" }]), rng = random.new(each(1, 2))
  room.guesses.revise(room.game, "ann", "bob", :stock(9999))
  first = parts(answer(room, "ann", :order(99)))[1].lines()
  for _ in 0..each(0, 2) { room.run_week(edit rng) }
  other = parts(answer(room, "ann", :order(98)))[1].lines()
  expect other[1].words().get(1) == first[1].words().get(1)
  expect other[2].words().list() == first[2].words().list()
}
