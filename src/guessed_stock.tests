// How a guessed stock carries over from week to week: first as a player sees it, and then in drawn
// games.
import random
import shared_state { Tx }
import tasks
import server/scenarios { close }
import ./command
import ./game { Game }
import ./hall { empty_hall, main_room }
import ./name { Name }
import ./report
import ./room { Member, Room }
import ./rule { Rule }
import ./screens
import ./testing/diaries { start_diaries }
import ./testing/halls { get_ready, overhear, run_timer, visit }
import ./testing/reports { guessed_stocks, pencils, pencils_left, row }
import ./testing/samples { ranks }
import ./testing/server { all_ready, receive, resume_line, seat, send, with_server }
import ./wording

// Every customer can afford both shops, so each week ann sells 91 pencils and bob sells 28. Returns
// the line with which ann can resume.
fn start_steady_trade(bobs_order: Int = 40) -> ignorable Text {
  seat(["ann", "bob"])
  _ = send("ann", "cap 0.50\norder 99\n")
  _ = send("bob", "floor 1\ncap 1\norder {bobs_order}\n")
  resume_line(all_ready(["ann", "bob"]))
}

test "a trial and a report show everyone how many pencils each shop supplied" with scenarios {
  with_server(() => {
    resume = start_steady_trade(bobs_order: 20)
    trade = """
      \nTrade  Sold  Bought in  Supplied  Paid to rivals  Paid by rivals    Profit
      ann      91          0         8           $0.00           $4.00  -$148.50
      bob      28          8         0           $4.00           $0.00    $15.60\n
      """
    _ = send("ann", "guess bob floor 1\nguess bob cap 1\nguess bob order 20\n")
    expect send("ann", "try\nready\n").contains(trade)
    expect send("bob", "ready\n").contains(trade)
    expect receive("ann").contains(trade)
    close("ann")
    expect send("ann", resume).contains(trade)
  })
}

test "a guess that was never typed carries its stock" with scenarios {
  with_server(() => {
    start_steady_trade()
    for stock in [0, 2, 4] {
      expect guessed_stocks(send("ann", "guesses\n")) == [stock]
      expect guessed_stocks(send("bob", "guesses\n")) == [0]
      _ = all_ready(["ann", "bob"])
    }
  })
}

test "a guessed stock carries by the order guessed then, and a trial uses it but doesn't move it"
    with scenarios {
  with_server(() => {
    start_steady_trade()
    _ = send("ann", "guess bob order 40\n")
    _ = send("bob", "guess ann order 99\n")
    for (hers, his) in [(12, 8), (24, 16)] {
      _ = all_ready(["ann", "bob"])
      expect guessed_stocks(send("ann", "guesses\n")) == [hers]
      expect guessed_stocks(send("bob", "guesses\n")) == [his]
    }

    expect guessed_stocks(send("ann", "guess bob order 0\n")) == [24]
    _ = send("ann", "guess bob floor 1\nguess bob cap 1\n")
    expect row(send("ann", "try\n"), "bob")[..4] == ["28", "4", "0", "$2.00"]
    expect guessed_stocks(send("ann", "guesses\n")) == [24]
  })
}

test "a rival who bought in has no stock, and the one who supplied them has less" with scenarios {
  with_server(() => {
    start_steady_trade(bobs_order: 20)
    _ = send("ann", "guess bob stock 50\n")
    _ = send("bob", "guess ann order 99\nguess ann stock 10\n")
    expect row(all_ready(["ann", "bob"]), "bob")[..2] == ["28", "8"]
    expect guessed_stocks(send("ann", "guesses\n")) == [0]
    expect guessed_stocks(send("bob", "guesses\n")) == [10]
  })
}

test "rivals who are squeezed dry have no guessed stock left" with scenarios {
  with_server(() => {
    names: List<Str> = ["ann", "bob", "cy"]
    seat(names)
    _ = send("ann", "cap 1\norder 0\n")
    for name in names[1..] { _ = send(name, "watch dearest\nadjust +100%\norder 60\n") }
    _ = all_ready(names)
    _ = send("ann", "guess bob order 60\nguess cy order 60\n")
    report = all_ready(names)
    [ann, bob, cy] = names.map(name => pencils(report, name)) else panic("there are three shops")
    expect bob.sold + bob.supplied == 60 and cy.sold + cy.supplied == 60
    expect ann.supplied == 0 and ann.bought_in == bob.supplied + cy.supplied
    expect guessed_stocks(send("ann", "guesses\n")) == [0, 0]
  })
}

test "a guessed stock stops at 9999, and carries on from one that's typed" with scenarios {
  with_server(() => {
    start_steady_trade()
    _ = send("ann", "guess bob stock 9999\nguess bob order 99\n")
    _ = all_ready(["ann", "bob"])
    expect guessed_stocks(send("ann", "guesses\n")) == [9999]
    expect guessed_stocks(send("ann", "guess bob stock 7\n")) == [7]
    _ = all_ready(["ann", "bob"])
    expect guessed_stocks(send("ann", "guesses\n")) == [78]
  })
}

test "a guessed stock carries once for a player who is cut off, and for a rival who has left"
    with scenarios {
  with_server(() => {
    resume = start_steady_trade()
    _ = send("ann", "guess bob order 40\nready\n")
    close("ann")
    expect send("bob", "ready\n").contains("=== Week 1 ===")
    for connection in ["second", "third"] {
      expect send(connection, resume).contains("=== Week 1 ===")
      expect guessed_stocks(send(connection, "guesses\n")) == [12]
    }

    _ = send("bob", "leave\n")
    expect send("third", "ready\n").contains("=== Week 2 ===")
    expect guessed_stocks(send("third", "guesses\n")) == [24]
  })
}

test "a guess that a report corrects carries its stock too" with scenarios {
  with_server(() => {
    names: List<Str> = ["ann", "bob", "cy"]
    seat(names)
    for name in names { _ = send(name, "order 0\n") }
    for name in ["ann", "bob"] { _ = send(name, "watch dearest\nadjust +10%\n") }
    _ = all_ready(names)
    _ = send("cy", "guess bob order 5\n")
    expect all_ready(names).contains("Driven by the circle ann -> bob -> ann:")
    clauses = "bob: watch dearest; adjust +10%; floor $0.50; cap $1,000,000.00"
    expect send("cy", "guesses\n")
      .ends_with("{clauses}; order 5; empty sell; stock 5\n  Fits 28 of last week's 28 prices.\n")
    expect send("ann", "guesses\n").starts_with("{clauses}; order 30; empty sell; stock 30\n")
  })
}

test "a stock that's typed just as the week runs is carried once or not at all" with scenarios {
  with_server(() => {
    start_steady_trade()
    _ = send("ann", "ready\n")
    (hers, _) = simulate(only: [], () => {
      tasks.all(() => send("ann", "guess bob stock 100\n"), () => send("bob", "ready\n"))
    })

    before_the_week = (hers + receive("ann")).cut_text("=== Week 1 ===").0
    expect guessed_stocks(send("ann", "guesses\n"))
      == [if before_the_week.contains("stock 100") { 102 } else { 100 }]
  })
}

test "each week moves a guessed stock once, by the rival's real books, however players come and go" {
  var rng = random.new(3), moves_while_cut_off = 0
  names: List<Name> = ["ann", "bob", "cy"]
  shops = names + ["bot1"]
  for _ in 0..20 {
    var hall = empty_hall(weeks: 52), tx = Tx.for_test()
    ids = names.map(name => {
      price = rng.between(1, 5)
      visit(edit hall, ["join {name}", "floor {price}", "cap {price}", "order {rng.below(100)}"])
    })

    hall.obey(edit tx, ids[0], :add_bot)
    var diaries = start_diaries(edit hall, names, ids)

    // By the player, and then the rival.
    var orders = [[30; 4]; 3], stocks = [[0; 4]; 3], weeks = 0
    for _ in 0..80 {
      (player, rival) = (rng.below(3), rng.below(4))
      if rng.chance(0.1) {
        _ = tasks.sleep(1m)
        run_timer(edit hall)
      } else if rng.chance(0.4) and rival != player and diaries[player].id is some(id) {
        orders[player][rival] = rng.below(100)
        _ = overhear(edit hall, id, "guess {shops[rival]} order {orders[player][rival]}", [id])
        if rng.chance(0.3) {
          stocks[player][rival] = if rng.chance(0.5) { 9999 } else { rng.below(100) }
          _ = overhear(edit hall, id, "guess {shops[rival]} stock {stocks[player][rival]}", [id])
        }

        _ = overhear(edit hall, id, "try", [id])
      } else {
        diaries[player].act(edit hall, edit rng)
      }

      room = main_room(hall) else break
      has_run = replace(edit weeks, room.game.weeks_run) != room.game.weeks_run
      for i, diary in diaries {
        for j, shop in shops {
          if diary.has_left or i == j { continue }
          if has_run {
            books = (room.last_week else panic("a week was run")).value.stall_of(shop).books
            sum = stocks[i][j] + orders[i][j] - books.shipped
            stocks[i][j] = if books.bought_in > 0 or sum < 0 { 0 } else { min(sum, 9999) }
            if diary.id is none and stocks[i][j] > 0 { moves_while_cut_off += 1 }
          }

          expect room.guesses.at(diary.name, shop).stock == stocks[i][j]
        }
      }
    }
  }

  expect moves_while_cut_off > 100
}

test "with the right orders, each guessed stock is the one in that rival's own books" {
  var rng = random.new(6), weeks_with_several_suppliers = 0, stocks_left = 0
  names: List<Name> = ["ann", "bob", "cy", "dee", "eve", "fay", "gus", "hal"]
  for _ in 0..12 {
    var hall = empty_hall(weeks: 8), tx = Tx.for_test()
    var orders = List.filled_by(8, _ => rng.below(100))
    ids = List.filled_by(8, i => visit(edit hall, [
      "join {names[i]}",
      wording.clause_line(:watch(ranks[rng.below(4)])),
      "adjust {rng.between(-10, 15)}%",
      "empty {if rng.chance(0.8) { "sell" } else { "close" }}",
      "order {orders[i]}",
    ]))

    get_ready(edit hall, ids)
    for week in 1..=8 {
      for i in 1..8 {
        if rng.chance(0.3) {
          orders[i] = rng.below(100)
          hall.obey(edit tx, ids[i], :choose(:order(orders[i])))
        }

        hall.obey(edit tx, ids[0], command.parse("guess {names[i]} order {orders[i]}"))
      }

      get_ready(edit hall, ids)
      seen = ids.map(id => hall.take_outbox(id).text)
      trade = names.map(name => pencils(seen[0], name))
      expect trade.sum(shop => shop.supplied) == trade.sum(shop => shop.bought_in)
      if trade.count(shop => shop.supplied > 0) >= 3 { weeks_with_several_suppliers += 1 }
      if week == 8 { continue }

      guessed = guessed_stocks(overhear(edit hall, ids[0], "guesses", [ids[0]]))
      expect guessed == seen[1..].map(books => pencils_left(books))
      stocks_left += guessed.count(stock => stock > 0)
    }
  }

  expect weeks_with_several_suppliers > 50 and stocks_left > 100
}

// In week 2 only dee sells, and buys all of it in. Bob and cy supply her at the same rising prices,
// so the lots can share the same money out between them for different numbers of pencils.
test "weeks that look the same to ann have the same pencils shipped, and give her the same guesses" {
  var start = Room { game: Game(3) }, rng = random.new(1)
  start.game.add_shop("ann", Rule { order: 0, empty: :close })
  start.game.add_shop("bob", Rule { watch: :shop("cy"), adjust: :cents(100), order: 99 })
  start.game.add_shop("cy", Rule { watch: :shop("bob"), adjust: :cents(100), order: 99 })
  start.game.add_shop("dee", Rule { cap: 1, order: 0, empty: :close })
  start.members["ann"] = Member { session: none, key: "" }
  start.game.start()
  start.run_week(edit rng)
  start.game.choose("dee", :empty(:sell))
  start.guesses.revise(start.game, "ann", "bob", :stock(500))

  var first_seen = Map<Text, (Text, Int)>(), repeats = 0
  for _ in 0..200 {
    var room = copy start
    room.run_week(edit rng)
    week = (room.last_week else panic("a week was run")).value
    shown = report.summary(week, room.runaways)
      + report.history(week)
      + report.own_books(week.stall_of("ann"))
    (guesses, shipped) = (screens.guesses(room, "ann"), week.stall_of("bob").books.shipped)
    if first_seen.has(shown) { repeats += 1 }
    expect first_seen.get_or_insert(shown, (guesses, shipped)) == (guesses, shipped)
  }

  expect repeats > 0
}
