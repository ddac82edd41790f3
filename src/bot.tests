import server/scenarios
import ./game { Game }
import ./room { Room }
import ./testing/samples { Sketches, week_of }
import ./testing/server { seat, send, with_server }

test "a bot's change is always one that a player could make" (sketches: Sketches, seed: Int) {
  var rng = random.new(seed)
  for stall in week_of(sketches.shops()).trade.stalls {
    expect stall.shop.rule.amended(next_change(stall, edit rng)) is not none
  }
}

test "games among four bots have a mix of calm weeks, runaways and squeezes" {
  var rng = random.new(1), runaways = 0, squeezes = 0, millions = 0
  for _ in 0..25 {
    var room = Room { game: Game(8) }
    for _ in 0..4 { _ = room.add_bot(edit rng) }
    room.game.start()
    while not room.game.is_over() {
      room.run_week(edit rng)
      stalls = (room.last_week else panic("a week was run")).trade.stalls
      if not room.runaways.is_empty() { runaways += 1 }
      if stalls.any(stall => stall.books.paid_to_rivals > stall.books.takings) { squeezes += 1 }
      if stalls.any(stall => stall.shop.price == money.ceiling) { millions += 1 }
    }
  }

  // These are out of 200 weeks.
  expect 40 < runaways < 160 and 10 < squeezes < 100 and 2 < millions < 100
}

test "one player can play a whole game against bots" with scenarios {
  with_server(() => {
    seat(["bot1"])
    expect send("bot1", "bot\n") == "bot2, a computer rival, opens a shop in main.\n"
    expect send("bot1", "bot\n".repeat(7)).count("That market is full") == 1
    expect send("bot1", "ready\nbot\n").contains("Sorry. A game is under way there.")
    seen = send("bot1", "ready\n".repeat(3))
    expect seen.count("=== Week") == 3 and seen.contains("Game over: ")
  })
}

test "bots don't keep a market open once its players have left" with scenarios {
  with_server(() => {
    _ = send("ann", "join ann\nbot\nready\nleave\n")
    expect send("ann", "join ann\n").contains("Shops in the lobby: ann.")
  })
}
