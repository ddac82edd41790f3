fn lobby_of(names: [Name]) -> Game {
  var game = Game.new(2)
  for name in names { game.add_shop(name) }
  game
}

fn game_of(names: [Name]) -> Game {
  var game = lobby_of(names)
  game.start()
  game
}

fn Game.play_week(edit self) -> ignorable Week {
  var rng = random.new(@weeks_run)
  @run_week(edit rng)
}

test "a game takes two to eight shops with different names, until it starts" {
  var game = lobby_of(["s0"])
  expect not game.can_start()
  expect game.add_shop("s0") fails :name_taken
  for i in 1..8 { game.add_shop("s{i}") }
  expect game.add_shop("s8") fails :market_full
  game.remove_shop("s3")
  game.start()
  expect game.add_shop("s8") fails :game_under_way
}

test "in the lobby, any number of clauses can be written" {
  var game = lobby_of(["ann", "bob"])
  game.choose("ann", :watch(:dearest))
  game.choose("ann", :cap(0.9))
  expect game.choose("ann", :floor(1)) fails :floor_above_cap
  expect game.choose("ann", :watch(:shop("bob"))) fails :rivals_unsettled
  expect game.player("ann").shop.rule == Rule { watch: :dearest, cap: 0.9 }
}

test "in a round, only the last choice counts, and only for that round" {
  var game = game_of(["ann", "bob"])
  game.choose("ann", :order(5))
  game.choose("ann", :watch(:shop("bob")))
  expect game.choose("ann", :watch(:shop(each("ann", "cy")))) fails :no_such_rival
  game.choose("bob", :order(5))
  game.withdraw_change("bob")
  game.play_week()
  expect game.players.map(player => player.shop.rule) == [Rule { watch: :shop("bob") }, Rule {}]
  expect game.players.all(player => player.change is none)
}

test "a floor is checked against the cap in force, and not one that it replaces as the choice" {
  var game = lobby_of(["ann", "bob"])
  game.choose("ann", :cap(1))
  game.start()
  game.choose("ann", :cap(9))
  expect game.choose("ann", :floor(2)) fails :floor_above_cap
}

test "prices and profits carry over, until the last week" {
  var game = game_of(["ann", "bob"])
  game.choose("ann", :adjust(:cents(1)))
  first = game.play_week()
  expect not game.is_over()
  second = game.play_week()
  expect game.is_over()
  expect second.boards[0] == first.boards[28] and second.boards[0][0].price == 2.14
  expect game.players[1].profit
    == first.trade.stalls[1].books.profit() + second.trade.stalls[1].books.profit()
}

test "a shop scores a point for each rival that it out-earned, and none for a tie" {
  var game = game_of(["cy", "bob", "ann"])
  game.choose("cy", :order(0))
  game.play_week()  // At $2, everyone sells out, and cy makes nothing on what it buys in.
  expect game.players.map(player => player.points) == [0, 1, 1]
  expect game.leaders() == ["ann", "bob"]
}

test "points come before profit in the standings, and profit breaks a tie" {
  players: List<Player> = [
    Player { shop: Shop { name: "ann" }, points: 1, profit: 1_000_000 },
    Player { shop: Shop { name: "bob" }, points: 2, profit: -5 },
    Player { shop: Shop { name: "cy" }, points: 2, profit: 3 },
  ]
  game = Game { length: 1, players }
  expect game.standings().map(score => score.name) == ["cy", "bob", "ann"]
  expect game.leaders() == ["cy"]
}

test "a change of any clause applies in the week that follows" {
  var game = lobby_of(["ann", "bob"])
  game.choose("ann", :empty(:close))
  game.start()
  was = game.player("ann").shop.rule
  changes: List<(Clause, Rule)> = [
    (:watch(:shop("bob")), Rule { ..was, watch: :shop("bob") }),
    (:adjust(:cents(0)), Rule { ..was, adjust: :cents(0) }),
    (:floor(5), Rule { ..was, floor: 5 }),
    (:cap(0.5), Rule { ..was, cap: 0.5 }),
    (:order(0), Rule { ..was, order: 0 }),
    (:empty(:sell), Rule { ..was, empty: :sell }),
  ]
  (clause, expected) = changes[each(0..6)]
  game.choose("ann", clause)
  expect game.play_week().trade.stalls[0].shop.rule == expected
  expect game.player("ann").shop.rule == expected
}
