import ./screens

// In week 2 only dee sells, and buys all of it in. Bob and cy supply her at the same rising prices,
// so the lots can share the same money out between them for different numbers of pencils.
test "weeks that look the same to ann have the same pencils shipped, and give her the same guesses" {
  var start = Room { game: Game(3) }, rng = random.new(1)
  start.game.add_shop("ann", Rule { order: 0, empty: :close })
  start.game.add_shop("bob", Rule { watch: :shop("cy"), adjust: :cents(100), order: 99 })
  start.game.add_shop("cy", Rule { watch: :shop("bob"), adjust: :cents(100), order: 99 })
  start.game.add_shop("dee", Rule { cap: 1, order: 0, empty: :close })
  start.members["ann"] = Member { session: none, key: "" }
  start.game.start()
  start.run_week(edit rng)
  start.game.choose("dee", :empty(:sell))
  start.revise_guess("ann", "bob", :stock(500))

  var first_seen = Map<Text, (Text, Int)>(), repeats = 0
  for _ in 0..200 {
    var room = copy start
    room.run_week(edit rng)
    week = (room.last_week else panic("a week was run")).value
    shown = report.summary(week, room.runaways)
      + report.history(week)
      + report.own_books(week.stall_of("ann"))
    (guesses, shipped) = (screens.guesses(room, "ann"), week.stall_of("bob").books.shipped)
    if first_seen.has(shown) { repeats += 1 }
    expect first_seen.get_or_insert(shown, (guesses, shipped)) == (guesses, shipped)
  }

  expect repeats > 0
}
