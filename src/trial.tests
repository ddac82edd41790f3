import ./game { Game }
import ./testing/samples { Sketches, climbers_and_fallers, lookalikes }

fn room_of(shops: [Shop]) -> Room {
  var room = Room { game: Game(3) }
  for shop in shops { room.game.add_shop(shop.name, shop.rule) }
  room.game.start()
  room
}

// Has s0 guess each rival's coming rule, a clause at a time as a player would.
fn Room.guess_right(edit self) {
  for rival in copy @game.players {
    if rival.shop.name == "s0" { continue }
    Rule { watch, adjust, floor, cap, .. } = rival.next_rule()
    clauses: List<Clause> = [:floor(0.01), :cap(cap), :floor(floor), :watch(watch), :adjust(adjust)]
    for clause in clauses { @revise_guess("s0", rival.shop.name, :clause(clause)) }
  }
}

// The parts of a report, which are its prices, its trade, its runaways and so on.
fn parts(text: Str) -> List<Str> { text.split_text("\n\n").list() }

test "with the right guesses, a trial has the real week's prices, in every round" (
  sketches: Sketches,
  changes: [(u8, Clause); 3],
  lots: Int,
) {
  var room = room_of(sketches.shops()), rng = random.new(lots)
  for (seat, clause) in changes {
    name = copy room.game.players[Int(seat) % room.game.players.size].shop.name
    room.game.choose(name, clause) catch _ {}
    room.guess_right()
    tried = answer(room, "s0", none)
    room.run_week(edit rng)
    real = report.summary((room.last_week else panic("a week was run")).value, room.runaways)
    expect parts(tried)[0].ends_with("===\n{parts(real)[0]}")
  }
}

test "a trial reads the same however the shops are seated" (drawn: Int) {
  shops = if drawn % 2 == 0 { lookalikes(drawn) } else { climbers_and_fallers(drawn) }
  var reseated = copy shops, rng = random.new(drawn)
  rng.shuffle(edit reseated)
  (a, b) = (account_of(run(shops), "s0", 1), account_of(run(reseated), "s0", 1))
  expect parts(a)[1].lines().sorted() == parts(b)[1].lines().sorted()
  expect parts(a)[2..] == parts(b)[2..]
}

// Nobody runs out, and ann's price is $2 throughout, so only other customers could alter her sales.
test "two changes are tried on the same customers, in any week" {
  var room = room_of([Shop { name: "ann" }, Shop { name: "bob" }]), rng = random.new(each(1, 2))
  room.revise_guess("ann", "bob", :stock(9999))
  first = parts(answer(room, "ann", :order(99)))[1].lines()
  for _ in 0..each(0, 2) { room.run_week(edit rng) }
  other = parts(answer(room, "ann", :order(98)))[1].lines()
  expect other[1].words().get(1) == first[1].words().get(1)
  expect other[2].words().list() == first[2].words().list()
}
