// Compares the runaways of whole games with a plain model of the rules in NOTES.md. The model works
// from the weeks as they were run, and takes nothing from the timeline but its lots.
import random
import ./money { Usd }
import ./pricing
import ./rule { Adjustment, Clause, Rule }
import ./runaway { Direction, Point }
import ./testing/samples { climbers_and_fallers, ranks }
import ./screens

// For each of the game's updates and each seat: its price, and the seat that the trail goes on to.
type Sources = List<List<(Point, Int?)>>

fn sources_in(weeks: [Week], lots: [Name], direction: Direction) -> Sources {
  today = weeks[weeks.size - 1].shops()
  var rows: Sources = [
    weeks[0].boards[0].map(each => (Point { shop: each.name, update: 0, price: each.price }, none)),
  ]

  for week in weeks {
    shops = week.shops()
    for update in 1..=28 {
      before = week.boards[update - 1]
      row = List.filled_by(shops.size, seat => {
        (name, rule) = (shops[seat].name, shops[seat].rule)
        point = Point { shop: name, update: rows.size, price: week.boards[update][seat].price }
        price = pricing.watched_price(rule.watch, name, before) else panic("it has a rival")
        tied = lots.filter(other => {
          other != name and before.any(each => each.name == other and each.price == price)
        })

        rival = if rule.watch is :shop(named) { named } else { tied[0] }
        asked = rule.adjust.apply(price)
        is_forced = if direction is :up { asked < rule.floor.units } else { asked > rule.cap.units }
        is_gone = rule.watch != today[seat].rule.watch or rule.adjust != today[seat].rule.adjust
        (
          point,
          if is_forced or is_gone { none } else { shops.find_where(each => each.name == rival) },
        )
      })

      rows.push(row)
    }
  }

  rows
}

// The latest price comes first.
fn trail_from(sources: Sources, update: Int, seat: Int) -> List<Point> {
  var trail = List<Point>(), next: Int? = seat
  while next is some(at) {
    (point, source) = sources[update - trail.size][at]
    next = source
    trail.push(point)
  }

  trail
}

// Whether the price is further this way than all 28 that its shop set in the week before the last.
fn is_past_week_before(weeks: [Week], end: Point, direction: Direction) -> Bool {
  weeks[weeks.size - 2].boards[1..].all(board => {
    was = pricing.price_on(board, end.shop)
    if direction is :up { end.price > was } else { end.price < was }
  })
}

// Whether the last week's report has to tell of this move, along the trail of its end.
fn is_runaway(weeks: [Week], start: Point, end: Point, direction: Direction) -> Bool {
  (low, high) = if direction is :up { (start, end) } else { (end, start) }
  start.shop == end.shop
    and high.price >= low.price * 2
    and (start.update >= 28 * (weeks.size - 1) or is_past_week_before(weeks, end, direction))
}

// There are few to choose from, so that shops often tie, and often go back to an old clause.
fn mild_clause(kind: Int, rival: Name, edit rng: Rng) -> Clause {
  watches = ranks + [:shop(rival), :shop(rival)]
  adjustments: List<Adjustment> = [
    :percent(-3),
    :percent(-2),
    :cents(-1),
    :cents(3),
    :percent(2),
    :percent(4),
  ]
  match kind {
    0 => :watch(watches[rng.below(6)])
    1 => :adjust(adjustments[rng.below(6)])
    2 => :floor(Usd.units(25 * rng.between(1, 10)))
    3 => :cap(Usd.units(300 * rng.between(1, 20)))
    else => :order(rng.below(100))
  }
}

// `check` is given the room after each week, and all of its weeks so far.
fn after_each_week_of_mild_games(check: fn(Room, [Week])) {
  var rng = random.new(5)
  for _ in 0..60 {
    var room = Room { game: Game(6) }, weeks = List<Week>()
    names: List<Name> = List.filled_by(rng.between(2, 8), i => "s{i}")

    // Neighbors are paired, so that there are often separate circles.
    rivals = List.filled_by(names.size, i => names[if (i ^ 1) < names.size { i ^ 1 } else { 0 }])
    for i, name in names {
      var rule = Rule {}
      for kind in 0..2 {
        rule = rule.amended(mild_clause(kind, rivals[i], edit rng)) else panic("it sets no limit")
      }

      room.game.add_shop(name, rule)
    }

    room.game.start()
    while not room.game.is_over() {
      for i, name in names {
        if rng.chance(0.3) {
          room.game.choose(name, mild_clause(rng.below(5), rivals[i], edit rng))
        }
      }

      room.run_week(edit rng)
      weeks.push((room.last_week else panic("a week was run")).value)
      check(room, weeks)
    }
  }
}

// All of a game's shops drift one way, and now and then one sets a limit that takes their prices
// back, and lifts it in the next round.
fn after_each_week_of_reset_games(check: fn(Room, [Week])) {
  var rng = random.new(6)
  for sign in [1, -1].list().repeat(10) {
    var room = Room { game: Game(8) }, weeks = List<Week>()
    names: List<Name> = List.filled_by(rng.between(2, 4), i => "s{i}")
    for name in names {
      room.game.add_shop(name, Rule { adjust: :percent(sign * rng.between(1, 3)) })
    }

    room.game.start()
    while not room.game.is_over() {
      for name in names {
        limit = Usd.units(100 * rng.between(1, 5))
        clause: Clause = match (sign, rng.chance(0.1)) {
          (1, true) => :cap(limit)
          (1, false) => :cap(1_000_000)
          (_, true) => :floor(limit)
          (_, false) => :floor(0.5)
        }

        room.game.choose(name, clause)
      }

      room.run_week(edit rng)
      weeks.push((room.last_week else panic("a week was run")).value)
      check(room, weeks)
    }
  }
}

fn after_each_week_of_games(check: fn(Room, [Week])) {
  after_each_week_of_mild_games(check)
  after_each_week_of_reset_games(check)
}

fn Room.lots(self) -> List<Name> { (@timeline else panic("a week was run")).lots }

test "every price that runs away, in however many weeks, has a shop on its trail blamed" {
  var slow = 0
  after_each_week_of_games((room, weeks) => {
    opening = 28 * (weeks.size - 1)
    for direction in Direction.all {
      sources = sources_in(weeks, room.lots(), direction)
      blamed = room.runaways
        .filter(each => each.direction == direction)
        .flat_map(each => each.circles.flat_map(circle => circle))
      for update in opening + 1..sources.size {
        for seat in 0..room.game.players.size {
          trail = trail_from(sources, update, seat)
          back = trail.find_last_where(start => is_runaway(weeks, start, trail[0], direction))
            else continue
          expect trail[..back].any(point => blamed.has(point.shop))
          if trail[back].update < opening { slow += 1 }
        }
      }
    }
  })

  expect slow > 1000
}

test "a runaway that's reported did happen, by the clauses that its circles' shops have now" {
  var slow = 0
  after_each_week_of_games((room, weeks) => {
    opening = 28 * (weeks.size - 1)
    expect room.runaways.map(each => (Int(each.direction), each.start.update < opening)).is_sorted()
    for i, Runaway { direction, start, end, circles, .. } in room.runaways {
      seat =
        room.game.players.find_where(each => each.shop.name == end.shop) else panic("it's a shop")
      trail = trail_from(sources_in(weeks, room.lots(), direction), end.update, seat)
      expect end.update > opening and trail[0] == end and trail.has(start)
      expect is_runaway(weeks, start, end, direction) and not circles.is_empty()

      steps = List.filled_by(end.update - start.update, t => (trail[t].shop, trail[t + 1].shop))
      for circle in circles {
        for k, shop in circle { expect steps.has((shop, circle[(k + 1) % circle.size])) }
      }

      if start.update >= opening { continue }
      slow += 1
      for earlier in room.runaways[..i].filter(each => each.direction == direction) {
        shops = earlier.circles.flat_map(circle => circle)
        expect not circles.any(circle => circle.any(shop => shops.has(shop)))
      }
    }
  })

  expect slow > 40
}

// These spirals soon reach a limit, where other shops come to rest beside them.
test "a week in which no price moves has no runaway" {
  var weeks_at_rest = 0
  for seed in 0..100 {
    var room = Room { game: Game(4) }, rng = random.new(seed)
    for shop in climbers_and_fallers(seed) { room.game.add_shop(shop.name, shop.rule) }
    room.game.start()
    while not room.game.is_over() {
      room.run_week(edit rng)
      boards = (room.last_week else panic("a week was run")).boards
      if boards.any(board => board != boards[0]) { continue }
      weeks_at_rest += 1
      expect room.runaways == []
    }
  }

  expect weeks_at_rest > 100
}

// In week 2 only dee sells, and buys all of it in. Bob and cy supply her at the same rising prices,
// so the lots can share the same money out between them for different numbers of pencils.
test "weeks that look the same to ann have the same pencils shipped, and give her the same guesses" {
  var start = Room { game: Game(3) }, rng = random.new(1)
  start.game.add_shop("ann", Rule { order: 0, empty: :close })
  start.game.add_shop("bob", Rule { watch: :shop("cy"), adjust: :cents(100), order: 99 })
  start.game.add_shop("cy", Rule { watch: :shop("bob"), adjust: :cents(100), order: 99 })
  start.game.add_shop("dee", Rule { cap: 1, order: 0, empty: :close })
  start.members["ann"] = Member { session: none, key: "" }
  start.game.start()
  start.run_week(edit rng)
  start.game.choose("dee", :empty(:sell))
  start.revise_guess("ann", "bob", :stock(500))

  var first_seen = Map<Text, (Text, Int)>(), repeats = 0
  for _ in 0..200 {
    var room = copy start
    room.run_week(edit rng)
    week = (room.last_week else panic("a week was run")).value
    shown = report.summary(week, room.runaways)
      + report.history(week)
      + report.own_books(week.stall_of("ann"))
    (guesses, shipped) = (screens.guesses(room, "ann"), week.stall_of("bob").books.shipped)
    if first_seen.has(shown) { repeats += 1 }
    expect first_seen.get_or_insert(shown, (guesses, shipped)) == (guesses, shipped)
  }

  expect repeats > 0
}
