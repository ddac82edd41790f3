// Runaways over whole games, and above all the slow ones. Worked examples come first, and then
// drawn games that are compared with the model in testing/trails. runaway.tests has those of one
// week.
import random { Rng }
import shared_state { Tx }
import ./command
import ./game { Game, Weeks }
import ./hall { empty_hall }
import ./money { Usd }
import ./name { Name }
import ./room { Room }
import ./rule { Adjustment, Clause, Rule }
import ./runaway { Direction, Runaway }
import ./testing/halls { get_ready, visit }
import ./testing/reports { row, runaways_in }
import ./testing/samples { climbers_and_fallers, ranks }
import ./testing/trails { is_runaway, sources_in, trail_from }
import ./week { Week }

const calm = "No runaway this week."

// Ann and bob reach the ceiling in week 1, and cy comes to rest just below it.
const at_the_ceiling: List<Text> = [
  "join bob; watch dearest; adjust +100%",
  "join ann; watch dearest; adjust +100%",
  "join cy; watch dearest; adjust -5%; floor 5",
]

// A line that a player types in a round. Players are numbered from 0, in the order that they
// joined.
data Turn { round: Int, player: Int, line: Text }

// Plays a game, and returns what the first player is sent in each round, with its week's report.
// Each player types their own lines in the lobby.
fn reports_by_week(weeks: Weeks, players: [Text], turns: [Turn] = []) -> List<Text> {
  var hall = empty_hall(weeks), tx = Tx.for_test()
  ids = players.map(lines => visit(edit hall, lines.split_text("; ").list()))
  get_ready(edit hall, ids)
  var reports = List<Text>()
  for round in 1..=weeks {
    for id in ids { _ = hall.take_outbox(id) }
    for turn in turns {
      if turn.round == round {
        hall.obey(edit tx, ids[turn.player], command.parse(turn.line))
      }
    }

    get_ready(edit hall, ids)
    reports.push(hall.take_outbox(ids[0]).text)
  }

  reports
}

// A report may name either of two shops that have the same prices, so this makes it ann.
fn ann_and_bob(weeks: Weeks, clauses: Str, turns: [Turn] = []) -> List<Text> {
  reports_by_week(weeks, ["join ann; {clauses}", "join bob; {clauses}"], turns)
    .map(seen => runaways_in(seen).replace("bob's price went", "ann's price went"))
}

fn both_charge(phrase: Str) -> Text {
  "\n  Driven by the circle ann -> bob -> ann:\n    ann charges {phrase}\n    bob charges {phrase}"
}

// Both shops have the adjustment. Ann sets a limit in round 4, and lifts it in round 5.
fn reset_in_round_4(adjust: Str, limit: Text, lifted: Text) -> List<Text> {
  turns = [Turn { round: 4, player: 0, line: limit }, Turn { round: 5, player: 0, line: lifted }]
  reports_by_week(8, ["join ann; adjust {adjust}", "join bob; adjust {adjust}"], turns)
}

fn anns_closing_price(seen: Str) -> Text { row(seen, "Sun")[0] }

// Whether the report has just one runaway, of ann and bob's circle, from one of these in week 4.
fn restarts_from(told: Str, direction: Str, anns: Str, bobs: Str, phrase: Str) -> Bool {
  headline = told.lines()[0]
  told == "{headline}{both_charge(phrase)}"
    and headline.contains(" of week 4 to ")
    and (headline.starts_with("RUNAWAY {direction}: ann's price went from {anns} on ")
      or headline.starts_with("RUNAWAY {direction}: bob's price went from {bobs} on "))
}

// There are few to choose from, so that shops often tie, and often go back to an old clause.
fn mild_clause(kind: Int, rival: Name, edit rng: Rng) -> Clause {
  watches = ranks + [:shop(rival), :shop(rival)]
  adjustments: List<Adjustment> = [
    :percent(-3),
    :percent(-2),
    :cents(-1),
    :cents(3),
    :percent(2),
    :percent(4),
  ]
  match kind {
    0 => :watch(watches[rng.below(6)])
    1 => :adjust(adjustments[rng.below(6)])
    2 => :floor(Usd.units(25 * rng.between(1, 10)))
    3 => :cap(Usd.units(300 * rng.between(1, 20)))
    else => :order(rng.below(100))
  }
}

// `check` is given the room after each week, and all of its weeks so far.
fn after_each_week_of_mild_games(check: fn(Room, [Week])) {
  var rng = random.new(5)
  for _ in 0..60 {
    var room = Room { game: Game(6) }, weeks = List<Week>()
    names: List<Name> = List.filled_by(rng.between(2, 8), i => "s{i}")

    // Neighbors are paired, so that there are often separate circles.
    rivals = List.filled_by(names.size, i => names[if (i ^ 1) < names.size { i ^ 1 } else { 0 }])
    for i, name in names {
      var rule = Rule {}
      for kind in 0..2 {
        rule = rule.amended(mild_clause(kind, rivals[i], edit rng)) else panic("it sets no limit")
      }

      room.game.add_shop(name, rule)
    }

    room.game.start()
    while not room.game.is_over() {
      for i, name in names {
        if rng.chance(0.3) {
          room.game.choose(name, mild_clause(rng.below(5), rivals[i], edit rng))
        }
      }

      room.run_week(edit rng)
      weeks.push((room.last_week else panic("a week was run")).value)
      check(room, weeks)
    }
  }
}

// All of a game's shops drift one way, and now and then one sets a limit that takes their prices
// back, and lifts it in the next round.
fn after_each_week_of_reset_games(check: fn(Room, [Week])) {
  var rng = random.new(6)
  for sign in [1, -1].list().repeat(10) {
    var room = Room { game: Game(8) }, weeks = List<Week>()
    names: List<Name> = List.filled_by(rng.between(2, 4), i => "s{i}")
    for name in names {
      room.game.add_shop(name, Rule { adjust: :percent(sign * rng.between(1, 3)) })
    }

    room.game.start()
    while not room.game.is_over() {
      for name in names {
        limit = Usd.units(100 * rng.between(1, 5))
        clause: Clause = match (sign, rng.chance(0.1)) {
          (1, true) => :cap(limit)
          (1, false) => :cap(1_000_000)
          (_, true) => :floor(limit)
          (_, false) => :floor(0.5)
        }

        room.game.choose(name, clause)
      }

      room.run_week(edit rng)
      weeks.push((room.last_week else panic("a week was run")).value)
      check(room, weeks)
    }
  }
}

fn after_each_week_of_games(check: fn(Room, [Week])) {
  after_each_week_of_mild_games(check)
  after_each_week_of_reset_games(check)
}

fn Room.lots(self) -> List<Name> { (@timeline else panic("a week was run")).lots }

test "a slow spiral is reported until it rests at a cap, whatever other clauses change" {
  start = "RUNAWAY UP: ann's price went from $2.00 on Mon of week 1"
  circle = both_charge("the dearest rival's price +2%")
  bobs_change = Turn { round: 2, player: 1, line: "order 10" }
  expect ann_and_bob(4, "watch dearest; adjust +2%; cap 8", [bobs_change])
    == [calm, "{start} to $6.05 on Sun.{circle}", "{start} to $8.00 on Thu.{circle}", calm]
}

test "a slow fall is reported until it rests at a floor" {
  falls = ["$0.88 on Sun", "$0.60 on Sun", "$0.50 on Wed"].list().map(end => {
    "RUNAWAY DOWN: ann's price went from $2.00 on Mon of week 1 to {end}."
      + both_charge("the cheapest rival's price -1c")
  })

  expect ann_and_bob(8, "adjust -1c")
    == [calm, calm, calm, falls[0], falls[1], falls[2], calm, calm]
}

test "a spiral that reaches its cap in a week's last update isn't reported again" {
  told = ann_and_bob(8, "watch dearest; adjust +2%; cap 6.05")
  expect told[1].contains("from $2.00 on Mon of week 1 to $6.05 on Sun.")
  expect told[2..] == List.filled(6, "{calm}")
}

test "a slow spiral is traced no further than a price set by an adjustment that has gone" {
  bobs_change = Turn { round: 2, player: 1, line: "adjust +1%" }
  expect ann_and_bob(3, "watch dearest; adjust +2%", [bobs_change]) == [
    calm,
    calm,
    """
      RUNAWAY UP: ann's price went from $3.47 on Sun of week 1 to $8.02 on Sun.
        Driven by the circle ann -> bob -> ann:
          ann charges the dearest rival's price +2%
          bob charges the dearest rival's price +1%
      """,
  ]
}

// With one rival, every watch gives the same price, but the trail stops all the same.
test "a slow spiral is traced no further than a price set by a watch that has gone" {
  players: List<Text> = ["join ann; adjust +2%", "join bob; adjust +2%"]
  reports = reports_by_week(4, players, [
    Turn { round: 2, player: 0, line: "watch dearest" },
    Turn { round: 3, player: 0, line: "watch cheapest" },
  ])

  for i, price in ["$3.47", "$6.05", "$10.53", "$18.33"] {
    expect row(reports[i], "Sun") == [price, price]
  }

  spiral = "RUNAWAY UP: ann's price went from $5.93 on Sun of week 2 to $17.97 on Sun."
    + both_charge("the cheapest rival's price +2%")
  expect reports.map(seen => runaways_in(seen)) == [calm, calm, calm, spiral]
}

test "a slow rise that starts again after a cap is named, below its old height" {
  reports = reset_in_round_4("+2%", "cap 1", "cap 1000000")
  expect reports[3..].map(seen => anns_closing_price(seen))
    == ["$1.00", "$1.71", "$2.99", "$5.20", "$9.04"]
  told = reports.map(seen => runaways_in(seen))
  expect told[0] == calm and told[4] == calm
  expect told[1].contains("from $2.00 on Mon of week 1 to $6.05 on Sun.")
  expect told[2].contains("from $2.00 on Mon of week 1 to $10.53 on Sun.")
  expect told[3].starts_with(
    "RUNAWAY UP: bob's price went from $2.04 on Mon of week 1 to $10.74 on Mon."
  )
  for each in told[5..] {
    expect restarts_from(each, "UP", "$1.00", "$1.02", "the cheapest rival's price +2%")
  }
}

test "a slow fall that starts again after a floor is named, above its old depth" {
  reports = reset_in_round_4("-2%", "floor 5", "floor 0.50")
  expect reports[3..].map(seen => anns_closing_price(seen))
    == ["$5.00", "$2.84", "$1.62", "$0.93", "$0.56"]
  told = reports.map(seen => runaways_in(seen))
  expect told[3] == calm and told[4] == calm
  for each in told[5..] {
    expect restarts_from(each, "DOWN", "$5.00", "$4.90", "the cheapest rival's price -2%")
  }
}

// The trails depend on each game's draw, so this test and the next two play many games.
test "a price that rests below a spiral at the ceiling is no runaway" {
  for _ in 0..10 {
    reports = reports_by_week(8, at_the_ceiling)
    expect runaways_in(reports[0]).starts_with("RUNAWAY UP: ")
    expect runaways_in(reports[0]).contains("Driven by the circle ann -> bob -> ann:")
    expect row(reports[0], "Sun") == ["$1,000,000.00", "$1,000,000.00", "$950,000.00"]
    for seen in reports[1..] { expect runaways_in(seen) == calm }
  }
}

test "a rival's cap doesn't give away the rule of a shop whose price is at rest" {
  turns = [
    Turn { round: 3, player: 1, line: "cap 100" },
    Turn { round: 8, player: 0, line: "guesses" },
  ]
  for _ in 0..10 {
    reports = reports_by_week(8, at_the_ceiling, turns)
    expect reports[7].contains("\ncy: watch cheapest; adjust +0%; ")
    for seen in reports[1..] { expect runaways_in(seen) == calm }
  }
}

test "a price that rests above a spiral at the floor is no runaway" {
  players: List<Text> = ["join ann; adjust -10%", "join bob; adjust -10%", "join cy; adjust +10%"]
  for _ in 0..10 {
    reports = reports_by_week(8, players)
    expect runaways_in(reports[0]).starts_with("RUNAWAY DOWN: ")
    expect row(reports[0], "Sun") == ["$0.50", "$0.50", "$0.55"]
    for seen in reports[1..] { expect runaways_in(seen) == calm }
  }
}

test "a runaway within a week isn't told again as a slow one" {
  expect ann_and_bob(2, "watch dearest; adjust +10%")[1]
    == "RUNAWAY UP: ann's price went from $28.84 on Mon to $415.89 on Sun."
      + both_charge("the dearest rival's price +10%")
}

test "of shops that outbid one another alike, the same two are blamed in every week" {
  var hall = empty_hall(weeks: 6)
  ids = List.filled_by(8, i => visit(edit hall, ["join s{i}", "watch dearest", "adjust +5%"]))
  for _ in 0..=6 { get_ready(edit hall, ids) }

  seen = hall.take_outbox(ids[0]).text
  circles = seen.lines().filter(line => line.contains("Driven by the circle"))
  expect circles.size == 6 and Set.of(circles).size == 1
}

test "eight shops that creep up by a cent for a year have one circle named, and always the same" {
  players: List<Text> = List.filled_by(8, i => "join s{i}; watch dearest; adjust +1c")
  told = reports_by_week(52, players).map(seen => runaways_in(seen))
  expect told[..7].all(each => each == calm)
  expect told[7].contains("from $2.00 on Mon of week 1 to $4.24 on Sun.")
  expect told[51].contains("from $2.00 on Mon of week 1 to $16.56 on Sun.")
  for each in told[7..] {
    expect each.lines().size == 4 and each.lines()[1..] == told[7].lines()[1..]
  }
}

test "every price that runs away, in however many weeks, has a shop on its trail blamed" {
  var slow = 0
  after_each_week_of_games((room, weeks) => {
    opening = 28 * (weeks.size - 1)
    for direction in Direction.all {
      sources = sources_in(weeks, room.lots(), direction)
      blamed = room.runaways
        .filter(each => each.direction == direction)
        .flat_map(each => each.circles.flat_map(circle => circle))
      for update in opening + 1..sources.size {
        for position in 0..room.game.players.size {
          trail = trail_from(sources, update, position)
          back = trail.find_last_where(start => is_runaway(weeks, start, trail[0], direction))
            else continue
          expect trail[..back].any(point => blamed.has(point.shop))
          if trail[back].update < opening { slow += 1 }
        }
      }
    }
  })

  expect slow > 1000
}

test "a runaway that's reported did happen, by the clauses that its circles' shops have now" {
  var slow = 0
  after_each_week_of_games((room, weeks) => {
    opening = 28 * (weeks.size - 1)
    expect room.runaways.map(each => (Int(each.direction), each.start.update < opening)).is_sorted()
    for i, Runaway { direction, start, end, circles, .. } in room.runaways {
      position =
        room.game.players.find_where(each => each.shop.name == end.shop) else panic("it's a shop")
      trail = trail_from(sources_in(weeks, room.lots(), direction), end.update, position)
      expect end.update > opening and trail[0] == end and trail.has(start)
      expect is_runaway(weeks, start, end, direction) and not circles.is_empty()

      steps = List.filled_by(end.update - start.update, t => (trail[t].shop, trail[t + 1].shop))
      for circle in circles {
        for k, shop in circle { expect steps.has((shop, circle[(k + 1) % circle.size])) }
      }

      if start.update >= opening { continue }
      slow += 1
      for earlier in room.runaways[..i].filter(each => each.direction == direction) {
        shops = earlier.circles.flat_map(circle => circle)
        expect not circles.any(circle => circle.any(shop => shops.has(shop)))
      }
    }
  })

  expect slow > 40
}

// These spirals soon reach a limit, where other shops come to rest beside them.
test "a week in which no price moves has no runaway" {
  var weeks_at_rest = 0
  for seed in 0..100 {
    var room = Room { game: Game(4) }, rng = random.new(seed)
    for shop in climbers_and_fallers(seed) { room.game.add_shop(shop.name, shop.rule) }
    room.game.start()
    while not room.game.is_over() {
      room.run_week(edit rng)
      boards = (room.last_week else panic("a week was run")).boards
      if boards.any(board => board != boards[0]) { continue }
      weeks_at_rest += 1
      expect room.runaways == []
    }
  }

  expect weeks_at_rest > 100
}
