// The runaways of a single week. slow_runaway.tests has those of whole games.
import random
import ./money { Usd }
import ./rule { Percent, Watch }
import ./testing/samples { Sketches, climbers_and_fallers, ranks, timeline_of, week_of }
import ./week { Week }

fn shop_with(name: Name, watch: Watch, percent: Percent) -> Shop {
  Shop { name, rule: Rule { watch, adjust: :percent(percent), floor: 0.01 } }
}

// As in "up ann bob". The seed decides the lots.
fn blamed(shops: [Shop], seed: Int = 1) -> List<Text> {
  find(timeline_of(shops, seed)).flat_map(runaway => {
    runaway.circles.map(circle => "{runaway.direction.name} {circle.join(" ")}")
  })
}

// Two shops that watch each other, and start at the same price.
fn pair(price: Price, rule: Rule) -> List<Shop> {
  [Shop { name: "ann", rule, price }, Shop { name: "bob", rule, price }]
}

// What README.md calls a runaway, in a week of shops that watch by name, so that shop `i` always
// takes its price from `rivals[i]`.
fn ran_away(timeline: Timeline, rivals: [Int], shop: Int, direction: Direction) -> Bool {
  for end in 1..=28 {
    var at = shop
    for update in reverse 0..end {
      rule = timeline.weeks[0][at].rule
      at = rivals[at]
      asked = rule.adjust.apply(timeline.boards[update][at].price)
      if direction is :up and asked < rule.floor.units { break }
      if direction is :down and asked > rule.cap.units { break }
      if at != shop { continue }
      (was, now) = (timeline.boards[update][shop].price, timeline.boards[end][shop].price)
      has_moved = if direction is :up { now >= was * 2 } else { now * 2 <= was }
      if has_moved { return true }
    }
  }

  false
}

// The rival's price that this one was worked out from, by the rules in NOTES.md.
fn source_of(timeline: Timeline, point: Point) -> Point {
  board = timeline.boards[point.update - 1]
  watch = rule_of(timeline.weeks[0], point.shop).watch
  price = pricing.watched_price(watch, point.shop, board) else panic("it has a rival")
  tied = timeline.lots.filter(name => name != point.shop and pricing.price_on(board, name) == price)
  Point { shop: if watch is :shop(name) { name } else { tied[0] }, update: point.update - 1, price }
}

fn has_arrow(circle: Circle, shop: Name, rival: Name) -> Bool {
  circle.find(shop) is some(i) and circle[(i + 1) % circle.size] == rival
}

// Whether this price goes back to one of the same shop's that was half of it or less, or going
// down, double or more.
fn has_come_round(timeline: Timeline, end: Point, direction: Direction) -> Bool {
  var point = copy end
  while point.update > 0 {
    rule = copy rule_of(timeline.weeks[0], point.shop)
    point = source_of(timeline, point)
    asked = rule.adjust.apply(point.price)
    if direction is :up and asked < rule.floor.units { return false }
    if direction is :down and asked > rule.cap.units { return false }
    (low, high) = if direction is :up { (point, end) } else { (end, point) }
    if point.shop == end.shop and high.price >= low.price * 2 { return true }
  }

  false
}

test "two shops that outbid each other are blamed, and a shop that only follows isn't" {
  shops = [
    shop_with("ann", :dearest, 10),
    shop_with("bob", :dearest, 10),
    shop_with("cy", :cheapest, 0),
  ]
  expect blamed(shops, each(0..12)) == ["up ann bob"]
}

test "of three shops that outbid one another alike, the one with the last lot is never blamed" {
  names: List<Name> = ["ann", "bob", "cy"]
  var spared = Set<Name>()
  for seed in 0..20 {
    timeline = timeline_of(names.map(name => shop_with(name, :dearest, 10)), seed)
    expect find(timeline).flat_map(runaway => runaway.circles) == [timeline.lots[..2].sorted()]
    spared.add(timeline.lots[2])
  }

  expect spared == Set.of(names)
}

test "a runaway is told from its start until it first reaches the ceiling" {
  [runaway] = find(timeline_of([shop_with("ann", :dearest, 100), shop_with("bob", :dearest, 100)]))
    else panic("there's one runaway")
  expect (runaway.start.update, runaway.start.price) == (0, 2)
  expect (runaway.end.update, runaway.end.price) == (20, 1_000_000)
}

test "a circle is given in the order that its shops watch one another" {
  shops = [
    shop_with("cy", :shop("bob"), 30),
    shop_with("bob", :shop("ann"), -5),
    shop_with("ann", :shop("cy"), 0),
  ]
  expect blamed(shops) == ["up ann cy bob"]
}

test "separate circles are each named, whether they rise or fall" {
  shops = [
    shop_with("a", :shop("b"), 10),
    shop_with("b", :shop("a"), 0),
    shop_with("c", :shop("d"), -10),
    shop_with("d", :shop("c"), 0),
    shop_with("e", :shop("f"), 20),
    shop_with("f", :shop("e"), 0),
  ]
  expect blamed(shops) == ["up e f", "up a b", "down c d"]
}

test "separate circles are each named, when their shops watch by rank" {
  shops = [
    Shop { name: "ann", rule: Rule { watch: :second_cheapest, adjust: :percent(30) } },
    Shop { name: "bob", rule: Rule { watch: :dearest, adjust: :percent(100) } },
    Shop { name: "cy", rule: Rule { watch: :cheapest, adjust: :percent(80) } },
    Shop { name: "dee", rule: Rule { watch: :dearest, adjust: :percent(20) } },
  ]
  seed = each(0..48)
  expect find(timeline_of(shops, seed)).size == 2
  expect blamed(shops, seed) == ["up bob dee", "up ann cy"]
}

// Bob and cy take each other from $2 to $7. Ann only comes into it for the last few cents.
test "a runaway isn't put down to a circle that had only a small part in it" {
  shops = [
    Shop { name: "ann", rule: Rule { watch: :second_cheapest, adjust: :percent(50), cap: 7 } },
    shop_with("bob", :cheapest, 10),
    Shop { name: "cy", rule: Rule { watch: :second_dearest, adjust: :cents(4) } },
  ]
  found = find(timeline_of(shops, each(0..12)))
  expect not found.is_empty()
  for runaway in found { expect runaway.circles.has(["bob", "cy"]) }
}

test "a spiral is a runaway even if its ranks change too fast for any circle to repeat" {
  shops = [
    Shop { ..shop_with("ann", :second_cheapest, 100), price: 137_134.10 },
    Shop { ..shop_with("bob", :second_dearest, 10), price: 150_847.53 },
    Shop { ..shop_with("cy", :cheapest, 100), price: 150_855.72 },
    Shop { ..shop_with("dan", :second_cheapest, 90), price: 157_644.27 },
  ]
  timeline = timeline_of(shops, each(0..24))
  expect timeline.boards[5].all(listing => listing.price == 1_000_000)
  expect find(timeline).any(runaway => runaway.direction is :up)
}

test "rules that cancel out, or only drift, are no runaway" {
  (first, second) = each((0, 0), (100, -50), (25, -20), (1, 1))
  expect blamed([shop_with("ann", :dearest, first), shop_with("bob", :dearest, second)]) == []
}

test "a jump that a floor or a cap forces is no runaway" {
  rule = each(Rule { floor: 5 }, Rule { cap: 0.5 })
  expect blamed([Shop { name: "ann", rule }, shop_with("bob", :cheapest, 0)]) == []
}

test "exactly double, or half, is a runaway, and a cent short of it isn't" {
  expect blamed(pair(2, Rule { adjust: :percent(10), cap: 4 })) == ["up ann bob"]
  expect blamed(pair(2, Rule { adjust: :percent(10), cap: 3.99 })) == []
  expect blamed(pair(2, Rule { adjust: :percent(-10), floor: 1 })) == ["down ann bob"]
  expect blamed(pair(2, Rule { adjust: :percent(-10), floor: 1.01 })) == []
}

test "sitting at the ceiling is no runaway" {
  expect blamed(pair(1_000_000, Rule { adjust: :percent(100) })) == []
}

test "a spiral that doubles a price is a runaway, even if a cap stops it at once" {
  expect blamed(pair(2, Rule { adjust: :percent(100), cap: 4 })) == ["up ann bob"]
}

test "a price has to come back round to its shop, and once is enough" {
  shops = pair(2, Rule { adjust: :percent(100) })
  week = week_of(shops)
  var rng = random.new(1)
  expect find(Timeline(Week { ..week, boards: copy week.boards[..=1] }, edit rng)) == []
  expect find(Timeline(Week { ..week, boards: copy week.boards[..=2] }, edit rng)).size == 1
}

// The rules are mild, so that many prices only just double, or only just don't.
test "shops that watch by name are blamed just when their circle's price ran away" {
  var rng = random.new(3), runaways = 0
  for seed in 0..300 {
    count = rng.between(2, 8)
    rivals = List.filled_by(count, i => (i + rng.between(1, count - 1)) % count)
    shops = List.filled_by(count, i => {
      rule = Rule {
        watch: :shop("s{rivals[i]}"),
        adjust: :percent(rng.between(-12, 12)),
        floor: Usd.units(rng.between(1, 200)),
        cap: Usd.units(rng.between(200, 1500)),
      }

      Shop { name: "s{i}", rule, price: Usd.units(rng.between(50, 600)) }
    })

    timeline = timeline_of(shops, seed)
    found = find(timeline)
    runaways += found.size
    for direction in Direction.all {
      var expected = Set<Name>()
      for i in 0..count {
        if not ran_away(timeline, rivals, i, direction) { continue }
        var at = i
        while expected.add(shops[at].name) { at = rivals[at] }
      }

      circles = found.filter(each => each.direction == direction).flat_map(each => each.circles)
      expect circles.flat_map(circle => circle).sorted() == expected.keys().sorted()
    }
  }

  expect runaways > 100
}

test "each shop in a blamed circle did take its price from the next" (sketches: Sketches) {
  shops = sketches.shops()
  timeline = timeline_of(shops)
  for runaway in find(timeline) {
    (low, high) = if runaway.direction is :up {
      (runaway.start, runaway.end)
    } else {
      (runaway.end, runaway.start)
    }

    expect high.price >= low.price * 2

    for circle in runaway.circles {
      expect circle.size >= 2 and Set.of(circle).size == circle.size
      for i, name in circle {
        own = shops.find_where(shop => shop.name == name) else panic("that's a shop")
        rival = circle[(i + 1) % circle.size]
        var times = 0
        for update in runaway.start.update..runaway.end.update {
          board = timeline.boards[update]
          if pricing.watched_price(shops[own].rule.watch, name, board)
              == pricing.price_on(board, rival) {
            times += 1
          }
        }

        expect times >= if runaway.is_steady { 2 } else { 1 }
      }
    }
  }
}

// Generated caps are mostly low, and would stop most spirals, so these shops have none.
test "prices never rise a hundredfold without a circle being named" (sketches: Sketches) {
  shops = sketches.shops().map(shop => {
    Shop { ..shop, rule: Rule { ..shop.rule, cap: 1_000_000 }, price: 5 }
  })

  timeline = timeline_of(shops)
  if timeline.boards[28].all(listing => listing.price >= 500) {
    expect find(timeline).any(runaway => runaway.direction is :up)
  }
}

// Generated rules seldom spiral, so these are drawn to, often through ranks that keep changing.
test "in unruly markets, every hundredfold move has a circle named for it" {
  var rng = random.new(7), moves = 0
  for seed in 0..300 {
    shops = List.filled_by(rng.between(2, 8), i => {
      Shop { ..shop_with("s{i}", ranks[rng.below(4)], rng.between(-50, 100)), price: 1000 }
    })

    timeline = timeline_of(shops, seed)
    directions = find(timeline).map(runaway => runaway.direction)
    for listing in timeline.boards[28] {
      if listing.price >= 100_000 { expect directions.has(:up) }
      if listing.price <= 10 { expect directions.has(:down) }
      if not (10 < listing.price < 100_000) { moves += 1 }
    }
  }

  expect moves > 500
}

test "the circles named for a runaway did enough, between them, to double or halve its price" {
  var runaways = 0
  for seed in 0..400 {
    timeline = timeline_of(climbers_and_fallers(seed), seed)
    for runaway in find(timeline) {
      runaways += 1
      var point = copy runaway.end, pushed = 1.0
      while point.update > runaway.start.update {
        source = source_of(timeline, point)
        rise = F64(point.price.units) / F64(source.price.units)
        if runaway.circles.any(circle => has_arrow(circle, point.shop, source.shop)) {
          pushed *= max(1.0, if runaway.direction is :up { rise } else { 1.0 / rise })
        }

        point = source
      }

      expect point == runaway.start
      expect pushed > 1.999_999
    }
  }

  expect runaways > 300
}

test "whatever shops watch, a runaway is reported just when a price came round doubled or halved" {
  var quiet = 0
  for seed in 0..200 {
    timeline = timeline_of(climbers_and_fallers(seed), seed)
    directions = find(timeline).map(runaway => runaway.direction)
    points = List.filled_by(29, update => {
      timeline.boards[update].map(each => Point { shop: each.name, update, price: each.price })
    })

    for direction in Direction.all {
      has_run_away = points.any(row => row.any(end => has_come_round(timeline, end, direction)))
      expect directions.has(direction) == has_run_away
      if not has_run_away { quiet += 1 }
    }
  }

  expect 100 < quiet < 300
}
