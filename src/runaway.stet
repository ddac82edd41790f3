// Finds the circles of rules that drove a week's runaways.
//
// Each price was worked out from one rival's previous price, so it has a trail that leads back
// through the game. If the trail comes back to the same shop, at half the price or less, or at
// twice or more, the price ran away. Such a trail splits exactly into laps of circles, and the
// circles that pushed the price that way, and that it went round more than once, are the ones to
// blame. If they didn't push it far enough, so are the strongest of those that it went round once.
//
// A rise starts at its shop's lowest price on the trail, and a fall at the highest. If that's in an
// earlier week, the runaway is slow. Such a trail is still there once prices have come to rest, so
// a slow runaway counts only if it ends past the week before: at a price that's further that way
// than all 28 that its shop set then.
//
// The spec functions here are those that the claims of `find` need, and they speak of the timeline.
// Those that only its helpers' claims need speak of trails and links, and are in proofs/blame.
part proofs/seating, proofs/blame

import ./money { Price }
import ./name { Name }
import ./pricing { Listing, is_listed, price_on }
import ./rule { Rule }
import ./timeline { Timeline, weeks_before }
import ./trade { Shop }
import ./week { updates_per_week }

pub type Direction = up | down

// Each shop took its price from the next, and the last from the first. The least name comes first.
pub type Circle = List<Name>

// A shop's price after one of the game's updates, or its opening price if `update` is 0.
pub data Point { shop: Name, update: Int, price: Price }

pub data Runaway {
  direction: Direction,
  start: Point,
  end: Point,
  circles: List<Circle>,
  is_steady: Bool,  // whether the shop is in one of those, and each was gone round more than once
  is_slow: Bool,    // whether it started in an earlier week
}

// One of the game's prices, and the rival's price that it came from.
data Link { point: Point, source: Point? }

// Whether, at this update, the shop's rule started from the price that this rival had just before,
// and wasn't then moved this way by its floor or its cap. The shop still has the watch and adjust
// clauses of that rule.
spec fn took_price(
  timeline: Timeline,
  direction: Direction,
  shop: Name,
  rival: Name,
  update: Int,
) -> Bool {
  1 <= update < timeline.boards.size
    and (update - 1) / 28 < timeline.weeks.size
    and rival != shop
    and any then in timeline.weeks[(update - 1) / 28] {
      rule = then.rule
      before = timeline.boards[update - 1]
      then.name == shop
        and (any now in timeline.weeks[timeline.weeks.size - 1] {
          now.name == shop and now.rule.watch == rule.watch and now.rule.adjust == rule.adjust
        })
        and (if rule.watch is :shop(name) { name == rival })
        and pricing.watched_price(rule.watch, shop, before) is some(price)
        and is_listed(before, rival, price)
        and match direction {
          :up => rule.adjust.apply(price) >= rule.floor.units
          :down => rule.adjust.apply(price) <= rule.cap.units
        }
    }
}

spec fn is_on_board(timeline: Timeline, point: Point) -> Bool {
  0 <= point.update < timeline.boards.size
    and is_listed(timeline.boards[point.update], point.shop, point.price)
}

// The shop after this place in the circle.
spec fn next_in(circle: [Name], i: Int) -> Name {
  if i == circle.size - 1 { circle[0] } else { circle[i + 1] }
}

// Whether one shop's price has at least doubled, or if it's going down, halved.
spec fn has_doubled(direction: Direction, start: Point, end: Point) -> Bool {
  start.shop == end.shop and match direction {
    :up => end.price.units >= 2 * start.price.units
    :down => 2 * end.price.units <= start.price.units
  }
}

// Whether it ends after the week's opening, and is called slow just if it starts before that.
spec fn is_timely(runaway: Runaway, opening: Int) -> Bool {
  max(runaway.start.update, opening) < runaway.end.update
    and runaway.is_slow == (runaway.start.update < opening)
}

// Whether one shop's price really did double, or halve, by some time in the latest week, and each
// shop in a blamed circle took its price from the next while that was going on.
spec fn is_true_of(timeline: Timeline, runaway: Runaway) -> Bool {
  is_on_board(timeline, runaway.start)
    and is_on_board(timeline, runaway.end)
    and is_timely(runaway, timeline.opening())
    and has_doubled(runaway.direction, runaway.start, runaway.end)
    and every circle in runaway.circles {
      every i, shop in circle {
        any update in runaway.start.update + 1..=runaway.end.update {
          took_price(timeline, runaway.direction, shop, next_in(circle, i), update)
        }
      }
    }
}

// Whether the price is further this way than all 28 that its shop set in the week before.
spec fn is_past_week_before_on_boards(
  timeline: Timeline,
  direction: Direction,
  end: Point,
) -> Bool {
  every update, board in timeline.boards {
    if timeline.opening() - 28 < update <= timeline.opening()
        and price_on(board, end.shop) returns was {
      if direction is :up { end.price > was } else { end.price < was }
    }
  }
}

// Finds the latest week's runaways. Of those that go one way, it lists the slow ones last, and
// otherwise the steady ones first, and then by steepness. It leaves out any that isn't news.
pub fn find(timeline: Timeline) -> List<Runaway> {
  claim every runaway in result { is_true_of(timeline, runaway) }

  // A price that's at rest, or that only goes back over last week's ground, is no slow runaway.
  claim every runaway in result {
    if runaway.is_slow {
      is_past_week_before_on_boards(timeline, runaway.direction, runaway.end)
    }
  }

  // These, and the like in `find_going`, only tell the proof about seating how the answer is made.
  claim find_going(timeline, :up) returns _ and find_going(timeline, :down) returns _
  claim result == find_going(timeline, :up) + find_going(timeline, :down)

  find_going(timeline, :up) + find_going(timeline, :down)
}

fn find_going(timeline: Timeline, direction: Direction) -> List<Runaway> {
  claim every runaway in result { is_true_of(timeline, runaway) }
  claim every runaway in result {
    if runaway.is_slow {
      is_past_week_before_on_boards(timeline, runaway.direction, runaway.end)
    }
  }

  claim links_of(timeline, direction) returns _
    and search(links_of(timeline, direction), timeline.opening(), direction) returns _
  claim result == search(links_of(timeline, direction), timeline.opening(), direction)

  search(links_of(timeline, direction), timeline.opening(), direction)
}

// Searches the prices from the update `opening` on. This isn't given the boards, so that it can't
// depend on where the shops sit.
fn search(links: [List<Link>], opening: Int, direction: Direction) -> List<Runaway> {
  proved require are_dated(links)
  claim every runaway in result { is_along_links(links, opening, direction, runaway) }

  // If any of this week's prices has run away along its trail, a runaway is reported.
  claim if result.is_empty() {
    every row in links[opening..] { is_calm(row, links, opening, direction) }
  }

  // However many there are, each is reported, unless its blame is already given.
  claim every row in links[opening..] {
    every link in row {
      if runaways_ending_at(link, links, opening, direction) returns ended {
        every runaway in ended { is_accounted_for(runaway, result) }
      }
    }
  }

  var found = List<Runaway>()
  for updates, row in links[opening..] {
    invariant every runaway in found { is_along_links(links, opening, direction, runaway) }

    for lot, link in row {
      invariant if found.is_empty() {
        is_calm(row[..lot], links, opening, direction)
          and every done in links[opening..][..updates] { is_calm(done, links, opening, direction) }
      }

      invariant is_collected(row[..lot], links, opening, direction, found)
        and every done in links[opening..][..updates] {
          is_collected(done, links, opening, direction, found)
        }

      found.append(runaways_ending_at(link, links, opening, direction))
    }
  }

  found.sort_by(each => {
    span = each.end.update - each.start.update
    (each.is_slow, not each.is_steady, -direction.gain(each.start, each.end), span)
  })

  without_repeats(found)
}

// A price may have run away within the week, or slowly, or both.
fn runaways_ending_at(
  last: Link,
  links: [List<Link>],
  opening: Int,
  direction: Direction,
) -> List<Runaway> {
  proved require are_dated(links) and 0 <= opening <= last.point.update and has_link(links, last)
  claim every runaway in result { is_along_links(links, opening, direction, runaway) }
  claim if trail_behind(last, links) returns trail {
    result.is_empty() != has_run_away(trail, links, opening, direction)
  }

  var found = List<Runaway>()
  trail = trail_behind(last, links)
  this_week = trail.first_items(last.point.update - opening + 1)
  if runaway_along(this_week, opening, direction) is some(runaway) {
    proof trails_follow_links(links, opening, this_week, runaway)
    found.push(runaway)
  }

  if is_past_week_before(last.point, links, opening, direction)
      and runaway_along(trail, opening, direction) is some(runaway)
      and runaway.is_slow {
    found.push(runaway)
  }

  found
}

// Whether the price is further this way than all that its shop set in the week that closed at
// `opening`.
fn is_past_week_before(
  end: Point,
  links: [List<Link>],
  opening: Int,
  direction: Direction,
) -> Bool {
  proved require 0 <= opening < links.size
  claim result == is_past_week_before_in_links(end, links, opening, direction)

  links[..=opening].last_items(updates_per_week).all(row => row.all(link => {
    link.point.shop != end.shop or match direction {
      :up => end.price > link.point.price
      :down => end.price < link.point.price
    }
  }))
}

fn without_repeats(found: [Runaway]) -> List<Runaway> {
  claim result.is_empty() == found.is_empty() and every runaway in result { found.has(runaway) }
  claim every runaway in found { is_accounted_for(runaway, result) }

  var distinct = List<Runaway>()
  for runaway in found {
    named = distinct.flat_map(each => each.circles)
    if distinct.is_empty() or runaway.is_news_after(named) { distinct.push(runaway) }
  }

  distinct
}

// While ranks keep changing, the shops of one spiral form many passing circles. Naming them all
// would bury the report, and give away more rules than it has to.
fn Runaway.is_news_after(self, named: [Circle]) -> Bool {
  if @is_steady and not @is_slow { return @circles.any(circle => not named.has(circle)) }
  not named.any(other => other.any(shop => @circles.any(circle => circle.has(shop))))
}

fn rule_of(shops: [Shop], name: Name) -> read Rule {
  claim any shop in shops { shop.name == name and shop.rule == result }

  (shops.first_where(shop => shop.name == name) else panic("every shop traded")).rule
}

// Has a row for each board, in the order of the lots.
fn links_of(timeline: Timeline, direction: Direction) -> List<List<Link>> {
  claim result.size == timeline.boards.size
    and are_dated(result)
    and are_true_of(timeline, direction, result)
  claim every update, row in result {
    row.size == timeline.lots.size and every lot, link in row {
      link == link_at(timeline, timeline.lots[lot], update, direction)
    }
  }

  List.filled_by(timeline.boards.size, update => {
    timeline.lots.map(shop => link_at(timeline, shop, update, direction))
  })
}

fn link_at(timeline: Timeline, shop: Name, update: Int, direction: Direction) -> Link {
  claim is_dated(result, update) and is_true_link(timeline, direction, result)

  // A trail only ends at the game's opening, at a price that was set by a watch or adjust clause
  // that the shop no longer has, or at one that a limit forced this way.
  claim if result.source is none and update > 0 {
    rule = rule_of(timeline.weeks[weeks_before(update)], shop)
    today = rule_of(timeline.weeks[timeline.weeks.size - 1], shop)
    rule.watch != today.watch
      or rule.adjust != today.adjust
      or (pricing.watched_price(rule.watch, shop, timeline.boards[update - 1]) is some(price)
        and match direction {
          :up => rule.adjust.apply(price) < rule.floor.units
          :down => rule.adjust.apply(price) > rule.cap.units
        })
  }

  // Of rivals with the same price, the one that's followed is the first in the lots.
  claim if result.source is some(source) {
    watch = rule_of(timeline.weeks[weeks_before(update)], shop).watch
    every other in timeline.lots.first_items(
      timeline.lots.find(source.shop) else timeline.lots.size
    ) {
      not (pricing.is_in_view(watch, shop, other)
        and is_listed(timeline.boards[update - 1], other, source.price))
    }
  }

  point = Point { shop, update, price: price_on(timeline.boards[update], shop) }
  if update == 0 { return Link { point, source: none } }
  before = timeline.boards[update - 1]
  rule = rule_of(timeline.weeks[weeks_before(update)], shop)

  // The report shows today's clauses, so it can't put this price down to any others.
  today = rule_of(timeline.weeks[timeline.weeks.size - 1], shop)
  if rule.watch != today.watch or rule.adjust != today.adjust {
    return Link { point, source: none }
  }

  price = pricing.watched_price(rule.watch, shop, before) else panic("the shop was repriced")
  if is_forced(rule, price, direction) { return Link { point, source: none } }

  rival = timeline.lots.first_where(other => {
    pricing.is_in_view(rule.watch, shop, other) and is_listed(before, other, price)
  }) else panic("the watched price is a rival's")

  Link { point, source: Point { shop: rival, update: update - 1, price } }
}

// A price that a floor lifted owes no rise to a rival, and one that a cap cut owes no fall.
fn is_forced(rule: Rule, watched: Price, direction: Direction) -> Bool {
  match direction {
    :up => rule.adjust.apply(watched) < rule.floor.units
    :down => rule.adjust.apply(watched) > rule.cap.units
  }
}

// Starts with the last link's price, and goes back in time.
fn trail_behind(last: Link, links: [List<Link>]) -> List<Point> {
  proved require are_dated(links)
    and 0 <= last.point.update < links.size
    and links[last.point.update].has(last)
  claim is_trail(links, result)

  // It's followed all the way back.
  claim result[0] == last.point
    and has_link(links, Link { point: result[result.size - 1], source: none })

  var trail: List<Point> = [last.point], next = copy last.source
  while next is some(source) {
    invariant is_trail(links, trail)
    invariant has_link(links, Link { point: trail[trail.size - 1], source: next })

    link = links[source.update].first_where(each => each.point.shop == source.shop)
      else panic("every shop has a link")
    trail.push(link.point)
    next = link.source
  }

  trail
}

// The week opened at the update `opening`, so a runaway that starts before that is slow.
fn runaway_along(trail: [Point], opening: Int, direction: Direction) -> Runaway? {
  proved require every back, point in trail { point.update == trail[0].update - back }
  claim if result is some(runaway) {
    runaway.direction == direction
      and is_along_trail(trail, runaway)
      and runaway.is_slow == (runaway.start.update < opening)
  }

  // A price that has doubled is never passed over.
  claim (result is not none) == any point in trail { has_doubled(direction, point, trail[0]) }

  end = trail[0]
  start = try start_of_doubling(trail, direction)

  drivers = drivers_of(trail[..=end.update - start.update], direction)
  circles = drivers.map(laps => laps.circle)
  is_steady = circles.any(circle => circle.has(end.shop)) and drivers.all(laps => laps.count >= 2)
  Runaway { direction, start, end, circles, is_steady, is_slow: start.update < opening }
}

// The furthest that the last shop's own price has come along the trail, if that's far enough.
fn start_of_doubling(trail: [Point], direction: Direction) -> Point? {
  claim (result is not none) == any point in trail { has_doubled(direction, point, trail[0]) }
  claim if result is some(start) { trail.has(start) and has_doubled(direction, start, trail[0]) }

  end = trail[0]
  start = try trail
    .filter(point => point.shop == end.shop)
    .max_by(point => if direction is :up { -point.price.units } else { point.price.units })
  (low, high) = if direction is :up { (start.price, end.price) } else { (end.price, start.price) }
  if high.units >= 2 * low.units { start } else { none }
}

// All of one circle's laps on a trail.
data Laps { circle: Circle, count: Int = 0, gain: F64 = 1.0 }

// One step back along a trail, from this shop to its source.
data Step { shop: Name, gain: F64 }

// This allows for floating-point error, in circles whose rules cancel out or exactly double a
// price.
const margin = 0.000_000_001

// The gains of a trail's laps multiply to its own. So if it doubled, these doubled it between them.
fn drivers_of(trail: [Point], direction: Direction) -> List<Laps> {
  claim every laps in result { goes_round(trail, laps.circle) }

  var drivers = List<Laps>(), gain = 1.0
  for laps in laps_along(trail, direction).sorted_by(laps => (laps.count < 2, -laps.gain)) {
    if laps.gain > 1.0 + margin and (laps.count >= 2 or gain < 2.0 - margin) {
      gain *= laps.gain
      drivers.push(laps)
    }
  }

  drivers
}

fn laps_along(trail: [Point], direction: Direction) -> List<Laps> {
  claim every laps in result { goes_round(trail, laps.circle) }

  var laps = Map<Circle, Laps>(), path = List<Step>()
  for i in 1..trail.size {
    invariant every _, total in laps { goes_round(trail, total.circle) }
    invariant if i <= trail.size { leads_to(trail, path, trail[i - 1].shop) }

    path.push(Step { shop: trail[i - 1].shop, gain: direction.gain(trail[i], trail[i - 1]) })
    lap_start = path.find_where(step => step.shop == trail[i].shop) else continue
    lap = path.split_off(lap_start)
    circle = circle_of(lap)
    edit total = laps.get_or_insert(circle, Laps { circle })
    total.count += 1
    for step in lap { total.gain *= step.gain }
  }

  laps.values()
}

fn circle_of(lap: [Step]) -> Circle {
  claim every i, shop in result {
    any k, step in lap {
      step.shop == shop
        and next_in(result, i) == if k == lap.size - 1 { lap[0].shop } else { lap[k + 1].shop }
    }
  }

  var shops = lap.map(step => step.shop)
  shops.rotate_left(lap.find_min_by(step => step.shop) else panic("a lap has steps"))
  shops
}

// How many times over the price moved this way. It's below 1 if it moved the other way.
fn Direction.gain(self, from: Point, to: Point) -> F64 {
  match self {
    :up => F64(to.price.units) / F64(from.price.units)
    :down => F64(from.price.units) / F64(to.price.units)
  }
}
