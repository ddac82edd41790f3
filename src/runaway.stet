// Finds the circles of rules that drove a week's runaways.
//
// Each price was worked out from one rival's previous price, so it has a trail that leads back
// through the week. If the trail comes back to the same shop, at half the price or less, or at
// twice or more, the price ran away. Such a trail splits exactly into laps of circles, and the
// circles that pushed the price that way, and that it went round more than once, are the ones to
// blame.
import ./money { Price }
import ./name { Name }
import ./pricing
import ./week { Week }

pub type Direction = up | down

// Each shop took its price from the next, and the last from the first. The least name comes first.
pub type Circle = List<Name>

// A shop's price after one of the week's updates, or its opening price if `update` is 0.
pub data Point { shop: Name, update: Int, price: Price }

pub data Runaway { direction: Direction, start: Point, end: Point, circles: List<Circle> }

// Lists the steepest first, and leaves out any that only repeats circles already named.
pub fn find(week: Week) -> List<Runaway> {
  Direction.all.flat_map(direction => find_going(week, direction))
}

fn find_going(week: Week, direction: Direction) -> List<Runaway> {
  sources = List.filled_by(week.boards.size, update => sources_at(week, update, direction))
  var found = List<Runaway>()
  for update, board in week.boards {
    for shop in week.lots {
      end = Point { shop, update, price: price_on(board, shop) }
      if runaway_along(trail_behind(end, sources), direction) is some(runaway) {
        found.push(runaway)
      }
    }
  }

  found.sort_by(
    each => (-direction.gain(each.start, each.end), each.end.update - each.start.update)
  )
  var named = Set<Circle>(), distinct = List<Runaway>()
  for runaway in found {
    circles = runaway.circles.filter(circle => not named.has(circle))
    named.extend(circles)
    if not circles.is_empty() { distinct.push(Runaway { ..runaway, circles }) }
  }

  distinct
}

fn price_on(board: [pricing.Listing], shop: Name) -> Price {
  (board.first_where(each => each.name == shop) else panic("every shop is on the board")).price
}

// Where each shop's price came from at this update. A price that a floor lifted owes no rise to a
// rival, and one that a cap cut owes no fall, so those have no source.
fn sources_at(week: Week, update: Int, direction: Direction) -> Map<Name, Point> {
  var sources = Map<Name, Point>()
  if update == 0 { return sources }
  before = week.boards[update - 1]
  for stall in week.market.stalls {
    name = stall.shop.name
    rule = stall.shop.rule
    price = pricing.watched_price(rule.watch, name, before) else panic("the shop was repriced")
    is_forced = match direction {
      :up => rule.adjust.apply(price) < rule.floor.units
      :down => rule.adjust.apply(price) > rule.cap.units
    }

    if is_forced { continue }

    rival = week.lots.first_where(other => {
      pricing.is_in_view(rule.watch, name, other) and price_on(before, other) == price
    }) else panic("the watched price is a rival's")

    sources[name] = Point { shop: rival, update: update - 1, price }
  }

  sources
}

// Starts with `end`, and goes back in time.
fn trail_behind(end: Point, sources: [Map<Name, Point>]) -> List<Point> {
  var trail: List<Point> = [end], at = copy end
  while sources[at.update].get(at.shop) is some(source) {
    trail.push(source)
    at = source
  }

  trail
}

fn runaway_along(trail: [Point], direction: Direction) -> Runaway? {
  claim if result is some(runaway) {
    runaway.end == trail[0] and has_doubled(runaway.direction, runaway.start, runaway.end)
  }

  // A price that has doubled is only passed over if no circle through its own shop pushed it.
  claim if result is none and start_of_doubling(trail, direction) is some(start) {
    circles = circles_that_pushed(trail[..=trail[0].update - start.update], direction)
    every circle in circles { not circle.has(start.shop) }
  }

  end = trail[0]
  start = try start_of_doubling(trail, direction)

  // A shop outside the circles is only a follower, so the story is told of one inside them.
  circles = circles_that_pushed(trail[..=end.update - start.update], direction)
  if not circles.any(circle => circle.has(end.shop)) { return none }
  Runaway { direction, start, end, circles }
}

// Whether one shop's price has at least doubled, or if it's going down, halved.
spec fn has_doubled(direction: Direction, start: Point, end: Point) -> Bool {
  start.shop == end.shop and match direction {
    :up => end.price.units >= 2 * start.price.units
    :down => 2 * end.price.units <= start.price.units
  }
}

// The furthest that the last shop's own price has come along the trail, if that's far enough.
fn start_of_doubling(trail: [Point], direction: Direction) -> Point? {
  claim (result is not none) == any point in trail { has_doubled(direction, point, trail[0]) }
  claim if result is some(start) { trail.has(start) and has_doubled(direction, start, trail[0]) }

  end = trail[0]
  start = try trail
    .filter(point => point.shop == end.shop)
    .max_by(point => if direction is :up { -point.price.units } else { point.price.units })
  (low, high) = if direction is :up { (start.price, end.price) } else { (end.price, start.price) }
  if high.units >= 2 * low.units { start } else { none }
}

// All of one circle's laps on a trail.
data Laps { count: Int = 0, gain: F64 = 1.0 }

// One step back along a trail, from this shop to its source.
data Step { shop: Name, gain: F64 }

fn circles_that_pushed(trail: [Point], direction: Direction) -> List<Circle> {
  var laps = Map<Circle, Laps>(), path = List<Step>()
  for i in 1..trail.size {
    path.push(Step { shop: trail[i - 1].shop, gain: direction.gain(trail[i], trail[i - 1]) })
    lap_start = path.find_where(step => step.shop == trail[i].shop) else continue
    lap = path.split_off(lap_start)
    edit total = laps.get_or_insert(circle_of(lap), Laps {})
    total.count += 1
    for step in lap { total.gain *= step.gain }
  }

  // The margin is for floating-point error, in a circle whose rules cancel out.
  laps.filter_map((circle, total) => {
    if total.count >= 2 and total.gain > 1.000_000_001 { circle } else { none }
  })
}

fn circle_of(lap: [Step]) -> Circle {
  var shops = lap.map(step => step.shop)
  shops.rotate_left(lap.find_min_by(step => step.shop) else panic("a lap has steps"))
  shops
}

// How many times over the price moved this way. It's below 1 if it moved the other way.
fn Direction.gain(self, from: Point, to: Point) -> F64 {
  match self {
    :up => F64(to.price.units) / F64(from.price.units)
    :down => F64(from.price.units) / F64(to.price.units)
  }
}
