// A plain model of the rules for trails and runaways in README.md and NOTES.md. It works from the
// weeks as they were run, and takes nothing from the timeline but its lots. Keep it apart from
// runaway.stet, so that one slip can't change both.
import ../name { Name }
import ../pricing
import ../runaway { Direction, Point }
import ../week { Week }

// For each of the game's updates and each shop: its price, and the position of the shop that the
// trail goes on to.
pub type Sources = List<List<(Point, Int?)>>

pub fn sources_in(weeks: [Week], lots: [Name], direction: Direction) -> Sources {
  today = weeks[weeks.size - 1].shops()
  var rows: Sources = [
    weeks[0].boards[0].map(each => (Point { shop: each.name, update: 0, price: each.price }, none)),
  ]

  for week in weeks {
    shops = week.shops()
    for update in 1..=28 {
      before = week.boards[update - 1]
      row = List.filled_by(shops.size, position => {
        (name, rule) = (shops[position].name, shops[position].rule)
        point = Point { shop: name, update: rows.size, price: week.boards[update][position].price }
        price = pricing.watched_price(rule.watch, name, before) else panic("it has a rival")
        tied = lots.filter(other => {
          other != name and before.any(each => each.name == other and each.price == price)
        })

        rival = if rule.watch is :shop(named) { named } else { tied[0] }
        asked = rule.adjust.apply(price)
        is_forced = if direction is :up { asked < rule.floor.units } else { asked > rule.cap.units }
        is_gone =
          rule.watch != today[position].rule.watch or rule.adjust != today[position].rule.adjust
        (
          point,
          if is_forced or is_gone { none } else { shops.find_where(each => each.name == rival) },
        )
      })

      rows.push(row)
    }
  }

  rows
}

// The latest price comes first.
pub fn trail_from(sources: Sources, update: Int, position: Int) -> List<Point> {
  var trail = List<Point>(), next: Int? = position
  while next is some(at) {
    (point, source) = sources[update - trail.size][at]
    next = source
    trail.push(point)
  }

  trail
}

// Whether the price is further this way than all 28 that its shop set in the week before the last.
fn is_past_week_before(weeks: [Week], end: Point, direction: Direction) -> Bool {
  weeks[weeks.size - 2].boards[1..].all(board => {
    was = pricing.price_on(board, end.shop)
    if direction is :up { end.price > was } else { end.price < was }
  })
}

// Whether the last week's report has to tell of this move, along the trail of its end.
pub fn is_runaway(weeks: [Week], start: Point, end: Point, direction: Direction) -> Bool {
  (low, high) = if direction is :up { (start, end) } else { (end, start) }
  start.shop == end.shop
    and high.price >= low.price * 2
    and (start.update >= 28 * (weeks.size - 1) or is_past_week_before(weeks, end, direction))
}
