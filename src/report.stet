// Prints a week: its price histories, its profits and its runaways.
part proofs/report

import unicode { Align }
import ./money { dollars }
import ./name { Name }
import ./rule { Adjustment, Watch }
import ./runaway { Runaway }
import ./timeline
import ./trade { Shop, Stall }
import ./week { Week, updates_per_day, updates_per_week }
import ./wording

// The closing prices, the trade and the runaways of a real week or a trial. `calm` is what it says
// if there's no runaway.
pub fn summary(week: Week, found: [Runaway], calm: Str = "No runaway this week.") -> Text {
  told = if found.is_empty() { "{calm}" } else { runaways(week, found) }
  [closing_prices(week), profits(week), told].join("\n\n")
}

// Every price of the week.
pub fn history(week: Week) -> Text { price_table(week, 1, time_of) }

// As in "Wed 3", which is Wednesday's third update.
pub fn time_of(update: Int) -> Text { "{day_of(update)} {(update - 1) % updates_per_day + 1}" }

// What only the shop's owner is shown.
pub fn own_books(stall: Stall) -> Text {
  books = stall.books
  "Your books: {dollars(books.takings)} from customers, and {dollars(books.wholesale_bill)} "
    + "to the wholesaler. Pencils left: {stall.shop.stock}."
}

// The first column is aligned left, and the others right.
pub fn format_table(rows: [List<Text>]) -> Text {
  alignments = List.filled_by(rows[0].size, i => if i == 0 { Align.left } else { Align.right })
  unicode.format_table(rows, alignments).trim_end()
}

fn closing_prices(week: Week) -> Text { price_table(week, updates_per_day, day_of) }

fn price_table(week: Week, step: Int, label: fn(Int) -> Text) -> Text {
  heading: List<Text> = ["Prices"] + week.boards[0].map(listing => "{listing.name}")
  var rows: List<List<Text>> = [heading]
  for update, board in week.boards {
    if update % step != 0 { continue }
    var row: List<Text> = [if update == 0 { "Opening" } else { label(update) }]
    for listing in board { row.push(dollars(listing.price)) }
    rows.push(row)
  }

  format_table(rows)
}

// The update may be numbered from the week's opening or the game's. The opening counts as Monday's.
fn day_of(update: Int) -> Text { week.days[max(update - 1, 0) / updates_per_day % 7] }

fn profits(week: Week) -> Text {
  heading: List<Text> = [
    "Trade", "Sold", "Bought in", "Supplied", "Paid to rivals", "Paid by rivals", "Profit",
  ]
  format_table([heading].list() + week.trade.stalls.map(trade_row))
}

fn trade_row(stall: Stall) -> List<Text> {
  books = stall.books
  [
    stall.shop.name,
    "{books.sold}",
    "{books.bought_in}",
    "{books.supplied()}",
    dollars(books.paid_to_rivals),
    dollars(books.paid_by_rivals),
    dollars(books.profit()),
  ]
}

// The part of a shop's rule that a runaway gives away.
pub data Disclosure { name: Name, watch: Watch, adjust: Adjustment }

// Returns none for a shop that's in no blamed circle.
pub fn disclosure_of(shop: Shop, found: [Runaway]) -> Disclosure? {
  claim (result is not none) == any runaway in found {
    any circle in runaway.circles { circle.has(shop.name) }
  }

  claim if result is some(shown) {
    shown.name == shop.name
      and shown.watch == shop.rule.watch
      and if shop.rule.adjust is :cents(0) {
        shown.adjust is :percent(0)
      } else {
        shown.adjust == shop.rule.adjust
      }
  }

  if not found.any(runaway => runaway.circles.any(circle => circle.has(shop.name))) { return none }

  // The report words these two alike, so which of them a shop has is still its secret.
  adjust = if shop.rule.adjust is :cents(0) { :percent(0) } else { shop.rule.adjust }
  Disclosure { name: shop.name, watch: shop.rule.watch, adjust }
}

fn runaways(week: Week, found: [Runaway]) -> Text {
  stories(found, week.trade.stalls.map(stall => disclosure_of(stall.shop, found)))
}

fn stories(found: [Runaway], disclosures: [Disclosure?]) -> Text {
  disclosed = disclosures.filter_map(each => each)
  found.map(each => story_of(each, disclosed)).join("\n")
}

fn story_of(runaway: Runaway, disclosed: [Disclosure]) -> Text {
  Runaway { direction, start, end, circles, .. } = runaway
  began = if runaway.is_slow {
    "{day_of(start.update)} of week {timeline.weeks_before(start.update) + 1}"
  } else {
    day_of(start.update % updates_per_week)
  }

  var story = "RUNAWAY {direction.name.upper_ascii()}: {end.shop}'s price went from "
    + "{dollars(start.price)} on {began} to {dollars(end.price)} on {day_of(end.update)}."
  for circle in circles {
    story.add("\n  Driven by the circle {circle.join(" -> ")} -> {circle[0]}:")
    for name in circle {
      rule = disclosed.first_where(each => each.name == name) else panic("a circle is of shops")
      story.add("\n    {name} charges {wording.price_phrase(rule.watch, rule.adjust)}")
    }
  }

  story
}
