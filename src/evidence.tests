import random
import ./market { Shop }
import ./samples { Sketches, climbers_and_fallers, lookalikes, week_of }

// Some shops run out and others have plenty, so that there are often several suppliers.
fn unevenly_stocked(seed: Int) -> List<Shop> {
  var rng = random.new(seed)
  shops = if seed % 2 == 0 { lookalikes(seed) } else { climbers_and_fallers(seed) }
  shops.map(shop => Shop { ..shop, stock: 15 * rng.below(4) })
}

fn is_steady_or_no_supplier(week: Week, name: Name) -> Bool {
  prices = week.boards[1..].map(board => pricing.price_on(board, name))
  prices.all(price => price == prices[0]) or week.stall_of(name).books.paid_by_rivals == 0
}

// Checks each player's count for each rival against the real books, and returns how many were
// short.
fn check_counts(week: Week) -> ignorable Int {
  var short = 0
  names = week.shops().map(shop => shop.name)
  for own in names {
    known = Evidence(week, own)
    expect known.rivals.map(rival => rival.name) == names.filter(name => name != own)
    unsteady = names.filter(name => name != own and not is_steady_or_no_supplier(week, name))
    for rival in known.rivals {
      books = week.stall_of(rival.name).books
      counted = known.fewest_shipped(rival)
      expect books.sold - books.bought_in <= counted <= books.shipped
      if counted == books.shipped { continue }
      expect unsteady.has(rival.name) and unsteady.size >= 2
      short += 1
    }
  }

  short
}

test "a count is never too high, and is exact unless two rivals supplied at moving prices" (
  sketches: Sketches,
  seed: Int,
) {
  check_counts(week_of(sketches.shops(), seed))
}

test "counts are as close in markets where many shops buy in" {
  var short = 0
  for seed in 0..200 { short += check_counts(week_of(unevenly_stocked(seed), seed)) }
  expect short > 100
}

// A shop that sold 20 pencils, at $2 to $10.
fn figures(name: Name, bought_in: Size, paid_by_rivals: Usd) -> Figures {
  Figures { name, sold: 20, bought_in, paid_by_rivals, lowest_price: 2, highest_price: 10 }
}

// The player neither bought in nor supplied.
fn count_for_first(rivals: [Figures]) -> Int {
  bought_in = rivals.sum(rival => rival.bought_in)
  Evidence { rivals, bought_in, supplied_by_rivals: bought_in }.fewest_shipped(rivals[0])
}

test "a count is the fewest that the rival's payment allows, or that the others leave to it" {
  (bob, dee) = (figures("bob", 0, 31), figures("dee", 12, 0))

  // It takes four pencils to earn $31.
  expect count_for_first([bob, figures("cy", 0, 40), dee]) == 20 + 4

  // Cy's $11 is for five of dee's twelve at most.
  expect count_for_first([bob, figures("cy", 0, 11), dee]) == 20 + 7

  // Cy may have supplied all of dee's, but not the six that cy bought in.
  expect count_for_first([bob, figures("cy", 6, 40), dee]) == 20 + 6
}
