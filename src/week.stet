// Runs a week of price updates and customers.
import random { Rng }
import ./market { Customer, Market, Shop }
import ./money { Price, Usd }
import ./name { Name }
import ./pricing { Listing }

pub const days: List<Text> = ["Mon", "Tue", "Wed", "Thu", "Fri", "Sat", "Sun"]
pub const updates_per_day = 4
pub const updates_per_week = 7 * updates_per_day

pub const lowest_budget: Price = 1
pub const highest_budget: Price = 6

pub data Week {
  market: Market,               // as it stood on Sunday night
  boards: List<List<Listing>>,  // the opening prices, and then those after each update
  lots: List<Name>,             // which rival a shop is said to follow, when several had that price
}

// The shops need different names, and each has to watch a rival that's among them.
pub fn run(shops: [Shop], edit rng: Rng) -> Week {
  // A shop's pencils are those that it had left and those that it ordered.
  claim result.market.stalls.size == shops.size
  claim every i, shop in shops {
    stall = result.market.stalls[i]
    stall.shop.stock + stall.books.shipped == shop.stock + shop.rule.order
  }

  // The names are sorted so that the draws don't depend on the seating.
  names = shops.map(shop => shop.name).sorted()
  var market = Market.open(shops)
  var boards: List<List<Listing>> = [market.board()]
  for update in 1..=updates_per_week {
    market.reprice()
    boards.push(market.board())
    for customer in draw_customers(names, update, edit rng) { market.serve(customer) }
  }

  Week { market, boards, lots: draw_lots(names, edit rng) }
}

// After each update, there's a regular and a bargain hunter for each shop. All the regulars have
// the same budget, so that no shop has better luck with them. Each day ends with an office buyer,
// who takes the cheapest pencil at any price.
fn draw_customers(names: [Name], update: Int, edit rng: Rng) -> List<Customer> {
  var customers = List<Customer>()
  regulars_budget = draw_budget(edit rng)
  for name in names {
    customers.push(draw_customer(names, name, regulars_budget, edit rng))
    hunters_budget = draw_budget(edit rng)
    customers.push(draw_customer(names, none, hunters_budget, edit rng))
  }

  rng.shuffle(edit customers)
  if update % updates_per_day == 0 {
    customers.push(draw_customer(names, none, money.ceiling, edit rng))
  }

  customers
}

fn draw_budget(edit rng: Rng) -> Price {
  Usd.units(rng.between(lowest_budget.units, highest_budget.units))
}

fn draw_customer(names: [Name], favorite: Name?, budget: Price, edit rng: Rng) -> Customer {
  Customer { favorite, budget, lots: draw_lots(names, edit rng) }
}

fn draw_lots(names: [Name], edit rng: Rng) -> List<Name> {
  var lots = copy names
  rng.shuffle(edit lots)
  lots
}
