// Runs a week of price updates and customers.
import random { Rng }
import ./money { Price, Usd }
import ./name { Name }
import ./pricing { Listing }
import ./trade { Customer, Trade, Shop, Stall }

pub const days: List<Text> = ["Mon", "Tue", "Wed", "Thu", "Fri", "Sat", "Sun"]
pub const updates_per_day = 4
pub const updates_per_week = 7 * updates_per_day

pub const lowest_budget: Price = 1
pub const highest_budget: Price = 6

pub data Week {
  trade: Trade,                 // as it stood on Sunday night
  boards: List<List<Listing>>,  // the opening prices, and then those after each update
}

pub fn Week.shops(self) -> List<Shop> {
  claim result.size == @trade.stalls.size
    and every i, shop in result { shop == @trade.stalls[i].shop }

  @trade.stalls.map(stall => stall.shop)
}

pub fn Week.stall_of(self, name: Name) -> read Stall {
  @trade.stalls.first_where(each => each.shop.name == name) else panic("every shop traded")
}

// Whether the board lists these shops, in their order.
spec fn is_board_of(shops: [Shop], board: [Listing]) -> Bool {
  board.size == shops.size and every i, shop in shops { board[i].name == shop.name }
}

// Whether the trade has these shops, with their own rules, at the prices on the board.
spec fn stands_at(trade: Trade, shops: [Shop], board: [Listing]) -> Bool {
  trade.stalls.size == shops.size and board.size == shops.size and every i, shop in shops {
    now = trade.stalls[i].shop
    now == Shop { ..shop, price: board[i].price, stock: now.stock }
  }
}

// The shops need different names, and each has to watch a rival that's among them.
pub fn run(shops: [Shop], edit rng: Rng) -> Week {
  // The week opens at the prices that the shops came with, and has 28 updates.
  claim result.boards.size == 29 and every board in result.boards { is_board_of(shops, board) }
  claim every i, shop in shops { result.boards[0][i].price == shop.price }

  // At each update, every shop reprices by its own rule from the board just before.
  claim every update in 1..=28 {
    every i, shop in shops {
      pricing.next_price(shop.rule, shop.name, result.boards[update - 1])
        == result.boards[update][i].price
    }
  }

  // A shop ends the week with the rule that it began with, and its price on the last board.
  claim stands_at(result.trade, shops, result.boards[28])

  // A shop's pencils are those that it had left and those that it ordered.
  claim every i, shop in shops {
    stall = result.trade.stalls[i]
    stall.shop.stock + stall.books.shipped == shop.stock + shop.rule.order
  }

  // The names are sorted so that the draws don't depend on the seating.
  names = shops.map(shop => shop.name).sorted()
  var trade = Trade.open(shops)
  var boards: List<List<Listing>> = [trade.board()]
  for update in 1..updates_per_week + 1 {
    invariant boards.size == update and every board in boards { is_board_of(shops, board) }
    invariant every i, shop in shops { boards[0][i].price == shop.price }
    invariant stands_at(trade, shops, boards[update - 1])
    invariant every done in 1..update {
      every i, shop in shops {
        pricing.next_price(shop.rule, shop.name, boards[done - 1]) == boards[done][i].price
      }
    }

    prove trade.board() == boards[update - 1]
    trade.reprice()
    boards.push(trade.board())
    for customer in draw_customers(names, update, edit rng) {
      invariant stands_at(trade, shops, boards[update])

      trade.serve(customer)
    }
  }

  Week { trade, boards }
}

// After each update, there's a regular and a bargain hunter for each shop. All the regulars have
// the same budget, so that no shop has better luck with them. Each day ends with an office buyer,
// who takes the cheapest pencil at any price.
fn draw_customers(names: [Name], update: Int, edit rng: Rng) -> List<Customer> {
  var customers = List<Customer>()
  regulars_budget = draw_budget(edit rng)
  for name in names {
    customers.push(draw_customer(names, name, regulars_budget, edit rng))
    hunters_budget = draw_budget(edit rng)
    customers.push(draw_customer(names, none, hunters_budget, edit rng))
  }

  rng.shuffle(edit customers)
  if update % updates_per_day == 0 {
    customers.push(draw_customer(names, none, money.ceiling, edit rng))
  }

  customers
}

fn draw_budget(edit rng: Rng) -> Price {
  Usd.units(rng.between(lowest_budget.units, highest_budget.units))
}

fn draw_customer(names: [Name], favorite: Name?, budget: Price, edit rng: Rng) -> Customer {
  Customer { favorite, budget, lots: draw_lots(names, edit rng) }
}

pub fn draw_lots(names: [Name], edit rng: Rng) -> List<Name> {
  var lots = copy names
  rng.shuffle(edit lots)
  lots
}
