// Counts the pencils that left a rival's shelves, from what one player knows of a week. A report
// shows what a shop was paid by its rivals but not for how many, so its books can't be used.
import ./market { Stall }
import ./money { Price, Usd }
import ./name { Name }
import ./pricing { Listing }
import ./week { Week }

// What a week's report and history show everyone of a shop.
pub data Figures {
  name: Name,
  sold: Size,
  bought_in: Size,
  paid_by_rivals: Usd,
  lowest_price: Price,
  highest_price: Price,
}

pub data Evidence {
  rivals: List<Figures>,
  bought_in: Int,           // by all shops, with the player's own
  supplied_by_rivals: Int,  // those of them that didn't come from the player's shelves
}

// A player knows how many pencils left their own shelves, from those that they have left.
pub fn Evidence.new(week: Week, own: Name) -> Evidence {
  figures = week.market.stalls.map(stall => figures_of(stall, week.boards))
  bought_in = figures.sum(shop => shop.bought_in)
  books = week.stall_of(own).books
  own_supply = books.shipped - (books.sold - books.bought_in)
  rivals = figures.filter(shop => shop.name != own)
  Evidence { rivals, bought_in, supplied_by_rivals: bought_in - own_supply }
}

fn figures_of(stall: Stall, boards: [List<Listing>]) -> Figures {
  name = stall.shop.name

  // Nothing is sold at the opening prices.
  prices = boards[1..].map(board => pricing.price_on(board, name))
  Figures {
    name,
    sold: stall.books.sold,
    bought_in: stall.books.bought_in,
    paid_by_rivals: stall.books.paid_by_rivals,
    lowest_price: prices.min() else panic("a week has updates"),
    highest_price: prices.max() else panic("a week has updates"),
  }
}

// The pencils that must have left the rival's shelves, for customers or other shops. That's all of
// them, unless another rival supplied some too, and both of their prices moved.
pub fn Evidence.fewest_shipped(self, rival: Figures) -> Int {
  by_payment = rival.paid_by_rivals.units.ceil_div(rival.highest_price.units)
  others = @rivals.filter(other => other.name != rival.name)
  by_elimination = @supplied_by_rivals - others.sum(other => @most_supplied(other))
  rival.sold - rival.bought_in + max(by_payment, by_elimination)
}

// A shop never buys from itself.
fn Evidence.most_supplied(self, shop: Figures) -> Int {
  min(shop.paid_by_rivals.units / shop.lowest_price.units, @bought_in - shop.bought_in)
}
