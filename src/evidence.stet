// Counts the pencils that left a rival's shelves, from what one player knows of a week. A report
// shows what a shop was paid by its rivals but not for how many, so its books can't be used.
import ./market { Stall }
import ./money { Price, Usd }
import ./name { Name }
import ./pricing { Listing }
import ./week { Week }

// What a week's report and history show everyone of a shop.
pub data Figures {
  name: Name,
  sold: Size,
  bought_in: Size,
  paid_by_rivals: Usd,
  lowest_price: Price,
  highest_price: Price,
}

pub data Evidence {
  rivals: List<Figures>,
  bought_in: Int,           // by all shops, with the player's own
  supplied_by_rivals: Int,  // those of them that didn't come from the player's shelves
}

pub spec fn Evidence.has_distinct_names(self) -> Bool {
  every i, a in @rivals {
    every j, b in @rivals { i == j or a.name != b.name }
  }
}

spec fn has_distinct_names(week: Week) -> Bool {
  every i, a in week.market.stalls {
    every j, b in week.market.stalls { i == j or a.shop.name != b.shop.name }
  }
}

// A player knows how many pencils left their own shelves, from those that they have left.
pub fn Evidence.new(week: Week, own: Name) -> Evidence {
  // It has every shop but the player's own, with that shop's sales.
  claim every stall in week.market.stalls {
    (stall.shop.name != own) == any rival in result.rivals {
      rival.name == stall.shop.name
        and (rival.sold, rival.bought_in) == (stall.books.sold, stall.books.bought_in)
    }
  }

  claim if has_distinct_names(week) { result.has_distinct_names() }

  figures = week.market.stalls.map(stall => figures_of(stall, week.boards))
  rivals = figures.filter(shop => shop.name != own)
  bought_in = figures.sum(shop => shop.bought_in)
  own_supply = week.stall_of(own).books.supplied()
  Evidence { rivals, bought_in, supplied_by_rivals: bought_in - own_supply }
}

fn figures_of(stall: Stall, boards: [List<Listing>]) -> Figures {
  name = stall.shop.name

  // Nothing is sold at the opening prices.
  prices = boards[1..].map(board => pricing.price_on(board, name))
  Figures {
    name,
    sold: stall.books.sold,
    bought_in: stall.books.bought_in,
    paid_by_rivals: stall.books.paid_by_rivals,
    lowest_price: prices.min() else panic("a week has updates"),
    highest_price: prices.max() else panic("a week has updates"),
  }
}

// The pencils that must have left the rival's shelves, for customers or other shops. That's all of
// them, unless another rival supplied some too, and both of their prices moved.
pub fn Evidence.fewest_shipped(self, rival: Figures) -> Int {
  by_payment = rival.paid_by_rivals.units.ceil_div(rival.highest_price.units)
  others = @rivals.filter(other => other.name != rival.name)
  by_elimination = @supplied_by_rivals - others.sum(other => @most_supplied(other))
  rival.sold - rival.bought_in + max(by_payment, by_elimination)
}

// A shop never buys from itself.
fn Evidence.most_supplied(self, shop: Figures) -> Int {
  min(shop.paid_by_rivals.units / shop.lowest_price.units, @bought_in - shop.bought_in)
}
