// The shops during one week of trade: their prices, their stock and their books.
import ./money { Price, Usd }
import ./name { Name }
import ./pricing { Listing }
import ./rule { Order, Rule }

pub const opening_price: Price = 2

// What a shop carries from one week to the next.
pub data Shop { name: Name, rule: Rule = Rule {}, price: Price = opening_price, stock: Size = 0 }

// What a shop has done so far this week.
pub data Books {
  stocked: Size,  // pencils on hand on Monday, once the order had come
  wholesale_bill: Usd,
  sold: Size = 0,       // pencils delivered to its customers, from anyone's stock
  bought_in: Size = 0,  // those of them that came from a rival
  shipped: Size = 0,    // pencils that left its own stock, for anyone's customer
  takings: Usd = 0,     // from customers
  paid_to_rivals: Usd = 0,
  paid_by_rivals: Usd = 0,
}

pub fn Books.profit(self) -> Usd {
  // Profit is all that came in, less all that went out.
  claim result.units + @paid_to_rivals.units + @wholesale_bill.units
    == @takings.units + @paid_by_rivals.units

  @takings + @paid_by_rivals - @paid_to_rivals - @wholesale_bill
}

// The pencils that the shop sold to other shops.
pub fn Books.supplied(self) -> Int { @shipped - (@sold - @bought_in) }

pub data Stall { shop: Shop, books: Books }

// `lots` has every shop's name, in the order that this customer breaks ties. So nothing about a
// sale depends on where the shops sit.
pub data Customer { favorite: Name?, budget: Price, lots: List<Name> }

pub type Trade { pub readonly stalls: List<Stall> }
  // Every pencil delivered came out of some shop's stock, and no other pencil is missing.
  claim @stalls.sum(stall => stall.books.sold) == @stalls.sum(stall => stall.books.shipped)
  claim every stall in @stalls {
    stall.shop.stock + stall.books.shipped == stall.books.stocked
  }
  // A shop only buys in once it has run out.
  claim every stall in @stalls { stall.books.bought_in == 0 or stall.shop.stock == 0 }
  // What shops pay their rivals is what their rivals get.
  claim @stalls.sum(stall => stall.books.paid_to_rivals.units)
    == @stalls.sum(stall => stall.books.paid_by_rivals.units)

// The first pencil costs 4 cents, the second 8 and so on. So past some point, a rival's are
// cheaper.
pub fn wholesale_bill(order: Order) -> Usd { Usd.units(2 * order * (order + 1)) }

// Starts a week, in which each shop first receives its order.
pub fn Trade.open(shops: [Shop]) -> Trade {
  claim result.stalls.size == shops.size
  claim every i, shop in shops {
    result.stalls[i].books.stocked == shop.stock + shop.rule.order
  }

  // A shop's books begin with nothing but the bill for its own order.
  claim every i, shop in shops {
    books = result.stalls[i].books
    books == Books { stocked: books.stocked, wholesale_bill: wholesale_bill(shop.rule.order) }
  }

  stalls = shops.map(shop => {
    stock = shop.stock + shop.rule.order
    books = Books { stocked: stock, wholesale_bill: wholesale_bill(shop.rule.order) }
    Stall { shop: Shop { ..shop, stock }, books }
  })

  Trade { stalls }
}

pub fn Trade.board(self) -> List<Listing> {
  claim result.size == @stalls.size
  claim every i, stall in @stalls {
    result[i].name == stall.shop.name and result[i].price == stall.shop.price
  }

  @stalls.map(stall => Listing { name: stall.shop.name, price: stall.shop.price })
}

pub fn Trade.reprice(edit self) {
  // Every shop reprices from the same previous prices.
  claim @stalls.size == (old @stalls).size
  claim every i, was in old @stalls {
    pricing.next_price(was.shop.rule, was.shop.name, (old self).board()) == @stalls[i].shop.price
  }

  // Only prices change.
  claim every i, was in old @stalls {
    @stalls[i] == Stall { ..was, shop: Shop { ..was.shop, price: @stalls[i].shop.price } }
  }

  board = @board()
  for edit stall in @stalls {
    stall.shop.price = pricing.next_price(stall.shop.rule, stall.shop.name, board)
      else panic("every shop has a rival to watch")
  }
}

// Sells one pencil, unless no open shop is within the customer's budget or no shop has any stock.
pub fn Trade.serve(edit self, customer: Customer) {
  // A sale changes nobody's price or rule.
  claim @stalls.size == (old @stalls).size
  claim every i, was in old @stalls {
    @stalls[i].shop == Shop { ..was.shop, stock: @stalls[i].shop.stock }
  }

  // Either the sale is entered in the books of both shops, at their own prices, or nothing happens.
  claim if (old self).seller_for(customer) is some(seller)
      and (old self).supplier_for(seller, customer) is some(supplier) {
    price = @stalls[seller].shop.price
    cost = @stalls[supplier].shop.price
    every i, was in old @stalls {
      is_booked(was.books, @stalls[i].books, i == seller, i == supplier, price, cost)
    }
  } else {
    @stalls == old @stalls
  }

  seller = @seller_for(customer) else return
  supplier = @supplier_for(seller, customer) else return

  @stalls[supplier].shop.stock -= 1
  @stalls[supplier].books.shipped += 1
  @stalls[seller].books.sold += 1
  @stalls[seller].books.takings += @stalls[seller].shop.price
  if supplier != seller {
    cost = @stalls[supplier].shop.price
    @stalls[seller].books.bought_in += 1
    @stalls[seller].books.paid_to_rivals += cost
    @stalls[supplier].books.paid_by_rivals += cost
  }
}

// What one sale does to a shop's books. The customer pays `price`, and a rival's pencil costs
// `cost`.
spec fn is_booked(
  was: Books,
  now: Books,
  sells: Bool,
  supplies: Bool,
  price: Usd,
  cost: Usd,
) -> Bool {
  buys_in = Int(sells and not supplies)
  now.sold == was.sold + Int(sells)
    and now.shipped == was.shipped + Int(supplies)
    and now.bought_in == was.bought_in + buys_in
    and now.supplied() == was.supplied() + Int(supplies and not sells)
    and now.takings.units == was.takings.units + Int(sells) * price.units
    and now.paid_to_rivals.units == was.paid_to_rivals.units + buys_in * cost.units
    and now.paid_by_rivals.units
      == was.paid_by_rivals.units + Int(supplies and not sells) * cost.units
    and (now.stocked, now.wholesale_bill) == (was.stocked, was.wholesale_bill)
}

spec fn can_sell_to(customer: Customer, shop: Shop) -> Bool {
  shop.price <= customer.budget and (shop.stock > 0 or shop.rule.empty is :sell)
}

// Whether `a` is cheaper than `b`, or as cheap and no later in the customer's lots.
spec fn is_no_worse(customer: Customer, a: Shop, b: Shop) -> Bool {
  a.price < b.price
    or (a.price == b.price
      and customer.lots.find(a.name) is some(lot_a)
      and customer.lots.find(b.name) is some(lot_b)
      and lot_a <= lot_b)
}

fn Shop.is_open(self) -> Bool { @stock > 0 or @rule.empty is :sell }

// A customer goes to their favorite shop if they can, and otherwise to the cheapest.
fn Trade.seller_for(self, customer: Customer) -> Int? {
  // Nobody pays more than their budget, and a shop that chose to close is never made to sell.
  claim if result is some(i) {
    0 <= i < @stalls.size
      and @stalls[i].shop.price <= customer.budget
      and (@stalls[i].shop.stock > 0 or @stalls[i].shop.rule.empty is :sell)
  }

  // A customer only goes away if no shop can sell to them, and their choice ignores seating.
  claim every stall in @stalls {
    if can_sell_to(customer, stall.shop) {
      result is some(i)
        and (customer.favorite == @stalls[i].shop.name
          or (customer.favorite != stall.shop.name
            and is_no_worse(customer, @stalls[i].shop, stall.shop)))
    }
  }

  best = try @stalls.find_min_by(stall => {
    shop = stall.shop
    is_out_of_reach = not shop.is_open() or shop.price > customer.budget
    (is_out_of_reach, customer.favorite != shop.name, shop.price, customer.lot_of(shop))
  })

  shop = @stalls[best].shop
  if shop.is_open() and shop.price <= customer.budget { best } else { none }
}

// A seller with no stock must buy from the cheapest rival that has some, whatever that costs.
fn Trade.supplier_for(self, seller: Int, customer: Customer) -> Int? {
  require 0 <= seller < @stalls.size
  claim if result is some(i) { 0 <= i < @stalls.size and @stalls[i].shop.stock > 0 }
  claim if @stalls[seller].shop.stock > 0 {
    result == seller
  } else {
    every stall in @stalls {
      if stall.shop.stock > 0 {
        result is some(i) and is_no_worse(customer, @stalls[i].shop, stall.shop)
      }
    }
  }

  if @stalls[seller].shop.stock > 0 { return seller }
  best = try @stalls.find_min_by(stall => {
    (stall.shop.stock == 0, stall.shop.price, customer.lot_of(stall.shop))
  })

  if @stalls[best].shop.stock > 0 { best } else { none }
}

fn Customer.lot_of(self, shop: Shop) -> Int {
  @lots.find(shop.name) else panic("a customer draws a lot for every shop")
}
