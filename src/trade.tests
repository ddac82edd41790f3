fn shop_with(name: Name, price: Price, stock: Size) -> Shop {
  Shop { name, rule: Rule { order: 0 }, price, stock }
}

fn shopper(budget: Price, favorite: Name? = none) -> Customer {
  Customer { favorite, budget, lots: ["cy", "bob", "ann"] }
}

fn Trade.sales(self) -> List<Int> { @stalls.map(stall => stall.books.sold) }
fn Trade.stocks(self) -> List<Int> { @stalls.map(stall => stall.shop.stock) }
fn Trade.profits(self) -> List<Usd> { @stalls.map(stall => stall.books.profit()) }

test "Monday's order is added to what's left, and each pencil costs more than the last" {
  trade = Trade.open([Shop { name: "ann", rule: Rule { order: 3 }, stock: 2 }])
  expect trade.stocks() == [5] and trade.profits() == [-0.24]
}

test "two shops that copy each other swap prices" {
  var trade = Trade.open([shop_with("ann", 1, 0), shop_with("bob", 3, 0)])
  trade.reprice()
  expect trade.board().map(listing => listing.price) == [3, 1]
}

test "a customer prefers their favorite, then the cheapest, and keeps to their budget" {
  var trade = Trade.open([shop_with("ann", 1, 9), shop_with("bob", 3, 9)])
  trade.serve(shopper(3, "bob"))
  expect trade.sales() == [0, 1]
  trade.serve(shopper(2.99, "bob"))
  trade.serve(shopper(5))
  expect trade.sales() == [2, 1]
  trade.serve(shopper(0.99, "ann"))
  expect trade.stocks() == [7, 8] and trade.profits() == [2, 3]
}

test "ties between sellers, and between suppliers, go by the customer's lots" {
  var trade = Trade.open([shop_with("ann", 2, 1), shop_with("bob", 2, 1), shop_with("cy", 3, 0)])
  var other = copy trade
  trade.serve(shopper(5))
  expect trade.sales() == [0, 1, 0]
  other.serve(shopper(5, "cy"))
  expect other.stocks() == [1, 0, 0] and other.profits() == [0, 2, 1]
}

test "an empty shop buys from the cheapest rival with stock, even at a million dollars" {
  var trade =
    Trade.open([shop_with("ann", 1, 0), shop_with("bob", 1_000_000, 1), shop_with("cy", 4, 1)])
  trade.serve(shopper(2))
  expect trade.profits() == [-3, 0, 4]
  trade.serve(shopper(2))
  expect trade.profits() == [-1_000_002, 1_000_000, 4]
  expect trade.stalls[0].books.bought_in == 2

  // With no pencil left anywhere, nothing is sold and nobody is charged.
  trade.serve(shopper(2))
  expect trade.sales() == [2, 0, 0] and trade.profits() == [-1_000_002, 1_000_000, 4]
}

test "an empty shop that closes sends its customers elsewhere" {
  closer = Shop { name: "ann", rule: Rule { order: 1, empty: :close }, price: 1 }
  var trade = Trade.open([closer, shop_with("bob", 3, 9)])
  for _ in 0..3 { trade.serve(shopper(5, "ann")) }
  expect trade.sales() == [1, 2] and trade.stocks() == [0, 7]
}
