// Works out a shop's next price from the board, which lists everyone's previous price.
import ./money { Price }
import ./name { Name }
import ./rule { Rule, Watch }

pub data Listing { name: Name, price: Price }

// Whether the shop called `own` takes any notice of `other`.
pub fn is_in_view(watch: Watch, own: Name, other: Name) -> Bool {
  claim result != (other == own or (watch is :shop(name) and name != other))

  other != own and if watch is :shop(name) { other == name } else { true }
}

fn prices_in_view(watch: Watch, own: Name, board: [Listing]) -> List<Price> {
  board.filter(listing => is_in_view(watch, own, listing.name)).map(listing => listing.price)
}

// Returns none if there's no such rival. A shop's only rival is also its second cheapest and its
// second dearest.
pub fn watched_price(watch: Watch, own: Name, board: [Listing]) -> Price? {
  claim (result is none) == not board.any(each => is_in_view(watch, own, each.name))
  claim if result is some(price) { board.any(each => each.name != own and each.price == price) }
  claim if result is some(price) and watch is :shop(name) {
    board.any(each => each.name == name and each.price == price)
  }

  claim if result is some(price) and watch is :cheapest {
    board.all(each => each.name == own or price <= each.price)
  }

  claim if result is some(price) and watch is :dearest {
    board.all(each => each.name == own or each.price <= price)
  }

  // At most one rival is beyond the second cheapest or dearest, and two are at least as far out.
  spec rivals = board.filter(each => each.name != own).map(each => each.price)
  claim if result is some(price) and watch is :second_cheapest {
    rivals.count(each => each < price) <= 1
      and rivals.count(each => each <= price) >= min(2, rivals.size)
  }

  claim if result is some(price) and watch is :second_dearest {
    rivals.count(each => each > price) <= 1
      and rivals.count(each => each >= price) >= min(2, rivals.size)
  }

  prices = prices_in_view(watch, own, board).sorted()
  if prices.is_empty() { return none }
  last = prices.size - 1
  rank = match watch {
    :cheapest | :shop(_) => 0
    :second_cheapest => min(1, last)
    :second_dearest => max(last - 1, 0)
    :dearest => last
  }

  proof rank_is_counted(prices, rank)
  prove if watch is not :shop(_) { is_permutation(prices, rivals) } by {
    prove board.filter(each => is_in_view(watch, own, each.name))
      == board.filter(each => each.name != own)
    prove prices_in_view(watch, own, board) == rivals
  }

  prices[rank]
}

proof fn rank_is_counted(prices: [Price], rank: Int) {
  require prices.is_sorted(), 0 <= rank < prices.size

  spec price = prices[rank]
  claim prices.count(each => each < price) <= rank < prices.count(each => each <= price)
  claim prices.count(each => each > price)
    < prices.size - rank
    <= prices.count(each => each >= price)
}

pub fn next_price(rule: Rule, own: Name, board: [Listing]) -> Price? {
  claim result == watched_price(rule.watch, own, board).map(price => rule.price_after(price))

  rule.price_after(try watched_price(rule.watch, own, board))
}

// However the shops are seated, each gets the same next price.
pub proof fn seating_is_ignored(rule: Rule, own: Name, board: [Listing], reseated: [Listing]) {
  require is_permutation(board, reseated)

  claim watched_price(rule.watch, own, board) == watched_price(rule.watch, own, reseated)
  claim next_price(rule, own, board) == next_price(rule, own, reseated)

  // Both boards show the same prices in view, and those have only one sorted order.
  spec a = prices_in_view(rule.watch, own, board)
  spec b = prices_in_view(rule.watch, own, reseated)
  permutation_sorted(a.sorted(), b.sorted(), (x, y) => x < y)
}

pub fn is_listed(board: [Listing], shop: Name, price: Price) -> Bool {
  claim result == board.has(Listing { name: shop, price })

  board.any(each => each.name == shop and each.price == price)
}

pub fn price_on(board: [Listing], shop: Name) -> Price {
  claim is_listed(board, shop, result)

  (board.first_where(each => each.name == shop) else panic("every shop is on the board")).price
}
