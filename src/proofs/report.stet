// Proves that a week's report shows no more of the rules than a runaway gives away.
part of report

// Whether two weeks had the same prices, sales and profits. Their rules and stock may all differ.
pub spec fn weeks_look_alike(a: Week, b: Week) -> Bool {
  a.boards == b.boards
    and a.trade.stalls.size == b.trade.stalls.size
    and every i, x in a.trade.stalls {
      y = b.trade.stalls[i]
      x.shop.name == y.shop.name
        and (x.books.sold, x.books.bought_in) == (y.books.sold, y.books.bought_in)
        and x.books.supplied() == y.books.supplied()
        and x.books.paid_to_rivals == y.books.paid_to_rivals
        and x.books.paid_by_rivals == y.books.paid_by_rivals
        and x.books.takings.units - x.books.wholesale_bill.units
          == y.books.takings.units - y.books.wholesale_bill.units
    }
}

// Whether each shop in a blamed circle has the same watch and adjust clauses in both weeks.
spec fn blamed_look_alike(a: Week, b: Week, found: [Runaway]) -> Bool {
  every i, x in a.trade.stalls {
    if any runaway in found {
      any circle in runaway.circles { circle.has(x.shop.name) }
    } {
      i < b.trade.stalls.size
        and x.shop.rule.watch == b.trade.stalls[i].shop.rule.watch
        and x.shop.rule.adjust == b.trade.stalls[i].shop.rule.adjust
    }
  }
}

// The history shows nothing but prices.
pub proof fn history_keeps_secrets(a: Week, b: Week) {
  require a.boards == b.boards

  claim if history(a) returns x and history(b) returns y { x == y }
}

// Beyond the week's figures and its runaways, the summary shows only the blamed shops' watch and
// adjust clauses.
pub proof fn summary_keeps_secrets(a: Week, b: Week, found: [Runaway]) {
  require weeks_look_alike(a, b), blamed_look_alike(a, b, found)

  claim if summary(a, found) returns x and summary(b, found) returns y { x == y }

  prove every i, stall in a.trade.stalls {
    disclosure_of(stall.shop, found) == disclosure_of(b.trade.stalls[i].shop, found)
  }

  prove every i, stall in a.trade.stalls {
    if trade_row(stall) returns x and trade_row(b.trade.stalls[i]) returns y { x == y }
  }

  prove if profits(a) returns x and profits(b) returns y { x == y }
  prove if closing_prices(a) returns x and closing_prices(b) returns y { x == y }
}
