// Proves that seating has no say in who is blamed for a runaway.
part of runaway

// Whether two boards have the same listings, in any order, and one for each shop.
spec fn is_reordered(a: [Listing], b: [Listing]) -> Bool {
  is_permutation(a, b) and every x in a {
    every y in a { x.name != y.name or x == y }
  }
}

// Whether two lists have the same shops, in any order, and each name once.
spec fn are_same_shops(a: [Shop], b: [Shop]) -> Bool {
  is_permutation(a, b) and every x in a {
    every y in a { x.name != y.name or x == y }
  }
}

// Whether two timelines have the same shops, prices and lots, and differ at most in their seating.
spec fn is_reseated(a: Timeline, b: Timeline) -> Bool {
  a.lots == b.lots
    and a.boards.size == b.boards.size
    and (every update, board in a.boards { is_reordered(board, b.boards[update]) })
    and a.weeks.size == b.weeks.size
    and every i, shops in a.weeks { are_same_shops(shops, b.weeks[i]) }
}

// However the shops are seated, the same runaways are found, and the same circles blamed.
pub proof fn seating_is_ignored(a: Timeline, b: Timeline) {
  require is_reseated(a, b)

  claim if find(a) returns x and find(b) returns y { x == y }

  // Each direction's runaways are found from its links alone.
  links_ignore_seating(a, b, :up)
  links_ignore_seating(a, b, :down)
}

proof fn links_ignore_seating(a: Timeline, b: Timeline, direction: Direction) {
  require is_reseated(a, b)

  claim if links_of(a, direction) returns x and links_of(b, direction) returns y { x == y }

  prove every update in 0..a.boards.size {
    every shop in a.lots {
      if link_at(a, shop, update, direction) returns x
          and link_at(b, shop, update, direction) returns y {
        x == y
      }
    }
  } by {
    link_ignores_seating(a, b, shop, update, direction)
  }
}

proof fn link_ignores_seating(
  a: Timeline,
  b: Timeline,
  shop: Name,
  update: Int,
  direction: Direction,
) {
  require is_reseated(a, b), 0 <= update < a.boards.size

  claim if link_at(a, shop, update, direction) returns x
      and link_at(b, shop, update, direction) returns y {
    x == y
  }

  spec board = a.boards[update]
  prove if price_on(board, shop) returns x and price_on(b.boards[update], shop) returns y { x == y }
  spec week = weeks_before(update)
  if update > 0
      and week < a.weeks.size
      and rule_of(a.weeks[week], shop) returns rule
      and rule_of(b.weeks[week], shop) returns same_rule {
    prove rule == same_rule
    spec (before, reseated) = (a.boards[update - 1], b.boards[update - 1])
    pricing.seating_is_ignored(rule, shop, before, reseated)
    prove every other: Name {
      every price: Price {
        is_listed(before, other, price) == is_listed(reseated, other, price)
      }
    }
  }
}
