// Proves that a trial with the right guesses has the real week's prices. Nothing calls this.
part of trial

// Whether both lists have the same shops, at the same prices, with the same clauses for pricing.
spec fn price_alike(a: [Shop], b: [Shop]) -> Bool {
  a.size == b.size and every i, x in a {
    x.name == b[i].name and x.price == b[i].price and rules_price_alike(x.rule, b[i].rule)
  }
}

spec fn rules_price_alike(a: Rule, b: Rule) -> Bool {
  a.watch == b.watch and a.adjust == b.adjust and a.floor == b.floor and a.cap == b.cap
}

// Whether the boards open at these shops' prices, and each follows from the last by their rules.
spec fn are_priced_by(shops: [Shop], boards: [List<Listing>]) -> Bool {
  boards.size == 29
    and (every board in boards {
      board.size == shops.size and every i, shop in shops { board[i].name == shop.name }
    })
    and (every i, shop in shops { boards[0][i].price == shop.price })
    and every update in 1..=28 {
      every i, shop in shops {
        pricing.next_price(shop.rule, shop.name, boards[update - 1]) == boards[update][i].price
      }
    }
}

proof fn boards_agree(a: [Shop], b: [Shop], x: [List<Listing>], y: [List<Listing>], update: Int) {
  require price_alike(a, b), are_priced_by(a, x), are_priced_by(b, y), 0 <= update <= 28

  claim x[update] == y[update]

  if update > 0 { boards_agree(a, b, x, y, update - 1) }
}

// The real week may draw any customers, and the guessed orders, stock and `empty` may all be wrong.
pub fn right_guesses_give_real_prices(room: Room, own: Name, edit rng: random.Rng) -> Bool {
  proved require every rival in room.game.players {
    if rival.shop.name != own and rival.next_rule() returns rule {
      rules_price_alike(room.guesses.at(own, rival.shop.name).rule, rule)
    }
  }

  claim succeeds and result

  guessed = shops_for(room, own, none)
  tried = run(guessed).week
  var game = copy room.game
  real = game.run_week(edit rng)
  spec shops = room.game.players.map(player => Shop { ..player.shop, rule: player.next_rule() })
  prove are_priced_by(guessed, tried.boards)
  prove are_priced_by(shops, real.boards)
  prove price_alike(guessed, shops)
  prove every update in 0..=28 { tried.boards[update] == real.boards[update] } by {
    boards_agree(guessed, shops, tried.boards, real.boards, update)
  }

  tried.boards == real.boards
}
