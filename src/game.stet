// One game: a lobby in which players write their rules freely, and then a round before each week,
// in which each may change one clause.
import random { Rng }
import ./money { Usd }
import ./name { Name }
import ./pricing { Listing }
import ./refusal { Refusal }
import ./rule { Clause, Rule, clauses_changed, is_amendment, puts_floor_above_cap }
import ./trade { Shop }
import ./week { Week }

pub const max_shops = 8

pub type Weeks = Int where 1 <= it <= 52

pub data Player {
  shop: Shop,
  change: Clause? = none,  // what the player has chosen in this round, so far
  points: Int = 0,
  profit: Usd = 0,  // over all weeks
}

// The rule that the shop will trade by in the coming week.
pub fn Player.next_rule(self) -> Rule {
  change = @change else return @shop.rule
  @shop.rule.amended(change) else panic("a change is checked when it's chosen")
}

pub type Game {
  pub readonly length: Weeks,
  pub readonly players: List<Player> = [],
  pub readonly has_started: Bool = false,
  pub readonly weeks_run: Size = 0,
}
  // A name stands for one shop.
  claim every i, a in @players {
    every j, b in @players { i == j or a.shop.name != b.shop.name }
  }
  // No shop has more pencils than it could have ordered.
  claim every player in @players { player.shop.stock <= 99 * @weeks_run }
  // Once a game has started, a rule changes only as a week is run, and then by one clause at most.
  claim every method {
    if (old self).has_started {
      @has_started
        and @players.size == (old self).players.size
        and every i, was in (old self).players {
          clauses_changed(was.shop.rule, @players[i].shop.rule) <= @weeks_run - (old self).weeks_run
        }
    }
  }

pub fn Game.new(length: Weeks) -> Game { Game { length } }

pub fn Game.is_over(self) -> Bool { @weeks_run >= @length }

pub fn Game.has_shop(self, name: Name) -> Bool { @players.any(player => player.shop.name == name) }

pub fn Game.is_rival(self, own: Name, other: Name) -> Bool { other != own and @has_shop(other) }

pub fn Game.player(self, name: Name) -> read Player {
  claim result.shop.name == name and @players.has(result)

  @players[@position_of(name)]
}

fn Game.position_of(self, name: Name) -> Int {
  @players.find_where(player => player.shop.name == name) else panic("that shop is in the game")
}

pub fn Game.add_shop(edit self, name: Name, rule: Rule = Rule {}) fails Refusal {
  claim fails == (old @has_started or (old self).has_shop(name) or (old @players).size >= 8)

  // Whenever it joins, a shop starts with nothing, at $2. No other shop is touched.
  spec shop = Shop { name, rule, price: 2, stock: 0 }
  spec newcomer = Player { shop, change: none, points: 0, profit: 0 }
  claim @players == if succeeds { old @players + [newcomer] } else { old @players }

  if @has_started { fail Refusal.game_under_way }
  if @has_shop(name) { fail Refusal.name_taken }
  if @players.size >= max_shops { fail Refusal.market_full }
  @players.push(Player { shop: Shop { name, rule } })
}

pub fn Game.remove_shop(edit self, name: Name) {
  require not @has_started
  claim every was in old @players { @players.has(was) == (was.shop.name != name) }
  claim every now in @players { (old @players).has(now) }

  @players.retain(player => player.shop.name != name)
}

pub fn Game.can_start(self) -> Bool { not @has_started and @players.size >= 2 }

pub fn Game.start(edit self) {
  require @can_start()
  claim self == Game { ..old self, has_started: true }

  @has_started = true
}

// In the lobby, this rewrites the rule at once. In a round, it replaces any earlier choice.
pub fn Game.choose(edit self, name: Name, clause: Clause) fails Refusal {
  claim @players.size == (old @players).size
  claim every i, was in old @players {
    if was.shop.name != name or fails { @players[i] == was }
  }

  // The choice is kept, and nothing else about the shop changes.
  claim every i, was in old @players {
    now = @players[i]
    if was.shop.name == name and succeeds {
      if @has_started {
        now == Player { ..was, change: clause }
      } else {
        is_amendment(was.shop.rule, clause, now.shop.rule)
          and now == Player { ..was, shop: Shop { ..was.shop, rule: now.shop.rule } }
      }
    }
  }

  // A choice is refused only if it has no rival to watch, or puts the floor above the cap.
  claim every was in old @players {
    if was.shop.name == name {
      fails
        == if clause is :watch(:shop(rival)) {
          not (@has_started and rival != name and @players.any(each => each.shop.name == rival))
        } else {
          puts_floor_above_cap(was.shop.rule, clause)
        }
    }
  }

  position = @position_of(name)
  amended = @amended_rule(name, @players[position].shop.rule, clause)
  edit player = @players[position]
  if @has_started { player.change = clause } else { player.shop.rule = amended }
}

// What the shop would get by typing the clause, if this were its rule.
pub fn Game.amended_rule(self, name: Name, rule: Rule, clause: Clause) -> Rule fails Refusal {
  claim if succeeds { is_amendment(rule, clause, result) }
  claim fails
    == if clause is :watch(:shop(rival)) {
      not (@has_started and rival != name and @players.any(each => each.shop.name == rival))
    } else {
      puts_floor_above_cap(rule, clause)
    }

  if clause is :watch(:shop(rival)) {
    // A shop can still leave the lobby, and then there would be nobody to watch.
    if not @has_started { fail Refusal.rivals_unsettled }
    if not @is_rival(name, rival) { fail Refusal.no_such_rival }
  }

  rule.amended(clause) else fail Refusal.floor_above_cap
}

pub fn Game.withdraw_change(edit self, name: Name) {
  claim @players.size == (old @players).size
  claim every i, was in old @players {
    @players[i] == if was.shop.name == name { Player { ..was, change: none } } else { was }
  }

  position = @position_of(name)
  @players[position].change = none
}

// Applies everyone's change at once, and trades for a week. A shop scores a point for each rival
// that it out-earned.
pub fn Game.run_week(edit self, edit rng: Rng) -> Week {
  require @has_started and not @is_over()
  claim @weeks_run == old @weeks_run + 1

  // Each shop gets the change that was chosen for it and no other, and the next round starts
  // afresh.
  claim every i, was in old @players {
    now = @players[i]
    now.shop.name == was.shop.name and now.change is none and match was.change {
      some(clause) => is_amendment(was.shop.rule, clause, now.shop.rule)
      none => now.shop.rule == was.shop.rule
    }
  }

  // The week opens at last week's closing prices, and each board follows from the one before, by
  // the rules as they've just been changed.
  claim every i, was in old @players {
    shop = @players[i].shop
    result.boards[0][i] == Listing { name: shop.name, price: was.shop.price }
      and result.boards[28][i].price == shop.price
      and result.trade.stalls[i].shop == shop
  }

  claim every update in 1..=28 {
    every i, player in @players {
      pricing.next_price(player.shop.rule, player.shop.name, result.boards[update - 1])
        == result.boards[update][i].price
    }
  }

  // The pencils that a shop has left are the ones that it starts the next week with.
  claim every i, was in old @players {
    @players[i].shop.stock + result.trade.stalls[i].books.shipped
      == was.shop.stock + @players[i].shop.rule.order
  }

  // A shop keeps its own week's profit, and scores a point for each rival that made less.
  claim every i, was in old @players {
    profit = result.trade.stalls[i].books.profit()
    @players[i].profit.units == was.profit.units + profit.units
      and @players[i].points
        == was.points + result.trade.stalls.count(rival => rival.books.profit() < profit)
  }

  shops = @players.map(player => Shop { ..player.shop, rule: player.next_rule() })
  traded = week.run(shops, edit rng)
  stalls = traded.trade.stalls
  for i, edit player in @players {
    profit = stalls[i].books.profit()
    player = Player {
      shop: Shop { ..shops[i], price: stalls[i].shop.price, stock: stalls[i].shop.stock },
      points: player.points + stalls.count(rival => rival.books.profit() < profit),
      profit: player.profit + profit,
    }
  }

  @weeks_run += 1
  traded
}

// What everyone may know of a player.
pub data Score { name: Name, points: Int, profit: Usd }

pub fn Game.scores(self) -> List<Score> {
  @players.map(player => Score {
    name: player.shop.name,
    points: player.points,
    profit: player.profit,
  })
}

// Best first: by points, and then by profit. Names only put the shops that tie in some order.
pub fn Game.standings(self) -> List<Score> { ranked(@scores()) }

fn ranked(scores: [Score]) -> List<Score> {
  scores.sorted_by(score => (-score.points, -score.profit, score.name))
}

pub fn Game.leaders(self) -> List<Name> {
  standings = @standings()
  best = standings[0]
  standings
    .filter(score => (score.points, score.profit) == (best.points, best.profit))
    .map(score => score.name)
}
