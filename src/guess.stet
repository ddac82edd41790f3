// What a player thinks that a rival's rule and stock are. A guess changes in just three ways: its
// owner revises it, a week carries its stock, or a report corrects its clauses.
import ./game { Game }
import ./money { Price }
import ./name { Name }
import ./pricing { Listing }
import ./refusal { Refusal }
import ./report { Disclosure }
import ./rule { Clause, Rule, is_amendment }
import ./runaway { Runaway }
import ./trade { Books, Stall }

const max_stock = 9999

pub type Stock = Int where 0 <= it <= max_stock

pub data Guess { rule: Rule = Rule {}, stock: Stock = 0 }

// What one `guess` command sets.
pub type Revision = clause(Clause) | stock(Stock)

// The guess once the rival has had a real week. A shop that bought any pencils in had run out.
pub fn Guess.carried(self, books: Books) -> Guess {
  spec sum = @stock + @rule.order - (books.sold - books.bought_in + books.supplied())
  claim result.stock == if books.bought_in > 0 or sum < 0 { 0 } else { min(sum, 9999) }
  claim result.rule == @rule

  left = if books.bought_in > 0 { 0 } else { @stock + @rule.order - books.shipped }
  Guess { ..self, stock: left.clamp(0, max_stock) }
}

// An update at which a guess gives some other price than the rival really had.
pub data Miss { update: Int, guessed: Price, real: Price }

// Applies the guess to each of a week's real boards, and compares it with the next. The earliest
// miss comes first.
pub fn Guess.misses(self, rival: Name, boards: [List<Listing>]) -> List<Miss> {
  var misses = List<Miss>()
  for update in 1..boards.size {
    guessed = pricing.next_price(@rule, rival, boards[update - 1])
      else panic("a guess has a rival to watch")
    real = pricing.price_on(boards[update], rival)
    if guessed != real { misses.push(Miss { update, guessed, real }) }
  }

  misses
}

// All the guesses in one game, by the player who guesses and then the rival.
pub type Guesses { by_pair: Map<(Name, Name), Guess> = Map() }

pub fn Guesses.new() -> Guesses { Guesses {} }

// A guess begins as the first rule, with no stock.
pub fn Guesses.at(self, own: Name, rival: Name) -> Guess {
  claim result == (@by_pair.get((own, rival)) else Guess { rule: Rule {}, stock: 0 })

  @by_pair.get((own, rival)) else Guess {}
}

pub fn Guesses.revise(edit self, game: Game, own: Name, rival: Name, revision: Revision)
    fails Refusal {
  // Nothing changes but that player's guess at that rival.
  claim every pair: (Name, Name) {
    if pair != (own, rival) or fails { @by_pair.get(pair) == (old @by_pair).get(pair) }
  }

  // It gets what was typed, and keeps the rest.
  claim if succeeds {
    (before, after) = ((old self).at(own, rival), @at(own, rival))
    match revision {
      :clause(clause) =>
        is_amendment(before.rule, clause, after.rule) and after.stock == before.stock
      :stock(stock) => after == Guess { ..before, stock }
    }
  }

  if not game.is_rival(own, rival) { fail Refusal.no_such_rival }
  was = @at(own, rival)
  @by_pair[(own, rival)] = match revision {
    :clause(clause) => Guess { ..was, rule: game.amended_rule(rival, was.rule, clause) }
    :stock(stock) => Guess { ..was, stock }
  }
}

// Brings these players' guesses up to date with a real week, whose runaways were `found`.
pub fn Guesses.follow_week(edit self, guessers: [Name], stalls: [Stall], found: [Runaway]) {
  proved require are_distinct(guessers) and have_distinct_names(stalls)
  claim every own in guessers { is_carried(old self, self, own, stalls) }
  claim learns_only_blame(old self, self, stalls, found)

  // A guess with the right stock and order ends the week with the real stock, if it can hold that.
  claim every own in guessers {
    every stall in stalls {
      (rival, books, guess) = (stall.shop, stall.books, (old self).at(own, stall.shop.name))
      if rival.name != own
          and guess.stock + guess.rule.order == rival.stock + books.shipped
          and (books.bought_in == 0 or rival.stock == 0)
          and rival.stock <= max_stock {
        @at(own, rival.name).stock == rival.stock
      }
    }
  }

  @carry_stocks(guessers, stalls)
  @correct_blamed(guessers, stalls, found)
}

fn Guesses.carry_stocks(edit self, guessers: [Name], stalls: [Stall]) {
  proved require are_distinct(guessers) and have_distinct_names(stalls)
  claim every own in guessers { is_carried(old self, self, own, stalls) }
  claim every own: Name {
    every rival: Name { @at(own, rival).rule == (old self).at(own, rival).rule }
  }

  for done, own in guessers {
    invariant every each in guessers[..done] { is_carried(old self, self, each, stalls) }
    invariant every pair: (Name, Name) {
      if not guessers[..done].has(pair.0) { @by_pair.get(pair) == (old @by_pair).get(pair) }
    }

    prove not guessers[..done].has(own)
    @carry_stocks_of(own, stalls)
    prove is_carried(old self, self, own, stalls)
    prove every each in guessers[..done] { is_carried(old self, self, each, stalls) }
  }
}

fn Guesses.carry_stocks_of(edit self, own: Name, stalls: [Stall]) {
  proved require have_distinct_names(stalls)
  claim is_carried(old self, self, own, stalls)

  // No clause changes, and nor does anyone else's guess.
  claim every rival: Name { @at(own, rival).rule == (old self).at(own, rival).rule }
  claim every pair: (Name, Name) {
    if pair.0 != own { @by_pair.get(pair) == (old @by_pair).get(pair) }
  }

  for done, Stall { shop, books } in stalls {
    invariant is_carried(old self, self, own, stalls[..done])
    invariant every pair: (Name, Name) {
      if pair.0 != own or stalls[..done].all(each => each.shop.name != pair.1) {
        @by_pair.get(pair) == (old @by_pair).get(pair)
      }
    }

    if shop.name == own { continue }
    @by_pair[(own, shop.name)] = @at(own, shop.name).carried(books)
  }
}

fn Guesses.correct_blamed(edit self, guessers: [Name], stalls: [Stall], found: [Runaway]) {
  claim learns_only_blame(old self, self, stalls, found)
  claim every own: Name {
    every rival: Name { @at(own, rival).stock == (old self).at(own, rival).stock }
  }

  for stall in stalls {
    if report.disclosure_of(stall.shop, found) is some(shown) { @correct(guessers, shown) }
  }
}

// Every rival of a blamed shop takes what the report shows into their guess.
pub fn Guesses.correct(edit self, guessers: [Name], shown: Disclosure) {
  claim is_corrected(old self, self, shown, guessers)

  for done, own in guessers {
    invariant is_corrected(old self, self, shown, guessers[..done])

    if own == shown.name { continue }
    was = @at(own, shown.name)
    rule = Rule { ..was.rule, watch: shown.watch, adjust: shown.adjust }
    @by_pair[(own, shown.name)] = Guess { ..was, rule }
  }
}

spec fn are_distinct(names: [Name]) -> Bool {
  every i, a in names {
    every j, b in names { i == j or a != b }
  }
}

spec fn have_distinct_names(stalls: [Stall]) -> Bool {
  every i, a in stalls {
    every j, b in stalls { i == j or a.shop.name != b.shop.name }
  }
}

// Whether the player's guessed stock for each of these rivals has been carried through one week.
pub spec fn is_carried(was: Guesses, now: Guesses, own: Name, stalls: [Stall]) -> Bool {
  every stall in stalls {
    rival = stall.shop.name
    if rival != own and was.at(own, rival).carried(stall.books) returns carried {
      now.at(own, rival).stock == carried.stock
    }
  }
}

// Whether these players' guesses at the shop have its two clauses, and no guess is otherwise
// altered.
spec fn is_corrected(was: Guesses, now: Guesses, shown: Disclosure, guessers: [Name]) -> Bool {
  every own: Name {
    every rival: Name {
      (before, after) = (was.at(own, rival), now.at(own, rival))
      if rival == shown.name and own != rival and guessers.has(own) {
        after.stock == before.stock
          and after.rule == Rule { ..before.rule, watch: shown.watch, adjust: shown.adjust }
      } else {
        after == before
      }
    }
  }
}

// Whether each guessed rule is as it was, but for two clauses that the report shows of that rival.
pub spec fn learns_only_blame(
  was: Guesses,
  now: Guesses,
  stalls: [Stall],
  found: [Runaway],
) -> Bool {
  every own: Name {
    every rival: Name {
      (before, after) = (was.at(own, rival).rule, now.at(own, rival).rule)
      after == before or any stall in stalls {
        report.disclosure_of(stall.shop, found) is some(shown)
          and shown.name == rival
          and after == Rule { ..before, watch: shown.watch, adjust: shown.adjust }
      }
    }
  }
}
