// What a player thinks that a rival's rule and stock are.
import ./money { Price }
import ./name { Name }
import ./pricing { Listing }
import ./rule { Clause, Rule }
import ./trade { Books }

const max_stock = 9999

pub type Stock = Int where 0 <= it <= max_stock

pub data Guess { rule: Rule = Rule {}, stock: Stock = 0 }

// What one `guess` command sets.
pub type Revision = clause(Clause) | stock(Stock)

// The guess once the rival has had a real week. A shop that bought any pencils in had run out.
pub fn Guess.carried(self, books: Books) -> Guess {
  spec sum = @stock + @rule.order - (books.sold - books.bought_in + books.supplied())
  claim result.stock == if books.bought_in > 0 or sum < 0 { 0 } else { min(sum, 9999) }
  claim result.rule == @rule

  left = if books.bought_in > 0 { 0 } else { @stock + @rule.order - books.shipped }
  Guess { ..self, stock: left.clamp(0, max_stock) }
}

// An update at which a guess gives some other price than the rival really had.
pub data Miss { update: Int, guessed: Price, real: Price }

// Applies the guess to each of a week's real boards, and compares it with the next. The earliest
// miss comes first.
pub fn Guess.misses(self, rival: Name, boards: [List<Listing>]) -> List<Miss> {
  var misses = List<Miss>()
  for update in 1..boards.size {
    guessed = pricing.next_price(@rule, rival, boards[update - 1])
      else panic("a guess has a rival to watch")
    real = pricing.price_on(boards[update], rival)
    if guessed != real { misses.push(Miss { update, guessed, real }) }
  }

  misses
}
