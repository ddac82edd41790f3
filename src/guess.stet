// What a player thinks that a rival's rule and stock are.
import ./money { Price }
import ./name { Name }
import ./pricing { Listing }
import ./rule { Clause, Rule }

pub type Stock = Int where 0 <= it <= 9999

pub data Guess { rule: Rule = Rule {}, stock: Stock = 0 }

// What one `guess` command sets.
pub type Revision = clause(Clause) | stock(Stock)

// An update at which a guess gives some other price than the rival really had.
pub data Miss { update: Int, guessed: Price, real: Price }

// Applies the guess to each of a week's real boards, and compares it with the next. The earliest
// miss comes first.
pub fn Guess.misses(self, rival: Name, boards: [List<Listing>]) -> List<Miss> {
  var misses = List<Miss>()
  for update in 1..boards.size {
    guessed = pricing.next_price(@rule, rival, boards[update - 1])
      else panic("a guess has a rival to watch")
    real = pricing.price_on(boards[update], rival)
    if guessed != real { misses.push(Miss { update, guessed, real }) }
  }

  misses
}
