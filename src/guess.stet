// What a player thinks that a rival's rule and stock are.
import ./rule { Clause, Rule }

pub type Stock = Int where 0 <= it <= 9999

pub data Guess { rule: Rule = Rule {}, stock: Stock = 0 }

// What one `guess` command sets.
pub type Revision = clause(Clause) | stock(Stock)
