// Amounts of money, which are always whole cents.

pub type Usd = Decimal(2)

pub const ceiling: Usd = 1_000_000

// What a shop may ask for a pencil.
pub type Price = Usd where 0.01 <= it <= ceiling

pub fn dollars(amount: Usd) -> Text {
  if amount < 0 { "-${(-amount).text().with_commas()}" } else { "${amount.text().with_commas()}" }
}

expect dollars(0.05) == "$0.05" and dollars(ceiling) == "$1,000,000.00"
expect dollars(-1234.5) == "-$1,234.50"
