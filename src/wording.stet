// Puts rules into words: as a player would type them, and as the reports tell of them.
import ./money { dollars }
import ./rule { Adjustment, Clause, Rule, Watch }

// The line that a player would type to get this clause.
pub fn clause_line(clause: Clause) -> Text {
  match clause {
    :watch(watch) => "watch {watch_words(watch)}"
    :adjust(adjust) => "adjust {adjustment_words(adjust)}"
    :floor(floor) => "floor {dollars(floor)}"
    :cap(cap) => "cap {dollars(cap)}"
    :order(order) => "order {order}"
    :empty(empty) => "empty {empty.name}"
  }
}

pub fn rule_line(rule: Rule) -> Text {
  clauses: List<Clause> = [
    :watch(rule.watch),
    :adjust(rule.adjust),
    :floor(rule.floor),
    :cap(rule.cap),
    :order(rule.order),
    :empty(rule.empty),
  ]
  clauses.map(clause_line).join("; ")
}

// As in "the dearest rival's price +10%".
pub fn price_phrase(watch: Watch, adjust: Adjustment) -> Text {
  whose = if watch is :shop(name) { "{name}" } else { "the {watch_words(watch)} rival" }
  change = if adjust is :percent(0) | :cents(0) { "" } else { " {adjustment_words(adjust)}" }
  "{whose}'s price{change}"
}

fn watch_words(watch: Watch) -> Text {
  match watch {
    :cheapest => "cheapest"
    :second_cheapest => "second cheapest"
    :second_dearest => "second dearest"
    :dearest => "dearest"
    :shop(name) => "shop {name}"
  }
}

fn adjustment_words(adjust: Adjustment) -> Text {
  match adjust {
    :percent(percent) => "{signed(percent)}%"
    :cents(cents) => "{signed(cents)}c"
  }
}

fn signed(number: Int) -> Text {
  if number < 0 { "{number}" } else { "+{number}" }
}

expect rule_line(Rule {})
  == "watch cheapest; adjust +0%; floor $0.50; cap $1,000,000.00; order 30; empty sell"

expect price_phrase(:second_cheapest, :cents(-1)) == "the second cheapest rival's price -1c"
expect price_phrase(:shop("bob"), :percent(0)) == "bob's price"
