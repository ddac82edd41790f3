// Computer rivals. A bot is given only its own stall, so it knows no more than a player would.
import random { Rng }
import ./money { Price, Usd }
import ./rule { Clause, Order, Rule, Watch }
import ./trade { Stall }
import ./week

const ranks: List<Watch> = [:cheapest, :second_cheapest, :second_dearest, :dearest]

type Temperament = climber | shadow | undercutter | discounter

pub fn opening_rule(edit rng: Rng) -> Rule {
  floor = Usd.units(rng.between(150, 300))
  match rng.choice(Temperament.all) else panic("there are temperaments") {
    :climber => Rule { watch: :dearest, adjust: :percent(rng.between(10, 40)), floor, order: 15 }
    :shadow => Rule { watch: :dearest, adjust: :percent(-rng.between(1, 5)), floor, order: 25 }
    :undercutter => Rule { watch: :second_cheapest, adjust: :cents(-1), floor, order: 40 }
    :discounter => Rule { adjust: :percent(-5), floor, cap: floor + 1.5, order: 45 }
  }
}

// The clause to change, after the week that this stall has just had. A bot is slow to learn from a
// squeeze, or there would be no fun in setting one up.
pub fn next_change(stall: Stall, edit rng: Rng) -> Clause {
  Stall { shop, books } = stall
  rule = shop.rule
  was_squeezed = books.paid_to_rivals > books.takings
  was_priced_out = shop.price > week.highest_budget and books.profit() < 0

  if was_squeezed and rng.chance(0.4) { return :empty(:close) }
  if was_priced_out and rng.chance(0.6) { return :cap(cap_above(rule.floor, edit rng)) }
  if shop.stock > rule.order and rule.order > 5 { return :order(rule.order / 2) }
  if shop.stock == 0 and rng.chance(0.6) {
    if shop.price == rule.floor and rule.floor + 0.75 <= min(rule.cap, 4) {
      return :floor(rule.floor + 0.75)
    }

    if Order.of(rule.order + 15) is some(order) { return :order(order) }
  }

  mischief(rule, edit rng)
}

fn cap_above(floor: Price, edit rng: Rng) -> Price { max(floor, Usd.units(rng.between(300, 450))) }

fn mischief(rule: Rule, edit rng: Rng) -> Clause {
  if rule.cap < money.ceiling and rng.chance(0.3) { return :cap(money.ceiling) }
  if rule.empty is :close and rng.chance(0.3) { return :empty(:sell) }
  match rng.below(3) {
    0 => :watch(ranks[rng.below(ranks.size)])
    1 => :adjust(:cents(-rng.between(1, 10)))
    else => :adjust(:percent(rng.between(5, 60)))
  }
}
