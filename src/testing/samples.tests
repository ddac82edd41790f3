// Shops, and the weeks that they trade, for the tests of other modules.
import random
import ../money { Price, Usd }
import ../name { Name }
import ../rule { Rule, Watch }
import ../timeline { Timeline }
import ../trade { Shop }
import ../week { Week }

pub const ranks: List<Watch> = [:cheapest, :second_cheapest, :second_dearest, :dearest]

// A generated shop. If it follows a rival by name, `offset` says how many places along that is.
pub data Sketch { rule: Rule, price: Price, stock: u8, offset: u8 }
pub data Sketches { first: Sketch, second: Sketch, others: List<Sketch> } where others.size <= 6

pub fn Sketches.shops(self) -> List<Shop> {
  all = [@first, @second].list() + @others
  List.filled_by(all.size, i => {
    Sketch { rule, price, stock, offset } = all[i]
    rival: Name = "s{(i + 1 + Int(offset) % (all.size - 1)) % all.size}"
    watch = if rule.watch is :shop(_) { :shop(rival) } else { rule.watch }
    Shop { name: "s{i}", rule: Rule { ..rule, watch }, price, stock }
  })
}

// Generated shops seldom tie. These all open at $2, and have few rules to choose from.
pub fn lookalikes(seed: Int) -> List<Shop> {
  var rng = random.new(seed)
  List.filled_by(rng.between(3, 8), i => {
    watch = ranks[rng.below(4)]
    rule = Rule { watch, adjust: :percent(10 * rng.between(-1, 1)), order: 40 * rng.below(3) }
    Shop { name: "s{i}", rule }
  })
}

// Generated shops seldom spiral. These do, through ranks that keep changing, and often into a
// limit.
pub fn climbers_and_fallers(seed: Int) -> List<Shop> {
  var rng = random.new(seed)
  count = rng.between(3, 8)
  List.filled_by(count, i => {
    rival: Name = "s{(i + rng.between(1, count - 1)) % count}"
    rule = Rule {
      watch: if rng.chance(0.2) { :shop(rival) } else { ranks[rng.below(4)] },
      adjust: :percent(5 * rng.between(-10, 20)),
      floor: Usd.units(50 * rng.between(1, 4)),
      cap: if rng.chance(0.5) { Usd.units(100 * rng.between(3, 20)) } else { money.ceiling },
    }

    Shop { name: "s{i}", rule, price: Usd.units(50 * rng.between(2, 8)) }
  })
}

pub fn week_of(shops: [Shop], seed: Int = 1) -> Week {
  var rng = random.new(seed)
  week.run(shops, edit rng)
}

// A game of just one week.
pub fn timeline_of(shops: [Shop], seed: Int = 1) -> Timeline {
  var rng = random.new(seed)
  first = week.run(shops, edit rng)
  Timeline(first, edit rng)
}
