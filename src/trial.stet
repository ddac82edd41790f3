// Rehearses the coming week for one player, by their guesses at their rivals.
part proofs/trial

import random
import ./name { Name }
import ./pricing { Listing }
import ./refusal { Refusal }
import ./report
import ./room { Room }
import ./rule { Clause, Rule, is_amendment }
import ./runaway { Runaway }
import ./timeline { Timeline }
import ./trade { Shop }
import ./week { Week }

// With one seed for every trial, the customers and lots depend only on the shops' names.
const seed = 1

data Trial { week: Week, runaways: List<Runaway> }

// What the player called `own` is shown. A clause takes the place of their chosen change.
pub fn answer(room: Room, own: Name, clause: Clause?) -> Text fails Refusal uses nothing {
  account_of(run(shops_for(room, own, clause)), own, room.game.weeks_run + 1)
}

// Of a rival, this takes only the name and the price, which everyone is shown.
pub fn shops_for(room: Room, own: Name, clause: Clause?) -> List<Shop> fails Refusal {
  claim if succeeds {
    result.size == room.game.players.size and every i, real in room.game.players {
      shop = result[i]
      shop.name == real.shop.name
        and shop.price == real.shop.price
        and if shop.name == own {
          change = clause else real.change
          shop.stock == real.shop.stock and match change {
            some(tried) => is_amendment(real.shop.rule, tried, shop.rule)
            none => shop.rule == real.shop.rule
          }
        } else {
          guess = room.guesses.at(own, shop.name)
          shop.rule == guess.rule and shop.stock == guess.stock
        }
    }
  }

  player = room.game.player(own)
  rule = match clause {
    some(tried) => room.game.amended_rule(own, player.shop.rule, tried)
    none => player.next_rule()
  }

  room.game.players.map(each => {
    Shop { name, price, .. } = each.shop
    if name == own { return Shop { ..player.shop, rule } }
    guess = room.guesses.at(own, name)
    Shop { name, rule: guess.rule, price, stock: guess.stock }
  })
}

fn run(shops: [Shop]) -> Trial {
  var rng = random.new(seed)
  traded = week.run(shops, edit rng)
  runaways = runaway.find(Timeline(traded, edit rng))
  Trial { week: traded, runaways }
}

fn account_of(trial: Trial, own: Name, week_number: Int) -> Text {
  summary = report.summary(trial.week, trial.runaways, "No runaway within the trial's week.")
  books = report.own_books(trial.week.stall_of(own))
  "=== Trial of week {week_number}, by your guesses ===\n{summary}\n\n{books}"
}
