// Rehearses the coming week for one player, by their guesses at their rivals.
import random
import ./market { Shop }
import ./name { Name }
import ./refusal { Refusal }
import ./report
import ./room { Room }
import ./rule { Clause }
import ./runaway
import ./timeline { Timeline }
import ./week { Week }

// With one seed for every trial, the customers and lots depend only on the shops' names.
const seed = 1

// What the player called `own` is shown. A clause takes the place of their chosen change.
pub fn answer(room: Room, own: Name, clause: Clause?) -> Text fails Refusal uses nothing {
  account_of(shops_for(room, own, clause), own, room.game.weeks_run + 1)
}

// Of a rival, this takes only the name and the price, which everyone is shown.
fn shops_for(room: Room, own: Name, clause: Clause?) -> List<Shop> fails Refusal {
  player = room.game.player(own)
  rule = match clause {
    some(tried) => room.game.amended_rule(own, player.shop.rule, tried)
    none => player.next_rule()
  }

  room.game.players.map(each => {
    Shop { name, price, .. } = each.shop
    if name == own { return Shop { ..player.shop, rule } }
    guess = room.guess_at(own, name)
    Shop { name, rule: guess.rule, price, stock: guess.stock }
  })
}

fn account_of(shops: [Shop], own: Name, week_number: Int) -> Text {
  var rng = random.new(seed)
  traded = week.run(shops, edit rng)
  found = runaway.find(Timeline(traded, edit rng))
  summary = report.summary(traded, found, "No runaway within the trial's week.")
  books = report.own_books(traded.stall_of(own))
  "=== Trial of week {week_number}, by your guesses ===\n{summary}\n\n{books}"
}
