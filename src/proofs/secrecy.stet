// Proves that what everyone is shown doesn't depend on anyone's secrets. Nothing calls this, and
// main imports it so that it's proved.
import ../game { Game }
import ../guess { Guess }
import ../name { Name }
import ../report
import ../room { Room }
import ../rule { Clause }
import ../screens
import ../trial
import ../week { Week }

// Whether two games have the same shops and scores. Their rules, changes and stock may all differ.
spec fn games_look_alike(a: Game, b: Game) -> Bool {
  (a.length, a.has_started, a.weeks_run) == (b.length, b.has_started, b.weeks_run)
    and a.players.size == b.players.size
    and every i, x in a.players {
      y = b.players[i]
      x.shop.name == y.shop.name and x.points == y.points and x.profit == y.profit
    }
}

// The standings, the status and the start of a round show nothing of any rule, change or guess.
pub proof fn screens_keep_secrets(a: Room, b: Room, now: MonotonicTime) {
  require games_look_alike(a.game, b.game)
  require identical(a.members, b.members), a.deadline == b.deadline

  claim if screens.standings(a.game) returns x and screens.standings(b.game) returns y { x == y }
  claim if screens.round(a, now) returns x and screens.round(b, now) returns y { x == y }
  claim if screens.status(a, now) returns x and screens.status(b, now) returns y { x == y }
}

// Whether two markets have the same prices, and this player has the same shop and guesses in both.
// Their rivals' rules, changes, stock and guesses may all differ.
spec fn look_alike_to(own: Name, a: Room, b: Room) -> Bool {
  games_look_alike(a.game, b.game)
    and (every i, x in a.game.players {
      y = b.game.players[i]
      x.shop.price == y.shop.price and if x.shop.name == own { x == y }
    })
    and a.last_week?.boards == b.last_week?.boards
    and every rival: Name { a.guesses.at(own, rival) == b.guesses.at(own, rival) }
}

// A player's guesses, and how well they fit, show nothing of anyone else's secrets.
pub proof fn guesses_keep_secrets(own: Name, a: Room, b: Room, rival: Name) {
  require look_alike_to(own, a, b)

  claim if screens.guess_entry(a, own, rival) returns x
      and screens.guess_entry(b, own, rival) returns y {
    x == y
  }

  claim if screens.guesses(a, own) returns x and screens.guesses(b, own) returns y { x == y }
}

// Nor does a trial.
pub proof fn trials_keep_secrets(own: Name, a: Room, b: Room, clause: Clause?) {
  require look_alike_to(own, a, b)

  claim if trial.answer(a, own, clause) returns x and trial.answer(b, own, clause) returns y {
    x == y
  }

  prove if trial.shops_for(a, own, clause) returns x and trial.shops_for(b, own, clause) returns y {
    x == y
  }
}

// A guessed stock is carried alike through any weeks that look alike, whatever stock each rival
// had.
pub proof fn carries_keep_secrets(guess: Guess, a: Week, b: Week) {
  require report.weeks_look_alike(a, b)

  claim every i, stall in a.trade.stalls {
    guess.carried(stall.books) == guess.carried(b.trade.stalls[i].books)
  }
}
