// Proves that what everyone is shown doesn't depend on anyone's secrets. Nothing calls this, and
// main imports it so that it's proved.
import ./game { Game }
import ./room { Room }
import ./screens

// Whether two games have the same shops and scores. Their rules, changes and stock may all differ.
spec fn games_look_alike(a: Game, b: Game) -> Bool {
  (a.length, a.has_started, a.weeks_run) == (b.length, b.has_started, b.weeks_run)
    and a.players.size == b.players.size
    and every i, x in a.players {
      y = b.players[i]
      x.shop.name == y.shop.name and x.points == y.points and x.profit == y.profit
    }
}

// The standings, the status and the start of a round show nothing of any rule or change.
pub proof fn screens_keep_secrets(a: Room, b: Room, now: MonotonicTime) {
  require games_look_alike(a.game, b.game)
  require identical(a.members, b.members), a.deadline == b.deadline

  claim if screens.standings(a.game) returns x and screens.standings(b.game) returns y { x == y }
  claim if screens.round(a, now) returns x and screens.round(b, now) returns y { x == y }
  claim if screens.status(a, now) returns x and screens.status(b, now) returns y { x == y }
}
