// Prints where a game stands.
import ./game { Game, Player, Score }
import ./guess { Miss }
import ./money { ceiling, dollars }
import ./name { Name }
import ./report
import ./room { Room }
import ./waits
import ./week { updates_per_week }
import ./wording

// Only the shop's owner may be shown this.
pub fn own_rule(player: Player) -> Text {
  rule = "Your rule: {wording.rule_line(player.shop.rule)}"
  change = player.change else return rule
  "{rule}\nYour secret change: {wording.clause_line(change)}"
}

// Only the player called `own` may be shown this, or one of its entries.
pub fn guesses(room: Room, own: Name) -> Text {
  rivals = room.game.players.map(player => player.shop.name).filter(name => name != own)
  rivals.sorted().map(rival => guess_entry(room, own, rival)).join("\n")
}

pub fn guess_entry(room: Room, own: Name, rival: Name) -> Text {
  guess = room.guesses.at(own, rival)
  entry = "{rival}: {wording.rule_line(guess.rule)}; stock {guess.stock}"
  week = room.last_week else return entry
  "{entry}\n  {fit(guess.misses(rival, week.boards))}"
}

fn fit(misses: [Miss]) -> Text {
  score = "Fits {updates_per_week - misses.size} of last week's {updates_per_week} prices."
  Miss { update, guessed, real } = misses.first() else return score
  "{score} First miss: {report.time_of(update)}, {dollars(guessed)} for a real {dollars(real)}."
}

pub fn status(room: Room, now: MonotonicTime) -> Text {
  awaited = waits.awaited(room, now)
  waiting = if awaited.is_empty() { "" } else { "\nWaiting for: {awaited.join(", ")}" }
  if room.game.has_started {
    return "{standings(room.game)}\n\n{round(room, now)}{waiting}"
  }

  shops = room.game.players.map(player => player.shop.name).join(", ")
  "Shops in the lobby: {shops}.\n"
    + "Write your rule (see help), type bot for a computer rival, and then type ready.{waiting}"
}

pub fn round(room: Room, now: MonotonicTime) -> Text {
  deadline = room.deadline else panic("a round has a deadline")
  seconds_left = max((deadline - now).ms().ceil_div(1000), 0)
  "Round {room.game.weeks_run + 1} of {room.game.length}. The ceiling is {dollars(ceiling)}.\n"
    + "You have {seconds_left.with_noun("second")} to change one clause, or none, and type ready.\n"
    + "To rehearse the week first, type try."
}

pub fn standings(game: Game) -> Text { score_table(game.standings()) }

fn score_table(scores: [Score]) -> Text {
  var rows: List<List<Text>> = [["Standings", "Points", "Total profit"]]
  for score in scores {
    rows.push([score.name, "{score.points}", dollars(score.profit)])
  }

  report.format_table(rows)
}

// This shows every rule, so it's only for a game that's over.
pub fn ending(game: Game) -> Text {
  proved require game.weeks_run >= game.length

  rules = game.players.map(player => "  {player.shop.name}: {wording.rule_line(player.shop.rule)}")
  leaders = game.leaders()
  verdict = if leaders.size == 1 { "{leaders[0]} wins!" } else { "{leaders.join(" and ")} tie!" }
  "The rules at the end:\n{rules.join("\n")}\n\nGame over: {verdict} To play again, type: join NAME"
}
