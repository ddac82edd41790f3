// pencil --listen HOST:PORT [--weeks N] [--round-time DURATION]
//
// Serves The Million Dollar Pencil to clients that send and receive lines of text.

import cli
import net
import tasks
import server/listener
import ./game { Weeks }
import ./guess
import ./hall { Shared }
import ./proofs/secrecy
import ./report
import ./room
import ./screens
import ./talk
import ./timer
import ./trial
import ./waits { RoundTime }
import ./wording

// A change is only chosen, or withdrawn, by the functions that check whose shop it is.
claim never uses game.Game.choose except [hall.Hall.choose, room.Room.run_week]
claim never uses game.Game.withdraw_change except [hall.Hall.undo]
claim never uses hall.Hall.choose except [hall.Hall.obey]
claim never uses hall.Hall.undo except [hall.Hall.obey]

// A guess is only revised by the function that checks whose it is.
claim never uses guess.Guesses.revise except [hall.Hall.guess]

// A week is only run by the function that requires its players to have been waited for.
claim never uses game.Game.run_week except [hall.Hall.run_week]

// A seat is only given up by its own client, or by the function that checks that it's idle.
claim never uses hall.Hall.give_up_seat except [
  hall.Hall.obey,
  hall.Hall.disconnect,
  hall.Hall.unseat_if_idle,
]

// A rule is only put into words for its owner, in the report of a runaway, or at the game's end.
// A guess at one is only for the player who made it.
claim never uses wording.clause_line except [screens.own_rule, screens.ending, screens.guess_entry]
claim never uses screens.guess_entry except [hall.Hall.guess, hall.Hall.show_guesses]
claim never uses wording.price_phrase except [report.summary]
claim never uses screens.own_rule except [hall.Hall.show_rule]
claim never uses report.own_books except [hall.Hall.show_last_week, trial.answer]
claim never uses trial.answer except [hall.Hall.show_trial]

data Options is cli.Cli {
  listen: net.Address,         // where players connect
  weeks: Weeks = 8,            // how long a game is
  round_time: RoundTime = 3m,  // how long a round waits for the players
}

// The exit code is 2 for a bad option, and 1 for any other failure.
fn main() {
  Options { listen: address, weeks, round_time } = cli.read<Options>("pencil")
  with Shared = hall.new(hall.Settings { weeks, round_time }) {
    has_listened = listener.serve(
      address.host,
      address.port,
      talk.options,
      port => Console.line("listening on {address.line_with_port(port)}"),
      connection => talk.handle_connection(edit connection),
      talk.send_goodbye,
      background: timer.end_due_waits,
    )
    if not has_listened { tasks.quit(1) }
  }
}
